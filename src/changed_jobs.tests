// An inspector is stopped once before they decide on a job that has changed on their screen.
import calls { Edit }
import test_tabs { BrowserTab }
import server/scenarios { TestClient, wait }
import ../share/chains
import ../share/logbook { Job }
import ../share/samples { day, scope, work }
import ../share/welds { Work }
import ./account { joined }
import ./jobs
import ./logbooks
import ./main { play }
import ./review
import ./scenes { inspector, job_now, logged, qualified }

with scenarios, test_tabs

data Shop { ann: TestClient, ivy: TestClient }

// Ann's qualification runs to 10 May.
fn open_shop() -> Shop {
  (ann, ivy) = (joined("ann"), inspector("ivy"))
  _ = qualified(ann, ivy, scope(3, 12), "2026-11-10")
  Shop { ann, ivy }
}

fn Shop.log_three(self) -> List<Job> {
  [
    logged(@ann, work("2027-02-20", "First")),
    logged(@ann, work("2027-02-21", "Second")),
    logged(@ann, work("2027-02-22", "Third")),
  ]
}

fn Shop.correct(self, id: Str, done_on: Str) {
  was = job_now(@ann, id).work
  _ = @ann.send(Server.jobs.correct(id, Edit.of(was, work(done_on, was.description))))
}

fn Shop.last_day(self) -> Text {
  "{chains.of_logbook(@ann.send(Server.logbooks.mine()))[0].last_day}"
}

fn Shop.to_review(self) -> Int { @ivy.send(Server.review.count()) }

// A rejection's dialog is still open if it was stopped.
fn ask(desk: BrowserTab, button: Str) {
  if desk.is_visible("Reject the job") { return }
  desk.click(button)
  if button.starts_with("Reject") { desk.type("Reason", "Porous") }
}

fn accept(desk: BrowserTab) {
  desk.click(if desk.is_visible("Reject the job") { "Reject the job" } else { "Confirm for good" })
}

fn decide(desk: BrowserTab, button: Str) {
  ask(desk, button)
  accept(desk)
}

fn was_stopped(desk: BrowserTab) -> Bool {
  desk.screen().contains("Please check it and try again.")
}

test "a job that was corrected long ago still stops the inspector, after they decide on another" {
  play(() => {
    shop = open_shop()
    first = shop.log_three()[0]
    desk = shop.ivy.open_tab("/review")
    shop.correct(first.id, "2027-02-28")
    wait(11m)
    decide(desk, "Reject Second")
    expect not was_stopped(desk) and shop.to_review() == 2

    (button, left, last_day) = each(
      ("Confirm all 2", 0, "2027-08-28"),
      ("Confirm First", 1, "2027-08-28"),
      ("Reject First", 1, "2027-05-10"),
    )
    decide(desk, button)
    expect was_stopped(desk) and shop.to_review() == 2 and shop.last_day() == "2027-05-10"
    decide(desk, button)
    expect not was_stopped(desk) and shop.to_review() == left and shop.last_day() == last_day
  })
}

test "if nothing has changed, the first try goes through" {
  play(() => {
    shop = open_shop()
    _ = shop.log_three()
    desk = shop.ivy.open_tab("/review")
    wait(11m)
    decide(desk, "Reject Second")
    decide(desk, "Confirm all 2")
    expect shop.to_review() == 0 and shop.last_day() == "2027-08-22"
  })
}

test "a job that was corrected before Confirm all was offered still stops it" {
  play(() => {
    shop = open_shop()
    thin = logged(shop.ann, Work { ..work("2027-02-20"), thickness: 1.5 })
    desk = shop.ivy.open_tab("/review")
    shop.correct(thin.id, "2027-02-28")
    wait(20s)
    _ = logged(shop.ann, work("2027-02-21", "Second"))
    wait(20s)
    decide(desk, "Confirm all 2")
    expect was_stopped(desk) and shop.to_review() == 2
    decide(desk, "Confirm all 2")
    expect shop.to_review() == 0 and shop.last_day() == "2027-08-28"
  })
}
