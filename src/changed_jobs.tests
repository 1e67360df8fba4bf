// An inspector is stopped once before they decide on a job that has changed on their screen.
import calls { Edit, Seen }
import test_tabs { BrowserTab }
import server/scenarios { TestClient, wait }
import ../share/logbook { Job }
import ../share/samples { day, scope, work }
import ../share/welds { Work }
import ./jobs
import ./main { play }
import ./review
import ./scenes {
  accept_question, decide_on_screen, invited, job_now, logged, open_question, qualified, signed_in,
  standings, to_review,
}

with scenarios, test_tabs

data SmallShop { ann: TestClient, ivy: TestClient }

// Ann's qualification runs to 10 May.
fn small_shop() -> SmallShop {
  (ann, ivy) = (invited("ann"), invited("ivy", :inspector))
  _ = qualified(ann, ivy, scope(3, 12), "2026-11-10")
  SmallShop { ann, ivy }
}

fn SmallShop.log_three(self) -> List<Job> {
  [
    logged(@ann, work("2027-02-20", "First")),
    logged(@ann, work("2027-02-21", "Second")),
    logged(@ann, work("2027-02-22", "Third")),
  ]
}

fn SmallShop.correct(self, id: Str, done_on: Str) {
  was = job_now(@ann, id).work
  _ = @ann.send(Server.jobs.correct(id, Edit.of(was, work(done_on, was.description))))
}

fn was_stopped(desk: BrowserTab) -> Bool {
  desk.screen().contains("Please check it and try again.")
}

test "a job that was corrected long ago still stops the inspector, after they decide on another" {
  play(() => {
    shop = small_shop()
    first = shop.log_three()[0]
    desk = shop.ivy.open_tab("/review")
    shop.correct(first.id, "2027-02-28")
    wait(11m)
    decide_on_screen(desk, "Reject Second")
    expect not was_stopped(desk) and to_review(shop.ivy) == 2

    (button, left, last_day) = each(
      ("Confirm all 2", 0, "2027-08-28"),
      ("Confirm First", 1, "2027-08-28"),
      ("Reject First", 1, "2027-05-10"),
    )
    decide_on_screen(desk, button)
    expect was_stopped(desk) and to_review(shop.ivy) == 2
    expect standings(shop.ann) == ["Current to 2027-05-10"]
    decide_on_screen(desk, button)
    expect not was_stopped(desk) and to_review(shop.ivy) == left
    expect standings(shop.ann) == ["Current to {last_day}"]
  })
}

test "if nothing has changed, the first try goes through" {
  play(() => {
    shop = small_shop()
    _ = shop.log_three()
    desk = shop.ivy.open_tab("/review")
    wait(11m)
    decide_on_screen(desk, "Reject Second")
    decide_on_screen(desk, "Confirm all 2")
    expect to_review(shop.ivy) == 0
    expect standings(shop.ann) == ["Current to 2027-08-22"]
  })
}

test "a job that was corrected before Confirm all was offered still stops it" {
  play(() => {
    shop = small_shop()
    thin = logged(shop.ann, Work { ..work("2027-02-20"), thickness: 1.5 })
    desk = shop.ivy.open_tab("/review")
    shop.correct(thin.id, "2027-02-28")
    wait(20s)
    _ = logged(shop.ann, work("2027-02-21", "Second"))
    wait(20s)
    decide_on_screen(desk, "Confirm all 2")
    expect was_stopped(desk) and to_review(shop.ivy) == 2
    decide_on_screen(desk, "Confirm all 2")
    expect to_review(shop.ivy) == 0
    expect standings(shop.ann) == ["Current to 2027-08-28"]
  })
}

test "a job that the inspector rejected stops them when it comes back, on either screen" {
  play(() => {
    shop = small_shop()
    first = shop.log_three()[0]
    desk = shop.ivy.open_tab(each("/review", "/jobs/{first.id}"))
    decide_on_screen(desk, "Reject First")
    shop.correct(first.id, "2027-02-28")
    wait(20s)
    decide_on_screen(desk, "Confirm First")
    expect was_stopped(desk) and to_review(shop.ivy) == 3
    decide_on_screen(desk, "Confirm First")
    expect standings(shop.ann) == ["Current to 2027-08-28"]
  })
}

test "a job that comes back behind the question stops Confirm all once" {
  play(() => {
    shop = small_shop()
    first = shop.log_three()[0]
    desk = shop.ivy.open_tab("/review")
    decide_on_screen(desk, "Reject First")
    open_question(desk, "Confirm all 2")
    shop.correct(first.id, "2027-02-28")
    wait(20s)
    accept_question(desk)
    expect was_stopped(desk) and to_review(shop.ivy) == 3
    decide_on_screen(desk, "Confirm all 3")
    expect standings(shop.ann) == ["Current to 2027-08-28"]
  })
}

test "a correction that comes with the answer to another decision stops them, in any queue" {
  play(() => {
    shop = small_shop()
    first = shop.log_three()[0]
    behind = each(0, 60)
    for _ in 0..behind { _ = shop.ann.send(Server.jobs.log(work("2026-01-05"))) }
    desk = shop.ivy.open_tab("/review")
    open_question(desk, "Confirm Second")
    desk.set_network(:late_request(2s))
    accept_question(desk)
    shop.correct(first.id, "2027-02-28")
    wait(20s)
    desk.set_network(:ok)

    button: Text = if each(true, false) {
      "Confirm all {min(2 + behind, 50)}"
    } else {
      "Confirm First"
    }

    decide_on_screen(desk, button)
    expect was_stopped(desk) and to_review(shop.ivy) == 2 + behind
    decide_on_screen(desk, button)
    expect standings(shop.ann) == ["Current to 2027-08-28"]
  })
}

test "if it was the server that stopped them, their second try goes through too" {
  play(() => {
    shop = small_shop()
    first = shop.log_three()[0]
    desk = shop.ivy.open_tab("/review")
    open_question(desk, each("Confirm First", "Confirm all 3"))
    desk.set_network(:late_request(2s))
    accept_question(desk)
    shop.correct(first.id, "2027-02-28")
    wait(20s)
    desk.set_network(:ok)
    expect job_now(shop.ann, first.id).status is :waiting
    decide_on_screen(desk, "Confirm First")
    expect standings(shop.ann) == ["Current to 2027-08-28"]
  })
}

test "a try that never reached the server doesn't count as being stopped" {
  play(() => {
    shop = small_shop()
    first = shop.log_three()[0]
    desk = shop.ivy.open_tab("/review")
    button = each("Confirm First", "Confirm all 3")
    desk.set_network(:offline)
    decide_on_screen(desk, button)
    shop.correct(first.id, "2027-02-28")
    wait(2m)
    desk.set_network(:ok)
    wait(1m)
    decide_on_screen(desk, button)
    expect was_stopped(desk) and to_review(shop.ivy) == 3
  })
}

// ## Any story, against a plain model of what the inspector has yet to check

// A step picks its job by counting on from the oldest. A correction switches between two dates, so
// a job is often changed back. `behind` is a job that's corrected while the question is open.
type Step =
  | correct(u8)
  | log
  | delete(u8)
  | admin_rejects(u8)
  | pause
  | confirm(u8, behind: u8?)
  | reject(u8, behind: u8?)
  | confirm_all(behind: u8?)

type Steps = List<Step> where it.size <= 10

// It has every job that isn't confirmed or deleted.
data Story { jobs: List<Told> = [], logged: Int = 0, has_other_jobs: Bool = false }
data Told { id: Text, name: Text, is_waiting: Bool = true, has_changed: Bool = false }

fn Story.waiting(self) -> List<Text> { @jobs.filter(it => it.is_waiting).map(it => copy it.id) }

fn Story.pick_waiting(self, number: u8) -> Int? {
  ids = @waiting()
  if ids.is_empty() { return none }
  @jobs.find_where(it => it.id == ids[Int(number) % ids.size])
}

fn Story.take_step(edit self, step: Step, shop: SmallShop, desk: BrowserTab) {
  match step {
    :correct(number) => if not @jobs.is_empty() {
      edit job = @jobs[Int(number) % @jobs.size]
      is_early = job_now(shop.ann, job.id).work.done_on == day("2027-02-20")
      shop.correct(job.id, if is_early { "2027-02-28" } else { "2027-02-20" })
      if not job.is_waiting { @has_other_jobs = true }
      job.is_waiting = true
      job.has_changed = true
    }
    :log => {
      @log(shop)
      @has_other_jobs = true
    }
    :delete(number) => if @pick_waiting(number) is some(at) {
      shop.ann.send(Server.jobs.delete(Seen.of(job_now(shop.ann, @jobs.remove(at).id))))
      @has_other_jobs = true
    }
    :admin_rejects(number) => if @pick_waiting(number) is some(at) {
      signed_in("admin").send(Server.review.reject(Seen.of(job_now(shop.ann, @jobs[at].id)), "No"))
      @jobs[at].is_waiting = false
      @has_other_jobs = true
    }
    :pause => wait(11m)
    :confirm(number, behind) | :reject(number, behind) => if @pick_waiting(number) is some(at) {
      verb = if step is :confirm(_, _) { "Confirm" } else { "Reject" }
      open_question(desk, "{verb} {@jobs[at].name}")
      if behind is some(other) { @take_step(:correct(other), shop, desk) }
      accept_question(desk)
      expect was_stopped(desk) == @jobs[at].has_changed
      if @jobs[at].has_changed {
        @jobs[at].has_changed = false
        if step is :reject(_, _) { desk.click("Cancel") }
      } else if step is :confirm(_, _) {
        _ = @jobs.remove(at)
      } else {
        @jobs[at].is_waiting = false
      }
    }
    :confirm_all(behind) => if @waiting().size >= 2 {
      open_question(desk, "Confirm all {@waiting().size}")
      if behind is some(other) { @take_step(:correct(other), shop, desk) }
      accept_question(desk)
      is_unchecked = @has_other_jobs or @jobs.any(it => it.is_waiting and it.has_changed)
      expect was_stopped(desk) == is_unchecked
      if not is_unchecked { @jobs.retain(it => not it.is_waiting) }
      for edit job in @jobs {
        if job.is_waiting { job.has_changed = false }
      }

      @has_other_jobs = false
    }
  }

  wait(20s)
  expect shop.ivy.send(Server.review.queue()).jobs.map(it => copy it.job.id).sorted()
    == @waiting().sorted()
}

fn Story.log(edit self, shop: SmallShop) {
  @logged += 1
  name: Text = "Job {@logged}"
  @jobs.push(Told { id: logged(shop.ann, work("2027-02-20", name)).id, name })
}

type FirstJobs = Int where 1 <= it <= 4

test "an inspector is stopped just when they haven't been since the change, whatever came between" (
  first_jobs: FirstJobs,
  steps: Steps,
) {
  set_time_limit(5m)
  play(() => {
    shop = small_shop()
    var story = Story {}
    for _ in 0..first_jobs { story.log(shop) }
    desk = shop.ivy.open_tab("/review")
    for step in steps + [:confirm(0, none), :confirm_all(none), :confirm_all(none)] {
      story.take_step(step, shop, desk)
    }
  })
}
