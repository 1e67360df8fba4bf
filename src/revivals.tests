// "Confirm all" warns of the qualifications that it would bring alive.
import test_tabs { BrowserTab, css }
import server/scenarios { TestClient }
import ../share/chains
import ../share/samples { scope, work }
import ./account { joined }
import ./jobs
import ./logbooks
import ./main { play }
import ./scenes { inspector, logged, qualified }

with scenarios, test_tabs

const for_good =
  "This is for good. Once they're confirmed, nobody can change them or take them back."

fn warning(desk: BrowserTab) -> Text { desk.texts(css("dialog p")).join(" ") }

fn standings(welder: TestClient) -> List<Text> {
  chains.of_logbook(welder.send(Server.logbooks.mine()))
    .map(chain => "{chain.standing.label} to {chain.last_day}")
}

test "the question names a lapsed qualification that two jobs would bring alive between them" {
  play(() => {
    (ann, ivy) = (joined("ann"), inspector("ivy"))
    _ = qualified(ann, ivy, scope(3, 12), "2026-03-20")
    for done_on in ["2026-08-01", "2027-01-20"] { _ = logged(ann, work(done_on)) }
    desk = ivy.open_tab("/review")
    desk.click("Confirm all 2")
    expect warning(desk)
      == "ann's TIG on stainless steel, 3–12 mm, shows as lapsed and would be current again, to Jul 20, 2027. {for_good}"
    desk.click("Cancel")
    expect standings(ann) == ["Lapsed to 2026-09-20"]

    desk.click("Confirm all 2")
    desk.click("Confirm for good")
    expect standings(ann) == ["Current to 2027-07-20"]
  })
}

test "the question names a replaced qualification, and not the retest that's alive already" {
  play(() => {
    (ann, ivy) = (joined("ann"), inspector("ivy"))
    _ = qualified(ann, ivy, scope(3, 12), "2025-11-10")
    _ = qualified(ann, ivy, scope(3, 20), "2027-02-01")
    for done_on in ["2026-04-01", "2026-09-20"] { _ = logged(ann, work(done_on)) }
    desk = ivy.open_tab("/review")
    desk.click("Confirm all 2")
    expect warning(desk).starts_with(
      "ann's TIG on stainless steel, 3–12 mm, shows as replaced and would be current again, to Mar 20, 2027."
    )
    expect not warning(desk).contains("3–20 mm")
    desk.click("Confirm for good")
    expect standings(ann) == ["Due soon to 2027-03-20", "Current to 2027-08-01"]
  })
}

test "a job that's beyond the screen doesn't count towards the warning" {
  play(() => {
    (ann, ivy) = (joined("ann"), inspector("ivy"))
    _ = qualified(ann, ivy, scope(3, 12), "2026-03-20")
    for _ in 0..50 { _ = ann.send(Server.jobs.log(work("2026-08-01"))) }
    _ = logged(ann, work("2027-01-20"))
    desk = ivy.open_tab("/review")
    desk.click("Confirm all 50")
    expect warning(desk) == for_good
    desk.click("Confirm for good")
    expect standings(ann) == ["Lapsed to 2027-02-01"]
    expect desk.texts(css(".impacts .warning")) == [
      "It shows as lapsed now. It would be current again, because this job is dated before the lapse.",
    ]
  })
}
