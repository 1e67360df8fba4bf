import tasks
import test_tabs { css }
import server/scenarios { anonymous, becomes_true }
import ../share/samples { day, scope, work }
import ../share/welds { Work }
import ./main { play }
import ./jobs
import ./scenes { invited, job_now, lapsed_shop, logged, qualified, signed_in, to_review }

with scenarios

test "an inspector confirms one job and rejects another, and the welder sees both" with test_tabs {
  play(() => {
    (ann, ivy) = (invited("ann"), invited("ivy", :inspector))
    (nozzle, rail) = (logged(ann, work("2027-03-01", "Nozzle")), logged(ann, work("2027-02-10")))
    (own_page, desk) = (ann.open_tab("/"), ivy.open_tab("/review"))
    expect desk.texts(css(".waiting h2")) == ["Handrail", "Nozzle"]
    expect desk.texts(css(".facts dd")) == [
      "TIG on stainless steel", "6 mm", "Feb 10, 2027", "19 days later",
      "TIG on stainless steel", "6 mm", "Mar 1, 2027", "The same day",
    ]
    expect desk.texts(css("nav .badge")) == ["2"]

    desk.click("Confirm Handrail")
    desk.click("Confirm for good")
    desk.click("Reject Nozzle")
    desk.type("Reason", "That was MIG.")
    desk.click("Reject the job")
    expect desk.is_visible("No jobs are waiting.") and desk.count(css("nav .badge")) == 0
    expect becomes_true(15s, () => own_page.texts(css("td .badge")) == ["Rejected", "Confirmed"])
    expect job_now(ann, rail.id).status
      == :confirmed(logbook.Signature { inspector: "ivy", on: day("2027-03-01") })
    expect job_now(ann, nozzle.id).status is :rejected(remark) and remark.reason == "That was MIG."
  })
}

test "nobody decides on their own job, even an admin" with test_tabs {
  play(() => {
    ivy = if each(true, false) { invited("ivy", :inspector) } else { signed_in("admin") }
    seen = Seen.of(logged(ivy, work("2027-02-10")))
    desk = ivy.open_tab("/review")
    expect desk.is_visible("This is your own work, so it needs another inspector.")
    expect not desk.is_visible("Confirm Handrail") and desk.count(css("nav .badge")) == 0

    for call in [Server.review.confirm(seen), Server.review.reject(seen, "No")] {
      expect ivy.send(call) fails e
        and e.message == "Nobody signs for their own work. Ask another inspector."
    }

    invited("jon", :inspector).send(Server.review.confirm(seen))
  })
}

test "a welder or a visitor can't see the queue or decide on a job" {
  play(() => {
    (ann, bo) = (invited("ann"), invited("bo"))
    seen = Seen.of(logged(ann, work("2027-02-10")))
    expect anonymous().send(Server.review.confirm(seen)) fails e and e.kind is :signed_out
    for welder in [ann, bo] {
      expect welder.send(Server.review.queue()) fails e and e.kind is :forbidden
      expect to_review(welder) == 0
      for call in [Server.review.confirm(seen), Server.review.reject(seen, "No")] {
        expect welder.send(call) fails e and e.message == "Only an inspector can do that."
      }
    }
  })
}

test "when two inspectors decide at once, one decision stands and the other is refused" {
  play(() => {
    simulate(only: [], () => {
      (ann, deciders) = (invited("ann"), [invited("ivy", :inspector), invited("jon", :inspector)])
      job = logged(ann, work("2027-02-10"))
      decisions = [Server.review.confirm(Seen.of(job)), Server.review.reject(Seen.of(job), "No")]
      replies = tasks.map_index(2, i => deciders[i].post_call(decisions[i]))
      expect replies.count(reply => reply.status() == 200) == 1
      expect replies.count(reply => reply.contains("That job has already been")) == 1
      expect (job_now(ann, job.id).status is :confirmed(_)) == (replies[0].status() == 200)
    })
  })
}

test "the queue says what each job would do, and the most urgent comes first" with test_tabs {
  play(() => {
    (ann, bo, ivy) = (invited("ann"), invited("bo"), invited("ivy", :inspector))
    _ = qualified(ann, ivy, scope(3, 12), "2026-12-01")
    _ = qualified(bo, ivy, scope(3, 12), "2026-08-20")
    _ = logged(ann, work("2026-11-30", "Practice piece"))
    _ = logged(ann, work("2027-01-10", "Nozzle"))
    _ = logged(bo, work("2027-02-15", "Rail"))
    desk = ivy.open_tab("/review")
    expect desk.texts(css(".waiting h2")) == ["Rail", "Nozzle", "Practice piece"]
    expect desk.texts(css(".impacts small")) == [
      "Would move its last day from Feb 20, 2027 to Aug 15, 2027.",
      "It shows as lapsed now. It would be current again, because this job is dated before the lapse.",
      "Would move its last day from Jun 1, 2027 to Jul 10, 2027.",
      "Done before the test.",
    ]
  })
}

test "a long queue shows its first 50 jobs, and says how many are behind them" with test_tabs {
  play(() => {
    ann = invited("ann")
    for number in 1..=51 {
      _ = ann.send(Server.jobs.log(work("2027-02-10", "Job {number}")))
    }

    _ = logged(ann, work("2027-01-10", "The oldest"))
    desk = invited("ivy", :inspector).open_tab("/review")
    titles = desk.texts(css(".waiting h2"))
    expect titles.size == 50 and titles[0] == "The oldest"
    expect desk.is_visible("2 more will follow as you decide on these.")
  })
}

test "an inspector's own jobs don't crowd out one that they can decide on" with test_tabs {
  play(() => {
    (ann, ivy) = (invited("ann"), invited("ivy", :inspector))
    _ = qualified(ivy, signed_in("admin"), scope(3, 12), "2026-09-02")
    _ = qualified(ann, ivy, scope(3, 12), "2026-09-03")
    for number in 1..=50 {
      _ = ivy.send(Server.jobs.log(work("2027-02-10", "Own job {number}")))
    }

    _ = logged(ann, work("2027-02-20", "Nozzle"))
    desk = ivy.open_tab("/review")
    expect desk.texts(css(".waiting h2"))[0] == "Nozzle" and desk.is_visible("Confirm Nozzle")

    // For anyone else, Ivy's are the more urgent.
    expect signed_in("admin").send(Server.review.queue()).jobs.all(it => it.welder == "ivy")
  })
}

test "jobs for a qualification that ended years ago don't hide this week's" with test_tabs {
  play(() => {
    (shop, bo, cy) = (lapsed_shop(), invited("bo"), invited("cy"))
    _ = qualified(bo, shop.ivy, scope(3, 12), "2021-03-01")
    for _ in 0..50 { _ = bo.send(Server.jobs.log(work("2021-08-01"))) }
    _ = qualified(cy, shop.ivy, scope(3, 12), "2026-09-04")
    _ = logged(cy, work("2027-02-25"))

    desk = shop.ivy.open_tab("/review")
    welders = desk.texts(css(".waiting hgroup p"))
    expect welders[..2] == ["ann", "cy"] and welders[2..] == List.filled(48, Text("bo"))
    expect desk.is_visible("2 more will follow as you decide on these.")
  })
}

test "a job is ranked by the lapses that can still be put off, and otherwise by its age" {
  play(() => {
    (ann, bo, cy, ivy) = (invited("ann"), invited("bo"), invited("cy"), invited("ivy", :inspector))
    _ = qualified(ann, ivy, scope(3, 12), "2026-03-01")
    _ = qualified(ann, ivy, scope(5, 20), "2026-08-25")
    _ = qualified(bo, ivy, scope(3, 12), "2026-03-20")
    _ = qualified(cy, ivy, scope(3, 12), "2026-03-10")
    _ = logged(ann, work("2026-08-28", "Only saves the later one"))
    _ = logged(ann, Work { ..work("2027-02-20", "Carries the later one on"), thickness: 16 })
    _ = logged(bo, work("2026-09-01", "Reaches today"))
    _ = logged(cy, work("2026-08-31", "Reaches yesterday"))
    _ = logged(cy, work("2026-03-09", "Before the test"))
    expect ivy.send(Server.review.queue()).jobs.map(it => Text(it.job.work.description)) == [
      "Reaches today", "Only saves the later one", "Carries the later one on",
      "Before the test", "Reaches yesterday",
    ]
  })
}
