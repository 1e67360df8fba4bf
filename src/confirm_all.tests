// Confirming a screenful of jobs at once.
import calls { Edit, Seen }
import tasks
import test_tabs { BrowserTab, css }
import server/scenarios { TestClient, anonymous, becomes_true, kill, start, wait }
import ../share/logbook { Job, Signature }
import ../share/samples { day, scope, work }
import ../share/welds { Scope, Work }
import ./jobs
import ./logbooks
import ./main { play }
import ./people
import ./review
import ./scenes {
  decide_on_screen, for_good, id_of, invited, job_now, lapsed_shop, logged, qualified, signed_in,
  standings, to_review, weld,
}

with scenarios

// `jobs` are Ann's flange and spool, and then Bo's beam.
data Week { ann: TestClient, bo: TestClient, ivy: TestClient, jobs: List<Job> }

const beam = weld("Beam", "2027-02-24", :mig, :carbon_steel, 8)

// Ann's qualification runs to 10 May and Bo's to 18 March, and three jobs are waiting.
fn usual_week() -> Week {
  (ann, bo, ivy) = (invited("ann"), invited("bo"), invited("ivy", :inspector))
  mig = Scope { process: :mig, metal: :carbon_steel, thinnest: 5, thickest: none }
  _ = qualified(ann, ivy, scope(3, 12), "2026-11-10")
  _ = qualified(bo, ivy, mig, "2026-09-18")
  jobs: List<Job> = [
    logged(ann, weld("Flange", "2027-02-22", :tig, :stainless_steel, 4)),
    logged(ann, weld("Spool", "2027-02-25", :tig, :stainless_steel, 6)),
    logged(bo, beam),
  ]

  Week { ann, bo, ivy, jobs }
}

fn Week.statuses(self) -> List<logbook.Status> {
  @jobs.map(job => @ivy.send(Server.logbooks.with_job(job.id)).job.status)
}

fn ids(jobs: [Job]) -> List<Text> { jobs.map(job => copy job.id) }

fn confirmed_by(inspector: Str, on: Str = "2027-03-01") -> logbook.Status {
  :confirmed(Signature { inspector, on: day(on) })
}

// By then it's 11:00 on 1 March in UTC.
test "each job is signed by the inspector, and dated by the server's time zone" {
  play(() => {
    (zone, today) = each(("TZ=LINT-14", "2027-03-02"), ("TZ=AOE12", "2027-02-28"))
    start([zone])
    wait(2h)
    week = usual_week()
    expect week.ivy.send(Server.review.confirm_all(Seen.of(week.jobs))) == ids(week.jobs)
    expect week.statuses() == List.filled(3, confirmed_by("ivy", today))
  })
}

test "a welder is refused as if the jobs didn't exist, and a visitor is refused too" {
  play(() => {
    week = usual_week()
    made_up = week.jobs.map(job => Job { ..job, id: "not-{job.id}" })
    for welder in [invited("cy"), copy week.ann] {
      for sent in [copy week.jobs, made_up, []] {
        expect welder.send(Server.review.confirm_all(Seen.of(sent))) fails e
          and e.kind is :forbidden
          and e.message == "Only an inspector can do that."
      }
    }

    expect anonymous().send(Server.review.confirm_all(Seen.of(week.jobs))) fails e
      and e.kind is :signed_out
    expect to_review(week.ivy) == 3
  })
}

test "an inspector's own job isn't confirmed, and one that's sent twice counts once" {
  play(() => {
    week = usual_week()
    own = logged(week.ivy, work("2027-02-10"))
    sent = [copy own] + week.jobs + week.jobs
    expect week.ivy.send(Server.review.confirm_all(Seen.of(sent))) == ids(week.jobs)
    expect job_now(week.ivy, own.id) == own
  })
}

type Meanwhile = corrected | deleted | confirmed | rejected

// Does that to the spool.
fn Week.change(self, how: Meanwhile) {
  (spool, admin) = (@jobs[1], signed_in("admin"))
  match how {
    :corrected => {
      _ = @ann.send(Server.jobs.correct(spool.id, Edit.of(spool.work, work("2027-02-28", "Spool"))))
    }
    :deleted => @ann.send(Server.jobs.delete(Seen.of(spool)))
    :confirmed => admin.send(Server.review.confirm(Seen.of(spool)))
    :rejected => admin.send(Server.review.reject(Seen.of(spool), "Porous"))
  }
}

test "a job that has changed since it was shown is left as it is, and isn't counted" {
  play(() => {
    week = usual_week()
    week.change(each(Meanwhile.all))
    spool = week.ann.send(Server.logbooks.mine()).jobs.filter(job => job.id == week.jobs[1].id)
    expect week.ivy.send(Server.review.confirm_all(Seen.of(week.jobs)))
      == [week.jobs[0].id, week.jobs[2].id]
    expect week.ann.send(Server.logbooks.mine()).jobs
      == spool + [Job { ..week.jobs[0], status: confirmed_by("ivy") }]
    expect job_now(week.bo, week.jobs[2].id).status == confirmed_by("ivy")
  })
}

test "a crash or a failing disk confirms all of the jobs or none, and a repeat has the same answer" {
  play(() => {
    week = usual_week()
    confirming = Server.review.confirm_all(Seen.of(week.jobs))
    same_call = week.ivy.with_header("idempotency-key", "first-screenful")
    reply = simulate(() => same_call.post_call(confirming))
    left = to_review(week.ivy)
    expect left == 0 or (left == 3 and reply.end is not :status(200))
    expect same_call.send(confirming) == ids(week.jobs) and to_review(week.ivy) == 0
  })
}

test "when two inspectors and a welder act at once, each is told just what they did" {
  play(() => {
    week = usual_week()
    (spool, signers) = (week.jobs[1], [copy week.ivy, invited("jon", :inspector)])
    correction = Server.jobs.correct(spool.id, Edit.of(spool.work, work("2027-02-28")))
    simulate(only: [], () => {
      done = tasks.map_index(3, i => {
        if i < 2 {
          return signers[i].send(Server.review.confirm_all(Seen.of(week.jobs[i..i + 2])))
        }

        if week.ann.post_call(correction).status() == 200 { ids([spool]) } else { ids([]) }
      })

      expect done.flat_map(it => it).sorted() == ids(week.jobs).sorted()
      for at, status in week.statuses() {
        expect done[0].has(week.jobs[at].id) == (status == confirmed_by("ivy"))
        expect done[1].has(week.jobs[at].id) == (status == confirmed_by("jon"))
      }

      expect (job_now(week.ann, spool.id).work == spool.work) == done[2].is_empty()
    })
  })
}

// ## The screen

fn asked(desk: BrowserTab) -> List<Text> { desk.texts(css("dialog h2, dialog p")) }

fn offers_all(desk: BrowserTab) -> Bool { desk.screen().contains("Confirm all") }

test "an inspector is asked once, and the jobs on the screen are confirmed for good"
    with test_tabs {
  play(() => {
    week = usual_week()
    expect standings(week.ann) == ["Current to 2027-05-10"]
    expect standings(week.bo) == ["Due soon to 2027-03-18"]
    desk = week.ivy.open_tab("/review")
    desk.click("Confirm all 3")
    expect asked(desk) == ["Confirm 3 jobs by 2 welders?", for_good]
    desk.click("Confirm for good")
    expect desk.is_visible("3 jobs were confirmed.")
    expect desk.is_visible("No jobs are waiting.") and not offers_all(desk)

    if each(false, true) {
      kill()
      start([])
    }

    expect standings(week.ann) == ["Current to 2027-08-25"]
    expect standings(week.bo) == ["Current to 2027-08-24"]
    for job in week.jobs {
      desk.visit("/jobs/{job.id}")
      expect desk.is_visible("Confirmed by ivy on Mar 1, 2027. It can't be changed.")
    }

    desk.visit("/review")
    expect desk.is_visible("No jobs are waiting.") and not offers_all(desk)
  })
}

test "cancelling changes nothing, and a job that's rejected first stays rejected" with test_tabs {
  play(() => {
    week = usual_week()
    desk = week.ivy.open_tab("/review")
    desk.click("Confirm all 3")
    desk.click("Cancel")
    expect to_review(week.ivy) == 3

    decide_on_screen(desk, "Reject Spool")
    if each(true, false) {
      desk.click("Confirm all 2")
      desk.click("Confirm for good")
      expect desk.is_visible("2 jobs were confirmed.")
      expect standings(week.ann) == ["Current to 2027-08-22"]
      expect standings(week.bo) == ["Current to 2027-08-24"]
      expect week.statuses()[1] is :rejected(_)
    } else {
      decide_on_screen(desk, "Reject Beam")
      expect desk.is_visible("Confirm Flange") and not offers_all(desk)
    }
  })
}

test "the question says how many jobs count towards no qualification" with test_tabs {
  play(() => {
    week = usual_week()
    _ = logged(week.ann, weld("Exhaust", "2027-02-26", :tig, :titanium, 1))
    desk = week.ivy.open_tab("/review")
    desk.click("Confirm all 4")
    expect asked(desk)
      == ["Confirm 4 jobs by 2 welders?", "1 of them counts towards no qualification. {for_good}"]
    desk.click("Confirm for good")
    expect desk.is_visible("4 jobs were confirmed.") and to_review(week.ivy) == 0
    expect standings(week.ann) == ["Current to 2027-08-25"]
    expect standings(week.bo) == ["Current to 2027-08-24"]
  })
}

test "a job that's only in time after another on the screen isn't said to count for nothing"
    with test_tabs {
  play(() => {
    shop = lapsed_shop()
    _ = logged(shop.ann, work("2027-02-20", "After the gap"))
    _ = logged(shop.ann, work("2026-03-19", "Before the test"))
    _ = logged(shop.ann, weld("Too thick", "2027-02-20", :tig, :stainless_steel, 13))
    desk = shop.ivy.open_tab("/review")
    desk.click("Confirm all 4")
    revived = "ann's TIG on stainless steel, 3–12 mm, shows as lapsed and would be current again, to Aug 20, 2027."
    expect asked(desk) == [
      "Confirm 4 jobs by 1 welder?",
      "{revived} 2 of them count towards no qualification. {for_good}",
    ]
    desk.click("Confirm for good")
    desk.visit("/qualifications/{shop.tig_id}")
    expect desk.is_visible("Lapses after Aug 20, 2027")
  })
}

test "only the 50 jobs that are shown are confirmed, and the next ones come up" with test_tabs {
  play(() => {
    week = usual_week()
    for _ in 0..60 { _ = week.bo.send(Server.jobs.log(beam)) }
    desk = week.ivy.open_tab("/review")
    desk.click("Confirm all 50")
    expect asked(desk) == ["Confirm 50 jobs by 1 welder?", for_good]
    desk.click("Confirm for good")
    expect desk.is_visible("50 jobs were confirmed.")
    expect standings(week.ann) == ["Current to 2027-05-10"]
    expect standings(week.bo) == ["Current to 2027-08-24"]
    expect desk.texts(css(".waiting hgroup p")) == ["ann", "ann"] + List.filled(11, Text("bo"))

    desk.click("Confirm all 13")
    desk.click("Confirm for good")
    expect desk.is_visible("13 jobs were confirmed.") and to_review(week.ivy) == 0
  })
}

test "a disabled welder's jobs are confirmed with the rest" with test_tabs {
  play(() => {
    week = usual_week()
    week.ivy.send(Server.people.set_disabled(id_of(week.bo), true))
    desk = week.ivy.open_tab("/review")
    desk.click("Confirm all 3")
    desk.click("Confirm for good")
    expect desk.is_visible("3 jobs were confirmed.")
    expect week.statuses() == List.filled(3, confirmed_by("ivy"))
  })
}

test "the button and the question leave out the inspector's own jobs" with test_tabs {
  play(() => {
    week = usual_week()
    for _ in 0..2 { _ = logged(week.ivy, work("2027-02-10")) }
    desk = week.ivy.open_tab("/review")
    desk.click("Confirm all 3")
    expect asked(desk) == ["Confirm 3 jobs by 2 welders?", for_good]
    desk.click("Confirm for good")
    expect desk.is_visible("3 jobs were confirmed.")
    expect desk.count(css(".waiting")) == 2 and not offers_all(desk)
  })
}

test "a job that's corrected or logged while the inspector reads isn't confirmed unseen"
    with test_tabs {
  play(() => {
    week = usual_week()
    desk = week.ivy.open_tab("/review")
    (is_asking, count) = (each(false, true), each(3, 4))
    if is_asking { desk.click("Confirm all 3") }
    if count == 3 { week.change(:corrected) } else { _ = logged(week.bo, beam) }
    wait(20s)
    if not is_asking { desk.click("Confirm all {count}") }
    desk.click("Confirm for good")
    expect desk.screen().contains("this has changed since you opened it")
    expect to_review(week.ivy) == count

    desk.click("Confirm all {count}")
    desk.click("Confirm for good")
    expect desk.is_visible("{count} jobs were confirmed.")
  })
}

test "a job that comes up behind the question isn't confirmed by its answer" with test_tabs {
  play(() => {
    week = usual_week()
    for number in 1..=48 {
      _ = week.bo.send(Server.jobs.log(Work { ..beam, description: "Beam {number}" }))
    }

    desk = week.ivy.open_tab("/review")
    desk.click("Confirm Flange")
    desk.set_network(:late_request(1s))
    desk.click("Confirm for good")
    expect not desk.is_visible("Confirm Spool")
    desk.click("Confirm all 50")
    wait(10s)
    expect desk.texts(css(".waiting h2")).has("Spool")
    desk.click("Confirm for good")
    expect desk.screen().contains("49 jobs were confirmed. 1 was left out")
    expect desk.texts(css(".waiting h2")) == ["Spool"]
  })
}

test "the inspector is told of a job that changed while their answer was on its way"
    with test_tabs {
  play(() => {
    week = usual_week()
    desk = week.ivy.open_tab("/review")
    desk.click("Confirm all 3")
    desk.set_network(:late_request(5s))
    desk.click("Confirm for good")
    week.change(each(Meanwhile.all))
    told =
      "2 jobs were confirmed. 1 was left out, having been changed, deleted or decided on meanwhile."
    wait(30s)
    expect desk.is_visible(told)
  })
}

test "the inspector is told the true number, whatever the network does" with test_tabs {
  play(() => {
    week = usual_week()
    desk = week.ivy.open_tab("/review")
    desk.click("Confirm all 3")
    desk.set_network(each(:lost_request(1), :lost_reply(1), :late_reply(5s), :repeat(5s)))
    desk.click("Confirm for good")
    expect becomes_true(45s, () => desk.is_visible("3 jobs were confirmed."))
    wait(10s)
    expect week.statuses() == List.filled(3, confirmed_by("ivy"))
  })
}
