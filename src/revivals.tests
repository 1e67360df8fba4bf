// "Confirm all" warns of the qualifications that it would bring alive.
import calls { Seen }
import test_tabs { BrowserTab, css }
import time { Date }
import server/scenarios { wait }
import ../share/samples { day, scope, work }
import ./jobs
import ./main { play }
import ./qualifications
import ./review
import ./scenes {
  chains_of, for_good, id_of, invited, logged, qualified, signed_in, standings, weld,
}

with scenarios, test_tabs

fn warning(desk: BrowserTab) -> Text { desk.texts(css("dialog p")).join(" ") }

test "the question names a lapsed qualification that two jobs would bring alive between them" {
  play(() => {
    (ann, ivy) = (invited("ann"), invited("ivy", :inspector))
    _ = qualified(ann, ivy, scope(3, 12), "2026-03-20")
    for done_on in ["2026-08-01", "2027-01-20"] { _ = logged(ann, work(done_on)) }
    desk = ivy.open_tab("/review")
    desk.click("Confirm all 2")
    expect warning(desk)
      == "ann's TIG on stainless steel, 3–12 mm, shows as lapsed and would be current again, to Jul 20, 2027. {for_good}"
    desk.click("Cancel")
    expect standings(ann) == ["Lapsed to 2026-09-20"]

    desk.click("Confirm all 2")
    desk.click("Confirm for good")
    expect standings(ann) == ["Current to 2027-07-20"]
  })
}

test "the question names a replaced qualification, and not the retest that's alive already" {
  play(() => {
    (ann, ivy) = (invited("ann"), invited("ivy", :inspector))
    _ = qualified(ann, ivy, scope(3, 12), "2025-11-10")
    _ = qualified(ann, ivy, scope(3, 20), "2027-02-01")
    for done_on in ["2026-04-01", "2026-09-20"] { _ = logged(ann, work(done_on)) }
    desk = ivy.open_tab("/review")
    desk.click("Confirm all 2")
    expect warning(desk)
      == "ann's TIG on stainless steel, 3–12 mm, shows as replaced and would be current again, to Mar 20, 2027. {for_good}"
    desk.click("Confirm for good")
    expect standings(ann) == ["Due soon to 2027-03-20", "Current to 2027-08-01"]
  })
}

test "the question names each qualification once, with the most urgent welder's first" {
  play(() => {
    (ann, bo, ivy) = (invited("ann"), invited("bo"), invited("ivy", :inspector))
    _ = qualified(ann, ivy, scope(3, 12), "2026-03-20")
    _ = qualified(ann, ivy, scope(3, 8), "2026-03-25")
    _ = qualified(bo, ivy, scope(3, 12), "2026-03-10")
    _ = logged(ann, work("2026-09-15"))
    _ = logged(ann, weld("Gate", "2027-02-01", :stick, :carbon_steel, 6))
    for done_on in ["2026-09-01", "2026-09-02"] { _ = logged(bo, work(done_on)) }
    desk = ivy.open_tab("/review")
    desk.click("Confirm all 4")
    expect desk.texts(css("dialog h2")) == ["Confirm 4 jobs by 2 welders?"]
    expect warning(desk)
      == [
        "bo's TIG on stainless steel, 3–12 mm, shows as lapsed and would be current again, to Mar 2, 2027.",
        "ann's TIG on stainless steel, 3–12 mm, shows as lapsed and would be current again, to Mar 15, 2027.",
        "ann's TIG on stainless steel, 3–8 mm, shows as lapsed and would be current again, to Mar 15, 2027.",
        "1 of them counts towards no qualification.",
        for_good,
      ].join(" ")
  })
}

test "a job that's beyond the screen doesn't count towards the warning" {
  play(() => {
    (ann, ivy) = (invited("ann"), invited("ivy", :inspector))
    _ = qualified(ann, ivy, scope(3, 12), "2026-03-20")
    for _ in 0..50 { _ = ann.send(Server.jobs.log(work("2026-08-01"))) }
    _ = logged(ann, work("2027-01-20"))
    desk = ivy.open_tab("/review")
    desk.click("Confirm all 50")
    expect warning(desk) == for_good
    desk.click("Confirm for good")
    expect standings(ann) == ["Lapsed to 2027-02-01"]
    expect desk.texts(css(".impacts .warning")) == [
      "It shows as lapsed now. It would be current again, because this job is dated before the lapse.",
    ]
  })
}

test "an answer is stopped if the warning has changed behind the question, though no job has" {
  play(() => {
    (ann, ivy) = (invited("ann"), invited("ivy", :inspector))
    for done_on in ["2026-08-01", "2027-01-20"] { _ = logged(ann, work(done_on)) }
    desk = ivy.open_tab("/review")
    desk.click("Confirm all 2")
    _ = qualified(ann, signed_in("admin"), scope(3, 12), "2026-03-20")
    wait(20s)
    desk.click("Confirm for good")
    expect desk.screen().contains("Please check it and try again.")
    expect standings(ann) == ["Lapsed to 2026-09-20"]

    desk.click("Confirm all 2")
    expect warning(desk).contains("would be current again, to Jul 20, 2027.")
    desk.click("Confirm for good")
    expect standings(ann) == ["Current to 2027-07-20"]
  })
}

// ## Any workshop, against what accepting really does

// Ivy is the inspector, so her own jobs aren't in the question.
type Welder = ann | bo | ivy
type MonthsAgo = Int where 1 <= it <= 12
type Verdict = waiting | confirmed | rejected
data Retest { welder: Welder, months_ago: MonthsAgo, is_wider: Bool, is_withdrawn: Bool }
data Weld { welder: Welder, months_ago: MonthsAgo, is_a_day_early: Bool, verdict: Verdict }
type Retests = List<Retest> where it.size <= 3
type Welds = List<Weld> where it.size <= 10

// It's six whole months from such a day to today, so a day earlier just misses.
fn months_back(months: Int, is_a_day_early: Bool = false) -> Text {
  date = day("2027-03-01").plus_months(-months) else never
  "{date.plus_days(if is_a_day_early { -1 } else { 0 }) else never}"
}

fn written(date: Date) -> Text {
  months = "JanFebMarAprMayJunJulAugSepOctNovDec"
  "{months[date.month * 3 - 3..date.month * 3]} {date.day}, {date.year}"
}

test "the question names just the qualifications that accepting brings alive" (
  retests: Retests,
  welds: Welds,
  is_crowded: Bool,
) {
  set_time_limit(5m)
  play(() => {
    (people, admin) =
      ([invited("ann"), invited("bo"), invited("ivy", :inspector)], signed_in("admin"))

    // Everyone has lapsed, and has a job waiting that was in time but isn't enough by itself.
    for person in people {
      _ = qualified(person, admin, scope(3, 12), months_back(14))
      _ = logged(person, work(months_back(9)))
    }

    for at, retest in retests {
      covers = scope(3, if retest.is_wider { 20 } else { 10 })
      welder_id = id_of(people[Int(retest.welder)])
      tested_on = day(months_back(retest.months_ago))
      id = admin.send(Server.qualifications.enter(welder_id, covers, tested_on, "WQ-{at}"))
      if retest.is_withdrawn { admin.send(Server.qualifications.withdraw(id, "No")) }
    }

    for weld in welds {
      job = logged(
        people[Int(weld.welder)],
        work(months_back(weld.months_ago, weld.is_a_day_early)),
      )
      match weld.verdict {
        :waiting => {}
        :confirmed => admin.send(Server.review.confirm(Seen.of(job)))
        :rejected => admin.send(Server.review.reject(Seen.of(job), "No"))
      }
    }

    // These are older, and so leave room on the screen for few others that aren't urgent.
    for _ in 0..if is_crowded { 47 } else { 0 } {
      _ = people[0].send(Server.jobs.log(work("2020-01-01")))
    }

    before = people.map(person => chains_of(person))
    desk = people[2].open_tab("/review")
    desk.click(css("main > header button"))
    told = warning(desk)
    desk.click("Confirm for good")
    expect desk.screen().contains("jobs were confirmed.")

    var revived = 0
    for welder in Welder.all {
      for after in chains_of(people[Int(welder)]) {
        was = before[Int(welder)].first_where(it => it.qualification == after.qualification)
          else never
        if was.standing.is_alive or not after.standing.is_alive { continue }
        revived += 1
        expect told.contains(
          "{welder.name}'s {was.qualification.scope.title()}, shows as {was.standing.name} and would be current again, to {written(after.last_day)}."
        )
      }
    }

    expect told.split_text("would be current again").list().size == revived + 1
  })
}
