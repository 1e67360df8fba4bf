import ./samples { confirmed, day, qualification, scope, with_paper, work }

// When a qualification that was tested on 15 January 2026, for 3 to 12 mm, runs out.
fn runs_to(jobs: [Job]) -> Text { "{last_day(qualification("2026-01-15"), jobs)}" }

test "six months are counted on the calendar" {
  expect six_months_after(day("2026-01-15")) == day("2026-07-15")
  expect six_months_after(day("2026-08-31")) == day("2027-02-28")
  expect six_months_after(day("2027-08-31")) == day("2028-02-29")
  expect six_months_after(day("9999-08-01")) == day("9999-12-31")
}

test "each job carries a qualification six months from the day it was done, in any order" {
  expect runs_to([]) == "2026-07-15"
  expect runs_to([confirmed("2026-10-01"), confirmed("2026-05-01"), confirmed("2026-05-01")])
    == "2027-04-01"
}

test "a job on the last day is in time, and none after it is" {
  expect runs_to([confirmed("2026-07-15")]) == "2027-01-15"
  expect runs_to([confirmed("2026-07-16"), confirmed("2026-08-01")]) == "2026-07-15"
}

test "a job that's waiting or rejected neither extends a qualification nor bridges a gap" {
  remark = logbook.Remark { signed: samples.signature("2026-05-02"), reason: "No" }
  status = each(logbook.Status.waiting, :rejected(remark))
  expect runs_to([Job { ..confirmed("2026-05-01"), status }, confirmed("2026-10-01")])
    == "2026-07-15"
}

test "a job has to fit entirely, and the range includes its ends" {
  sample = work("2026-05-01")
  expect fits(Work { ..sample, thickness: 12, other_thickness: 3.00 }, scope(3, 12))
  expect fits(Work { ..sample, thickness: 1_000 }, scope(3, none))
  for misfit in [
    Work { ..sample, other_thickness: 12.01 },
    Work { ..sample, other_thickness: 2.99 },
    Work { ..sample, process: :mig },
    Work { ..sample, metal: :carbon_steel },
  ] {
    expect runs_to([Job { ..confirmed("2026-05-01"), work: misfit }]) == "2026-07-15"
  }
}

test "it agrees with crossing the days off a calendar" (gaps: List<u8>) {
  tested = qualification("2026-01-15")
  var jobs = List<Job>(), done_on = day("2025-12-01")
  for gap in gaps[..min(gaps.size, 12)] {
    done_on = day("{done_on.plus_days(gap) else never}")
    jobs.insert(0, confirmed("{done_on}"))
  }

  var today = tested.tested_on, last_worked = tested.tested_on
  loop {
    if jobs.any(job => job.work.done_on == today) { last_worked = today }
    if some(today) == last_worked.plus_months(6) { break }
    today = today.plus_days(1) else never
  }

  expect last_day(tested, jobs) == today
}

test "a job from after a withdrawal isn't part of the chain" {
  withdrawal = logbook.Remark { signed: samples.signature("2026-04-01"), reason: "Poor welds" }
  withdrawn = Qualification { ..qualification("2026-01-15"), withdrawal }
  expect last_day(withdrawn, [confirmed("2026-04-01"), confirmed("2026-04-02")])
    == day("2026-10-01")
}

test "a paper date counts just like a confirmed job that was done that day" (
  steps: List<(u8, Bool)>,
) {
  tig = qualification("2026-01-15")
  var as_jobs = List<Job>(), jobs = List<Job>(), dates = List<Text>(), done_on = tig.tested_on
  for (gap, is_paper) in steps[..min(steps.size, 12)] {
    done_on = done_on.plus_days(gap) else never
    as_jobs.push(confirmed("{done_on}"))
    if is_paper { dates.insert(0, "{done_on}") } else { jobs.push(confirmed("{done_on}")) }
  }

  expect last_day(with_paper(tig, dates.map(text => text[..])), jobs) == last_day(tig, as_jobs)
}

test "paper that's struck out counts for nothing" {
  tig = with_paper(qualification("2026-01-15"), ["2026-07-15"])
  strike = logbook.Remark { signed: samples.signature("2026-08-01"), reason: "No" }
  struck = logbook.StruckPaper { paper: tig.paper else never, strike }
  expect last_day(tig, []) == day("2027-01-15")
  expect last_day(Qualification { ..tig, paper: none, struck_papers: [struck] }, [])
    == day("2026-07-15")
}
