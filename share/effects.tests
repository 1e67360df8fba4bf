import ./samples { book, confirmed, day, qualification, scope, waiting, work }

// The qualification was tested on 15 January 2026, for 3 to 12 mm.
fn chain_with(jobs: [Job]) -> Chain {
  tig = qualification("2026-01-15")
  chains.of(tig, book("2027-03-01", [tig], jobs))
}

test "work that doesn't count says why" {
  (chain, sample) = (chain_with([waiting("2026-06-01")]), work("2026-05-01"))
  expect on_chain(Work { ..sample, metal: :aluminum }, true, chain) is none
  expect on_chain(Work { ..sample, other_thickness: 2.00 }, true, chain) is some(:too_thin)
  expect on_chain(Work { ..sample, other_thickness: 13.00 }, true, chain) is some(:too_thick)
  expect on_chain(work("2026-01-14"), true, chain) is some(:before_test)
  expect on_chain(work("2026-12-01"), true, chain) is some(:needs_earlier_job)
  expect on_chain(work("2026-12-02"), true, chain) == some(:too_late(day("2026-07-15")))
}

test "work that's older than the last link adds nothing" {
  chain = chain_with([confirmed("2026-06-01")])
  expect on_chain(work("2026-05-01"), false, chain) == some(:adds_nothing(day("2026-12-01")))
}

test "a job that closes a gap is credited with the confirmed jobs beyond it" {
  chain = chain_with([confirmed("2026-11-01")])
  expect on_chain(work("2026-06-01"), false, chain)
    == some(:extends(day("2026-07-15"), day("2027-05-01")))
}

test "a job that closes a gap is credited with the paper dates beyond it" {
  tig = samples.with_paper(qualification("2026-01-15"), ["2026-11-01"])
  chain = chains.of(tig, book("2027-03-01", [tig], [confirmed("2027-02-01")]))
  expect on_chain(work("2026-06-01"), false, chain)
    == some(:extends(day("2026-07-15"), day("2027-08-01")))
}

test "a rejected job does nothing" {
  remark = logbook.Remark { signed: samples.signature("2026-05-02"), reason: "No" }
  expect of_job(Job { ..waiting("2026-05-01"), status: :rejected(remark) }, [chain_with([])])
    .is_empty()
}

fn date_text(steps: u8) -> Text { "{day("2026-01-01").plus_days(Int(steps) * 3) else never}" }

test "what an inspector is promised is what confirming does" (earlier: List<(u8, Bool)>, next: u8) {
  var jobs = earlier.map(((at, is_confirmed)) => if is_confirmed {
    confirmed(date_text(at))
  } else {
    waiting(date_text(at))
  })

  before = chain_with(jobs)
  promised = match on_chain(work(date_text(next)), false, before) {
    some(:extends(_, to)) => to
    else => before.last_day
  }

  jobs.push(confirmed(date_text(next)))
  expect chain_with(jobs).last_day == promised
}

test "no job is said to extend a qualification that has been withdrawn" {
  withdrawal = logbook.Remark { signed: samples.signature("2026-09-01"), reason: "A mistake" }
  withdrawn = logbook.Qualification { ..qualification("2026-01-15"), withdrawal }
  job = each(waiting("2026-06-01"), confirmed("2026-06-01"))
  expect of_job(job, chains.of_logbook(book("2026-09-01", [withdrawn], [job]))).is_empty()
}
