import ./samples {
  book, confirmed, day, days, qualification, rejected, scope, signature, waiting, with_paper,
}

fn standings_on(today: Str, qualifications: [Qualification]) -> List<Standing> {
  of_logbook(book(today, qualifications, [])).map(chain => chain.standing)
}

test "a qualification is due soon for its last 30 days, and has lapsed the day after" {
  tig = qualification("2026-01-15")
  expect standings_on("2026-06-14", [tig]) == [:current]
  expect standings_on(each("2026-06-15", "2026-07-15"), [tig]) == [:due_soon]
  expect standings_on("2026-07-16", [tig]) == [:lapsed]
}

test "a lapsed qualification is only replaced by a later test that covers all of it" {
  (today, lapsed) = ("2026-09-01", qualification("2026-01-15"))
  retest = qualification("2026-08-01", each(scope(3, 12), scope(2, none)))
  expect standings_on(today, [lapsed, retest]) == [:current, :replaced]
  expect standings_on(today, [lapsed, qualification("2026-08-01", scope(3, 10))])
    == [:current, :lapsed]

  withdrawal = logbook.Remark { signed: signature(today), reason: "A mistake" }
  expect standings_on(today, [lapsed, Qualification { ..retest, withdrawal }])
    == [:lapsed, :withdrawn]
}

test "a chain has the confirmed jobs between the test and the lapse, oldest first" {
  tig = qualification("2026-01-15")
  jobs = ["2027-02-01", "2026-06-01", "2026-01-15", "2026-01-14"].map(on => confirmed(on))
  chain = of(tig, book("2027-03-01", [tig], jobs))
  expect chain.links.map(job => copy job.id) == ["2026-01-15", "2026-06-01"]
  expect chain.last_day == day("2026-12-01") and chain.last_worked() == day("2026-06-01")
  expect chain.too_late == [confirmed("2027-02-01")]
}

test "a waiting job that bridges a gap would bring the later ones with it" {
  tig = qualification("2026-01-15")
  jobs = [waiting("2027-06-01"), confirmed("2026-11-01"), waiting("2026-06-01")]
  chain = of(tig, book("2027-06-01", [tig], jobs))
  expect chain.last_day == day("2026-07-15") and chain.links.is_empty()
  expect chain.last_day_with_waiting == day("2027-05-01")
    and chain.waiting == [waiting("2026-06-01")]
}

test "a rejected job gives no hope of a later last day" {
  tig = qualification("2026-01-15")
  remark = logbook.Remark { signed: signature("2026-06-02"), reason: "No" }
  chain =
    of(tig, book("2026-06-02", [tig], [Job { ..waiting("2026-06-01"), status: :rejected(remark) }]))
  expect chain.last_day_with_waiting == day("2026-07-15") and chain.waiting.is_empty()
}

test "of two lapsed qualifications for the same work, the later still asks for attention" {
  both = [qualification("2025-01-15"), qualification("2026-01-15")]
  expect standings_on("2026-09-01", both) == [:lapsed, :replaced]
}

test "a waiting job raises hopes if it was done on the last day, and not on the day after" {
  tig = qualification("2026-01-15")
  in_time = of(tig, book("2026-08-01", [tig], [waiting("2026-07-15")]))
  expect in_time.last_day_with_waiting == day("2027-01-15") and in_time.waiting.size == 1

  late = of(tig, book("2026-08-01", [tig], [waiting("2026-07-16")]))
  expect late.last_day_with_waiting == day("2026-07-15") and late.waiting.is_empty()
}

fn rescue_on(today: Str, jobs: [Job]) -> Rescue? {
  tig = qualification("2026-01-15")
  of(tig, book(today, [tig], jobs)).rescue
}

test "a rejected job can save a qualification up to the day that it would carry it to" {
  jobs = [rejected("2027-01-16"), rejected("2026-07-15")]
  expect rescue_on(each("2026-07-16", "2027-01-15"), jobs)
    == Rescue { last_day: day("2027-01-15"), jobs: [rejected("2026-07-15")] }
  expect rescue_on(each("2026-07-15", "2027-01-16"), jobs) is none
}

test "a rescue brings in the confirmed jobs beyond the gap, unless waiting ones would already" {
  jobs = [rejected("2026-06-01"), confirmed("2026-11-01")]
  expect rescue_on("2027-03-01", jobs)
    == Rescue { last_day: day("2027-05-01"), jobs: [rejected("2026-06-01")] }
  expect rescue_on("2027-03-01", jobs + [waiting("2026-06-02")]) is none
}

test "a chain keeps its paper dates apart from its jobs, and splits them at the lapse" {
  tig = with_paper(qualification("2025-03-10"), ["2027-01-02", "2026-07-01", "2025-09-10"])
  chain = of(tig, book("2027-03-01", [tig], [confirmed("2026-02-02")]))
  expect chain.last_day == day("2027-01-01") and chain.links == [confirmed("2026-02-02")]
  expect chain.paper_links == days(["2025-09-10", "2026-07-01"])
  expect chain.paper_too_late == days(["2027-01-02"]) and chain.too_late.is_empty()
  expect chain.days_worked() == days(["2025-03-10", "2025-09-10", "2026-02-02", "2026-07-01"])
  expect chain.last_worked() == day("2026-07-01")
}

test "a waiting or rejected job could close a gap in the paper" {
  tig = with_paper(qualification("2025-03-10"), ["2025-09-10", "2026-03-11", "2026-09-04"])
  hoped = of(tig, book("2027-03-01", [tig], [waiting("2026-02-02")]))
  expect hoped.last_day == day("2026-03-10") and hoped.deadline() == day("2027-03-04")
  expect of(tig, book("2027-03-01", [tig], [rejected("2026-02-02")])).rescue?.last_day
    == day("2027-03-04")
}
