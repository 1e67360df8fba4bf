import ./logbook { Qualification }
import ./samples { book, qualification, scope, signature, waiting }

fn advice(qualifications: [Qualification], jobs: [Job] = []) -> List<Text> {
  all = chains.of_logbook(book("2027-03-01", qualifications, jobs)).reversed()
  welds_for(all).map(weld => "{weld.scope.range()} by {weld.deadline} for {weld.extends.size}")
}

test "there's nothing to weld if nothing is alive" {
  expect advice([]).is_empty() and advice([qualification("2026-08-01")]).is_empty()
}

test "a weld is narrowed to suit the qualifications that lapse soonest" {
  first = qualification("2026-09-10", scope(3, 12))
  thin = qualification("2026-10-10", scope(1, 4))
  thick = qualification("2026-11-10", scope(10, none))
  expect advice([thick, first]) == ["10–12 mm by 2027-03-10 for 2"]
  expect advice([thick, thin, first])
    == ["3–4 mm by 2027-03-10 for 2", "10 mm and up by 2027-05-10 for 1"]
}

test "ranges that only touch can share a weld, but different metals or processes can't" {
  first = qualification("2026-09-10", scope(3, 12))
  expect advice([first, qualification("2026-10-10", scope(12, 20))])
    == ["12 mm by 2027-03-10 for 2"]
  other = each(Scope { ..scope(3, 12), metal: :aluminum }, Scope { ..scope(3, 12), process: :mig })
  expect advice([first, qualification("2026-09-10", other)]).size == 2
}

test "a weld can be due today, but a lapsed qualification neither joins it nor sets its deadline" {
  (last_chance, lapsed) = (qualification("2026-09-01"), qualification("2026-08-31", scope(3, 20)))
  expect advice([lapsed, last_chance]) == ["3–12 mm by 2027-03-01 for 1"]
}

test "a waiting job gives a deadline to a lapsed qualification, and doesn't move one that's alive" {
  expect advice([qualification("2026-03-20")], jobs: [waiting("2026-09-08")])
    == ["3–12 mm by 2027-03-08 for 1"]
  expect advice([qualification("2026-09-05")], jobs: [waiting("2027-02-01")])
    == ["3–12 mm by 2027-03-05 for 1"]
}

test "a waiting job brings no weld for a qualification that's replaced or withdrawn" {
  (lapsed, jobs) = (qualification("2026-03-20"), [waiting("2026-09-08")])
  expect advice([lapsed, qualification("2026-10-01", scope(3, 20))], jobs: jobs)
    == ["3–20 mm by 2027-04-01 for 1"]

  withdrawal = logbook.Remark { signed: signature("2027-01-01"), reason: "A mistake" }
  expect advice([Qualification { ..lapsed, withdrawal }], jobs: jobs).is_empty()
}
