import ../../share/samples { book, confirmed, qualification, with_paper }

test "jobs and paper take their gaps from each other, and what came too late is left out" {
  tig = with_paper(qualification("2026-03-10"), ["2026-03-10", "2026-09-01", "2028-01-01"])
  jobs = ["2027-02-20", "2026-09-01", "2026-09-01", "2028-01-02"].map(on => confirmed(on))
  chain = chains.of(tig, book("2028-02-01", [tig], jobs))
  expect of_chain(chain).map(it => ("{it.day}", it.link, it.gap, "{it.until}")) == [
    ("2026-03-10", none, 0, "2026-09-10"),
    ("2026-09-01", none, 175, "2027-03-01"),
    ("2026-09-01", some(0), 0, "2027-03-01"),
    ("2026-09-01", some(1), 0, "2027-03-01"),
    ("2027-02-20", some(2), 172, "2027-08-20"),
  ]
}
