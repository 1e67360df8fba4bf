import messages
import ../../share/logbook { Qualification, Remark }
import ../../share/samples { book, day, qualification, signature }

with Intl = messages.English {}

fn days_after_test(days: Int) -> Date { day("2026-01-15").plus_days(days) else never }

// With no jobs, it's current through 15 July, which is 181 days after its test.
test "the words for how a qualification ends give its lapse just if it had one, and any withdrawal" (
  withdrawn_after: u8?,
  days_since: u8,
) {
  withdrawn_on = withdrawn_after.map(days => days_after_test(days))
  today = days_after_test(Int(withdrawn_after else 0) + days_since)
  withdrawal = withdrawn_on.map(on => Remark { signed: signature("{on}"), reason: "No" })
  tig = Qualification { ..qualification("2026-01-15"), withdrawal }
  text = lapse_text(chains.of(tig, book("{today}", [tig], [])))

  has_lapsed = (withdrawn_on else today) > day("2026-07-15")
  expect text.starts_with("Lapsed after Jul 15, 2026") == has_lapsed
  expect text.starts_with("Lapses after Jul 15, 2026") == (not has_lapsed and withdrawal is none)
  if withdrawn_on is some(on) { expect text.contains(locale.date(on)) }
}
