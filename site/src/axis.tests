import messages
import ../../share/samples { book, confirmed, day, qualification }

with Intl = messages.English {}

fn between(first: Str, last: Str) -> Axis {
  Axis { start: day(first).day_number(), end: day(last).day_number() }
}

test "ticks thin out as the axis grows, and January shows its year" {
  expect between("2026-10-15", "2027-02-15").ticks().map(tick => copy tick.label)
    == ["Nov", "Dec", "2027", "Feb"]
  expect between("2025-10-15", "2027-08-15").ticks().map(tick => copy tick.label)
    == ["2026", "Apr", "Jul", "Oct", "2027", "Apr", "Jul"]
  expect between("1950-01-01", "2027-08-15").ticks().size == 10
}

test "of two days that are close together, only the later is labeled" {
  days = ["2025-12-01", "2026-02-01", "2026-02-03", "2026-03-01"].map(text => Date { ..day(text) })
  expect between("2026-01-01", "2026-04-11").with_room(days) == days[2..]
}

test "a shared axis leaves out old history, but never a chain's last link" {
  (today, tig) = ("2027-03-01", qualification("2024-01-01"))
  kept_up = ["2024-06-01", "2024-12-01", "2025-06-01", "2025-12-01"].map(on => confirmed(on))
  recent = shared_by(chains.of_logbook(book(today, [tig], kept_up)), day(today))
  expect not recent.shows(day("2025-06-01")) and recent.shows(day("2027-09-01"))
  expect shared_by(chains.of_logbook(book(today, [tig], [])), day(today)).shows(tig.tested_on)
}
