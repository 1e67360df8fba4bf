// The stretch of the calendar that a chain is drawn along.
import locale
import time { Date }
import ../../share/chains { Chain }

// The ends are day numbers.
pub data Axis { start: Int, end: Int } where start < end

pub data Tick { key day: Date, label: Text }

// A logbook's chains share an axis, so that they can be compared. It goes back a year and a half,
// or further if that's needed to show each one's last link.
pub fn shared_by(all: [Chain], today: Date) -> Axis {
  first_test = all.map(chain => chain.qualification.tested_on.day_number()).min()
  stalest = all.map(chain => chain.last_worked().day_number()).min()
  recent = min(today.day_number() - 548, stalest else today.day_number())
  padded(max(first_test else recent, recent), today.day_number() + 184)
}

// From the test to six months from now, which is as far as any qualification can run.
pub fn whole(chain: Chain, today: Date) -> Axis {
  padded(chain.qualification.tested_on.day_number(), today.day_number() + 184)
}

// Leaves room at each end for a label.
fn padded(first: Int, last: Int) -> Axis {
  margin = (last - first).abs() / 16 + 1
  Axis { start: min(first, last) - margin, end: max(first, last) + margin }
}

pub fn Axis.shows(self, day: Date) -> Bool { @start <= day.day_number() <= @end }

// How far along a day is, as a percentage. An earlier day is below 0.
pub fn Axis.percent(self, day: Date) -> F64 {
  F64((day.day_number() - @start) * 10_000 / (@end - @start)) / 100.0
}

// The first days of up to about ten evenly spaced months.
pub fn Axis.ticks(self) -> List<Tick> {
  (first, last) = (Date.from_day_number(@start), Date.from_day_number(@end))
  months = first.year_month().through(last.year_month())
  step = [1, 2, 3, 6].first_where(it => months.size <= it * 10) else months.size.ceil_div(120) * 12
  months
    .filter(it => (it.year * 12 + it.month - 1) % step == 0 and @shows(it.first_day()))
    .map(it => Tick {
      day: it.first_day(),
      label: if it.month == 1 { "{it.year}" } else { locale.month_name(it.month, short: true) },
    })
}

// Of these days, in order, those that have room for a label. The later of two close ones wins.
pub fn Axis.with_room(self, days: [Date]) -> List<Date> {
  var kept = List<Date>()
  for day in reverse days {
    has_room = kept.last() is not some(later) or @percent(later) - @percent(day) >= 7.0
    if has_room and @percent(day) >= 2.5 { kept.push(day) }
  }

  kept.reversed()
}
