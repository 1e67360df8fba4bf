// The workshop's calendar, which is the one in the server's time zone.
import calls
import time { Date }
import server/backend { ServerZone }

pub fn date_at(now: Moment, zone: ServerZone) -> Date { zone.to_local(now).date }

// Refuses a date that hasn't come yet, at the form's field of that name.
pub fn check_has_come(day: Date, today: Date, field: Str) {
  claim fails == (day > today)

  if day > today {
    fail calls.invalid("That day hasn't come yet.", field: field)
  }
}
