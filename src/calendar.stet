// The workshop's calendar, which is the one in the server's time zone.
import calls
import time { Date }
import server/backend { ServerZone, Tx }
import ./state { Signature }

pub fn date_at(now: Moment, zone: ServerZone) -> Date { zone.to_local(now).date }

// The caller's signature, with today's date.
pub fn signature(tx: Tx, zone: ServerZone) -> Signature {
  Signature { inspector_id: tx.user_id, on: date_at(tx.now, zone) }
}

// Refuses a date that hasn't come yet, at the form's field of that name.
pub fn check_has_come(day: Date, today: Date, field: Str) {
  claim fails == (day > today)

  if day > today {
    fail calls.invalid("That day hasn't come yet.", field: field)
  }
}
