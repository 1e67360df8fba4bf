// The workshop's calendar, which is the one in the server's time zone.
import calls
import time { Date }
import server/backend { ServerZone, Tx }
import ./row_rules
import ./state { Signature }

pub fn date_at(now: Moment, zone: ServerZone) -> Date { zone.to_local(now).date }

// Whether the zone is one that a workshop could be in. TZ can spell out any offset.
pub spec fn is_real(zone: ServerZone, now: Moment) -> Bool {
  -14 * 3600 <= zone.offset_at(now).seconds <= 14 * 3600
}

// The day that a change is recorded under.
pub fn today(tx: Tx, zone: ServerZone) -> Date {
  claim succeeds == is_real(zone, tx.now)
  claim if succeeds {
    result == zone.to_local(tx.now).date and row_rules.is_today_somewhere(result, tx.now)
  }

  if zone.offset_at(tx.now).seconds.abs() > 14 * 3600 {
    fail calls.invalid("The server's time zone is wrong. Ask whoever runs it to check TZ.")
  }

  date_at(tx.now, zone)
}

// The caller's signature, with today's date.
pub fn signature(tx: Tx, zone: ServerZone) -> Signature {
  Signature { inspector_id: tx.user_id, on: today(tx, zone) }
}

// Refuses a date that hasn't come yet, at the form's field of that name.
pub fn check_has_come(day: Date, today: Date, field: Str) {
  claim fails == (day > today)

  if day > today {
    fail calls.invalid("That day hasn't come yet.", field: field)
  }
}
