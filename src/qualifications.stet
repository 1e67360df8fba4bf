// What an inspector does with other people's qualifications.
import calls
import time { Date }
import unicode
import server/backend { ServerZone, Tx }
import server/private_rows { Private }
import ../share/logbook
import ../share/welds { Certificate, Day, Reason, Scope }
import ./access { Caller }
import ./as_saved
import ./calendar
import ./logbooks
import ./state { Qualification, Remark, State }

// Returns the new qualification's id.
export mutation enter(
  edit db: State,
  edit tx: Tx,
  zone: ServerZone,
  welder_id: Text,
  scope: Scope,
  tested_on: Day,
  certificate: Certificate,
) -> Text {
  // A fair entry is only refused if it has been made already.
  claim succeeds
    == (as_saved.may_sign(tx, welder_id)
      and (old db).names.row(welder_id) is not none
      and calendar.is_real(zone, tx.now)
      and tested_on <= zone.to_local(tx.now).date
      and not is_entered(old db, welder_id, WeldTest { scope, tested_on, certificate }))

  claim if succeeds {
    as_saved.qualification(db, welder_id, result)
      == Qualification { scope, tested_on, certificate, entered: as_saved.signed_today(tx, zone) }
  }

  caller = access.writer(tx)
  access.check_may_qualify(db, caller, welder_id)
  entered = calendar.signature(tx, zone)
  check_is_new(db, caller, welder_id, WeldTest { scope, tested_on, certificate }, entered.on)

  id = tx.new_id()
  row = Qualification { scope, tested_on, certificate, entered }
  spec saved = row
  db.qualifications.insert(id, Private(welder_id, row))
  prove identical(as_saved.qualification(db, welder_id, id), some(saved))
  id
}

// What tells one of a welder's qualifications from another.
pub data WeldTest { scope: Scope, tested_on: Date, certificate: Str }

pub fn WeldTest.is_same_as(self, other: WeldTest) -> Bool {
  @scope == other.scope
    and @tested_on == other.tested_on
    and unicode.name_key(@certificate) == unicode.name_key(other.certificate)
}

// Refuses a test that's still to come, or that has been entered already.
pub fn check_is_new(db: State, caller: Caller, welder_id: Str, taken: WeldTest, today: Date) {
  proved require caller.is_inspector
  claim succeeds == (taken.tested_on <= today and not is_entered(db, welder_id, taken))

  calendar.check_has_come(taken.tested_on, today, "tested_on")

  // Two inspectors may be typing in the same certificate.
  is_repeat = logbooks.qualifications_of(db, caller, welder_id).any(earlier => {
    logbook.Qualification { scope, tested_on, certificate, withdrawal, .. } = earlier
    withdrawal is none and taken.is_same_as(WeldTest { scope, tested_on, certificate })
  })

  if is_repeat {
    fail calls.invalid("That qualification has already been entered.")
  }
}

// An id is enough to say what the inspector saw, since a qualification is never edited.
export mutation withdraw(edit db: State, edit tx: Tx, zone: ServerZone, id: Text, reason: Reason) {
  claim succeeds
    == (calendar.is_real(zone, tx.now)
      and (old db).qualifications.row(id) is some(stored)
      and as_saved.may_sign(tx, stored.owner)
      and as_saved.qualification(old db, stored.owner, id) is some(saved)
      and saved.withdrawal is none)
  claim if succeeds {
    (old db).qualifications.row(id) is some(stored)
      and as_saved.qualification(old db, stored.owner, id) is some(was)
      and as_saved.qualification(db, stored.owner, id) == Qualification {
        ..was,
        withdrawal: Remark { signed: as_saved.signed_today(tx, zone), reason },
      }
  }

  opened = access.qualification_to_withdraw(db, access.writer(tx), id)
  withdrawal = Remark { signed: calendar.signature(tx, zone), reason }
  db.qualifications.put(id, Private(opened.welder_id, Qualification { ..opened.row, withdrawal }))
}

// ## The claims' own definitions

pub spec fn are_same_test(one: WeldTest, other: WeldTest) -> Bool {
  (one.scope, one.tested_on) == (other.scope, other.tested_on)
    and unicode.name_key(one.certificate) == unicode.name_key(other.certificate)
}

pub spec fn test_of(saved: Qualification) -> WeldTest {
  WeldTest { scope: saved.scope, tested_on: saved.tested_on, certificate: saved.certificate }
}

pub spec fn is_entered(db: State, welder_id: Str, taken: WeldTest) -> Bool {
  any other: Text {
    as_saved.qualification(db, welder_id, other) is some(earlier)
      and earlier.withdrawal is none
      and are_same_test(test_of(earlier), taken)
  }
}
