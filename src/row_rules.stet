// The tests behind `State.rules`. Each judges one row of a change, where `was` is none for a row
// that's being added, and `now` is none for one that's being deleted.
import server/private_rows { Private }
import ./state { Job, Qualification, Signature }

// The rules have to judge every row, and they show none. main.stet stops any other use of this.
fn inside<T>(stored: Private<T>) -> read T {
  from stored

  stored.read(private_rows.read_as(stored.owner)) else panic("its owner can read it")
}

// ## Jobs

pub fn is_welders_own_change(was: Private<Job>?, now: Private<Job>?, user_id: Str) -> Bool {
  (was?.owner else user_id) == user_id and (now?.owner else user_id) == user_id
}

// Whether all that happened is that a waiting job was decided on.
pub fn is_only_decided(was: Private<Job>?, now: Private<Job>?) -> Bool {
  (some(earlier), some(later)) = (was, now) else return false
  earlier.owner == later.owner and inside(earlier) == Job { ..inside(later), status: :waiting }
}

pub fn is_fairly_decided(now: Private<Job>?, user_id: Str, is_inspector: Bool) -> Bool {
  job = now else return true
  match inside(job).status {
    :waiting => true
    :confirmed(signed) => is_inspector and is_by_another(signed, user_id, job.owner)
    :rejected(remark) => is_inspector and is_by_another(remark.signed, user_id, job.owner)
  }
}

pub fn is_confirmed(job: Private<Job>) -> Bool { inside(job).status is :confirmed(_) }

// ## Qualifications

pub fn is_fairly_signed(now: Private<Qualification>?, user_id: Str, is_inspector: Bool) -> Bool {
  qualification = now else return true
  latest = inside(qualification).withdrawal?.signed else inside(qualification).entered
  is_inspector and is_by_another(latest, user_id, qualification.owner)
}

pub fn is_entered_or_withdrawn(was: Private<Qualification>?, now: Private<Qualification>?) -> Bool {
  later = now else return false
  earlier = was else return inside(later).withdrawal is none
  earlier.owner == later.owner
    and inside(earlier) == Qualification { ..inside(later), withdrawal: none }
}

// A signature has to be the caller's own, and on someone else's work.
fn is_by_another(signed: Signature, user_id: Str, welder_id: Str) -> Bool {
  signed.inspector_id == user_id and user_id != welder_id
}
