// The tests behind `State.rules`. Each judges one row of a change, where `was` is none for a row
// that's being added, and `now` is none for one that's being deleted.
import time { Date }
import server/private_rows { Private }
import ./state { Job, Qualification, Signature }

// The rules have to judge every row, and they show none. main.stet stops any other use of this.
fn inside<T>(stored: Private<T>) -> read T {
  from stored

  stored.read(private_rows.read_as(stored.owner)) else panic("its owner can read it")
}

// ## Jobs

pub fn is_welders_own_change(was: Private<Job>?, now: Private<Job>?, user_id: Str) -> Bool {
  (was?.owner else user_id) == user_id and (now?.owner else user_id) == user_id
}

// Whether all that happened is that a waiting job was decided on.
pub fn is_only_decided(was: Private<Job>?, now: Private<Job>?) -> Bool {
  (some(earlier), some(later)) = (was, now) else return false
  earlier.owner == later.owner and inside(earlier) == Job { ..inside(later), status: :waiting }
}

pub fn is_fairly_decided(now: Private<Job>?, user_id: Str, is_inspector: Bool) -> Bool {
  job = now else return true
  match inside(job).status {
    :waiting => true
    :confirmed(signed) => is_inspector and is_by_another(signed, user_id, job.owner)
    :rejected(remark) => is_inspector and is_by_another(remark.signed, user_id, job.owner)
  }
}

pub fn is_confirmed(job: Private<Job>) -> Bool { inside(job).status is :confirmed(_) }

// `answers` quotes an inspector, so its welder can't make one up, reword it or drop it.
pub fn quotes_last_rejection(was: Private<Job>?, now: Private<Job>?) -> Bool {
  later = now else return true
  earlier = was else return inside(later).answers is none
  inside(later).answers == match inside(earlier).status {
    :rejected(remark) => some(remark)
    else => inside(earlier).answers
  }
}

// A decision bears the day of the change, and so does anything that a welder writes.
pub fn is_job_dated(was: Private<Job>?, now: Private<Job>?, at: Moment) -> Bool {
  later = now else return true
  job = inside(later)
  is_logged_now = is_only_decided(was, now) or is_today_somewhere(job.logged_on, at)
  is_logged_now and match job.status {
    :waiting => true
    :confirmed(signed) => is_today_somewhere(signed.on, at)
    :rejected(remark) => is_today_somewhere(remark.signed.on, at)
  }
}

// ## Qualifications

pub fn is_fairly_signed(now: Private<Qualification>?, user_id: Str, is_inspector: Bool) -> Bool {
  qualification = now else return true
  is_inspector and is_by_another(latest_signature(qualification), user_id, qualification.owner)
}

pub fn is_entered_or_withdrawn(was: Private<Qualification>?, now: Private<Qualification>?) -> Bool {
  later = now else return false
  earlier = was else return inside(later).withdrawal is none
  earlier.owner == later.owner
    and inside(earlier) == Qualification { ..inside(later), withdrawal: none }
}

pub fn is_qualification_dated(now: Private<Qualification>?, at: Moment) -> Bool {
  qualification = now else return true
  is_today_somewhere(latest_signature(qualification).on, at)
}

fn latest_signature(qualification: Private<Qualification>) -> Signature {
  inside(qualification).withdrawal?.signed else inside(qualification).entered
}

// ## Signatures and dates

// A rule can't read the server's time zone, so this allows for any. None is over 14 hours from UTC.
pub fn is_today_somewhere(day: Date, at: Moment) -> Bool {
  time.date(at - 14h) <= day <= time.date(at + 14h)
}

// A signature has to be the caller's own, and on someone else's work.
fn is_by_another(signed: Signature, user_id: Str, welder_id: Str) -> Bool {
  signed.inspector_id == user_id and user_id != welder_id
}
