// The tests behind `State.rules`. Each judges one row of a change, where `was` is none for a row
// that's being added, and `now` is none for one that's being deleted.
import time { Date }
import server/private_rows { Private }
import ./state { Job, Paper, Qualification, Signature, StruckPaper }

// The rules have to judge every row, and they show none. main.stet stops any other use of this.
fn inside<T>(stored: Private<T>) -> read T {
  from stored

  stored.read(private_rows.read_as(stored.owner)) else panic("its owner can read it")
}

// ## Jobs

pub fn is_welders_own_change(was: Private<Job>?, now: Private<Job>?, user_id: Str) -> Bool {
  (was?.owner else user_id) == user_id and (now?.owner else user_id) == user_id
}

// Whether all that happened is that a waiting job was decided on.
pub fn is_only_decided(was: Private<Job>?, now: Private<Job>?) -> Bool {
  (some(earlier), some(later)) = (was, now) else return false
  earlier.owner == later.owner and inside(earlier) == Job { ..inside(later), status: :waiting }
}

pub fn is_fairly_decided(now: Private<Job>?, user_id: Str, is_inspector: Bool) -> Bool {
  job = now else return true
  match inside(job).status {
    :waiting => true
    :confirmed(signed) => is_inspector and is_by_another(signed, user_id, job.owner)
    :rejected(remark) => is_inspector and is_by_another(remark.signed, user_id, job.owner)
  }
}

pub fn is_confirmed(job: Private<Job>) -> Bool { inside(job).status is :confirmed(_) }

// `answers` quotes an inspector, so its welder can't make one up, reword it or drop it.
pub fn quotes_last_rejection(was: Private<Job>?, now: Private<Job>?) -> Bool {
  later = now else return true
  earlier = was else return inside(later).answers is none
  inside(later).answers == match inside(earlier).status {
    :rejected(remark) => some(remark)
    else => inside(earlier).answers
  }
}

// A decision bears the day of the change, and so does anything that a welder writes.
pub fn is_job_dated(was: Private<Job>?, now: Private<Job>?, at: Moment) -> Bool {
  later = now else return true
  job = inside(later)
  is_logged_now = is_only_decided(was, now) or is_today_somewhere(job.logged_on, at)
  is_logged_now and match job.status {
    :waiting => true
    :confirmed(signed) => is_today_somewhere(signed.on, at)
    :rejected(remark) => is_today_somewhere(remark.signed.on, at)
  }
}

// ## Qualifications

pub fn is_fairly_signed(now: Private<Qualification>?, user_id: Str, is_inspector: Bool) -> Bool {
  qualification = now else return true
  is_inspector and is_by_another(latest_signature(qualification), user_id, qualification.owner)
}

pub fn is_entered_or_withdrawn(was: Private<Qualification>?, now: Private<Qualification>?) -> Bool {
  later = now else return false
  earlier = was else return inside(later).withdrawal is none
  earlier.owner == later.owner
    and inside(earlier) == Qualification { ..inside(later), withdrawal: none }
}

pub fn is_qualification_dated(now: Private<Qualification>?, at: Moment) -> Bool {
  qualification = now else return true
  is_today_somewhere(latest_signature(qualification).on, at)
}

fn latest_signature(qualification: Private<Qualification>) -> Signature {
  inside(qualification).withdrawal?.signed else inside(qualification).entered
}

// ## Paper records

// Whether the change leaves all but a qualification's paper as it was. The tests below judge it
// then.
pub fn is_only_paper(was: Private<Qualification>?, now: Private<Qualification>?) -> Bool {
  (some(earlier), some(later)) = (was, now) else return false
  earlier.owner == later.owner and without_paper(inside(earlier)) == without_paper(inside(later))
}

fn without_paper(qualification: Qualification) -> Qualification {
  Qualification { ..qualification, paper: none, struck_papers: [] }
}

data Papers { standing: Paper? = none, struck: List<StruckPaper> = [] }

fn papers_of(row: Private<Qualification>?) -> Papers {
  stored = row else return Papers {}
  Papers { standing: inside(stored).paper, struck: inside(stored).struck_papers }
}

// A record is either added where none stands, or moved as it is to the end of the struck ones.
pub fn is_paper_kept(was: Private<Qualification>?, now: Private<Qualification>?) -> Bool {
  (earlier, later) = (papers_of(was), papers_of(now))
  if earlier == later { return true }
  paper = earlier.standing else return later.struck == earlier.struck
  last = later.struck.last() else return false
  later.standing is none
    and last.paper == paper
    and later.struck[..later.struck.size - 1] == earlier.struck
}

// The signature on the record that the change adds, or on its strike. It's none if it does neither.
fn paper_signature(was: Private<Qualification>?, now: Private<Qualification>?) -> Signature? {
  (earlier, later) = (papers_of(was), papers_of(now))
  if earlier == later { return none }
  if later.standing is some(paper) { paper.signed } else { later.struck.last()?.strike.signed }
}

pub fn is_paper_fairly_signed(
  was: Private<Qualification>?,
  now: Private<Qualification>?,
  user_id: Str,
  is_inspector: Bool,
) -> Bool {
  (some(signed), some(later)) = (paper_signature(was, now), now) else return true
  is_inspector and is_by_another(signed, user_id, later.owner)
}

pub fn is_paper_dated(
  was: Private<Qualification>?,
  now: Private<Qualification>?,
  at: Moment,
) -> Bool {
  paper_signature(was, now) is not some(signed) or is_today_somewhere(signed.on, at)
}

pub fn leaves_withdrawn_paper_alone(
  was: Private<Qualification>?,
  now: Private<Qualification>?,
) -> Bool {
  later = now else return true
  inside(later).withdrawal is none or papers_of(was) == papers_of(now)
}

// ## Signatures and dates

// A rule can't read the server's time zone, so this allows for any. None is over 14 hours from UTC.
pub fn is_today_somewhere(day: Date, at: Moment) -> Bool {
  time.date(at - 14h) <= day <= time.date(at + 14h)
}

// A signature has to be the caller's own, and on someone else's work.
fn is_by_another(signed: Signature, user_id: Str, welder_id: Str) -> Bool {
  signed.inspector_id == user_id and user_id != welder_id
}
