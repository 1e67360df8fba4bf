// The tests behind rules.stet. `was` is a row before the change, or none if it's being added. `now`
// is that row after the change, or none if it's being deleted.
import time { Date }
import server/private_rows { Private }
import ./names { first_admin, has_name, is_taken }
import ./state { Job, Paper, Qualification, Signature, State, StruckPaper }

// The rules have to judge every row, and they show none. main.stet stops any other use of this.
fn inside<T>(stored: Private<T>) -> read T {
  from stored

  stored.read(private_rows.read_as(stored.owner)) else panic("its owner can read it")
}

// ## Names

// `id` is the account whose name has changed, and `user_id` is whoever changed it.
pub fn is_no_new_namesake(before: State, after: State, id: Str, user_id: Str) -> Bool {
  name = after.names.get(id) else return true
  is_from_settings = not before.names.has(id) and id == user_id and name == first_admin
  has_name(before, id, name) or is_from_settings or not is_taken(after, id, name)
}

pub fn leaves_own_name_alone(before: State, after: State, id: Str, user_id: Str) -> Bool {
  id != user_id
    or not is_renamed(before, after, id)
    or (has_name(before, id, first_admin) and not has_name(after, id, first_admin))
}

pub fn leaves_holder_alone(before: State, after: State, id: Str) -> Bool {
  not is_renamed(before, after, id) or after.qualifications.count_by(it => it.welder, id) == 0
}

// Losing a name counts, but being given a first one doesn't.
fn is_renamed(before: State, after: State, id: Str) -> Bool {
  before.names.get(id) is some(was) and after.names.get(id) != was
}

// A change could break this by adding a row or by removing a name.
pub fn are_logbooks_named(before: State, after: State) -> Bool {
  State { names, jobs, qualifications } = after
  jobs.all_new_values(before.jobs, row => row.owner, id => names.has(id))
    and qualifications.all_new_values(before.qualifications, row => row.owner, id => names.has(id))
    and names.all_changes(before.names, (id, _, now) => {
      now is not none
        or jobs.count_by(it => it.welder, id) + qualifications.count_by(it => it.welder, id) == 0
    })
}

// ## Jobs

// Anyone else can do no more than decide on it.
pub fn is_left_to_its_welder(was: Private<Job>?, now: Private<Job>?, user_id: Str) -> Bool {
  is_own = (was?.owner else user_id) == user_id and (now?.owner else user_id) == user_id
  is_own or is_only_decided(was, now)
}

// Whether all that happened is that a waiting job was decided on.
fn is_only_decided(was: Private<Job>?, now: Private<Job>?) -> Bool {
  (some(earlier), some(later)) = (was, now) else return false
  earlier.owner == later.owner and inside(earlier) == Job { ..inside(later), status: :waiting }
}

pub fn is_fairly_decided(now: Private<Job>?, user_id: Str, is_inspector: Bool) -> Bool {
  job = now else return true
  match inside(job).status {
    :waiting => true
    :confirmed(signed) => is_inspector and is_by_another(signed, user_id, job.owner)
    :rejected(remark) => is_inspector and is_by_another(remark.signed, user_id, job.owner)
  }
}

pub fn is_confirmed(job: Private<Job>) -> Bool { inside(job).status is :confirmed(_) }

// `answers` quotes an inspector, so its welder can't make one up, reword it or drop it.
pub fn quotes_last_rejection(was: Private<Job>?, now: Private<Job>?) -> Bool {
  later = now else return true
  earlier = was else return inside(later).answers is none
  inside(later).answers == match inside(earlier).status {
    :rejected(remark) => some(remark)
    else => inside(earlier).answers
  }
}

// A decision bears the day of the change, and so does anything that a welder writes.
pub fn is_job_dated(was: Private<Job>?, now: Private<Job>?, at: Moment) -> Bool {
  later = now else return true
  job = inside(later)
  is_logged_now = is_only_decided(was, now) or is_today_somewhere(job.logged_on, at)
  is_logged_now and match job.status {
    :waiting => true
    :confirmed(signed) => is_today_somewhere(signed.on, at)
    :rejected(remark) => is_today_somewhere(remark.signed.on, at)
  }
}

// ## Qualifications

// It's added without a withdrawal, and then only its paper changes, or it's withdrawn.
pub fn stays_as_entered(was: Private<Qualification>?, now: Private<Qualification>?) -> Bool {
  later = now else return false
  earlier = was else return inside(later).withdrawal is none
  is_only_paper(was, now)
    or (earlier.owner == later.owner
      and inside(earlier) == Qualification { ..inside(later), withdrawal: none })
}

pub fn is_fairly_signed(
  was: Private<Qualification>?,
  now: Private<Qualification>?,
  user_id: Str,
  is_inspector: Bool,
) -> Bool {
  (some(signed), some(later)) = (qualification_signature(was, now), now) else return true
  is_inspector and is_by_another(signed, user_id, later.owner)
}

pub fn is_qualification_dated(
  was: Private<Qualification>?,
  now: Private<Qualification>?,
  at: Moment,
) -> Bool {
  qualification_signature(was, now) is not some(signed) or is_today_somewhere(signed.on, at)
}

// The signature on the entry or the withdrawal that the change makes. It's none for a change to
// just the paper, which has a signature of its own.
fn qualification_signature(
  was: Private<Qualification>?,
  now: Private<Qualification>?,
) -> Signature? {
  later = try now
  if is_only_paper(was, now) { return none }
  inside(later).withdrawal?.signed else inside(later).entered
}

fn is_only_paper(was: Private<Qualification>?, now: Private<Qualification>?) -> Bool {
  (some(earlier), some(later)) = (was, now) else return false
  earlier.owner == later.owner and without_paper(inside(earlier)) == without_paper(inside(later))
}

fn without_paper(qualification: Qualification) -> Qualification {
  Qualification { ..qualification, paper: none, struck_papers: [] }
}

// ## Paper records

data Papers { standing: Paper? = none, struck: List<StruckPaper> = [] }

fn papers_of(row: Private<Qualification>?) -> Papers {
  stored = row else return Papers {}
  Papers { standing: inside(stored).paper, struck: inside(stored).struck_papers }
}

// A record is either added where none stands, or moved as it is to the end of the struck ones.
pub fn is_paper_kept(was: Private<Qualification>?, now: Private<Qualification>?) -> Bool {
  (earlier, later) = (papers_of(was), papers_of(now))
  if earlier == later { return true }
  paper = earlier.standing else return later.struck == earlier.struck
  last = later.struck.last() else return false
  later.standing is none
    and last.paper == paper
    and later.struck[..later.struck.size - 1] == earlier.struck
}

// The signature on the record that the change adds, or on its strike. It's none if it does neither.
fn paper_signature(was: Private<Qualification>?, now: Private<Qualification>?) -> Signature? {
  (earlier, later) = (papers_of(was), papers_of(now))
  if earlier == later { return none }
  if later.standing is some(paper) { paper.signed } else { later.struck.last()?.strike.signed }
}

pub fn is_paper_fairly_signed(
  was: Private<Qualification>?,
  now: Private<Qualification>?,
  user_id: Str,
  is_inspector: Bool,
) -> Bool {
  (some(signed), some(later)) = (paper_signature(was, now), now) else return true
  is_inspector and is_by_another(signed, user_id, later.owner)
}

pub fn is_paper_dated(
  was: Private<Qualification>?,
  now: Private<Qualification>?,
  at: Moment,
) -> Bool {
  paper_signature(was, now) is not some(signed) or is_today_somewhere(signed.on, at)
}

pub fn leaves_withdrawn_paper_alone(
  was: Private<Qualification>?,
  now: Private<Qualification>?,
) -> Bool {
  later = now else return true
  inside(later).withdrawal is none or papers_of(was) == papers_of(now)
}

// ## Signatures and dates

// A rule can't read the server's time zone, so this allows for any. None is over 14 hours from UTC.
pub fn is_today_somewhere(day: Date, at: Moment) -> Bool {
  time.date(at - 14h) <= day <= time.date(at + 14h)
}

// A signature has to be the caller's own, and on someone else's work.
fn is_by_another(signed: Signature, user_id: Str, welder_id: Str) -> Bool {
  signed.inspector_id == user_id and user_id != welder_id
}
