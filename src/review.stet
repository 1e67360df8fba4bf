// The jobs that are waiting for an inspector, who confirms or rejects each one.
import calls { Seen }
import time { Date }
import server/backend { Now, ServerZone, Tx, User }
import server/private_rows { Private }
import ../share/chains
import ../share/continuity
import ../share/effects { Impact }
import ../share/logbook { Logbook }
import ../share/welds { Reason }
import ./access { Caller }
import ./as_saved
import ./calendar
import ./logbooks
import ./roles { Role }
import ./state { Job, Remark, Signature, State, Status }

pub data Waiting {
  job: logbook.Job,
  welder_id: Text,
  welder: Text,
  may_decide: Bool,
  impacts: List<Impact>,
}

// `more` counts the jobs that are left out, which move up as these are decided.
pub data Queue { today: Date, jobs: List<Waiting>, more: Int }

const most_shown = 50

// The jobs that would put off the earliest lapses come first, and otherwise the oldest do.
export query queue(user: User, db: State, now: Now, zone: ServerZone) -> Queue {
  claim succeeds == (user.role >= Role.inspector.rank())
  claim if succeeds {
    result.today == zone.to_local(now).date and every waiting in result.jobs {
      is_as_in_logbook(waiting, db, access.reader(user), result.today)
    }
  }

  claim if succeeds { is_most_urgent_first(result.jobs) }

  // A job is only left out of a queue that's full, and which says that there are more.
  claim if succeeds {
    has_every_waiting_job(result.jobs, db) or (result.jobs.size == 50 and result.more > 0)
  }

  caller = access.reader(user)
  caller.check_is_inspector()
  today = calendar.date_at(now, zone)
  most_urgent(all_waiting(db, caller, today), today)
}

fn most_urgent(take all: List<Waiting>, today: Date) -> Queue {
  claim result.today == today
  claim result.jobs.size == min((old all).size, 50)
    and result.jobs.size + result.more == (old all).size
  claim every waiting in result.jobs { (old all).has(waiting) }

  // No job is shown below, or left out for, one that would put off a later lapse.
  claim is_most_urgent_first(result.jobs)
  claim every waiting in old all {
    result.jobs.has(waiting)
      or (result.more > 0 and every shown in result.jobs { urgency(shown) <= urgency(waiting) })
  }

  all.sort_by(waiting => urgency(waiting))
  more = max(0, all.size - most_shown)
  all.truncate(most_shown)
  Queue { today, jobs: all, more }
}

fn urgency(waiting: Waiting) -> (Date, Date) {
  claim every impact in waiting.impacts {
    if impact.effect is :extends(from, _) { result.0 <= from }
  }

  claim result.0 == continuity.end_of_time
    or any impact in waiting.impacts { impact.effect is :extends(from, _) and from == result.0 }
  claim result.1 == waiting.job.work.done_on

  (lapse_at_stake(waiting) else continuity.end_of_time, waiting.job.work.done_on)
}

fn all_waiting(db: State, caller: Caller, today: Date) -> List<Waiting> {
  proved require caller.is_inspector
  claim every waiting in result { is_as_in_logbook(waiting, db, caller, today) }
  claim has_every_waiting_job(result, db)

  var jobs = List<Waiting>()
  welder_ids = db.names.all().keys()
  for done, welder_id in welder_ids {
    invariant every earlier in welder_ids[..done] { has_waiting_jobs_of(earlier, jobs, db) }

    if has_none_waiting(db, welder_id) { continue }
    jobs.append(waiting_in(logbooks.logbook_of(db, caller, welder_id, today)))
  }

  jobs
}

fn has_none_waiting(db: State, welder_id: Str) -> Bool {
  claim every id: Text {
    if result {
      as_saved.job(db, welder_id, id)?.status is not some(:waiting)
    }
  }

  db.jobs.count_by(it => it.waiting_for, welder_id) == 0
}

fn waiting_in(book: Logbook) -> List<Waiting> {
  claim every waiting in result { is_from(book, waiting) }
  claim every job in book.jobs {
    if job.status is :waiting {
      any waiting in result { waiting.job == job }
    }
  }

  all = chains.of_logbook(book)
  book.jobs.filter(job => job.status is :waiting).map(job => Waiting {
    job,
    welder_id: book.welder_id,
    welder: book.welder,
    may_decide: book.may_sign,
    impacts: effects.of_job(job, all),
  })
}

fn lapse_at_stake(waiting: Waiting) -> Date? {
  waiting.impacts
    .filter_map(impact => if impact.effect is :extends(from, _) { some(from) } else { none })
    .min()
}

// How many jobs this inspector could decide on, which leaves out their own. A welder gets 0.
export query count(user: User, db: State) -> Int {
  claim succeeds and (result == 0 or user.role >= Role.inspector.rank())

  caller = access.reader(user)
  if not caller.is_inspector { return 0 }
  db.jobs.all_by(it => it.waiting_for).count() - db.jobs.count_by(it => it.waiting_for, caller.id)
}

export mutation confirm(edit db: State, edit tx: Tx, zone: ServerZone, seen: Seen<logbook.Job>) {
  claim succeeds == (calendar.is_real(zone, tx.now) and may_decide(old db, tx, seen.value))
  claim if succeeds {
    status_of(db, seen.value.id) == some(:confirmed(as_saved.signed_today(tx, zone)))
  }

  decide(edit db, tx, seen, :confirmed(calendar.signature(tx, zone)))
}

export mutation reject(
  edit db: State,
  edit tx: Tx,
  zone: ServerZone,
  seen: Seen<logbook.Job>,
  reason: Reason,
) {
  claim succeeds == (calendar.is_real(zone, tx.now) and may_decide(old db, tx, seen.value))
  claim if succeeds {
    status_of(db, seen.value.id)
      == some(:rejected(Remark { signed: as_saved.signed_today(tx, zone), reason }))
  }

  decide(edit db, tx, seen, :rejected(Remark { signed: calendar.signature(tx, zone), reason }))
}

// The welder may have corrected the job since it was shown, so this refuses if it has changed.
fn decide(edit db: State, tx: Tx, seen: Seen<logbook.Job>, status: Status) {
  // It goes through just if an inspector is deciding on someone else's job, which is waiting and is
  // as they saw it. Nothing but that job's status changes.
  claim succeeds == may_decide(old db, tx, seen.value)
  claim if succeeds {
    (old db).jobs.row(seen.value.id) is some(was)
      and as_saved.job(old db, was.owner, seen.value.id) is some(job)
      and as_saved.job(db, was.owner, seen.value.id) == Job { ..job, status }
      and db.jobs.differs_only_at((old db).jobs, seen.value.id)
  }

  id = seen.value.id
  entry = access.job_to_decide(db, access.writer(tx), id)
  seen.check_unchanged(logbooks.shown_job(db, id, entry.row))
  db.jobs.put(id, Private(entry.welder_id, Job { ..entry.row, status }))
}

// ## The claims' own definitions

spec fn is_from(book: Logbook, waiting: Waiting) -> Bool {
  book.jobs.has(waiting.job)
    and waiting.job.status is :waiting
    and waiting.welder_id == book.welder_id
    and waiting.welder == book.welder
    and waiting.may_decide == book.may_sign
    and waiting.impacts == effects.of_job(waiting.job, chains.of_logbook(book))
}

spec fn is_as_in_logbook(waiting: Waiting, db: State, caller: Caller, today: Date) -> Bool {
  is_from(logbooks.logbook_of(db, caller, waiting.welder_id, today), waiting)
}

spec fn has_waiting_jobs_of(welder_id: Str, jobs: [Waiting], db: State) -> Bool {
  every id: Text {
    if as_saved.job(db, welder_id, id)?.status is some(:waiting) {
      any waiting in jobs { waiting.job.id == id }
    }
  }
}

spec fn has_every_waiting_job(jobs: [Waiting], db: State) -> Bool {
  every welder_id: Text {
    if db.names.row(welder_id) is not none { has_waiting_jobs_of(welder_id, jobs, db) }
  }
}

spec fn is_most_urgent_first(jobs: [Waiting]) -> Bool {
  every i in 1..jobs.size { urgency(jobs[i - 1]) <= urgency(jobs[i]) }
}

spec fn status_of(db: State, id: Str) -> Status? {
  stored = try db.jobs.row(id)
  as_saved.job(db, stored.owner, id)?.status
}

spec fn may_decide(db: State, tx: Tx, seen: logbook.Job) -> Bool {
  seen.status is :waiting
    and db.jobs.row(seen.id) is some(stored)
    and as_saved.may_sign(tx, stored.owner)
    and as_saved.is_their_job(seen, db, stored.owner)
}
