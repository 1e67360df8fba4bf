// The jobs that are waiting for an inspector, who confirms or rejects each one.
import calls { Seen }
import time { Date }
import server/backend { Now, ServerZone, Tx, User }
import server/private_rows { Private }
import ../share/chains { Chain }
import ../share/continuity
import ../share/effects { Impact }
import ../share/logbook { Logbook }
import ../share/revivals { Revival }
import ../share/welds { Reason }
import ./access { Caller }
import ./as_saved
import ./calendar
import ./logbooks
import ./roles { Role }
import ./state { Job, Remark, Signature, State, Status }

// `lapse_at_stake` is the earliest last day that confirming it would help to put off, if any.
pub data Waiting {
  job: logbook.Job,
  welder_id: Text,
  welder: Text,
  may_decide: Bool,
  impacts: List<Impact>,
  lapse_at_stake: Date?,
}

// `more` counts the jobs that are left out, which move up as these are decided. `revivals` are what
// confirming all of `jobs` would bring alive, apart from the caller's own.
pub data Queue {
  today: Date,
  jobs: List<Waiting> = [],
  more: Int = 0,
  revivals: List<Revival> = [],
}

const most_shown = 50

// The jobs with the earliest lapses at stake come first, and otherwise the oldest do. The caller's
// own follow everyone else's.
export query queue(user: User, db: State, now: Now, zone: ServerZone) -> Queue {
  claim succeeds == (user.role >= Role.inspector.rank())
  claim if succeeds {
    result.today == zone.to_local(now).date and every waiting in result.jobs {
      is_as_in_logbook(waiting, db, access.reader(user), result.today)
    }
  }

  // A job is only left out of a queue that's full, and which says that there are more.
  claim if succeeds {
    has_every_waiting_job(result.jobs, db) or is_overfull(result)
  }

  // No job is shown below, or left out for, one that ranks after it.
  claim if succeeds {
    is_in_order(result) and every welder_id: Text {
      if db.names.row(welder_id) is not none {
        is_fair_to(welder_id, result, db, access.reader(user), result.today)
      }
    }
  }

  // Deciding on what's shown always brings up the rest. So no job that this inspector could decide
  // on is hidden while one that they can't takes up a place.
  claim if succeeds and result.jobs.any(shown => not shown.may_decide) {
    every welder_id: Text {
      if db.names.row(welder_id) is not none and welder_id != user.id {
        has_waiting_jobs_of(welder_id, result.jobs, db)
      }
    }
  }

  claim if succeeds {
    are_revived_by(result.jobs, result.revivals, db, access.reader(user), result.today)
  }

  caller = access.reader(user)
  caller.check_is_inspector()
  queue = queue_for(db, caller, calendar.date_at(now, zone))
  Queue { ..queue, revivals: revivals_for(db, caller, queue.jobs, queue.today) }
}

// Which jobs are shown isn't known until every logbook has been read, so this reads theirs again.
fn revivals_for(db: State, caller: Caller, shown: [Waiting], today: Date) -> List<Revival> {
  proved require caller.is_inspector
  claim are_revived_by(shown, result, db, caller, today)

  var named = List<Revival>(), welder_ids = Set<Text>()
  for done, waiting in shown {
    invariant every id: Text {
      welder_ids.has(id)
        == any earlier in shown[..done] { earlier.may_decide and earlier.welder_id == id }
    }

    invariant every revival: Revival {
      named.has(revival)
        == any id in welder_ids { revivals_of(id, shown, db, caller, today).has(revival) }
    }

    if not waiting.may_decide or welder_ids.has(waiting.welder_id) { continue }
    welder_ids.add(waiting.welder_id)
    named.append(revivals_of(waiting.welder_id, shown, db, caller, today))
  }

  named
}

fn revivals_of(
  welder_id: Str,
  shown: [Waiting],
  db: State,
  caller: Caller,
  today: Date,
) -> List<Revival> {
  proved require caller.is_inspector

  book = logbooks.logbook_of(db, caller, welder_id, today)
  revivals.of_logbook(book, shown.map(waiting => copy waiting.job.id))
}

// Keeps only the jobs that will be shown, since all of them together may not fit in memory.
fn queue_for(db: State, caller: Caller, today: Date) -> Queue {
  proved require caller.is_inspector
  claim result.today == today and is_in_order(result)
  claim every waiting in result.jobs { is_as_in_logbook(waiting, db, caller, today) }
  claim every welder_id: Text {
    if db.names.row(welder_id) is not none { is_fair_to(welder_id, result, db, caller, today) }
  }

  var queue = Queue { today }
  welder_ids = db.names.all().keys()
  for done, welder_id in welder_ids {
    invariant every earlier in welder_ids[..done] { is_fair_to(earlier, queue, db, caller, today) }

    queue.add_all(waiting_for(db, caller, welder_id, today))
  }

  queue
}

fn Queue.add_all(edit self, all: [Waiting]) {
  proved require is_in_order(self)
  claim has_taken_in(all, old self, self)

  for waiting in all { @add(waiting) }
}

fn Queue.add(edit self, waiting: Waiting) {
  proved require is_in_order(self)
  claim has_taken_in([waiting], old self, self)

  at = @jobs.find_where(shown => rank(waiting) < rank(shown)) else @jobs.size
  @jobs.insert(at, waiting)
  if @jobs.size > most_shown {
    @jobs.truncate(most_shown)
    @more += 1
  }
}

// An inspector can't clear their own jobs from the queue, so those go last.
fn rank(waiting: Waiting) -> (Bool, Date, Date) {
  claim result.0 != waiting.may_decide
  claim result.2 == waiting.job.work.done_on

  lapse = waiting.lapse_at_stake else continuity.end_of_time
  (not waiting.may_decide, lapse, waiting.job.work.done_on)
}

fn waiting_for(db: State, caller: Caller, welder_id: Str, today: Date) -> List<Waiting> {
  proved require caller.is_inspector
  claim every waiting in result { is_as_in_logbook(waiting, db, caller, today) }
  claim every waiting in result { waiting.may_decide == (welder_id != caller.id) }
  claim has_waiting_jobs_of(welder_id, result, db)

  if has_none_waiting(db, welder_id) { return [] }
  waiting_in(logbooks.logbook_of(db, caller, welder_id, today))
}

fn has_none_waiting(db: State, welder_id: Str) -> Bool {
  claim every id: Text {
    if result {
      as_saved.job(db, welder_id, id)?.status is not some(:waiting)
    }
  }

  db.jobs.count_by(it => it.waiting_for, welder_id) == 0
}

fn waiting_in(book: Logbook) -> List<Waiting> {
  claim every waiting in result { is_from(book, waiting) }
  claim every job in book.jobs {
    if job.status is :waiting {
      any waiting in result { waiting.job == job }
    }
  }

  all = chains.of_logbook(book)
  book.jobs.filter(job => job.status is :waiting).map(job => entry_for(job, book, all))
}

fn entry_for(job: logbook.Job, book: Logbook, all: [Chain]) -> Waiting {
  proved require job.status is :waiting
  proved require every chain in all {
    if chain.standing.is_alive { book.today <= chain.last_day_with_waiting }
  }

  claim is_truly_urgent(rank(result).1, job, all, book.today)

  impacts = effects.of_job(job, all)
  Waiting {
    job,
    welder_id: book.welder_id,
    welder: book.welder,
    may_decide: book.may_sign,
    lapse_at_stake: lapse_at_stake(impacts, book.today),
    impacts,
  }
}

// Nothing is at stake for a qualification that would have lapsed by today whatever is confirmed.
fn lapse_at_stake(impacts: [Impact], today: Date) -> Date? {
  claim every impact in impacts {
    if impact.effect is :extends(from, _) and today <= impact.hoped_last_day {
      result is some(lapse) and lapse <= from
    }
  }

  claim if result is some(lapse) {
    any impact in impacts {
      impact.effect is :extends(from, _) and from == lapse and today <= impact.hoped_last_day
    }
  }

  impacts
    .filter(impact => today <= impact.hoped_last_day)
    .filter_map(impact => if impact.effect is :extends(from, _) { some(from) } else { none })
    .min()
}

// How many jobs this inspector could decide on, which leaves out their own. A welder gets 0.
export query count(user: User, db: State) -> Int {
  claim succeeds and (result == 0 or user.role >= Role.inspector.rank())

  caller = access.reader(user)
  if not caller.is_inspector { return 0 }
  db.jobs.all_by(it => it.waiting_for).count() - db.jobs.count_by(it => it.waiting_for, caller.id)
}

export mutation confirm(edit db: State, edit tx: Tx, zone: ServerZone, seen: Seen<logbook.Job>) {
  claim succeeds == (calendar.is_real(zone, tx.now) and may_decide(old db, tx, seen.value))
  claim if succeeds {
    status_of(db, seen.value.id) == some(:confirmed(as_saved.signed_today(tx, zone)))
  }

  claim if succeeds {
    only_decides([seen.value.id], :confirmed(as_saved.signed_today(tx, zone)), old db, db)
  }

  decide(edit db, tx, seen, :confirmed(calendar.signature(tx, zone)))
}

// Returns the ids of the jobs that it confirmed. One that `confirm` would refuse, as when its
// welder has just corrected it, is left as it is. It's all one change, so a crash can't save a part
// of it.
export mutation confirm_all(
  edit db: State,
  edit tx: Tx,
  zone: ServerZone,
  seen: Seen<List<logbook.Job>>,
) -> List<Text> {
  spec status = Status.confirmed(as_saved.signed_today(old tx, zone))
  claim succeeds == (tx.role >= Role.inspector.rank() and calendar.is_real(zone, tx.now))

  // It confirms just the jobs that `confirm` would, as `confirm` would, and changes nothing else.
  claim if succeeds { are_those_to_decide(result, seen.value, old db, tx) }
  claim if succeeds { only_decides(result, status, old db, db) }

  // The answer names each job that has become confirmed once, and no others.
  claim if succeeds {
    result.all_distinct(id => id) and every id: Text {
      result.has(id)
        == (status_of(old db, id) is not some(:confirmed(_))
          and status_of(db, id) is some(:confirmed(_)))
    }
  }

  access.writer(tx).check_is_inspector()
  decide_all(edit db, tx, seen.value, :confirmed(calendar.signature(tx, zone)))
}

export mutation reject(
  edit db: State,
  edit tx: Tx,
  zone: ServerZone,
  seen: Seen<logbook.Job>,
  reason: Reason,
) {
  claim succeeds == (calendar.is_real(zone, tx.now) and may_decide(old db, tx, seen.value))
  claim if succeeds {
    status_of(db, seen.value.id)
      == some(:rejected(Remark { signed: as_saved.signed_today(tx, zone), reason }))
  }

  decide(edit db, tx, seen, :rejected(Remark { signed: calendar.signature(tx, zone), reason }))
}

// The welder may have corrected the job since it was shown, so this refuses if it has changed.
fn decide(edit db: State, tx: Tx, seen: Seen<logbook.Job>, status: Status) {
  // It goes through just if an inspector is deciding on someone else's job, which is waiting and is
  // as they saw it. Nothing but that job's status changes.
  claim succeeds == may_decide(old db, tx, seen.value)
  claim if succeeds {
    (old db).jobs.row(seen.value.id) is some(was)
      and as_saved.job(old db, was.owner, seen.value.id) is some(job)
      and as_saved.job(db, was.owner, seen.value.id) == Job { ..job, status }
      and db.jobs.differs_only_at((old db).jobs, seen.value.id)
  }

  claim identical(db, State { ..old db, jobs: db.jobs })
  claim if fails { identical(db, old db) }

  id = seen.value.id
  entry = access.job_to_decide(db, access.writer(tx), id)
  seen.check_unchanged(logbooks.shown_job(db, id, entry.row))
  db.jobs.put(id, Private(entry.welder_id, Job { ..entry.row, status }))
}

fn decide_all(edit db: State, tx: Tx, seen: [logbook.Job], status: Status) -> List<Text> {
  proved require status is not :waiting
  claim result.all_distinct(id => id) and are_those_to_decide(result, seen, old db, tx)
  claim only_decides(result, status, old db, db)

  var decided = List<Text>()
  for done, job in seen {
    invariant are_those_to_decide(decided, seen[..done], old db, tx)
    invariant only_decides(decided, status, old db, db)

    decide(edit db, tx, Seen.of(job), status) catch calls.CallError(_) { continue }
    decided.push(job.id)
  }

  decided
}

// ## The claims' own definitions

spec fn is_from(book: Logbook, waiting: Waiting) -> Bool {
  book.jobs.has(waiting.job)
    and waiting.job.status is :waiting
    and waiting.welder_id == book.welder_id
    and waiting.welder == book.welder
    and waiting.may_decide == book.may_sign
    and waiting.impacts == effects.of_job(waiting.job, chains.of_logbook(book))
    and is_truly_urgent(rank(waiting).1, waiting.job, chains.of_logbook(book), book.today)
}

// A job is as urgent as the earliest lapse that it would put off, of a qualification that's alive
// or that its waiting jobs would bring back. With no such lapse, it isn't urgent at all.
spec fn is_truly_urgent(by: Date, job: logbook.Job, all: [Chain], today: Date) -> Bool {
  (every chain in all {
    if helps_to_keep(job, chain, today) { by <= chain.last_day }
  })
    and (by == continuity.end_of_time
      or any chain in all { helps_to_keep(job, chain, today) and by == chain.last_day })
}

spec fn helps_to_keep(job: logbook.Job, chain: Chain, today: Date) -> Bool {
  chain.standing is not :withdrawn
    and (chain.standing.is_alive or today <= chain.last_day_with_waiting)
    and effects.on_chain(job.work, false, chain) is some(:extends(_, _))
}

spec fn is_as_in_logbook(waiting: Waiting, db: State, caller: Caller, today: Date) -> Bool {
  is_from(logbooks.logbook_of(db, caller, waiting.welder_id, today), waiting)
}

spec fn are_revived_by(
  shown: [Waiting],
  named: [Revival],
  db: State,
  caller: Caller,
  today: Date,
) -> Bool {
  every revival: Revival {
    named.has(revival) == any waiting in shown {
      book = logbooks.logbook_of(db, caller, waiting.welder_id, today)
      waiting.may_decide and revivals.of_logbook(book, shown.map(it => copy it.job.id)).has(revival)
    }
  }
}

spec fn is_overfull(queue: Queue) -> Bool { queue.jobs.size == 50 and queue.more > 0 }

// Whether the job is shown, or is one of the `more` that are behind all that are.
spec fn has_place(waiting: Waiting, queue: Queue) -> Bool {
  queue.jobs.has(waiting)
    or (is_overfull(queue) and every shown in queue.jobs { rank(shown) <= rank(waiting) })
}

spec fn has_taken_in(added: [Waiting], before: Queue, after: Queue) -> Bool {
  is_in_order(after)
    and after.today == before.today
    and after.jobs.size + after.more == before.jobs.size + before.more + added.size
    and (every shown in after.jobs { added.has(shown) or before.jobs.has(shown) })
    and every waiting: Waiting {
      if added.has(waiting) or has_place(waiting, before) { has_place(waiting, after) }
    }
}

spec fn is_fair_to(welder_id: Str, queue: Queue, db: State, caller: Caller, today: Date) -> Bool {
  theirs = waiting_for(db, caller, welder_id, today)
  has_waiting_jobs_of(welder_id, theirs, db) and every waiting in theirs {
    waiting.may_decide == (welder_id != caller.id) and has_place(waiting, queue)
  }
}

spec fn has_waiting_jobs_of(welder_id: Str, jobs: [Waiting], db: State) -> Bool {
  every id: Text {
    if as_saved.job(db, welder_id, id)?.status is some(:waiting) {
      any waiting in jobs { waiting.job.id == id }
    }
  }
}

spec fn has_every_waiting_job(jobs: [Waiting], db: State) -> Bool {
  every welder_id: Text {
    if db.names.row(welder_id) is not none { has_waiting_jobs_of(welder_id, jobs, db) }
  }
}

spec fn is_in_order(queue: Queue) -> Bool {
  queue.jobs.size <= 50 and queue.more >= 0 and every later in 0..queue.jobs.size {
    every earlier in 0..later { rank(queue.jobs[earlier]) <= rank(queue.jobs[later]) }
  }
}

spec fn status_of(db: State, id: Str) -> Status? {
  stored = try db.jobs.row(id)
  as_saved.job(db, stored.owner, id)?.status
}

spec fn may_decide(db: State, tx: Tx, seen: logbook.Job) -> Bool {
  seen.status is :waiting
    and db.jobs.row(seen.id) is some(stored)
    and as_saved.may_sign(tx, stored.owner)
    and as_saved.is_their_job(seen, db, stored.owner)
}

spec fn are_those_to_decide(ids: [Text], seen: [logbook.Job], db: State, tx: Tx) -> Bool {
  every id: Text {
    ids.has(id) == any job in seen { job.id == id and may_decide(db, tx, job) }
  }
}

// Whether the jobs with these ids were waiting and now have that status, and all else is the same.
spec fn only_decides(ids: [Text], status: Status, before: State, after: State) -> Bool {
  identical(after, State { ..before, jobs: after.jobs }) and every id: Text {
    if ids.has(id) {
      before.jobs.row(id) is some(was)
        and as_saved.job(before, was.owner, id) is some(job)
        and job.status is :waiting
        and as_saved.job(after, was.owner, id) == Job { ..job, status }
    } else {
      identical(after.jobs.row(id), before.jobs.row(id))
    }
  }
}
