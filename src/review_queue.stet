// The jobs that are waiting for an inspector, with what each would do and the most urgent first.
part of review

// `lapse_at_stake` is the earliest last day that confirming it would help to put off, if any.
pub data Waiting {
  job: logbook.Job,
  welder_id: Text,
  welder: Text,
  may_decide: Bool,
  impacts: List<Impact>,
  lapse_at_stake: Date?,
}

// `more` counts the jobs that are left out, which move up as these are decided. `revivals` are what
// confirming all of `jobs` would bring alive, apart from the caller's own.
pub data Queue {
  today: Date,
  jobs: List<Waiting> = [],
  more: Int = 0,
  revivals: List<Revival> = [],
}

const most_shown = 50

// The jobs with the earliest lapses at stake come first, and otherwise the oldest do. The caller's
// own follow everyone else's.
export query queue(user: User, db: State, now: Now, zone: ServerZone) -> Queue {
  claim succeeds == (user.role >= Role.inspector.rank())
  claim if succeeds {
    result.today == zone.to_local(now).date and every waiting in result.jobs {
      is_as_in_logbook(waiting, db, access.reader(user), result.today)
    }
  }

  // A job is only left out of a queue that's full, and which says that there are more.
  claim if succeeds {
    has_every_waiting_job(result.jobs, db) or is_overfull(result)
  }

  // No job is shown below, or left out for, one that ranks after it.
  claim if succeeds {
    is_in_order(result) and every welder_id: Text {
      if db.names.row(welder_id) is not none {
        is_fair_to(welder_id, result, db, access.reader(user), result.today)
      }
    }
  }

  // Deciding on what's shown always brings up the rest. So no job that this inspector could decide
  // on is hidden while one that they can't takes up a place.
  claim if succeeds and result.jobs.any(shown => not shown.may_decide) {
    every welder_id: Text {
      if db.names.row(welder_id) is not none and welder_id != user.id {
        has_waiting_jobs_of(welder_id, result.jobs, db)
      }
    }
  }

  claim if succeeds {
    are_revived_by(result.jobs, result.revivals, db, access.reader(user), result.today)
  }

  caller = access.reader(user)
  caller.check_is_inspector()
  queue = most_urgent_jobs(db, caller, calendar.date_at(now, zone))
  Queue { ..queue, revivals: revivals_on_screen(db, caller, queue.jobs, queue.today) }
}

// Which jobs are shown isn't known until every logbook has been read, so this reads theirs again.
fn revivals_on_screen(db: State, caller: Caller, shown: [Waiting], today: Date) -> List<Revival> {
  proved require caller.is_inspector
  claim are_revived_by(shown, result, db, caller, today)

  var named = List<Revival>(), welder_ids = Set<Text>()
  for done, waiting in shown {
    invariant every id: Text {
      welder_ids.has(id)
        == any earlier in shown[..done] { earlier.may_decide and earlier.welder_id == id }
    }

    invariant every revival: Revival {
      named.has(revival) == any id in welder_ids {
        revivals_of_welder(id, shown, db, caller, today).has(revival)
      }
    }

    if not waiting.may_decide or welder_ids.has(waiting.welder_id) { continue }
    welder_ids.add(waiting.welder_id)
    named.append(revivals_of_welder(waiting.welder_id, shown, db, caller, today))
  }

  named
}

fn revivals_of_welder(
  welder_id: Str,
  shown: [Waiting],
  db: State,
  caller: Caller,
  today: Date,
) -> List<Revival> {
  proved require caller.is_inspector

  book = logbooks.logbook_of(db, caller, welder_id, today)
  revivals.of_logbook(book, shown.map(waiting => copy waiting.job.id))
}

// Keeps only the jobs that will be shown, since all of them together may not fit in memory.
fn most_urgent_jobs(db: State, caller: Caller, today: Date) -> Queue {
  proved require caller.is_inspector
  claim result.today == today and is_in_order(result)
  claim every waiting in result.jobs { is_as_in_logbook(waiting, db, caller, today) }
  claim every welder_id: Text {
    if db.names.row(welder_id) is not none { is_fair_to(welder_id, result, db, caller, today) }
  }

  var queue = Queue { today }
  welder_ids = db.names.all().keys()
  for done, welder_id in welder_ids {
    invariant every earlier in welder_ids[..done] { is_fair_to(earlier, queue, db, caller, today) }

    queue.add_all(read_waiting_jobs(db, caller, welder_id, today))
  }

  queue
}

fn Queue.add_all(edit self, all: [Waiting]) {
  proved require is_in_order(self)
  claim has_taken_in(all, old self, self)

  for waiting in all { @add(waiting) }
}

fn Queue.add(edit self, waiting: Waiting) {
  proved require is_in_order(self)
  claim has_taken_in([waiting], old self, self)

  at = @jobs.find_where(shown => rank(waiting) < rank(shown)) else @jobs.size
  @jobs.insert(at, waiting)
  if @jobs.size > most_shown {
    @jobs.truncate(most_shown)
    @more += 1
  }
}

// An inspector can't clear their own jobs from the queue, so those go last.
fn rank(waiting: Waiting) -> (Bool, Date, Date) {
  claim result.0 != waiting.may_decide
  claim result.2 == waiting.job.work.done_on

  lapse = waiting.lapse_at_stake else continuity.end_of_time
  (not waiting.may_decide, lapse, waiting.job.work.done_on)
}

fn read_waiting_jobs(db: State, caller: Caller, welder_id: Str, today: Date) -> List<Waiting> {
  proved require caller.is_inspector
  claim every waiting in result { is_as_in_logbook(waiting, db, caller, today) }
  claim every waiting in result { waiting.may_decide == (welder_id != caller.id) }
  claim has_waiting_jobs_of(welder_id, result, db)

  if has_none_waiting(db, welder_id) { return [] }
  assess_waiting_jobs(logbooks.logbook_of(db, caller, welder_id, today))
}

fn has_none_waiting(db: State, welder_id: Str) -> Bool {
  claim every id: Text {
    if result {
      as_saved.job(db, welder_id, id)?.status is not some(:waiting)
    }
  }

  db.jobs.count_by(it => it.waiting_for, welder_id) == 0
}

fn assess_waiting_jobs(book: Logbook) -> List<Waiting> {
  claim every waiting in result { is_from(book, waiting) }
  claim every job in book.jobs {
    if job.status is :waiting {
      any waiting in result { waiting.job == job }
    }
  }

  all = chains.of_logbook(book)
  book.jobs.filter(job => job.status is :waiting).map(job => assess(job, book, all))
}

fn assess(job: logbook.Job, book: Logbook, all: [Chain]) -> Waiting {
  proved require job.status is :waiting
  proved require every chain in all {
    if chain.standing.is_alive { book.today <= chain.last_day_with_waiting }
  }

  claim is_truly_urgent(rank(result).1, job, all, book.today)

  impacts = effects.of_job(job, all)
  Waiting {
    job,
    welder_id: book.welder_id,
    welder: book.welder,
    may_decide: book.may_sign,
    lapse_at_stake: lapse_at_stake(impacts, book.today),
    impacts,
  }
}

// Nothing is at stake for a qualification that would have lapsed by today whatever is confirmed.
fn lapse_at_stake(impacts: [Impact], today: Date) -> Date? {
  claim every impact in impacts {
    if impact.effect is :extends(from, _) and today <= impact.hoped_last_day {
      result is some(lapse) and lapse <= from
    }
  }

  claim if result is some(lapse) {
    any impact in impacts {
      impact.effect is :extends(from, _) and from == lapse and today <= impact.hoped_last_day
    }
  }

  impacts
    .filter(impact => today <= impact.hoped_last_day)
    .filter_map(impact => if impact.effect is :extends(from, _) { some(from) } else { none })
    .min()
}

// How many jobs this inspector could decide on, which leaves out their own. A welder gets 0.
export query count(user: User, db: State) -> Int {
  claim succeeds and (result == 0 or user.role >= Role.inspector.rank())

  caller = access.reader(user)
  if not caller.is_inspector { return 0 }
  db.jobs.all_by(it => it.waiting_for).count() - db.jobs.count_by(it => it.waiting_for, caller.id)
}

// ## The claims' own definitions

spec fn is_from(book: Logbook, waiting: Waiting) -> Bool {
  book.jobs.has(waiting.job)
    and waiting.job.status is :waiting
    and waiting.welder_id == book.welder_id
    and waiting.welder == book.welder
    and waiting.may_decide == book.may_sign
    and waiting.impacts == effects.of_job(waiting.job, chains.of_logbook(book))
    and is_truly_urgent(rank(waiting).1, waiting.job, chains.of_logbook(book), book.today)
}

// A job is as urgent as the earliest lapse that it would put off, of a qualification that's alive
// or that its waiting jobs would bring back. With no such lapse, it isn't urgent at all.
spec fn is_truly_urgent(by: Date, job: logbook.Job, all: [Chain], today: Date) -> Bool {
  (every chain in all {
    if helps_to_keep(job, chain, today) { by <= chain.last_day }
  })
    and (by == continuity.end_of_time
      or any chain in all { helps_to_keep(job, chain, today) and by == chain.last_day })
}

spec fn helps_to_keep(job: logbook.Job, chain: Chain, today: Date) -> Bool {
  chain.standing is not :withdrawn
    and (chain.standing.is_alive or today <= chain.last_day_with_waiting)
    and effects.on_chain(job.work, false, chain) is some(:extends(_, _))
}

spec fn is_as_in_logbook(waiting: Waiting, db: State, caller: Caller, today: Date) -> Bool {
  is_from(logbooks.logbook_of(db, caller, waiting.welder_id, today), waiting)
}

spec fn are_revived_by(
  shown: [Waiting],
  named: [Revival],
  db: State,
  caller: Caller,
  today: Date,
) -> Bool {
  every revival: Revival {
    named.has(revival) == any waiting in shown {
      book = logbooks.logbook_of(db, caller, waiting.welder_id, today)
      waiting.may_decide and revivals.of_logbook(book, shown.map(it => copy it.job.id)).has(revival)
    }
  }
}

spec fn is_overfull(queue: Queue) -> Bool { queue.jobs.size == 50 and queue.more > 0 }

// Whether the job is shown, or is one of the `more` that are behind all that are.
spec fn has_place(waiting: Waiting, queue: Queue) -> Bool {
  queue.jobs.has(waiting)
    or (is_overfull(queue) and every shown in queue.jobs { rank(shown) <= rank(waiting) })
}

spec fn has_taken_in(added: [Waiting], before: Queue, after: Queue) -> Bool {
  is_in_order(after)
    and after.today == before.today
    and after.jobs.size + after.more == before.jobs.size + before.more + added.size
    and (every shown in after.jobs { added.has(shown) or before.jobs.has(shown) })
    and every waiting: Waiting {
      if added.has(waiting) or has_place(waiting, before) { has_place(waiting, after) }
    }
}

spec fn is_fair_to(welder_id: Str, queue: Queue, db: State, caller: Caller, today: Date) -> Bool {
  theirs = read_waiting_jobs(db, caller, welder_id, today)
  has_waiting_jobs_of(welder_id, theirs, db) and every waiting in theirs {
    waiting.may_decide == (welder_id != caller.id) and has_place(waiting, queue)
  }
}

spec fn has_waiting_jobs_of(welder_id: Str, jobs: [Waiting], db: State) -> Bool {
  every id: Text {
    if as_saved.job(db, welder_id, id)?.status is some(:waiting) {
      any waiting in jobs { waiting.job.id == id }
    }
  }
}

spec fn has_every_waiting_job(jobs: [Waiting], db: State) -> Bool {
  every welder_id: Text {
    if db.names.row(welder_id) is not none { has_waiting_jobs_of(welder_id, jobs, db) }
  }
}

spec fn is_in_order(queue: Queue) -> Bool {
  queue.jobs.size <= 50 and queue.more >= 0 and every later in 0..queue.jobs.size {
    every earlier in 0..later { rank(queue.jobs[earlier]) <= rank(queue.jobs[later]) }
  }
}
