// The jobs that are waiting for an inspector, who confirms or rejects each one.
import calls { Seen }
import time { Date }
import server/backend { Now, ServerZone, Tx, User }
import server/private_rows { Private }
import ../share/chains
import ../share/continuity
import ../share/effects { Impact }
import ../share/logbook { Logbook }
import ../share/welds { Reason }
import ./access
import ./calendar
import ./logbooks
import ./state { Job, Remark, Signature, State, Status }

pub data Waiting {
  job: logbook.Job,
  welder_id: Text,
  welder: Text,
  may_decide: Bool,
  impacts: List<Impact>,
}

// `more` counts the jobs that are left out, which move up as these are decided.
pub data Queue { today: Date, jobs: List<Waiting>, more: Int }

const most_shown = 50

// The jobs that would put off the earliest lapses come first, and otherwise the oldest do.
export query queue(user: User, db: State, now: Now, zone: ServerZone) -> Queue {
  caller = access.reader(user)
  caller.check_is_inspector()
  today = calendar.date_at(now, zone)
  var jobs = List<Waiting>()
  for welder_id in db.names.all().keys() {
    if db.jobs.count_by(it => it.waiting_for, welder_id) == 0 { continue }
    jobs.append(waiting_in(logbooks.logbook_of(db, caller, welder_id, today)))
  }

  jobs.sort_by(
    waiting => (lapse_at_stake(waiting) else continuity.end_of_time, waiting.job.work.done_on)
  )
  more = max(0, jobs.size - most_shown)
  jobs.truncate(most_shown)
  Queue { today, jobs, more }
}

fn waiting_in(book: Logbook) -> List<Waiting> {
  all = chains.of_logbook(book)
  book.jobs.filter(job => job.status is :waiting).map(job => Waiting {
    job,
    welder_id: book.welder_id,
    welder: book.welder,
    may_decide: book.may_sign,
    impacts: effects.of_job(job, all),
  })
}

fn lapse_at_stake(waiting: Waiting) -> Date? {
  waiting.impacts
    .filter_map(impact => if impact.effect is :extends(from, _) { some(from) } else { none })
    .min()
}

// How many jobs this inspector could decide on, which leaves out their own. A welder gets 0.
export query count(user: User, db: State) -> Int {
  caller = access.reader(user)
  if not caller.is_inspector { return 0 }
  db.jobs.all_by(it => it.waiting_for).count() - db.jobs.count_by(it => it.waiting_for, caller.id)
}

export mutation confirm(edit db: State, edit tx: Tx, zone: ServerZone, seen: Seen<logbook.Job>) {
  decide(edit db, tx, seen, :confirmed(calendar.signature(tx, zone)))
}

export mutation reject(
  edit db: State,
  edit tx: Tx,
  zone: ServerZone,
  seen: Seen<logbook.Job>,
  reason: Reason,
) {
  decide(edit db, tx, seen, :rejected(Remark { signed: calendar.signature(tx, zone), reason }))
}

// The welder may have corrected the job since it was shown, so this refuses if it has changed.
fn decide(edit db: State, tx: Tx, seen: Seen<logbook.Job>, status: Status) {
  id = seen.value.id
  entry = access.job_to_decide(db, access.writer(tx), id)
  seen.check_unchanged(logbooks.shown_job(db, id, entry.row))
  db.jobs.put(id, Private(entry.welder_id, Job { ..entry.row, status }))
}
