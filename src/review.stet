// The jobs that are waiting for an inspector, who confirms or rejects each one.
import calls { Seen }
import server/backend { ServerZone, Tx, User }
import server/private_rows { Private }
import ../share/logbook
import ../share/welds { Reason }
import ./access
import ./account
import ./calendar
import ./logbooks
import ./state { Job, Remark, Signature, State, Status }

pub data Waiting { job: logbook.Job, welder_id: Text, welder: Text, may_decide: Bool }

// The job that was done first comes first.
export query queue(user: User, db: State) -> List<Waiting> {
  caller = access.reader(user)
  caller.check_is_inspector()
  var queue = List<Waiting>()
  for id in db.jobs.all_by(it => it.waiting_for).keys() {
    entry = access.job(db, caller, id)
    queue.push(Waiting {
      job: logbooks.shown_job(db, id, entry.row),
      welder_id: entry.welder_id,
      welder: account.name_of(db, entry.welder_id),
      may_decide: caller.may_sign_for(entry.welder_id),
    })
  }

  queue.sorted_by(waiting => waiting.job.work.done_on)
}

// How many jobs this inspector could decide on, which leaves out their own. A welder gets 0.
export query count(user: User, db: State) -> Int {
  caller = access.reader(user)
  if not caller.is_inspector { return 0 }
  db.jobs.all_by(it => it.waiting_for).count() - db.jobs.count_by(it => it.waiting_for, caller.id)
}

export mutation confirm(edit db: State, edit tx: Tx, zone: ServerZone, seen: Seen<logbook.Job>) {
  decide(edit db, tx, seen, :confirmed(calendar.signature(tx, zone)))
}

export mutation reject(
  edit db: State,
  edit tx: Tx,
  zone: ServerZone,
  seen: Seen<logbook.Job>,
  reason: Reason,
) {
  decide(edit db, tx, seen, :rejected(Remark { signed: calendar.signature(tx, zone), reason }))
}

// The welder may have corrected the job since it was shown, so this refuses if it has changed.
fn decide(edit db: State, tx: Tx, seen: Seen<logbook.Job>, status: Status) {
  id = seen.value.id
  entry = access.job_to_decide(db, access.writer(tx), id)
  seen.check_unchanged(logbooks.shown_job(db, id, entry.row))
  db.jobs.put(id, Private(entry.welder_id, Job { ..entry.row, status }))
}
