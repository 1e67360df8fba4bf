// An inspector confirms or rejects a job, always through `decide`. review_queue.stet finds the
// jobs that are waiting for that. It's a part of this module, so its calls are under /review too.
import calls { Seen }
import time { Date }
import server/backend { Now, ServerZone, Tx, User }
import server/private_rows { Private }
import ../share/chains { Chain }
import ../share/continuity
import ../share/effects { Impact }
import ../share/logbook { Logbook }
import ../share/revivals { Revival }
import ../share/welds { Reason }
import ./access { Caller }
import ./as_saved
import ./calendar
import ./logbooks
import ./roles { Role }
import ./state { Job, Remark, Signature, State, Status }

part review_queue

// The welder may have corrected the job since it was shown, so this refuses if it has changed.
fn decide(edit db: State, tx: Tx, seen: Seen<logbook.Job>, status: Status) {
  // It goes through just if an inspector is deciding on someone else's job, which is waiting and is
  // as they saw it. Nothing but that job's status changes.
  claim succeeds == may_decide(old db, tx, seen.value)
  claim if succeeds {
    (old db).jobs.row(seen.value.id) is some(was)
      and as_saved.job(old db, was.owner, seen.value.id) is some(job)
      and as_saved.job(db, was.owner, seen.value.id) == Job { ..job, status }
      and db.jobs.differs_only_at((old db).jobs, seen.value.id)
  }

  claim identical(db, State { ..old db, jobs: db.jobs })
  claim if fails { identical(db, old db) }

  id = seen.value.id
  opened = access.job_to_decide(db, access.writer(tx), id)
  seen.check_unchanged(logbooks.shown_job(db, id, opened.row))
  db.jobs.put(id, Private(opened.welder_id, Job { ..opened.row, status }))
}

export mutation confirm(edit db: State, edit tx: Tx, zone: ServerZone, seen: Seen<logbook.Job>) {
  claim succeeds == (calendar.is_real(zone, tx.now) and may_decide(old db, tx, seen.value))
  claim if succeeds {
    status_of(db, seen.value.id) == some(:confirmed(as_saved.signed_today(tx, zone)))
  }

  claim if succeeds {
    only_decides([seen.value.id], :confirmed(as_saved.signed_today(tx, zone)), old db, db)
  }

  decide(edit db, tx, seen, :confirmed(calendar.signature(tx, zone)))
}

// Returns the ids of the jobs that it confirmed. One that `confirm` would refuse, as when its
// welder has just corrected it, is left as it is. It's all one change, so a crash can't save a part
// of it.
export mutation confirm_all(
  edit db: State,
  edit tx: Tx,
  zone: ServerZone,
  seen: Seen<List<logbook.Job>>,
) -> List<Text> {
  spec status = Status.confirmed(as_saved.signed_today(old tx, zone))
  claim succeeds == (tx.role >= Role.inspector.rank() and calendar.is_real(zone, tx.now))

  // It confirms just the jobs that `confirm` would, as `confirm` would, and changes nothing else.
  claim if succeeds { are_those_to_decide(result, seen.value, old db, tx) }
  claim if succeeds { only_decides(result, status, old db, db) }

  // The answer names each job that has become confirmed once, and no others.
  claim if succeeds {
    result.all_distinct(id => id) and every id: Text {
      result.has(id)
        == (status_of(old db, id) is not some(:confirmed(_))
          and status_of(db, id) is some(:confirmed(_)))
    }
  }

  access.writer(tx).check_is_inspector()
  decide_all(edit db, tx, seen.value, :confirmed(calendar.signature(tx, zone)))
}

export mutation reject(
  edit db: State,
  edit tx: Tx,
  zone: ServerZone,
  seen: Seen<logbook.Job>,
  reason: Reason,
) {
  claim succeeds == (calendar.is_real(zone, tx.now) and may_decide(old db, tx, seen.value))
  claim if succeeds {
    status_of(db, seen.value.id)
      == some(:rejected(Remark { signed: as_saved.signed_today(tx, zone), reason }))
  }

  decide(edit db, tx, seen, :rejected(Remark { signed: calendar.signature(tx, zone), reason }))
}

fn decide_all(edit db: State, tx: Tx, seen: [logbook.Job], status: Status) -> List<Text> {
  proved require status is not :waiting
  claim result.all_distinct(id => id) and are_those_to_decide(result, seen, old db, tx)
  claim only_decides(result, status, old db, db)

  var decided = List<Text>()
  for done, job in seen {
    invariant are_those_to_decide(decided, seen[..done], old db, tx)
    invariant only_decides(decided, status, old db, db)

    decide(edit db, tx, Seen.of(job), status) catch calls.CallError(_) { continue }
    decided.push(job.id)
  }

  decided
}

// ## The claims' own definitions

spec fn status_of(db: State, id: Str) -> Status? {
  stored = try db.jobs.row(id)
  as_saved.job(db, stored.owner, id)?.status
}

spec fn may_decide(db: State, tx: Tx, seen: logbook.Job) -> Bool {
  seen.status is :waiting
    and db.jobs.row(seen.id) is some(stored)
    and as_saved.may_sign(tx, stored.owner)
    and as_saved.is_their_job(seen, db, stored.owner)
}

spec fn are_those_to_decide(ids: [Text], seen: [logbook.Job], db: State, tx: Tx) -> Bool {
  every id: Text {
    ids.has(id) == any job in seen { job.id == id and may_decide(db, tx, job) }
  }
}

// Whether the jobs with these ids were waiting and now have that status, and all else is the same.
spec fn only_decides(ids: [Text], status: Status, before: State, after: State) -> Bool {
  identical(after, State { ..before, jobs: after.jobs }) and every id: Text {
    if ids.has(id) {
      before.jobs.row(id) is some(was)
        and as_saved.job(before, was.owner, id) is some(job)
        and job.status is :waiting
        and as_saved.job(after, was.owner, id) == Job { ..job, status }
    } else {
      identical(after.jobs.row(id), before.jobs.row(id))
    }
  }
}
