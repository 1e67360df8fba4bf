// What a welder does with their own jobs.
import calls { Edit, Seen }
import server/backend { ServerZone, Tx }
import server/private_rows { Private }
import ../share/logbook
import ../share/welds { Work }
import ./access
import ./as_saved
import ./calendar
import ./logbooks
import ./state { Job, State }

// Returns the new job's id.
export mutation log(edit db: State, edit tx: Tx, zone: ServerZone, work: Work) -> Text {
  spec day = zone.to_local(old tx.now).date
  spec waiting = (old db).jobs.count_by(it => it.waiting_for, old tx.user_id)
  claim succeeds == (calendar.is_real(zone, old tx.now) and work.done_on <= day and waiting < 5_000)
  claim if succeeds {
    as_saved.job(db, tx.user_id, result) == Job { work, logged_on: day }
  }

  today = calendar.today(tx, zone)
  calendar.check_has_come(work.done_on, today, "done_on")
  if db.jobs.count_by(it => it.waiting_for, tx.user_id) >= state.most_waiting {
    fail calls.invalid("Too many of your jobs are waiting. Ask an inspector to review them first.")
  }

  id = tx.new_id()
  db.jobs.insert(id, Private(tx.user_id, Job { work, logged_on: today }))
  id
}

// The job counts as logged today, so that an old entry can't be used to hide that a job was logged
// late. One that was rejected goes back to the inspectors, even if nothing in it has changed.
export mutation correct(
  edit db: State,
  edit tx: Tx,
  zone: ServerZone,
  id: Text,
  change: Edit<Work>,
) -> Work {
  // Unless nothing has changed, what was typed is saved as a waiting job that was logged today.
  claim if succeeds {
    as_saved.job(old db, tx.user_id, id) is some(was)
      and result == change.over(was.work)
      and as_saved.job(db, tx.user_id, id)
        == if result == was.work and was.status is :waiting {
          was
        } else {
          Job {
            work: result,
            logged_on: zone.to_local(tx.now).date,
            answers: if was.status is :rejected(remark) { some(remark) } else { was.answers },
          }
        }
  }

  saved = access.job_to_change(db, access.writer(tx), id)
  work = change.over(saved.work)
  if work == saved.work and saved.status is :waiting { return work }

  today = calendar.today(tx, zone)
  calendar.check_has_come(work.done_on, today, "done_on")
  answers = if saved.status is :rejected(remark) { some(remark) } else { saved.answers }
  db.jobs.put(id, Private(tx.user_id, Job { work, logged_on: today, answers }))
  work
}

export mutation delete(edit db: State, edit tx: Tx, seen: Seen<logbook.Job>) {
  claim succeeds
    == (as_saved.is_their_job(seen.value, old db, tx.user_id)
      and seen.value.status is not :confirmed(_))
  claim if succeeds {
    db.jobs.row(seen.value.id) is none and db.jobs.differs_only_at((old db).jobs, seen.value.id)
  }

  id = seen.value.id
  saved = access.job_to_change(db, access.writer(tx), id)
  seen.check_unchanged(logbooks.shown_job(db, id, saved))
  db.jobs.remove(id)
}
