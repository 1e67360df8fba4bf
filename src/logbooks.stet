// Reads a welder's saved rows into the logbook that's shown.
import time { Date }
import server/backend { Now, ServerZone, User }
import ../share/logbook { Job, Logbook }
import ./access
import ./account
import ./calendar
import ./state { State }

export query mine(user: User, db: State, now: Now, zone: ServerZone) -> Logbook {
  logbook_of(db, user, user.id, calendar.date_at(now, zone))
}

pub fn logbook_of(db: State, user: User, welder_id: Str, today: Date) -> Logbook {
  Logbook {
    welder_id,
    welder: account.name_of(db, welder_id),
    today,
    jobs: jobs_of(db, user, welder_id),
  }
}

fn jobs_of(db: State, user: User, welder_id: Str) -> List<Job> {
  var jobs = List<Job>()
  for row in db.jobs.all_with_key(it => it.welder, welder_id) {
    stored = row.value()
    saved = access.open(user, stored) else continue
    jobs.push(Job { id: row.key(), work: saved.work, logged_on: saved.logged_on })
  }

  jobs.sort_by(job => job.work.done_on)
  jobs.reverse()
  jobs
}
