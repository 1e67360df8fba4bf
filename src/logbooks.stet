// Reads a welder's saved rows into the logbook that's shown.
import time { Date }
import server/backend { Now, ServerZone, User }
import ../share/logbook { Job, Logbook, Qualification, Remark, Signature }
import ./access { Caller }
import ./account
import ./calendar
import ./state { State }

export query mine(user: User, db: State, now: Now, zone: ServerZone) -> Logbook {
  logbook_of(db, access.reader(user), user.id, calendar.date_at(now, zone))
}

export query of_welder(user: User, db: State, now: Now, zone: ServerZone, id: Text) -> Logbook {
  caller = access.reader(user)
  access.check_may_read_logbook(db, caller, id)
  logbook_of(db, caller, id, calendar.date_at(now, zone))
}

pub data JobInBook { job: Job, book: Logbook }

export query with_job(user: User, db: State, now: Now, zone: ServerZone, id: Text) -> JobInBook {
  caller = access.reader(user)
  entry = access.job(db, caller, id)
  JobInBook {
    job: shown_job(db, id, entry.row),
    book: logbook_of(db, caller, entry.welder_id, calendar.date_at(now, zone)),
  }
}

pub data QualificationInBook { qualification: Qualification, book: Logbook }

export query with_qualification(
  user: User,
  db: State,
  now: Now,
  zone: ServerZone,
  id: Text,
) -> QualificationInBook {
  caller = access.reader(user)
  entry = access.qualification(db, caller, id)
  QualificationInBook {
    qualification: shown_qualification(db, id, entry.row),
    book: logbook_of(db, caller, entry.welder_id, calendar.date_at(now, zone)),
  }
}

pub fn logbook_of(db: State, caller: Caller, welder_id: Str, today: Date) -> Logbook {
  Logbook {
    welder_id,
    welder: account.name_of(db, welder_id),
    is_own: caller.owns(welder_id),
    may_sign: caller.may_sign_for(welder_id),
    today,
    qualifications: qualifications_of(db, caller, welder_id),
    jobs: jobs_of(db, caller, welder_id),
  }
}

pub fn qualifications_of(db: State, caller: Caller, welder_id: Str) -> List<Qualification> {
  var qualifications = List<Qualification>()
  for row in db.qualifications.all_with_key(it => it.welder, welder_id) {
    stored = row.value()
    saved = access.open(caller, stored) else continue
    qualifications.push(shown_qualification(db, row.key(), saved))
  }

  qualifications
}

fn jobs_of(db: State, caller: Caller, welder_id: Str) -> List<Job> {
  var jobs = List<Job>()
  for row in db.jobs.all_with_key(it => it.welder, welder_id) {
    stored = row.value()
    saved = access.open(caller, stored) else continue
    jobs.push(shown_job(db, row.key(), saved))
  }

  jobs.sort_by(job => job.work.done_on)
  jobs.reverse()
  jobs
}

pub fn shown_job(db: State, id: Str, saved: state.Job) -> Job {
  Job {
    id,
    work: saved.work,
    logged_on: saved.logged_on,
    status: match saved.status {
      :waiting => :waiting
      :confirmed(signed) => :confirmed(shown_signature(db, signed))
      :rejected(remark) => :rejected(shown_remark(db, remark))
    },
    answers: saved.answers.map(remark => shown_remark(db, remark)),
  }
}

fn shown_qualification(db: State, id: Str, saved: state.Qualification) -> Qualification {
  Qualification {
    id,
    scope: saved.scope,
    tested_on: saved.tested_on,
    certificate: saved.certificate,
    entered: shown_signature(db, saved.entered),
    withdrawal: saved.withdrawal.map(remark => shown_remark(db, remark)),
  }
}

fn shown_signature(db: State, signed: state.Signature) -> Signature {
  Signature { inspector: account.name_of(db, signed.inspector_id), on: signed.on }
}

fn shown_remark(db: State, remark: state.Remark) -> Remark {
  Remark { signed: shown_signature(db, remark.signed), reason: remark.reason }
}
