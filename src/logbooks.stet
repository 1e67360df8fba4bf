// Reads a welder's saved rows into the logbook that's shown.
import time { Date }
import server/backend { Now, ServerZone, User }
import ../share/logbook { Job, Logbook, Paper, Qualification, Remark, Signature, StruckPaper }
import ./access { Caller }
import ./account
import ./as_saved { is_logbook_of, may_see }
import ./calendar
import ./state { State }

export query mine(user: User, db: State, now: Now, zone: ServerZone) -> Logbook {
  claim succeeds and is_logbook_of(result, db, user.id, zone.to_local(now).date)

  logbook_of(db, access.reader(user), user.id, calendar.date_at(now, zone))
}

export query of_welder(user: User, db: State, now: Now, zone: ServerZone, id: Text) -> Logbook {
  claim succeeds == (db.names.row(id) is not none and may_see(user, id))
  claim if succeeds { is_logbook_of(result, db, id, zone.to_local(now).date) }

  caller = access.reader(user)
  access.check_may_read_logbook(db, caller, id)
  logbook_of(db, caller, id, calendar.date_at(now, zone))
}

pub data JobInBook { job: Job, book: Logbook }

export query with_job(user: User, db: State, now: Now, zone: ServerZone, id: Text) -> JobInBook {
  claim succeeds == (db.jobs.row(id) is some(stored) and may_see(user, stored.owner))
  claim if succeeds {
    result.job.id == id
      and as_saved.is_their_job(result.job, db, result.book.welder_id)
      and is_logbook_of(result.book, db, result.book.welder_id, zone.to_local(now).date)
  }

  caller = access.reader(user)
  opened = access.job(db, caller, id)
  JobInBook {
    job: shown_job(db, id, opened.row),
    book: logbook_of(db, caller, opened.welder_id, calendar.date_at(now, zone)),
  }
}

pub data QualificationInBook { qualification: Qualification, book: Logbook }

export query with_qualification(
  user: User,
  db: State,
  now: Now,
  zone: ServerZone,
  id: Text,
) -> QualificationInBook {
  claim succeeds == (db.qualifications.row(id) is some(stored) and may_see(user, stored.owner))
  claim if succeeds {
    result.qualification.id == id
      and as_saved.is_their_qualification(result.qualification, db, result.book.welder_id)
      and is_logbook_of(result.book, db, result.book.welder_id, zone.to_local(now).date)
  }

  caller = access.reader(user)
  opened = access.qualification(db, caller, id)
  QualificationInBook {
    qualification: shown_qualification(db, id, opened.row),
    book: logbook_of(db, caller, opened.welder_id, calendar.date_at(now, zone)),
  }
}

// Anyone else would get an empty logbook, which could be mistaken for the whole of it.
pub fn logbook_of(db: State, caller: Caller, welder_id: Str, today: Date) -> Logbook {
  proved require caller.is_inspector or caller.id == welder_id
  claim is_logbook_of(result, db, welder_id, today)
  claim result.is_own == (caller.id == welder_id)
  claim result.may_sign == (caller.is_inspector and caller.id != welder_id)

  Logbook {
    welder_id,
    welder: account.name_of(db, welder_id),
    is_own: caller.owns(welder_id),
    may_sign: caller.may_sign_for(welder_id),
    today,
    qualifications: qualifications_of(db, caller, welder_id),
    jobs: jobs_of(db, caller, welder_id),
  }
}

pub fn qualifications_of(db: State, caller: Caller, welder_id: Str) -> List<Qualification> {
  proved require caller.is_inspector or caller.id == welder_id
  claim as_saved.has_only_their_qualifications(result, db, welder_id)
  claim as_saved.has_all_their_qualifications(result, db, welder_id)

  var qualifications = List<Qualification>()
  for row in db.qualifications.all_with_key(it => it.welder, welder_id) {
    invariant as_saved.has_only_their_qualifications(qualifications, db, welder_id)
    invariant every shown in qualifications { not _rest.rows_left().has(shown.id) }
    invariant every id: Text {
      if as_saved.qualification(db, welder_id, id) is not none {
        _rest.rows_left().has(id) or any shown in qualifications { shown.id == id }
      }
    }

    stored = row.value()
    saved = access.open(caller, stored) else continue
    qualifications.push(shown_qualification(db, row.key(), saved))
  }

  qualifications
}

fn jobs_of(db: State, caller: Caller, welder_id: Str) -> List<Job> {
  proved require caller.is_inspector or caller.id == welder_id
  claim as_saved.has_only_their_jobs(result, db, welder_id)
  claim as_saved.has_all_their_jobs(result, db, welder_id)
  claim every i in 1..result.size { result[i - 1].work.done_on >= result[i].work.done_on }

  var jobs = List<Job>()
  for row in db.jobs.all_with_key(it => it.welder, welder_id) {
    invariant as_saved.has_only_their_jobs(jobs, db, welder_id)
    invariant every job in jobs { not _rest.rows_left().has(job.id) }
    invariant every id: Text {
      if as_saved.job(db, welder_id, id) is not none {
        _rest.rows_left().has(id) or any job in jobs { job.id == id }
      }
    }

    stored = row.value()
    saved = access.open(caller, stored) else continue
    jobs.push(shown_job(db, row.key(), saved))
  }

  jobs.sort_by(job => job.work.done_on)
  jobs.reverse()
  jobs
}

pub fn shown_job(db: State, id: Str, saved: state.Job) -> Job {
  claim result.id == id and as_saved.shows_job(result, saved, db)

  Job {
    id,
    work: saved.work,
    logged_on: saved.logged_on,
    status: match saved.status {
      :waiting => :waiting
      :confirmed(signed) => :confirmed(shown_signature(db, signed))
      :rejected(remark) => :rejected(shown_remark(db, remark))
    },
    answers: saved.answers.map(remark => shown_remark(db, remark)),
  }
}

fn shown_qualification(db: State, id: Str, saved: state.Qualification) -> Qualification {
  claim result.id == id and as_saved.shows_qualification(result, saved, db)

  Qualification {
    id,
    scope: saved.scope,
    tested_on: saved.tested_on,
    certificate: saved.certificate,
    entered: shown_signature(db, saved.entered),
    withdrawal: saved.withdrawal.map(remark => shown_remark(db, remark)),
    paper: saved.paper.map(paper => shown_paper(db, paper)),
    struck_papers: saved.struck_papers.map(struck => StruckPaper {
      paper: shown_paper(db, struck.paper),
      strike: shown_remark(db, struck.strike),
    }),
  }
}

fn shown_paper(db: State, paper: state.Paper) -> Paper {
  Paper { source: paper.source, dates: paper.dates, signed: shown_signature(db, paper.signed) }
}

fn shown_signature(db: State, signed: state.Signature) -> Signature {
  Signature { inspector: account.name_of(db, signed.inspector_id), on: signed.on }
}

fn shown_remark(db: State, remark: state.Remark) -> Remark {
  Remark { signed: shown_signature(db, remark.signed), reason: remark.reason }
}
