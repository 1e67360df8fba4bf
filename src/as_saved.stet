// What it means for a logbook to show just what's saved. This is the claims' own account, so it
// uses neither the indexes nor the code in logbooks.stet and access.stet. None of it is ever run.
import time { Date }
import server/backend { ServerZone, Tx, User }
import server/private_rows { Private }
import ../share/chains
import ../share/continuity { six_months_after }
import ../share/logbook { Job, Logbook, Paper, Qualification, Remark, Signature }
import ./roles { Role }
import ./state { State }

pub spec fn may_see(user: User, welder_id: Str) -> Bool {
  user.id == welder_id or user.role >= Role.inspector.rank()
}

pub spec fn may_sign(tx: Tx, welder_id: Str) -> Bool {
  tx.user_id != welder_id and tx.role >= Role.inspector.rank()
}

pub spec fn signed_today(tx: Tx, zone: ServerZone) -> state.Signature {
  state.Signature { inspector_id: tx.user_id, on: zone.to_local(tx.now).date }
}

// ## One row

spec fn owned_by<T>(welder_id: Str, stored: Private<T>?) -> T? {
  row = try stored
  if row.owner == welder_id { row.read(private_rows.read_as(welder_id)) } else { none }
}

// What's saved under this id, or none if there's nothing or it's someone else's.
pub spec fn job(db: State, welder_id: Str, id: Str) -> state.Job? {
  owned_by(welder_id, db.jobs.row(id))
}

pub spec fn qualification(db: State, welder_id: Str, id: Str) -> state.Qualification? {
  owned_by(welder_id, db.qualifications.row(id))
}

spec fn shows_signature(shown: Signature, saved: state.Signature, db: State) -> Bool {
  shown.on == saved.on and shown.inspector == (db.names.row(saved.inspector_id) else "")
}

spec fn shows_remark(shown: Remark?, saved: state.Remark?, db: State) -> Bool {
  (some(remark), some(original)) = (shown, saved) else return shown is none and saved is none
  remark.reason == original.reason and shows_signature(remark.signed, original.signed, db)
}

spec fn shows_paper(shown: Paper?, saved: state.Paper?, db: State) -> Bool {
  (some(paper), some(original)) = (shown, saved) else return shown is none and saved is none
  paper.source == original.source
    and paper.dates == original.dates
    and shows_signature(paper.signed, original.signed, db)
}

pub spec fn shows_job(shown: Job, saved: state.Job, db: State) -> Bool {
  shown.work == saved.work
    and shown.logged_on == saved.logged_on
    and shows_remark(shown.answers, saved.answers, db)
    and match (shown.status, saved.status) {
      (:waiting, :waiting) => true
      (:confirmed(signed), :confirmed(original)) => shows_signature(signed, original, db)
      (:rejected(remark), :rejected(original)) => shows_remark(remark, original, db)
      else => false
    }
}

pub spec fn shows_qualification(
  shown: Qualification,
  saved: state.Qualification,
  db: State,
) -> Bool {
  shown.scope == saved.scope
    and shown.tested_on == saved.tested_on
    and shown.certificate == saved.certificate
    and shows_signature(shown.entered, saved.entered, db)
    and shows_remark(shown.withdrawal, saved.withdrawal, db)
    and shows_paper(shown.paper, saved.paper, db)
    and shown.struck_papers.size == saved.struck_papers.size
    and every i in 0..saved.struck_papers.size {
      shows_paper(shown.struck_papers[i].paper, saved.struck_papers[i].paper, db)
        and shows_remark(shown.struck_papers[i].strike, saved.struck_papers[i].strike, db)
    }
}

pub spec fn is_their_job(shown: Job, db: State, welder_id: Str) -> Bool {
  job(db, welder_id, shown.id) is some(saved) and shows_job(shown, saved, db)
}

pub spec fn is_their_qualification(shown: Qualification, db: State, welder_id: Str) -> Bool {
  qualification(db, welder_id, shown.id) is some(saved) and shows_qualification(shown, saved, db)
}

// ## A whole logbook

pub spec fn has_only_their_jobs(all: [Job], db: State, welder_id: Str) -> Bool {
  all.all_distinct(shown => shown.id) and every shown in all { is_their_job(shown, db, welder_id) }
}

pub spec fn has_all_their_jobs(all: [Job], db: State, welder_id: Str) -> Bool {
  every id: Text {
    if job(db, welder_id, id) is not none {
      any shown in all { shown.id == id }
    }
  }
}

pub spec fn has_only_their_qualifications(all: [Qualification], db: State, welder_id: Str) -> Bool {
  all.all_distinct(shown => shown.id)
    and every shown in all { is_their_qualification(shown, db, welder_id) }
}

pub spec fn has_all_their_qualifications(all: [Qualification], db: State, welder_id: Str) -> Bool {
  every id: Text {
    if qualification(db, welder_id, id) is not none {
      any shown in all { shown.id == id }
    }
  }
}

pub spec fn is_logbook_of(book: Logbook, db: State, welder_id: Str, today: Date) -> Bool {
  book.welder_id == welder_id
    and book.welder == (db.names.row(welder_id) else "")
    and book.today == today
    and has_only_their_jobs(book.jobs, db, welder_id)
    and has_all_their_jobs(book.jobs, db, welder_id)
    and has_only_their_qualifications(book.qualifications, db, welder_id)
    and has_all_their_qualifications(book.qualifications, db, welder_id)
}

// ## From the saved rows to the lapse date

spec fn is_on_saved_paper(done: Date, db: State, welder_id: Str, id: Str) -> Bool {
  qualification(db, welder_id, id)?.paper is some(paper) and paper.dates.has(done)
}

// Nobody is shown as qualified on a day unless they had been tested in the six months before it, or
// that qualification's own paper has a date in that time and isn't struck out, or a job of their
// own that fits, and is saved as confirmed, was done in that time.
pub proof fn never_qualified_without_work(
  book: Logbook,
  db: State,
  shown: Qualification,
  day: Date,
) {
  require is_logbook_of(book, db, book.welder_id, book.today)
  require book.qualifications.has(shown)
  require six_months_after(shown.tested_on) < day <= chains.of(shown, book).last_day
  claim (any done: Date {
    is_on_saved_paper(done, db, book.welder_id, shown.id) and done < day <= six_months_after(done)
  })
    or any id: Text {
      job(db, book.welder_id, id) is some(saved)
        and saved.status is :confirmed(_)
        and continuity.fits(saved.work, shown.scope)
        and saved.work.done_on < day <= six_months_after(saved.work.done_on)
    }

  prove every done: Date {
    if continuity.is_on_paper(done, shown) { is_on_saved_paper(done, db, book.welder_id, shown.id) }
  }

  prove every logged in book.jobs {
    job(db, book.welder_id, logged.id) is some(saved)
      and saved.work == logged.work
      and (saved.status is :confirmed(_)) == (logged.status is :confirmed(_))
  }
}

// Nor is a job ever overlooked. One that's saved as confirmed, fits and was in time gives six
// months.
pub proof fn no_saved_job_is_overlooked(
  book: Logbook,
  db: State,
  shown: Qualification,
  id: Text,
  saved: state.Job,
) {
  require is_logbook_of(book, db, book.welder_id, book.today) and shown.withdrawal is none
  require job(db, book.welder_id, id) == saved and saved.status is :confirmed(_)
  require continuity.fits(saved.work, shown.scope)
  require shown.tested_on <= saved.work.done_on <= chains.of(shown, book).last_day
  claim chains.of(shown, book).last_day >= six_months_after(saved.work.done_on)

  prove any logged in book.jobs {
    logged.work == saved.work and continuity.counts(logged, shown, :confirmed_only)
  }
}

// Nor is a paper date.
pub proof fn no_saved_paper_is_overlooked(
  book: Logbook,
  db: State,
  shown: Qualification,
  done: Date,
) {
  require is_logbook_of(book, db, book.welder_id, book.today) and book.qualifications.has(shown)
  require is_on_saved_paper(done, db, book.welder_id, shown.id)
  require done <= chains.of(shown, book).last_day
  claim chains.of(shown, book).last_day >= six_months_after(done)
}

// Paper alone never carries a qualification beyond six months after the day it was entered. That
// takes a confirmed job that was done since.
pub proof fn paper_stops_at_the_entry(book: Logbook, db: State, shown: Qualification) {
  require is_logbook_of(book, db, book.welder_id, book.today) and book.qualifications.has(shown)
  claim chains.of(shown, book).last_day <= six_months_after(shown.entered.on)
    or any job in book.jobs {
      continuity.counts(job, shown, :confirmed_only) and job.work.done_on > shown.entered.on
    }

  // Both of these come from the `where` on a saved qualification.
  prove shown.tested_on <= shown.entered.on
  prove every done: Date {
    if continuity.is_on_paper(done, shown) { done <= shown.entered.on }
  }

  continuity.stops_without_later_work(shown, book.jobs, shown.entered.on)
}
