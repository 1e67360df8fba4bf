// The lapsed and replaced qualifications that confirming some jobs together would bring alive.
import time { Date }
import ./chains { Standing }
import ./continuity
import ./logbook { Job, Logbook, Qualification, Signature }
import ./welds { Scope, Work }

// `standing` is how it shows now, and `last_day` is what it would run to.
pub data Revival {
  qualification_id: Text,
  welder: Text,
  scope: Scope,
  standing: Standing,
  last_day: Date,
}

// `ids` are those of the jobs to confirm. No other waiting job counts.
pub fn of_logbook(book: Logbook, ids: [Text]) -> List<Revival> {
  later = with_confirmed(book, ids)
  book.qualifications.filter_map(qualification => of(qualification, book, later))
}

// A chain doesn't depend on who signs.
fn with_confirmed(book: Logbook, ids: [Text]) -> List<Job> {
  claim confirms_just(ids, book.jobs, result)

  signed = Signature { inspector: "", on: book.today }
  book.jobs.map(job => if ids.has(job.id) {
    Job { ..job, status: :confirmed(signed) }
  } else {
    job
  })
}

fn of(qualification: Qualification, book: Logbook, later: [Job]) -> Revival? {
  if qualification.withdrawal is not none { return none }
  last_day = continuity.last_day(qualification, later)
  if last_day < book.today or book.today <= continuity.last_day(qualification, book.jobs) {
    return none
  }

  Revival {
    qualification_id: qualification.id,
    welder: book.welder,
    scope: qualification.scope,
    standing: chains.of(qualification, book).standing,
    last_day,
  }
}

// Whatever logbook those jobs' confirmation leaves, the warning has named each qualification that
// came alive in it, with its new last day, and has named no other.
pub proof fn warning_comes_true(book: Logbook, ids: [Text], later: Logbook) {
  require later.today == book.today and confirms_just(ids, book.jobs, later.jobs)
  claim every revival: Revival {
    of_logbook(book, ids).has(revival)
      == any qualification in book.qualifications { tells_of(revival, qualification, book, later) }
  }

  prove every qualification in book.qualifications {
    continuity.last_day(qualification, with_confirmed(book, ids))
      == continuity.last_day(qualification, later.jobs)
  } by {
    continuity.same_work_same_day(qualification, with_confirmed(book, ids), later.jobs)
  }
}

// ## The claims' own definitions

spec fn confirms_just(ids: [Text], jobs: [Job], later: [Job]) -> Bool {
  every work: Work {
    continuity.has_confirmed(later, work) == any job in jobs {
      job.work == work and (job.status is :confirmed(_) or ids.has(job.id))
    }
  }
}

spec fn tells_of(revival: Revival, held: Qualification, book: Logbook, later: Logbook) -> Bool {
  (was, now) = (chains.of(held, book), chains.of(held, later))
  was.standing is :lapsed | :replaced
    and now.standing.is_alive
    and revival == Revival {
      qualification_id: held.id,
      welder: book.welder,
      scope: held.scope,
      standing: was.standing,
      last_day: now.last_day,
    }
}
