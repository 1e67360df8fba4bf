// The lapsed and replaced qualifications that confirming some jobs together would bring alive.
import time { Date }
import ./chains { Standing }
import ./continuity
import ./logbook { Job, Logbook, Qualification, Signature }
import ./welds { Scope, Work }

// `standing` is how it shows now, and `last_day` is what it would run to.
pub data Revival {
  qualification_id: Text,
  welder: Text,
  scope: Scope,
  standing: Standing,
  last_day: Date,
}

// `ids` are those of the jobs to confirm. No other waiting job counts.
pub fn of_logbook(book: Logbook, ids: [Text]) -> List<Revival> {
  // It names each qualification that would come alive, with its new last day, and no others.
  claim every revival in result {
    any held in book.qualifications { tells_of(revival, held, book, with_confirmed(book, ids)) }
  }

  claim every held in book.qualifications {
    if comes_alive(held, book, with_confirmed(book, ids)) {
      any revival in result { tells_of(revival, held, book, with_confirmed(book, ids)) }
    }
  }

  later = with_confirmed(book, ids)
  book.qualifications.filter_map(qualification => of(qualification, book, later))
}

// A chain doesn't depend on who signs.
fn with_confirmed(book: Logbook, ids: [Text]) -> List<Job> {
  claim confirms_just(ids, book.jobs, result)

  signed = Signature { inspector: "", on: book.today }
  book.jobs.map(job => if ids.has(job.id) {
    Job { ..job, status: :confirmed(signed) }
  } else {
    job
  })
}

fn of(qualification: Qualification, book: Logbook, later: [Job]) -> Revival? {
  claim (result is not none) == comes_alive(qualification, book, later)
  claim if result is some(revival) { tells_of(revival, qualification, book, later) }

  if qualification.withdrawal is not none { return none }
  last_day = continuity.last_day(qualification, later)
  if last_day < book.today or book.today <= continuity.last_day(qualification, book.jobs) {
    return none
  }

  Revival {
    qualification_id: qualification.id,
    welder: book.welder,
    scope: qualification.scope,
    standing: chains.of(qualification, book).standing,
    last_day,
  }
}

// The warning works from just the last day that confirming those jobs really gives.
pub proof fn warning_comes_true(held: Qualification, book: Logbook, ids: [Text], later: [Job]) {
  require confirms_just(ids, book.jobs, later)
  claim continuity.last_day(held, with_confirmed(book, ids)) == continuity.last_day(held, later)

  continuity.same_work_same_day(held, with_confirmed(book, ids), later)
}

// ## The claims' own definitions

spec fn confirms_just(ids: [Text], jobs: [Job], later: [Job]) -> Bool {
  every work: Work {
    continuity.has_confirmed(later, work) == any job in jobs {
      job.work == work and (job.status is :confirmed(_) or ids.has(job.id))
    }
  }
}

spec fn comes_alive(held: Qualification, book: Logbook, later: [Job]) -> Bool {
  held.withdrawal is none
    and continuity.last_day(held, book.jobs) < book.today <= continuity.last_day(held, later)
}

spec fn tells_of(revival: Revival, held: Qualification, book: Logbook, later: [Job]) -> Bool {
  comes_alive(held, book, later)
    and (revival.qualification_id, revival.welder, revival.scope)
      == (held.id, book.welder, held.scope)
    and revival.standing == chains.of(held, book).standing
    and revival.last_day == continuity.last_day(held, later)
}
