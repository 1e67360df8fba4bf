// The six-month rule: which jobs count towards a qualification, and when it lapses.
import time { Date }
import ./logbook { Job, Qualification, Status }
import ./welds { Scope, Thickness, Work }

part confirming

pub const end_of_time = Date { year: 9999, month: 12, day: 31 }

// The last day that a test or a job on `day` keeps a qualification current.
pub fn six_months_after(day: Date) -> Date {
  claim result >= day
  claim if day.year < 9999 {
    result.year * 12 + result.month == day.year * 12 + day.month + 6
      and result.day == min(day.day, time.days_in_month(result.year, result.month))
  }

  day.plus_months(6) else end_of_time
}

// Whether all of the work is inside the scope.
pub fn fits(work: Work, scope: Scope) -> Bool {
  claim result
    == (work.process == scope.process
      and work.metal == scope.metal
      and is_in_range(work.thickness, scope)
      and if work.other_thickness is some(other) { is_in_range(other, scope) })

  work.process == scope.process
    and work.metal == scope.metal
    and work.thinnest() >= scope.thinnest
    and work.thickest() <= (scope.thickest else work.thickest())
}

// Whether this work could be part of the qualification's chain, if it's confirmed and in time.
pub fn is_eligible(work: Work, qualification: Qualification) -> Bool {
  fits(work, qualification.scope)
    and work.done_on >= qualification.tested_on
    and work.done_on <= (qualification.withdrawal?.signed.on else end_of_time)
}

// The dates of its paper record, unless that's struck out.
pub fn paper_dates(qualification: Qualification) -> List<Date> {
  claim every day: Date { result.has(day) == is_on_paper(day, qualification) }

  qualification.paper?.dates else []
}

// Which jobs a last day is worked out from. Only the first gives the real one, and the others say
// what it would be if more jobs were confirmed as they're now written.
pub type Basis = confirmed_only | with_waiting | with_waiting_and_rejected

table Basis.takes(self, status: Status) -> Bool {
  _                          | :confirmed(_) => true
  :with_waiting              | :waiting      => true
  :with_waiting_and_rejected | _             => true
  _                          | _             => false
}

// The last day on which the qualification is current. It has lapsed on the next.
pub fn last_day(qualification: Qualification, jobs: [Job], basis: Basis = :confirmed_only) -> Date {
  // It's the first day that nothing carries the qualification past.
  claim runs_out_by(result, qualification, jobs, basis)
  claim every day: Date {
    if runs_out_by(day, qualification, jobs, basis) { result <= day }
  }

  // Nobody is ever shown as qualified who had gone six months without a test, a paper date or a job
  // that counts.
  claim every day: Date {
    if six_months_after(qualification.tested_on) < day <= result {
      has_paper_before(day, qualification) or any job in jobs {
        counts(job, qualification, basis)
          and job.work.done_on < day <= six_months_after(job.work.done_on)
      }
    }
  }

  worked = jobs
    .filter(job => basis.takes(job.status) and is_eligible(job.work, qualification))
    .map(job => job.work.done_on)
  carried_with_paper(qualification, worked)
}

// Paper dates and jobs make one chain, so either can close a gap in the other.
fn carried_with_paper(qualification: Qualification, worked: [Date]) -> Date {
  claim paper_runs_out_by(result, qualification) and work_runs_out_by(result, worked)
  claim every day: Date {
    if paper_runs_out_by(day, qualification) and work_runs_out_by(day, worked) { result <= day }
  }

  claim every day: Date {
    if six_months_after(qualification.tested_on) < day <= result {
      has_paper_before(day, qualification)
        or any done in worked { done < day <= six_months_after(done) }
    }
  }

  carried_to(six_months_after(qualification.tested_on), paper_dates(qualification) + worked)
}

// How far work on these days carries a qualification that's current through `start`.
pub fn carried_to(start: Date, worked: [Date]) -> Date {
  claim result >= start
  claim every done in worked {
    if done <= result { six_months_after(done) <= result }
  }

  claim every day: Date {
    if start <= day < result {
      any done in worked { done <= day < six_months_after(done) }
    }
  }

  claim every day: Date {
    if start < day <= result {
      any done in worked { done < day <= six_months_after(done) }
    }
  }

  in_order = worked.sorted()
  var last = start
  for at, done in in_order {
    invariant every i in 0..at {
      in_order[i] <= last and six_months_after(in_order[i]) <= last
    }

    if done > last { break }
    last = max(last, six_months_after(done))
  }

  last
}

// ## The claims' own definitions

spec fn is_in_range(thickness: Thickness, scope: Scope) -> Bool {
  scope.thinnest <= thickness and if scope.thickest is some(limit) { thickness <= limit }
}

pub spec fn counts(job: Job, qualification: Qualification, basis: Basis) -> Bool {
  is_taken = match basis {
    :confirmed_only => job.status is :confirmed(_)
    :with_waiting => job.status is :confirmed(_) | :waiting
    :with_waiting_and_rejected => true
  }

  is_taken
    and fits(job.work, qualification.scope)
    and qualification.tested_on <= job.work.done_on
    and if qualification.withdrawal is some(remark) { job.work.done_on <= remark.signed.on }
}

pub spec fn is_on_paper(day: Date, qualification: Qualification) -> Bool {
  qualification.paper is some(paper) and paper.dates.has(day)
}

spec fn has_paper_before(day: Date, qualification: Qualification) -> Bool {
  any done: Date {
    is_on_paper(done, qualification) and done < day <= six_months_after(done)
  }
}

// Whether neither the test nor any paper date up to `day` carries the qualification past it.
spec fn paper_runs_out_by(day: Date, qualification: Qualification) -> Bool {
  six_months_after(qualification.tested_on) <= day and every done: Date {
    if is_on_paper(done, qualification) and done <= day { six_months_after(done) <= day }
  }
}

// Whether no job that was done by `day` carries it past that either.
spec fn runs_out_by(day: Date, qualification: Qualification, jobs: [Job], basis: Basis) -> Bool {
  paper_runs_out_by(day, qualification) and every job in jobs {
    if counts(job, qualification, basis) and job.work.done_on <= day {
      six_months_after(job.work.done_on) <= day
    }
  }
}

spec fn work_runs_out_by(day: Date, worked: [Date]) -> Bool {
  every done in worked {
    if done <= day { six_months_after(done) <= day }
  }
}

// ## What follows from the rule

// Work that's done after a lapse never revives a qualification, however much of it there is.
pub proof fn late_work_never_revives(qualification: Qualification, jobs: [Job], with_late: [Job]) {
  require every job in with_late {
    jobs.has(job) or job.work.done_on > last_day(qualification, jobs)
  }

  claim last_day(qualification, with_late) <= last_day(qualification, jobs)
}

// Adding jobs to a logbook never costs a welder a day.
pub proof fn more_work_never_hurts(qualification: Qualification, jobs: [Job], with_more: [Job]) {
  require every job in jobs {
    if job.status is :confirmed(_) { with_more.has(job) }
  }

  claim last_day(qualification, with_more) >= last_day(qualification, jobs)
}

// If the test, the paper and the jobs that count all date from `day` or before, it runs for no more
// than six months from then.
pub proof fn stops_without_later_work(qualification: Qualification, jobs: [Job], day: Date) {
  require qualification.tested_on <= day and every done: Date {
    if is_on_paper(done, qualification) { done <= day }
  }

  claim last_day(qualification, jobs) <= six_months_after(day) or any job in jobs {
    counts(job, qualification, :confirmed_only) and job.work.done_on > day
  }

  prove every done: Date {
    if done <= day { six_months_after(done) <= six_months_after(day) }
  }
}
