// The six-month rule: which jobs count towards a qualification, and when it lapses.
import time { Date }
import ./logbook { Job, Qualification }
import ./welds { Scope, Thickness, Work }

part confirming

pub const end_of_time = Date { year: 9999, month: 12, day: 31 }

// The last day that a test or a job on `day` keeps a qualification current.
pub fn six_months_after(day: Date) -> Date {
  claim result >= day
  claim if day.year < 9999 {
    result.year * 12 + result.month == day.year * 12 + day.month + 6
      and result.day == min(day.day, time.days_in_month(result.year, result.month))
  }

  day.plus_months(6) else end_of_time
}

spec fn is_in_range(thickness: Thickness, scope: Scope) -> Bool {
  scope.thinnest <= thickness and if scope.thickest is some(limit) { thickness <= limit }
}

// Whether all of the work is inside the scope.
pub fn fits(work: Work, scope: Scope) -> Bool {
  claim result
    == (work.process == scope.process
      and work.metal == scope.metal
      and is_in_range(work.thickness, scope)
      and if work.other_thickness is some(other) { is_in_range(other, scope) })

  work.process == scope.process
    and work.metal == scope.metal
    and work.thinnest() >= scope.thinnest
    and work.thickest() <= (scope.thickest else work.thickest())
}

// Whether this work could be part of the qualification's chain, if it's confirmed and in time.
pub fn is_eligible(work: Work, qualification: Qualification) -> Bool {
  fits(work, qualification.scope)
    and work.done_on >= qualification.tested_on
    and work.done_on <= (qualification.withdrawal?.signed.on else end_of_time)
}

// The claims' own account of which jobs count, which is kept apart from the code's.
pub spec fn counts(job: Job, qualification: Qualification) -> Bool {
  job.status is :confirmed(_)
    and fits(job.work, qualification.scope)
    and qualification.tested_on <= job.work.done_on
    and if qualification.withdrawal is some(remark) { job.work.done_on <= remark.signed.on }
}

// Whether the job counts already, or is waiting and would count if it were confirmed.
pub spec fn may_count(job: Job, qualification: Qualification) -> Bool {
  job.status is :confirmed(_) | :waiting
    and fits(job.work, qualification.scope)
    and qualification.tested_on <= job.work.done_on
    and if qualification.withdrawal is some(remark) { job.work.done_on <= remark.signed.on }
}

// The dates of its paper record, unless that's struck out.
pub fn paper_dates(qualification: Qualification) -> List<Date> {
  claim every day: Date { result.has(day) == is_on_paper(day, qualification) }

  qualification.paper?.dates else []
}

// The claims' own account of which paper dates count.
pub spec fn is_on_paper(day: Date, qualification: Qualification) -> Bool {
  qualification.paper is some(paper) and paper.dates.has(day)
}

// Whether neither the test nor any paper date up to `day` carries the qualification past it.
spec fn paper_runs_out_by(day: Date, qualification: Qualification) -> Bool {
  six_months_after(qualification.tested_on) <= day and every done: Date {
    if is_on_paper(done, qualification) and done <= day { six_months_after(done) <= day }
  }
}

// Whether no job that was done by `day` carries it past that either.
spec fn runs_out_by(day: Date, qualification: Qualification, jobs: [Job]) -> Bool {
  paper_runs_out_by(day, qualification) and every job in jobs {
    if counts(job, qualification) and job.work.done_on <= day {
      six_months_after(job.work.done_on) <= day
    }
  }
}

// The last day on which the qualification is current. It has lapsed on the next.
pub fn last_day(qualification: Qualification, jobs: [Job]) -> Date {
  // It's the first day that nothing carries the qualification past.
  claim runs_out_by(result, qualification, jobs)
  claim every day: Date {
    if runs_out_by(day, qualification, jobs) { result <= day }
  }

  // Nobody is ever shown as qualified who had gone six months without a test, a paper date or a job
  // that counts.
  claim every day: Date {
    if six_months_after(qualification.tested_on) < day <= result {
      has_paper_before(day, qualification) or any job in jobs {
        counts(job, qualification) and job.work.done_on < day <= six_months_after(job.work.done_on)
      }
    }
  }

  carried_with_paper(qualification, days_worked(qualification, jobs))
}

spec fn has_paper_before(day: Date, qualification: Qualification) -> Bool {
  any done: Date {
    is_on_paper(done, qualification) and done < day <= six_months_after(done)
  }
}

fn days_worked(qualification: Qualification, jobs: [Job]) -> List<Date> {
  jobs
    .filter(job => job.status is :confirmed(_) and is_eligible(job.work, qualification))
    .map(job => job.work.done_on)
}

// Like `runs_out_by`, if every job that's waiting were confirmed.
spec fn hope_runs_out_by(day: Date, qualification: Qualification, jobs: [Job]) -> Bool {
  paper_runs_out_by(day, qualification) and every job in jobs {
    if may_count(job, qualification) and job.work.done_on <= day {
      six_months_after(job.work.done_on) <= day
    }
  }
}

// What the last day would be if every job that's waiting were confirmed.
pub fn hoped_last_day(qualification: Qualification, jobs: [Job]) -> Date {
  claim hope_runs_out_by(result, qualification, jobs)
  claim every day: Date {
    if hope_runs_out_by(day, qualification, jobs) { result <= day }
  }

  claim result >= last_day(qualification, jobs)

  // No hope is raised unless an inspector has a job to confirm that was done before the lapse.
  claim if result > last_day(qualification, jobs) {
    any job in jobs {
      job.status is :waiting
        and may_count(job, qualification)
        and job.work.done_on <= last_day(qualification, jobs)
    }
  }

  days = jobs
    .filter(job => job.status is not :rejected(_) and is_eligible(job.work, qualification))
    .map(job => job.work.done_on)
  carried_with_paper(qualification, days)
}

// Whether the job would count if it were confirmed as it's now written, whatever its status.
pub spec fn could_count(job: Job, qualification: Qualification) -> Bool {
  fits(job.work, qualification.scope)
    and qualification.tested_on <= job.work.done_on
    and if qualification.withdrawal is some(remark) { job.work.done_on <= remark.signed.on }
}

// Like `runs_out_by`, if every job were confirmed.
spec fn best_runs_out_by(day: Date, qualification: Qualification, jobs: [Job]) -> Bool {
  paper_runs_out_by(day, qualification) and every job in jobs {
    if could_count(job, qualification) and job.work.done_on <= day {
      six_months_after(job.work.done_on) <= day
    }
  }
}

// What the last day would be if every job were confirmed, even those that were rejected.
pub fn best_last_day(qualification: Qualification, jobs: [Job]) -> Date {
  claim best_runs_out_by(result, qualification, jobs)
  claim every day: Date {
    if best_runs_out_by(day, qualification, jobs) { result <= day }
  }

  days = jobs.filter(job => is_eligible(job.work, qualification)).map(job => job.work.done_on)
  carried_with_paper(qualification, days)
}

spec fn work_runs_out_by(day: Date, worked: [Date]) -> Bool {
  every done in worked {
    if done <= day { six_months_after(done) <= day }
  }
}

// Paper dates and jobs make one chain, so either can close a gap in the other.
fn carried_with_paper(qualification: Qualification, worked: [Date]) -> Date {
  claim paper_runs_out_by(result, qualification) and work_runs_out_by(result, worked)
  claim every day: Date {
    if paper_runs_out_by(day, qualification) and work_runs_out_by(day, worked) { result <= day }
  }

  claim every day: Date {
    if six_months_after(qualification.tested_on) < day <= result {
      has_paper_before(day, qualification)
        or any done in worked { done < day <= six_months_after(done) }
    }
  }

  carried_to(six_months_after(qualification.tested_on), paper_dates(qualification) + worked)
}

// How far work on these days carries a qualification that's current through `start`.
pub fn carried_to(start: Date, worked: [Date]) -> Date {
  claim result >= start
  claim every done in worked {
    if done <= result { six_months_after(done) <= result }
  }

  claim every day: Date {
    if start <= day < result {
      any done in worked { done <= day < six_months_after(done) }
    }
  }

  claim every day: Date {
    if start < day <= result {
      any done in worked { done < day <= six_months_after(done) }
    }
  }

  in_order = worked.sorted()
  var last = start
  for at, done in in_order {
    invariant every i in 0..at {
      in_order[i] <= last and six_months_after(in_order[i]) <= last
    }

    if done > last { break }
    last = max(last, six_months_after(done))
  }

  last
}

// Work that's done after a lapse never revives a qualification, however much of it there is.
pub proof fn late_work_never_revives(qualification: Qualification, jobs: [Job], with_late: [Job]) {
  require every job in with_late {
    jobs.has(job) or job.work.done_on > last_day(qualification, jobs)
  }

  claim last_day(qualification, with_late) <= last_day(qualification, jobs)
}

// Adding jobs to a logbook never costs a welder a day.
pub proof fn more_work_never_hurts(qualification: Qualification, jobs: [Job], with_more: [Job]) {
  require every job in jobs {
    if job.status is :confirmed(_) { with_more.has(job) }
  }

  claim last_day(qualification, with_more) >= last_day(qualification, jobs)
}

// If the test, the paper and the jobs that count all date from `day` or before, it runs for no more
// than six months from then.
pub proof fn stops_without_later_work(qualification: Qualification, jobs: [Job], day: Date) {
  require qualification.tested_on <= day and every done: Date {
    if is_on_paper(done, qualification) { done <= day }
  }

  claim last_day(qualification, jobs) <= six_months_after(day)
    or any job in jobs { counts(job, qualification) and job.work.done_on > day }

  prove every done: Date {
    if done <= day { six_months_after(done) <= six_months_after(day) }
  }
}
