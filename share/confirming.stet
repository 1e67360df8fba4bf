// Proofs of what confirming jobs does to a qualification's last day. The screens' promises rest on
// these, in chains.stet and effects.stet. None of this is ever run.
part of continuity

pub spec fn has_confirmed(jobs: [Job], work: Work) -> Bool {
  any job in jobs { job.status is :confirmed(_) and job.work == work }
}

// The last day depends on which work is confirmed, and not on who signed for it or when.
pub proof fn same_work_same_day(qualification: Qualification, jobs: [Job], others: [Job]) {
  require every work: Work { has_confirmed(jobs, work) == has_confirmed(others, work) }
  claim last_day(qualification, jobs) == last_day(qualification, others)

  prove runs_out_by(last_day(qualification, jobs), qualification, others)
  prove runs_out_by(last_day(qualification, others), qualification, jobs)
}

// Confirming the jobs that were done by the hoped last day does take the qualification that far.
pub proof fn confirming_reaches_hope(qualification: Qualification, jobs: [Job], later: [Job]) {
  require every job in jobs {
    if may_count(job, qualification) and job.work.done_on <= hoped_last_day(qualification, jobs) {
      has_confirmed(later, job.work)
    }
  }

  claim last_day(qualification, later) >= hoped_last_day(qualification, jobs)

  reached = last_day(qualification, later)
  prove if reached < hoped_last_day(qualification, jobs) {
    hope_runs_out_by(reached, qualification, jobs)
  }
}

// No decision on the jobs that are waiting takes it any further.
pub proof fn hope_is_the_most(qualification: Qualification, jobs: [Job], later: [Job]) {
  require every job in later {
    if job.status is :confirmed(_) {
      any logged in jobs {
        logged.work == job.work and logged.status is not :rejected(_)
      }
    }
  }

  claim last_day(qualification, later) <= hoped_last_day(qualification, jobs)

  prove runs_out_by(hoped_last_day(qualification, jobs), qualification, later)
}

// The same goes for the best last day, if the jobs that were rejected are confirmed too.
pub proof fn confirming_reaches_best(qualification: Qualification, jobs: [Job], later: [Job]) {
  require every job in jobs {
    if could_count(job, qualification) and job.work.done_on <= best_last_day(qualification, jobs) {
      has_confirmed(later, job.work)
    }
  }

  claim last_day(qualification, later) >= best_last_day(qualification, jobs)

  reached = last_day(qualification, later)
  prove if reached < best_last_day(qualification, jobs) {
    best_runs_out_by(reached, qualification, jobs)
  }
}

// Only a new job that was done by that day could take it further.
pub proof fn best_is_the_most(qualification: Qualification, jobs: [Job], later: [Job]) {
  require every job in later {
    job.work.done_on > best_last_day(qualification, jobs)
      or any logged in jobs { logged.work == job.work }
  }

  claim last_day(qualification, later) <= best_last_day(qualification, jobs)

  prove runs_out_by(best_last_day(qualification, jobs), qualification, later)
}

// Whether the confirmed jobs in `later` are those in `jobs`, and this one.
pub spec fn confirms_one_more(jobs: [Job], job: Job, later: [Job]) -> Bool {
  job.status is :confirmed(_) and every other: Job {
    if other.status is :confirmed(_) { later.has(other) == (other == job or jobs.has(other)) }
  }
}

pub proof fn one_more_in_vain(qualification: Qualification, jobs: [Job], job: Job, later: [Job]) {
  require confirms_one_more(jobs, job, later)
  require not counts(job, qualification) or job.work.done_on > last_day(qualification, jobs)
  claim last_day(qualification, later) == last_day(qualification, jobs)

  prove runs_out_by(last_day(qualification, jobs), qualification, later)
  prove runs_out_by(last_day(qualification, later), qualification, jobs)
}

// Whether paper or a job that counts shows work on this day.
pub spec fn is_worked(day: Date, qualification: Qualification, jobs: [Job]) -> Bool {
  is_on_paper(day, qualification)
    or any job in jobs { counts(job, qualification) and job.work.done_on == day }
}

// After a job that's in time, only the work that had seemed too late can carry it further.
pub proof fn one_more_in_time(
  qualification: Qualification,
  jobs: [Job],
  job: Job,
  later: [Job],
  too_late: [Date],
) {
  require confirms_one_more(jobs, job, later)
  require counts(job, qualification) and job.work.done_on <= last_day(qualification, jobs)
  require every day: Date {
    too_late.has(day)
      == (is_worked(day, qualification, jobs) and day > last_day(qualification, jobs))
  }

  spec start = max(last_day(qualification, jobs), six_months_after(job.work.done_on))
  spec reached = carried_to(start, too_late)
  claim last_day(qualification, later) == reached

  last = last_day(qualification, later)
  more_work_never_hurts(qualification, jobs, later)
  prove later.has(job)
  prove every done in too_late { is_worked(done, qualification, later) }
  stops_at_a_gap(start, too_late, last)

  prove every done: Date {
    if is_worked(done, qualification, jobs) and done <= reached {
      six_months_after(done) <= reached
    }
  }

  prove every other in later {
    if counts(other, qualification) and other.work.done_on <= reached {
      six_months_after(other.work.done_on) <= reached
    }
  } by {
    prove other == job or jobs.has(other)
    prove other == job or is_worked(other.work.done_on, qualification, jobs)
  }

  prove runs_out_by(reached, qualification, later)
}

proof fn stops_at_a_gap(start: Date, worked: [Date], day: Date) {
  require start <= day and work_runs_out_by(day, worked)
  claim carried_to(start, worked) <= day
}
