// Proofs of what confirming jobs does to a qualification's last day. The screens' promises rest on
// these, in chains.stet and effects.stet. None of this is ever run.
part of continuity

pub spec fn has_confirmed(jobs: [Job], work: Work) -> Bool {
  any job in jobs { job.status is :confirmed(_) and job.work == work }
}

// The last day depends on which work is confirmed, and not on who signed for it or when.
pub proof fn same_work_same_day(qualification: Qualification, jobs: [Job], others: [Job]) {
  require every work: Work { has_confirmed(jobs, work) == has_confirmed(others, work) }
  claim last_day(qualification, jobs) == last_day(qualification, others)

  prove runs_out_by(last_day(qualification, jobs), qualification, others, :confirmed_only)
  prove runs_out_by(last_day(qualification, others), qualification, jobs, :confirmed_only)
}

// Confirming the jobs that a last day was worked out from does take the qualification that far.
pub proof fn confirming_reaches_it(
  qualification: Qualification,
  jobs: [Job],
  basis: Basis,
  later: [Job],
) {
  spec promised = last_day(qualification, jobs, basis: basis)

  require every job in jobs {
    if counts(job, qualification, basis) and job.work.done_on <= promised {
      has_confirmed(later, job.work)
    }
  }

  claim last_day(qualification, later) >= promised

  reached = last_day(qualification, later)
  prove if reached < promised { runs_out_by(reached, qualification, jobs, basis) }
}

// Waiting jobs never bring the last day forward. Nor do they put it off, unless an inspector has
// one to confirm that was done before the lapse.
pub proof fn waiting_only_helps_in_time(qualification: Qualification, jobs: [Job]) {
  spec real = last_day(qualification, jobs)
  spec with_waiting = last_day(qualification, jobs, basis: :with_waiting)
  claim with_waiting >= real
  claim if with_waiting > real {
    any job in jobs {
      job.status is :waiting
        and counts(job, qualification, :with_waiting)
        and job.work.done_on <= real
    }
  }
}

// No decision on the jobs that are waiting takes it further than confirming them all.
pub proof fn no_decision_goes_further(qualification: Qualification, jobs: [Job], later: [Job]) {
  require every job in later {
    if job.status is :confirmed(_) {
      any logged in jobs {
        logged.work == job.work and logged.status is not :rejected(_)
      }
    }
  }

  spec most = last_day(qualification, jobs, basis: :with_waiting)
  claim last_day(qualification, later) <= most

  prove runs_out_by(most, qualification, later, :confirmed_only)
}

// Once even the rejected jobs are taken, only a new one that was in time could take it further.
pub proof fn only_new_work_goes_further(qualification: Qualification, jobs: [Job], later: [Job]) {
  spec most = last_day(qualification, jobs, basis: :with_waiting_and_rejected)

  require every job in later {
    job.work.done_on > most or any logged in jobs { logged.work == job.work }
  }

  claim last_day(qualification, later) <= most

  prove runs_out_by(most, qualification, later, :confirmed_only)
}

// Whether the confirmed jobs in `later` are those in `jobs`, and this one.
pub spec fn confirms_one_more(jobs: [Job], job: Job, later: [Job]) -> Bool {
  job.status is :confirmed(_) and every other: Job {
    if other.status is :confirmed(_) { later.has(other) == (other == job or jobs.has(other)) }
  }
}

pub proof fn one_more_in_vain(qualification: Qualification, jobs: [Job], job: Job, later: [Job]) {
  require confirms_one_more(jobs, job, later)
  require not counts(job, qualification, :confirmed_only)
    or job.work.done_on > last_day(qualification, jobs)
  claim last_day(qualification, later) == last_day(qualification, jobs)

  prove runs_out_by(last_day(qualification, jobs), qualification, later, :confirmed_only)
  prove runs_out_by(last_day(qualification, later), qualification, jobs, :confirmed_only)
}

// Whether paper or a job that counts shows work on this day.
pub spec fn is_worked(day: Date, qualification: Qualification, jobs: [Job]) -> Bool {
  is_on_paper(day, qualification) or any job in jobs {
    counts(job, qualification, :confirmed_only) and job.work.done_on == day
  }
}

// After a job that's in time, only the work that had seemed too late can carry it further.
pub proof fn one_more_in_time(
  qualification: Qualification,
  jobs: [Job],
  job: Job,
  later: [Job],
  too_late: [Date],
) {
  require confirms_one_more(jobs, job, later)
  require counts(job, qualification, :confirmed_only)
    and job.work.done_on <= last_day(qualification, jobs)
  require every day: Date {
    too_late.has(day)
      == (is_worked(day, qualification, jobs) and day > last_day(qualification, jobs))
  }

  spec start = max(last_day(qualification, jobs), six_months_after(job.work.done_on))
  spec reached = carried_to(start, too_late)
  claim last_day(qualification, later) == reached

  last = last_day(qualification, later)
  more_work_never_hurts(qualification, jobs, later)
  prove later.has(job)
  prove every done in too_late { is_worked(done, qualification, later) }
  stops_at_a_gap(start, too_late, last)

  prove every done: Date {
    if is_worked(done, qualification, jobs) and done <= reached {
      six_months_after(done) <= reached
    }
  }

  prove every other in later {
    if counts(other, qualification, :confirmed_only) and other.work.done_on <= reached {
      six_months_after(other.work.done_on) <= reached
    }
  } by {
    prove other == job or jobs.has(other)
    prove other == job or is_worked(other.work.done_on, qualification, jobs)
  }

  prove runs_out_by(reached, qualification, later, :confirmed_only)
}

proof fn stops_at_a_gap(start: Date, worked: [Date], day: Date) {
  require start <= day and work_runs_out_by(day, worked)
  claim carried_to(start, worked) <= day
}
