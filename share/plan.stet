// The work that would keep all of a welder's qualifications alive, in few welds.
import time { Date }
import ./chains { Chain }
import ./continuity
import ./logbook { Job, Logbook, Qualification }
import ./welds { Scope, is_within }

// One job inside `scope`, done by `deadline`, would extend all of `extends`. The first of those is
// the one that's about to lapse.
pub data Weld { scope: Scope, deadline: Date, extends: List<Chain> }

// Its deadline is that of the first qualification that it names, and none has an earlier one.
spec fn is_sound(weld: Weld) -> Bool {
  weld.extends.size > 0
    and weld.deadline == weld.extends[0].deadline()
    and every chain in weld.extends {
      chain.needs_weld
        and weld.deadline <= chain.deadline()
        and is_within(weld.scope, chain.qualification.scope)
    }
}

spec fn is_planned(chain: Chain, plan: [Weld]) -> Bool {
  any weld in plan { weld.extends.has(chain) }
}

spec fn is_soonest_first(plan: [Weld]) -> Bool {
  every later in 0..plan.size {
    every earlier in 0..later { plan[earlier].deadline <= plan[later].deadline }
  }
}

// Takes the qualifications in the order of their deadlines. Each joins the first weld that can be
// narrowed to suit it too, or else gets one of its own.
pub fn welds_for(all: [Chain]) -> List<Weld> {
  claim every weld in result { is_sound(weld) }
  claim every chain in all {
    if chain.needs_weld { is_planned(chain, result) }
  }

  claim every weld in result {
    every chain in weld.extends { all.has(chain) }
  }

  // The first weld is the one that prevents the next lapse.
  claim is_soonest_first(result)
  claim every chain in all {
    if chain.needs_weld { result.size > 0 and result[0].deadline <= chain.deadline() }
  }

  due = all.filter(chain => chain.needs_weld).sorted_by(chain => chain.deadline())
  var plan = List<Weld>()
  for done, chain in due {
    invariant every i in 0..done { is_planned(due[i], plan) }
    invariant every weld in plan { is_sound(weld) }

    invariant every weld in plan {
      every i in done..due.size { weld.deadline <= due[i].deadline() }
    }

    add(edit plan, chain)
  }

  plan
}

// A chain that joins a weld leaves its deadline alone, since it lapses no sooner.
fn add(edit plan: List<Weld>, chain: Chain) {
  proved require chain.needs_weld and is_soonest_first(plan)
  proved require every weld in plan { is_sound(weld) and weld.deadline <= chain.deadline() }
  claim is_soonest_first(plan)
  claim every weld in plan { is_sound(weld) and weld.deadline <= chain.deadline() }
  claim every other: Chain {
    is_planned(other, plan) == (other == chain or is_planned(other, old plan))
  }

  for at in 0..plan.size {
    plan[at].scope = plan[at].scope.overlap(chain.qualification.scope) else continue
    plan[at].extends.push(chain)
    return
  }

  plan.push(Weld { scope: chain.qualification.scope, deadline: chain.deadline(), extends: [chain] })
}

// A welder who follows the advice, and has the job confirmed, gets six months from that day.
pub proof fn advice_works(weld: Weld, chain: Chain, job: Job, with_job: [Job]) {
  require is_sound(weld) and weld.extends.has(chain) and chain.qualification.withdrawal is none
  require chain.deadline() <= continuity.last_day(chain.qualification, with_job)
  require job.status is :confirmed(_) and continuity.fits(job.work, weld.scope)
  require chain.qualification.tested_on <= job.work.done_on <= weld.deadline
  require with_job.has(job)
  claim continuity.last_day(chain.qualification, with_job)
    >= continuity.six_months_after(job.work.done_on)
}

// ## From the logbook to the advice

// Every qualification that's alive is named by one of the suggested welds.
pub proof fn none_is_left_out(book: Logbook, qualification: Qualification) {
  require book.qualifications.has(qualification) and qualification.withdrawal is none
  require book.today <= continuity.last_day(qualification, book.jobs)
  claim is_planned(chains.of(qualification, book), welds_for(chains.of_logbook(book)))
}

// So is any that isn't replaced, and would be alive after some decision on the jobs that are
// waiting. Nobody loses one for want of advice while an inspector takes their time.
pub proof fn none_is_lost_by_waiting(book: Logbook, qualification: Qualification, later: [Job]) {
  require book.qualifications.has(qualification) and qualification.withdrawal is none
  require chains.of(qualification, book).standing is not :replaced
  require every job in later {
    if job.status is :confirmed(_) {
      any logged in book.jobs {
        logged.work == job.work and logged.status is not :rejected(_)
      }
    }
  }

  require book.today <= continuity.last_day(qualification, later)
  claim is_planned(chains.of(qualification, book), welds_for(chains.of_logbook(book)))

  continuity.no_decision_goes_further(qualification, book.jobs, later)
}

// One that's alive is never left to rely on a job that may be rejected, and one that has lapsed is
// given all the time that its waiting jobs would give it.
pub proof fn deadlines_are_true(book: Logbook, chain: Chain) {
  require chains.of_logbook(book).has(chain)

  spec last_day = continuity.last_day(chain.qualification, book.jobs)
  claim if chain.needs_weld {
    chain.deadline()
      == if book.today <= last_day {
        last_day
      } else {
        continuity.last_day(chain.qualification, book.jobs, basis: :with_waiting)
      }
  }
}

// A welder is never sent to do a weld that it's already too late for.
pub proof fn no_deadline_has_passed(book: Logbook) {
  claim every weld in welds_for(chains.of_logbook(book)) { weld.deadline >= book.today }
}

// This is `advice_works` for the plan that's shown, with nothing assumed about its welds or chains.
// Only a qualification that has lapsed needs its waiting jobs to be confirmed too.
pub proof fn plan_works(book: Logbook, weld: Weld, chain: Chain, job: Job, with_job: [Job]) {
  require welds_for(chains.of_logbook(book)).has(weld) and weld.extends.has(chain)
  require job.status is :confirmed(_) and continuity.fits(job.work, weld.scope)
  require chain.qualification.tested_on <= job.work.done_on <= weld.deadline
  require with_job.has(job) and every earlier in book.jobs {
    if earlier.status is :confirmed(_) { with_job.has(earlier) }
  }

  require chain.standing.is_alive or every earlier in chains.of(chain.qualification, book).waiting {
    continuity.has_confirmed(with_job, earlier.work)
  }

  claim continuity.last_day(chain.qualification, with_job)
    >= continuity.six_months_after(job.work.done_on)

  prove chain.needs_weld and chain == chains.of(chain.qualification, book)
  prove chain.qualification.withdrawal is none

  if chain.standing.is_alive {
    continuity.more_work_never_hurts(chain.qualification, book.jobs, with_job)
  } else {
    chains.waiting_day_comes_true(chain.qualification, book, with_job)
  }

  advice_works(weld, chain, job, with_job)
}
