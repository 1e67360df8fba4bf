// The work that would keep all of a welder's qualifications alive, in few welds.
import time { Date }
import ./chains { Chain }
import ./continuity
import ./logbook { Job }
import ./welds { Scope, is_within }

// One job inside `scope`, done by `deadline`, would extend all of `extends`. The first of those is
// the one that's about to lapse.
pub data Weld { scope: Scope, deadline: Date, extends: List<Chain> }

spec fn is_sound(weld: Weld) -> Bool {
  every chain in weld.extends {
    chain.standing.is_alive
      and weld.deadline <= chain.last_day
      and is_within(weld.scope, chain.qualification.scope)
  }
}

spec fn is_planned(chain: Chain, plan: [Weld]) -> Bool {
  any weld in plan { weld.extends.has(chain) }
}

// Takes the qualifications in the order that they lapse. Each joins the first weld that can be
// narrowed to suit it too, or else gets one of its own.
pub fn welds_for(all: [Chain]) -> List<Weld> {
  claim every weld in result { is_sound(weld) }
  claim every chain in all {
    if chain.standing.is_alive { is_planned(chain, result) }
  }

  alive = all.filter(chain => chain.standing.is_alive).sorted_by(chain => chain.last_day)
  var plan = List<Weld>()
  for done, chain in alive {
    invariant every i in 0..done { is_planned(alive[i], plan) }

    add(edit plan, chain)
  }

  plan
}

fn add(edit plan: List<Weld>, chain: Chain) {
  claim is_planned(chain, plan)
  claim every other: Chain {
    if is_planned(other, old plan) { is_planned(other, plan) }
  }

  claim if chain.standing.is_alive and (every weld in old plan { is_sound(weld) }) {
    every weld in plan { is_sound(weld) }
  }

  for at in 0..plan.size {
    plan[at].scope = plan[at].scope.overlap(chain.qualification.scope) else continue
    plan[at].deadline = min(plan[at].deadline, chain.last_day)
    plan[at].extends.push(chain)
    return
  }

  plan.push(Weld { scope: chain.qualification.scope, deadline: chain.last_day, extends: [chain] })
}

// A welder who follows the advice, and has the job confirmed, gets six months from that day.
pub proof fn advice_works(weld: Weld, chain: Chain, jobs: [Job], job: Job, with_job: [Job]) {
  require is_sound(weld) and weld.extends.has(chain) and chain.qualification.withdrawal is none
  require chain.last_day == continuity.last_day(chain.qualification, jobs)
  require job.status is :confirmed(_) and continuity.fits(job.work, weld.scope)
  require chain.qualification.tested_on <= job.work.done_on <= weld.deadline
  require with_job.has(job) and every earlier in jobs { with_job.has(earlier) }
  claim continuity.last_day(chain.qualification, with_job)
    >= continuity.six_months_after(job.work.done_on)

  continuity.more_work_never_hurts(chain.qualification, jobs, with_job)
}
