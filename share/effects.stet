// What a job does for each qualification, or would do if it were confirmed.
import time { Date }
import ./chains { Chain }
import ./continuity { six_months_after }
import ./logbook { Job, Logbook, Qualification }
import ./welds { Scope, Work }

pub type Effect =
  | carried(until: Date)           // It's a confirmed link in the chain.
  | extends(from: Date, to: Date)  // Confirming it would move the last day.
  | adds_nothing(last_day: Date)   // It would be a link, but the qualification runs as far already.
  | needs_earlier_job              // It's only in time if an earlier job is confirmed too.
  | too_late(last_day: Date)
  | before_test
  | after_withdrawal
  | too_thin
  | too_thick

pub fn Effect.counts(self) -> Bool { self is :carried(_) | :extends(_, _) | :adds_nothing(_) }

// Whether it counts, or would once the earlier jobs that are waiting were confirmed.
pub fn Effect.counts_with_waiting(self) -> Bool { @counts() or self is :needs_earlier_job }

// `hoped_last_day` is its chain's `last_day_with_waiting`, as the queue's answer names it.
pub data Impact { key qualification_id: Text, scope: Scope, effect: Effect, hoped_last_day: Date }

// Returns none for a qualification in another process or metal, since that needs no explaining.
pub fn on_chain(work: Work, is_confirmed: Bool, chain: Chain) -> Effect? {
  claim (result is some(effect) and effect.counts())
    == (continuity.is_eligible(work, chain.qualification) and work.done_on <= chain.last_day)

  // Work is only called too late if no job that's waiting could change that.
  claim (result is some(:too_late(_)))
    == (continuity.is_eligible(work, chain.qualification)
      and work.done_on > max(chain.last_day, chain.last_day_with_waiting))
  claim (result is some(:carried(_)))
    == (is_confirmed and result is some(effect) and effect.counts())
  claim if result is some(:carried(until)) { until == six_months_after(work.done_on) }
  claim if result is some(:extends(from, to)) { from == chain.last_day and from < to }
  claim if result is some(:too_late(day) | :adds_nothing(day)) { day == chain.last_day }

  qualification = chain.qualification
  scope = qualification.scope
  if work.process != scope.process or work.metal != scope.metal { return none }
  if not continuity.fits(work, scope) {
    return if work.thinnest() < scope.thinnest { :too_thin } else { :too_thick }
  }

  if not continuity.is_eligible(work, qualification) {
    return if work.done_on < qualification.tested_on { :before_test } else { :after_withdrawal }
  }

  if work.done_on > chain.last_day_with_waiting and work.done_on > chain.last_day {
    return :too_late(chain.last_day)
  }

  if work.done_on > chain.last_day { return :needs_earlier_job }
  if is_confirmed { :carried(six_months_after(work.done_on)) } else { if_confirmed(work, chain) }
}

// The job may close a gap, and so bring in confirmed jobs and paper dates that had seemed too late.
fn if_confirmed(work: Work, chain: Chain) -> Effect {
  to = continuity.carried_to(
    max(chain.last_day, six_months_after(work.done_on)),
    chain.days_too_late(),
  )
  if to > chain.last_day { :extends(chain.last_day, to) } else { :adds_nothing(chain.last_day) }
}

spec fn is_about(impact: Impact, work: Work, is_confirmed: Bool, chain: Chain) -> Bool {
  impact.qualification_id == chain.qualification.id
    and impact.scope == chain.qualification.scope
    and impact.hoped_last_day == chain.last_day_with_waiting
    and on_chain(work, is_confirmed, chain) == impact.effect
}

spec fn names_only_effects(
  impacts: [Impact],
  work: Work,
  is_confirmed: Bool,
  all: [Chain],
) -> Bool {
  every impact in impacts {
    any chain in all {
      chain.standing is not :withdrawn and is_about(impact, work, is_confirmed, chain)
    }
  }
}

spec fn names_all_that_count(
  impacts: [Impact],
  work: Work,
  is_confirmed: Bool,
  all: [Chain],
) -> Bool {
  every chain in all {
    if chain.standing is not :withdrawn
        and on_chain(work, is_confirmed, chain) is some(effect)
        and effect.counts() {
      any impact in impacts { is_about(impact, work, is_confirmed, chain) }
    }
  }
}

// This leaves out a qualification that's withdrawn, and one that's replaced unless the work counts
// towards it, or would with the jobs that are waiting.
pub fn of_work(work: Work, is_confirmed: Bool, all: [Chain]) -> List<Impact> {
  claim names_only_effects(result, work, is_confirmed, all)
  claim names_all_that_count(result, work, is_confirmed, all)

  // Work never seems to count for nothing if it would be in a chain once the waiting jobs were.
  claim every chain in all {
    if chain.standing is not :withdrawn
        and continuity.is_eligible(work, chain.qualification)
        and work.done_on <= chain.last_day_with_waiting {
      any impact in result {
        impact.qualification_id == chain.qualification.id and impact.effect.counts_with_waiting()
      }
    }
  }

  var impacts = List<Impact>()
  for chain in all {
    invariant names_only_effects(impacts, work, is_confirmed, all)

    effect = on_chain(work, is_confirmed, chain) else continue
    if chain.standing is :withdrawn
        or (chain.standing is :replaced and not effect.counts_with_waiting()) {
      continue
    }

    impacts.push(Impact {
      qualification_id: chain.qualification.id,
      scope: chain.qualification.scope,
      effect,
      hoped_last_day: chain.last_day_with_waiting,
    })
  }

  impacts.sorted_by(impact => not impact.effect.counts())
}

pub fn of_job(job: Job, all: [Chain]) -> List<Impact> {
  claim match job.status {
    :waiting => result == of_work(job.work, false, all)
    :confirmed(_) => result == of_work(job.work, true, all)
    :rejected(_) => result.is_empty()
  }

  if job.status is :rejected(_) { return [] }
  of_work(job.work, job.status is :confirmed(_), all)
}

// "Would move its last day from … to …" is just what confirming the job does. Where that isn't
// said, confirming it moves nothing.
pub proof fn preview_comes_true(
  qualification: Qualification,
  book: Logbook,
  job: Job,
  later: [Job],
) {
  require continuity.confirms_one_more(book.jobs, job, later)

  spec chain = chains.of(qualification, book)
  claim continuity.last_day(qualification, later)
    == promised_last_day(on_chain(job.work, false, chain), chain)

  if continuity.counts(job, qualification, :confirmed_only) and job.work.done_on <= chain.last_day {
    chains.late_days_are_true(qualification, book)
    continuity.one_more_in_time(qualification, book.jobs, job, later, chain.days_too_late())
  } else {
    continuity.one_more_in_vain(qualification, book.jobs, job, later)
  }
}

spec fn promised_last_day(effect: Effect?, chain: Chain) -> Date {
  if effect is some(:extends(_, to)) { to } else { chain.last_day }
}
