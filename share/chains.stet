// Where each qualification stands today, and the chain of jobs and paper that got it there.
import time { Date }
import ./continuity
import ./logbook { Job, Logbook, Qualification }
import ./welds

pub const warning_days = 30

pub table Standing | label: Str  | is_alive: Bool {
  due_soon         | "Due soon"  | true
  current          | "Current"   | true
  lapsed           | "Lapsed"    | false
  replaced         | "Replaced"  | false
  withdrawn        | "Withdrawn" | false
}

// `links` are the confirmed jobs that kept it alive, and `waiting` are those that could still join
// them. `last_day_with_waiting` is what confirming all of those would give. `too_late` are the
// confirmed jobs that fit, but were done after the lapse. Its paper dates are split in the same
// way, between `paper_links` and `paper_too_late`. Each list has the oldest first. `needs_weld`
// says that it's alive, or has lapsed without being replaced and would be alive if `waiting` were
// confirmed. `rescue` is for a lapsed one that only its rejected jobs could still save.
pub data Chain {
  qualification: Qualification,
  standing: Standing,
  last_day: Date,
  links: List<Job>,
  waiting: List<Job>,
  last_day_with_waiting: Date,
  too_late: List<Job>,
  paper_links: List<Date>,
  paper_too_late: List<Date>,
  needs_weld: Bool,
  rescue: Rescue?,
}

// It would run to `last_day` if all of `jobs` were confirmed as they're now written. Each of those
// is rejected or waiting, and the oldest comes first.
pub data Rescue { last_day: Date, jobs: List<Job> }

// The qualifications that are alive come first, in the order that they'll lapse.
pub fn of_logbook(book: Logbook) -> List<Chain> {
  // Each qualification has just one chain, which is worked out from the whole logbook.
  claim is_permutation(result.map(chain => chain.qualification), book.qualifications)
  claim every qualification in book.qualifications { result.has(of(qualification, book)) }
  claim every chain in result {
    book.qualifications.has(chain.qualification) and chain == of(chain.qualification, book)
  }

  // Nothing that has lapsed, or has longer to run, is listed above one that's alive.
  claim every later in 0..result.size {
    every earlier in 0..later {
      if result[later].standing.is_alive {
        result[earlier].standing.is_alive and result[earlier].last_day <= result[later].last_day
      }
    }
  }

  book.qualifications
    .map(qualification => of(qualification, book))
    .sorted_by(chain => (Int(chain.standing), chain.last_day))
}

pub fn of(qualification: Qualification, book: Logbook) -> Chain {
  claim result.qualification == qualification
  claim result.last_day == continuity.last_day(qualification, book.jobs)
  claim result.standing.is_alive
    == (qualification.withdrawal is none and book.today <= result.last_day)
  claim (result.standing is :due_soon)
    == (result.standing.is_alive and time.days_between(book.today, result.last_day) <= 30)
  claim (result.standing is :withdrawn) == (qualification.withdrawal is not none)
  claim (result.standing is :replaced)
    == (qualification.withdrawal is none
      and book.today > result.last_day
      and any retest in book.qualifications {
        retest.withdrawal is none
          and retest.tested_on > qualification.tested_on
          and welds.is_within(qualification.scope, retest.scope)
      })

  claim every job: Job {
    result.links.has(job)
      == (book.jobs.has(job)
        and continuity.counts(job, qualification, :confirmed_only)
        and job.work.done_on <= result.last_day)
  }

  claim every job: Job {
    result.too_late.has(job)
      == (book.jobs.has(job)
        and continuity.counts(job, qualification, :confirmed_only)
        and job.work.done_on > result.last_day)
  }

  claim every day: Date {
    result.paper_links.has(day)
      == (continuity.is_on_paper(day, qualification) and day <= result.last_day)
  }

  claim every day: Date {
    result.paper_too_late.has(day)
      == (continuity.is_on_paper(day, qualification) and day > result.last_day)
  }

  claim result.last_day_with_waiting
    == continuity.last_day(qualification, book.jobs, basis: :with_waiting)
  claim result.last_day_with_waiting >= result.last_day
  claim every job: Job {
    result.waiting.has(job)
      == (book.jobs.has(job)
        and job.status is :waiting
        and continuity.counts(job, qualification, :with_waiting)
        and job.work.done_on <= result.last_day_with_waiting)
  }

  claim is_oldest_first(result.links)
    and is_oldest_first(result.waiting)
    and is_oldest_first(result.too_late)

  claim result.needs_weld
    == (result.standing.is_alive
      or (result.standing is :lapsed and book.today <= result.last_day_with_waiting))
  claim (result.rescue is not none)
    == (result.standing is :lapsed
      and result.last_day_with_waiting
        < book.today
        <= continuity.last_day(qualification, book.jobs, basis: :with_waiting_and_rejected))
  claim if result.rescue is some(rescue) { is_rescue_of(rescue, qualification, book.jobs) }

  last_day = continuity.last_day(qualification, book.jobs)
  last_day_with_waiting = continuity.last_day(qualification, book.jobs, basis: :with_waiting)
  proof continuity.waiting_only_helps_in_time(qualification, book.jobs)
  eligible = eligible_jobs(qualification, book.jobs)
  on_paper = continuity.paper_dates(qualification).sorted()
  prove every day: Date {
    on_paper.has(day) == continuity.is_on_paper(day, qualification)
  }

  standing = standing_of(qualification, last_day, book)
  Chain {
    qualification,
    standing,
    last_day,
    links: eligible.filter(job => job.status is :confirmed(_) and job.work.done_on <= last_day),
    waiting: eligible.filter(
      job => job.status is :waiting and job.work.done_on <= last_day_with_waiting
    ),
    last_day_with_waiting,
    too_late: eligible.filter(job => job.status is :confirmed(_) and job.work.done_on > last_day),
    paper_links: on_paper.filter(day => day <= last_day),
    paper_too_late: on_paper.filter(day => day > last_day),
    needs_weld: standing is not :replaced | :withdrawn and book.today <= last_day_with_waiting,
    rescue: if standing is :lapsed and last_day_with_waiting < book.today {
      rescue_of(qualification, book, eligible)
    } else {
      none
    },
  }
}

spec fn is_rescue_of(rescue: Rescue, qualification: Qualification, jobs: [Job]) -> Bool {
  rescue.last_day == continuity.last_day(qualification, jobs, basis: :with_waiting_and_rejected)
    and every job: Job {
      rescue.jobs.has(job)
        == (jobs.has(job)
          and job.status is :waiting | :rejected(_)
          and continuity.counts(job, qualification, :with_waiting_and_rejected)
          and job.work.done_on <= rescue.last_day)
    }
}

fn rescue_of(qualification: Qualification, book: Logbook, eligible: [Job]) -> Rescue? {
  proved require every job: Job {
    eligible.has(job) == (book.jobs.has(job) and continuity.is_eligible(job.work, qualification))
  }

  claim (result is not none)
    == (book.today
      <= continuity.last_day(qualification, book.jobs, basis: :with_waiting_and_rejected))
  claim if result is some(rescue) { is_rescue_of(rescue, qualification, book.jobs) }

  last_day = continuity.last_day(qualification, book.jobs, basis: :with_waiting_and_rejected)
  if last_day < book.today { return none }
  jobs = eligible.filter(job => job.status is not :confirmed(_) and job.work.done_on <= last_day)
  Rescue { last_day, jobs }
}

spec fn is_oldest_first(jobs: [Job]) -> Bool {
  every later in 0..jobs.size {
    every earlier in 0..later { jobs[earlier].work.done_on <= jobs[later].work.done_on }
  }
}

fn eligible_jobs(qualification: Qualification, jobs: [Job]) -> List<Job> {
  claim every job: Job {
    result.has(job) == (jobs.has(job) and continuity.is_eligible(job.work, qualification))
  }

  claim is_oldest_first(result)

  jobs
    .filter(job => continuity.is_eligible(job.work, qualification))
    .sorted_by(job => (job.work.done_on, job.id[..]))
}

fn standing_of(qualification: Qualification, last_day: Date, book: Logbook) -> Standing {
  if qualification.withdrawal is not none { return :withdrawn }
  if book.today > last_day {
    is_replaced = book.qualifications.any(other => replaces(other, qualification))
    return if is_replaced { :replaced } else { :lapsed }
  }

  if time.days_between(book.today, last_day) <= warning_days { :due_soon } else { :current }
}

fn replaces(retest: Qualification, earlier: Qualification) -> Bool {
  retest.withdrawal is none
    and retest.tested_on > earlier.tested_on
    and retest.scope.overlap(earlier.scope) == earlier.scope
}

// Whether it's only kept for the record, and asks for nobody's attention.
pub fn Chain.is_past(self) -> Bool { @standing is :replaced | :withdrawn }

// The day to weld by, if it needs a weld. One that's alive doesn't rely on work that's waiting,
// which may yet be rejected.
pub fn Chain.deadline(self) -> Date {
  if @standing.is_alive { @last_day } else { @last_day_with_waiting }
}

// Whether it has lapsed for good, with no later test to replace it.
pub fn Chain.needs_test(self) -> Bool {
  @standing is :lapsed and not @needs_weld and @rescue is none
}

// A withdrawal cuts the chain short.
pub fn Chain.end(self) -> Date {
  min(@last_day, @qualification.withdrawal?.signed.on else @last_day)
}

// The day of its test, and then of each job and paper date that kept it alive.
pub fn Chain.days_worked(self) -> List<Date> {
  job_days: List<Date> = @links.map(job => job.work.done_on)
  ([@qualification.tested_on] + job_days + @paper_links).sorted()
}

// The day of each job and paper date that came after the lapse.
pub fn Chain.days_too_late(self) -> List<Date> {
  claim every day: Date {
    result.has(day)
      == (@paper_too_late.has(day) or any job in @too_late { job.work.done_on == day })
  }

  job_days: List<Date> = @too_late.map(job => job.work.done_on)
  @paper_too_late + job_days
}

pub fn Chain.last_worked(self) -> Date { @days_worked().last() else panic("it has a test") }

pub proof fn late_days_are_true(qualification: Qualification, book: Logbook) {
  spec chain = of(qualification, book)
  claim every day: Date {
    chain.days_too_late().has(day)
      == (continuity.is_worked(day, qualification, book.jobs) and day > chain.last_day)
  }
}

// "Once confirmed, it runs to …" is a promise. It's kept once the jobs that the chain shows as
// waiting are confirmed, whatever becomes of any others that were waiting.
pub proof fn waiting_day_comes_true(qualification: Qualification, book: Logbook, later: [Job]) {
  require every job in book.jobs {
    if job.status is :confirmed(_) { later.has(job) }
  }

  require every job in of(qualification, book).waiting { continuity.has_confirmed(later, job.work) }
  claim continuity.last_day(qualification, later) >= of(qualification, book).last_day_with_waiting

  continuity.confirming_reaches_it(qualification, book.jobs, :with_waiting, later)
}

// Nobody is told that they need a new test if any of their jobs, as now written, could still save
// the qualification, whatever they weld from today on.
pub proof fn no_needless_test(qualification: Qualification, book: Logbook, later: [Job]) {
  require of(qualification, book).needs_test()
  require every job in later {
    job.work.done_on >= book.today or any logged in book.jobs { logged.work == job.work }
  }

  claim continuity.last_day(qualification, later) < book.today

  continuity.only_new_work_goes_further(qualification, book.jobs, later)
}

// "It can still be saved, and would run to …" is a promise too. It's kept, to the day, once the
// rescue's jobs are confirmed.
pub proof fn rescue_comes_true(
  qualification: Qualification,
  book: Logbook,
  rescue: Rescue,
  later: [Job],
) {
  require of(qualification, book).rescue == rescue
  require every job in book.jobs {
    if job.status is :confirmed(_) { later.has(job) }
  }

  require every job in rescue.jobs { continuity.has_confirmed(later, job.work) }
  require every job in later {
    any logged in book.jobs { logged.work == job.work }
  }

  claim book.today <= continuity.last_day(qualification, later) == rescue.last_day

  continuity.confirming_reaches_it(qualification, book.jobs, :with_waiting_and_rejected, later)
  continuity.only_new_work_goes_further(qualification, book.jobs, later)
}

// Waiting or rejected work never changes a qualification's standing or its last day.
pub proof fn only_confirmed_work_counts(
  qualification: Qualification,
  book: Logbook,
  other: Logbook,
) {
  require other.today == book.today and other.qualifications == book.qualifications
  require every job: Job {
    if job.status is :confirmed(_) { other.jobs.has(job) == book.jobs.has(job) }
  }

  claim of(qualification, other).last_day == of(qualification, book).last_day
  claim of(qualification, other).standing == of(qualification, book).standing

  continuity.more_work_never_hurts(qualification, book.jobs, other.jobs)
  continuity.more_work_never_hurts(qualification, other.jobs, book.jobs)
}
