// Runs generated steps on the real server and on a plain model, which is written from NOTES.md and
// calls none of the app's rules. It also covers what the proofs stop short of: the requests
// themselves, a restart, the workshop's list of welders and the count of jobs to review.
import calls { Edit, Seen }
import time { Date }
import server/scenarios { TestClient, kill, start }
import ../share/chains
import ../share/logbook
import ../share/paper
import ../share/plan
import ../share/samples { day, scope }
import ../share/welds { Work }
import ./jobs
import ./logbooks
import ./main { play }
import ./papers
import ./qualifications
import ./review
import ./scenes { chains_of, id_of, invited, job_now, to_review }
import ./workshop

// Ann only welds. Ivy and Jon inspect, and Ivy welds too.
type Person = ann | ivy | jon
type Welder = ann | ivy

// Every qualification is for 3 to 12 mm. Months that are whole make gaps of just six months common.
data Weld { months_ago: MonthsAgo, is_a_day_late: Bool, is_too_thick: Bool }
type MonthsAgo = Int where 1 <= it <= 14

// Most paper dates are counted on from the test, so that they're fair and can make a chain.
data PaperDay { months_on: MonthsOn, is_a_day_late: Bool }
type MonthsOn = Int where -1 <= it <= 12
type PaperDays = List<PaperDay> where it.size <= 3

// A stale job is sent as it would have been before a correction.
data Pick { back: u8, is_stale: Bool }
type Picks = List<Pick> where it.size <= 5

// A step picks its job or qualification by counting back from the newest.
type Step =
  | log(Welder, Weld)
  | log_and_confirm(Welder, Weld)
  | correct(Person, u8, Weld)
  | delete(Person, u8)
  | confirm(Person, u8)
  | confirm_all(Person, Picks)
  | reject(Person, u8)
  | enter(Person, Welder, MonthsAgo)
  | withdraw(Person, u8)
  | add_paper(Person, u8, PaperDays)
  | strike_paper(Person, u8, is_stale: Bool)
  | crash

type Steps = List<Step> where it.size <= 20

type Verdict = waiting | confirmed | rejected
data ModelJob { id: Text, welder: Welder, work: Work, verdict: Verdict = :waiting }

data ModelQualification {
  id: Text,
  welder: Welder,
  tested_on: Date,
  is_withdrawn: Bool = false,
  paper: List<Date> = [],
  struck: List<List<Date>> = [],
}

data Model { jobs: List<ModelJob> = [], qualifications: List<ModelQualification> = [] }

const today = Date { year: 2027, month: 3, day: 1 }

fn months_back(months: Int) -> Date { today.plus_months(-months) else never }

fn work_of(weld: Weld) -> Work {
  done_on = months_back(weld.months_ago).with_day(if weld.is_a_day_late { 2 } else { 1 })
  Work {
    ..samples.work("{done_on}"),
    other_thickness: if weld.is_too_thick { 12.01 } else { 12.00 },
  }
}

fn is_same(person: Person, welder: Welder) -> Bool { person.name == welder.name }

fn may_sign(person: Person, welder: Welder) -> Bool {
  person is not :ann and not is_same(person, welder)
}

// Crosses the days off a calendar, until six months have gone by without paper or one of these
// jobs.
fn Model.last_day(self, held: ModelQualification, counted: [Verdict]) -> Date {
  worked = @jobs
    .filter(
      job => job.welder == held.welder
        and counted.has(job.verdict)
        and job.work.other_thickness == 12.00
    )
    .map(job => job.work.done_on)
  var current = held.tested_on, last_worked = held.tested_on
  loop {
    if worked.any(done_on => done_on == current) or held.paper.has(current) {
      last_worked = current
    }

    if some(current) == last_worked.plus_months(6) { return current }
    current = current.plus_days(1) else never
  }
}

fn Model.is_retested(self, held: ModelQualification) -> Bool {
  @qualifications.any(
    other => other.welder == held.welder
      and other.tested_on > held.tested_on
      and not other.is_withdrawn
  )
}

fn pick(size: Int, back: u8) -> Int? {
  if size > 0 { size - 1 - Int(back) % size } else { none }
}

fn Model.take_step(edit self, step: Step, people: [TestClient]) {
  match step {
    :log(welder, weld) => {
      id = people[Int(welder)].send(Server.jobs.log(work_of(weld)))
      @jobs.push(ModelJob { id, welder, work: work_of(weld) })
    }
    :log_and_confirm(welder, weld) => {
      @take_step(:log(welder, weld), people)
      @take_step(:confirm(:jon, 0), people)
    }
    :correct(person, back, _)
      | :delete(person, back)
      | :confirm(person, back)
      | :reject(person, back) => if pick(@jobs.size, back) is some(at) {
        @change_job(at, step, person, people)
      }
    :confirm_all(person, picks) => @confirm_all(person, picks, people)
    :enter(person, welder, months_ago) => {
      (welder_id, tested_on) = (id_of(people[Int(welder)]), months_back(months_ago))
      is_repeat = @qualifications.any(
        held => held.welder == welder and held.tested_on == tested_on and not held.is_withdrawn
      )
      call = Server.qualifications.enter(welder_id, scope(3, 12), day("{tested_on}"), "")
      id: Text? = some(people[Int(person)].send(call)) catch _ { none }
      expect (id is not none) == (may_sign(person, welder) and not is_repeat)
      if id is some(new_id) {
        @qualifications.push(ModelQualification { id: new_id, welder, tested_on })
      }
    }
    :withdraw(person, back) => if pick(@qualifications.size, back) is some(at) {
      edit held = @qualifications[at]
      is_fair = may_sign(person, held.welder) and not held.is_withdrawn
      expect_answer(
        people[Int(person)].post_call(Server.qualifications.withdraw(held.id, "No")),
        is_fair,
      )
      if is_fair { held.is_withdrawn = true }
    }
    :add_paper(person, back, _) | :strike_paper(person, back, _) => if pick(
      @qualifications.size, back,
    ) is some(at) {
      @change_paper(at, step, person, people)
    }
    :crash => {
      kill()
      start([])
    }
  }
}

// A 500 would mean that only `State.rules` had stopped it.
fn expect_answer(reply: scenarios.Reply, is_fair: Bool) {
  expect if is_fair { reply.status() == 200 } else { 400 <= reply.status() < 500 }
}

fn Model.change_job(edit self, at: Int, step: Step, person: Person, people: [TestClient]) {
  job = copy @jobs[at]
  seen = Seen.of(job_now(people[Int(job.welder)], job.id))
  may_change = is_same(person, job.welder) and job.verdict is not :confirmed
  may_decide = may_sign(person, job.welder) and job.verdict is :waiting
  caller = people[Int(person)]
  match step {
    :correct(_, _, weld) => {
      expect_answer(
        caller.post_call(Server.jobs.correct(job.id, Edit.of(job.work, work_of(weld)))),
        may_change,
      )
      if may_change {
        @jobs[at] = ModelJob { ..job, work: work_of(weld), verdict: :waiting }
      }
    }
    :delete(_, _) => {
      expect_answer(caller.post_call(Server.jobs.delete(seen)), may_change)
      if may_change { _ = @jobs.remove(at) }
    }
    :confirm(_, _) => {
      expect_answer(caller.post_call(Server.review.confirm(seen)), may_decide)
      if may_decide { @jobs[at].verdict = :confirmed }
    }
    else => {
      expect_answer(caller.post_call(Server.review.reject(seen, "No")), may_decide)
      if may_decide { @jobs[at].verdict = :rejected }
    }
  }
}

// The model takes the jobs one at a time.
fn Model.confirm_all(edit self, person: Person, picks: [Pick], people: [TestClient]) {
  var sent = List<logbook.Job>(), confirmed = List<Text>()
  for picked in picks {
    edit job = @jobs[pick(@jobs.size, picked.back) else continue]
    var seen = job_now(people[Int(job.welder)], job.id)
    if picked.is_stale { seen.work.description = "As first written" }
    sent.push(seen)
    if may_sign(person, job.welder) and job.verdict is :waiting and not picked.is_stale {
      job.verdict = :confirmed
      confirmed.push(job.id)
    }
  }

  (caller, call) = (people[Int(person)], Server.review.confirm_all(Seen.of(sent)))
  if person is :ann {
    expect_answer(caller.post_call(call), false)
  } else {
    expect caller.send(call) == confirmed
  }
}

fn Model.change_paper(edit self, at: Int, step: Step, person: Person, people: [TestClient]) {
  edit held = @qualifications[at]
  (caller, asking) = (people[Int(person)], Server.logbooks.with_qualification(held.id))
  before = people[Int(held.welder)].send(asking)
  may_change = may_sign(person, held.welder) and not held.is_withdrawn
  match step {
    :add_paper(_, _, days) => {
      dates = days.map(it => {
        (held.tested_on.plus_months(it.months_on) else never).with_day(
          if it.is_a_day_late { 2 } else { 1 }
        )
      })

      is_fair = may_change
        and held.paper.is_empty()
        and not dates.is_empty()
        and dates.all(date => held.tested_on <= date <= today)
      expect_answer(caller.post_call(Server.papers.add(held.id, "Binder", dates)), is_fair)
      if is_fair { held.paper = Set.of(dates).keys().sorted() }
    }
    :strike_paper(_, _, is_stale) => {
      number = held.struck.size - if is_stale { 1 } else { 0 }
      is_fair = may_change and not held.paper.is_empty() and not is_stale
      expect_answer(caller.post_call(Server.papers.strike(held.id, number, "No")), is_fair)
      if is_fair { held.struck.push(replace(edit held.paper, [])) }
    }
    else => never
  }

  // Nothing is lost, and what the inspector was shown beforehand has come true.
  after = people[Int(held.welder)].send(asking)
  expect (after.qualification.paper?.dates else []) == held.paper
  expect after.qualification.struck_papers.map(it => copy it.paper.dates) == held.struck
  promised = paper.chain_with(held.paper, before.qualification, before.book)
  chain = chains.of(after.qualification, after.book)
  expect (chain.standing, chain.last_day) == (promised.standing, promised.last_day)
}

fn Model.expect_workshop(self, ivy: TestClient) {
  shop = ivy.send(Server.workshop.overview())
  standing = @qualifications.filter(held => not held.is_withdrawn)
  var listed = 0
  for held in standing {
    last_day = @last_day(held, [:confirmed])
    if last_day < today and @is_retested(held) { continue }
    listed += 1
    expect shop.qualifications.first_where(it => it.id == held.id) is some(row)
      and row.last_day == last_day
      and row.standing.is_alive == (last_day >= today)
      and row.has_waiting_job == (@last_day(held, [:confirmed, :waiting]) > last_day)
  }

  expect shop.qualifications.size == listed
  for welder in Welder.all {
    alive = standing
      .filter(held => held.welder == welder)
      .map(held => @last_day(held, [:confirmed]))
      .filter(last => last >= today)
    worked = @jobs
      .filter(job => job.welder == welder and job.verdict is :confirmed)
      .map(job => job.work.done_on)
    expect shop.welders.first_where(it => it.name == welder.name) is some(row)
      and row.alive == alive.size
      and row.next_lapse == alive.min()
      and row.last_job == worked.max()
  }
}

// The earliest last day that confirming this job would move, of those that can still reach today.
fn Model.lapse_at_stake(self, job: ModelJob) -> Date? {
  var after = copy self
  for edit other in after.jobs {
    if other.id == job.id { other.verdict = :confirmed }
  }

  @qualifications
    .filter(held => not held.is_withdrawn and @last_day(held, [:confirmed, :waiting]) >= today)
    .filter(held => after.last_day(held, [:confirmed]) > @last_day(held, [:confirmed]))
    .map(held => @last_day(held, [:confirmed]))
    .min()
}

fn Model.expect_queue(self, ivy: TestClient) {
  waiting = @jobs.filter(job => job.verdict is :waiting)
  shown = ivy.send(Server.review.queue()).jobs.map(it => copy it.job.id)
  expect shown.sorted() == waiting.map(job => copy job.id).sorted()
  expect to_review(ivy) == waiting.count(job => job.welder is not :ivy)

  places = shown.map(id => {
    job = waiting.first_where(it => it.id == id) else never
    lapse = @lapse_at_stake(job)
    (job.welder is :ivy, lapse is none, lapse else today, job.work.done_on)
  })

  expect places == places.sorted()
}

// The page works the advice out from the chains, and so does this.
fn Model.expect_advice(self, welder: Welder, client: TestClient) {
  all = chains_of(client)
  var deadlines = List<Date>()
  for held in @qualifications.filter(it => it.welder == welder) {
    chain = all.first_where(it => it.qualification.id == held.id) else panic("it has no chain")
    last_day = @last_day(held, [:confirmed])
    if held.is_withdrawn or (last_day < today and @is_retested(held)) {
      expect chain.rescue is none and not chain.needs_test()
      continue
    }

    hoped = @last_day(held, [:confirmed, :waiting])
    best = @last_day(held, [:confirmed, :waiting, :rejected])
    if hoped >= today {
      deadlines.push(if last_day >= today { last_day } else { hoped })
    }

    expect chain.rescue?.last_day == if hoped < today <= best { some(best) } else { none }
    expect chain.needs_test() == (best < today)
  }

  // They all have the same range, so one weld does for them all.
  welds = plan.welds_for(all)
  expect welds.first()?.deadline == deadlines.min()
  expect welds.sum(weld => weld.extends.size) == deadlines.size
}

test "the server agrees with a plain model of the workshop" (first_paper: PaperDays, steps: Steps)
    with scenarios {
  set_time_limit(5m)
  play(() => {
    people = [invited("ann"), invited("ivy", :inspector), invited("jon", :inspector)]
    var model = Model {}
    for welder in Welder.all { model.take_step(:enter(:jon, welder, 12), people) }
    model.take_step(:add_paper(:jon, 1, first_paper), people)
    for step in steps {
      model.take_step(step, people)
      model.expect_workshop(people[1])
      model.expect_queue(people[1])
      for welder in Welder.all { model.expect_advice(welder, people[Int(welder)]) }
    }
  })
}
