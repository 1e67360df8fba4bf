// These tests break each rule in `State.rules` on purpose. The mutations never do, so nothing else
// would notice if a rule were weakened or removed.
import ../share/samples { day, work }

// Ann has a job that's waiting and one that Ivy has confirmed.
fn sample_state() -> State {
  var sample = State {}
  sample.jobs.insert("waiting", job_of("ann"))
  sample.jobs.insert("confirmed", job_of("ann", :confirmed(signed_by("ivy"))))
  sample
}

fn signed_by(inspector_id: Str) -> Signature { Signature { inspector_id, on: day("2027-02-01") } }

fn job_of(welder_id: Str, status: Status = :waiting, done_on: Str = "2027-01-10") -> Private<Job> {
  Private(welder_id, Job { work: work(done_on), logged_on: day("2027-02-01"), status })
}

// Returns whether the rules let this person make this edit. Ivy and Jon are the inspectors.
fn is_allowed(user_id: Str, make_edit: fn(edit State)) -> Bool {
  role: Role = if user_id is "ivy" | "jon" { :inspector } else { :welder }
  before = sample_state()
  var after = copy before, tx = saved_state.fake_tx(user_id, Moment.epoch(), role.rank())
  make_edit(edit after)
  saved_state.run_rules(before, after, edit tx)
  tx.broken_rule is none
}

test "only an inspector can set someone else's name" {
  expect is_allowed(each("ann", "ivy"), db => db.names.put("ann", "Ann"))
  expect not is_allowed("bo", db => db.names.put("ann", "Ann"))
}

test "only its welder logs, changes or deletes a job" {
  (user_id, id) = (each("ann", "bo", "ivy"), each("new", "waiting"))
  changed = job_of("ann", done_on: "2027-01-11")
  expect is_allowed(user_id, db => db.jobs.put(id, changed)) == (user_id == "ann")
  expect is_allowed(user_id, db => db.jobs.remove("waiting")) == (user_id == "ann")
  expect not is_allowed(user_id, db => db.jobs.put("waiting", job_of("bo")))
}

fn decisions_by(signer: Str) -> List<Status> {
  [:confirmed(signed_by(signer)), :rejected(Remark { signed: signed_by(signer), reason: "No" })]
}

test "only an inspector decides on a job, in their own name, and never on their own" {
  user_id = each("ann", "bo", "ivy")
  for status in decisions_by(user_id) {
    is_saved = is_allowed(user_id, db => db.jobs.put("waiting", job_of("ann", status)))
    expect is_saved == (user_id == "ivy")
    expect not is_allowed("jon", db => db.jobs.put("waiting", job_of("ann", status)))
    expect not is_allowed(user_id, db => db.jobs.put("new", job_of(user_id, status)))
  }
}

test "an inspector can't alter a job while confirming it" {
  altered = job_of("ann", :confirmed(signed_by("ivy")), done_on: "2027-01-11")
  expect not is_allowed("ivy", db => db.jobs.put("waiting", altered))
}

test "a confirmed job never changes" {
  user_id = each("ann", "ivy")
  expect not is_allowed(user_id, db => db.jobs.remove("confirmed"))
  expect not is_allowed(user_id, db => db.jobs.put("confirmed", job_of("ann")))
}
