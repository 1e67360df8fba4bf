// These tests break each rule in `State.rules` on purpose. The mutations never do, so nothing else
// would notice if a rule were weakened or removed.
import ../share/samples { work }

// Returns whether the rules let `user_id` make this edit, starting from a State in which Ann has
// one job.
fn is_allowed(user_id: Str, role: Int = 0, make_edit: fn(edit State)) -> Bool {
  var before = State {}
  before.jobs.insert("1", job_of("ann"))
  var after = copy before, tx = saved_state.fake_tx(user_id, Moment.epoch(), role)
  make_edit(edit after)
  saved_state.run_rules(before, after, edit tx)
  tx.broken_rule is none  // It's an Error, whose text() is the rule's message, or else its name.
}

test "only an inspector can set someone else's name" {
  expect is_allowed("ann", current => current.names.put("ann", "Ann"))
  expect not is_allowed("bo", current => current.names.put("ann", "Ann"))
  expect is_allowed("bo", Role.inspector.rank(), current => current.names.put("ann", "Ann"))
}

fn job_of(welder_id: Str) -> Private<Job> {
  done = work("2027-01-10")
  Private(welder_id, Job { work: done, logged_on: done.done_on })
}

test "nobody logs a job for someone else" {
  expect is_allowed("ann", current => current.jobs.put("2", job_of("ann")))
  expect not is_allowed("bo", current => current.jobs.put("2", job_of("ann")))
}
