// These tests break each rule in `State.rules` on purpose. The mutations never do, so nothing else
// would notice if a rule were weakened or removed.
import ../share/samples { day, scope, work }

// Ann has a job that's waiting, one that Ivy has confirmed and one that she has rejected. Of
// her qualifications, one has a paper record and an earlier one that's struck out.
fn sample_state() -> State {
  var sample = State {}
  for user_id in ["ann", "bo", "ivy", "jon", "fay"] { sample.names.insert(user_id, "Someone") }
  sample.names.insert("dee", "Admin")
  sample.jobs.insert("waiting", job_of("ann"))
  sample.jobs.insert("confirmed", job_of("ann", :confirmed(signed_by("ivy"))))
  sample.jobs.insert("rejected", job_of("ann", :rejected(remark_by("ivy", "Porous"))))
  sample.qualifications.insert("tig", Private("ann", entered_by("ivy")))
  sample.qualifications.insert("withdrawn", Private("ann", withdrawn_by("jon")))
  sample.qualifications.insert("papered", Private("ann", papered()))
  sample.qualifications.insert("closed", Private("ann", closed(papered())))
  sample.qualifications.insert("ivy's", Private("ivy", entered_by("jon")))
  sample.qualifications.insert("jon's", Private("jon", papered()))
  sample
}

fn entered_by(signer: Str) -> Qualification {
  Qualification {
    scope: scope(3, 12),
    tested_on: day("2027-01-05"),
    certificate: "",
    entered: signed_by(signer),
  }
}

fn signed_by(inspector_id: Str) -> Signature { Signature { inspector_id, on: day("2027-02-01") } }

fn remark_by(signer: Str, reason: Reason) -> Remark { Remark { signed: signed_by(signer), reason } }

fn job_of(welder_id: Str, status: Status = :waiting, done_on: Str = "2027-01-10") -> Private<Job> {
  Private(welder_id, Job { work: work(done_on), logged_on: day("2027-02-01"), status })
}

// Returns whether the rules let this person make this edit. Ivy and Jon are the inspectors, and
// Dee, Eve and Fay the admins. Eve has no name yet.
fn is_allowed(user_id: Str, make_edit: fn(edit State)) -> Bool {
  is_allowed_at("2027-02-01T12:00:00Z", user_id, make_edit)
}

fn is_allowed_at(utc: Str, user_id: Str, make_edit: fn(edit State)) -> Bool {
  at = time.parse(utc) else panic("that isn't a time")
  role: Role = match user_id {
    "dee" | "eve" | "fay" => :admin
    "ivy" | "jon" => :inspector
    else => :welder
  }

  before = sample_state()
  var after = copy before, tx = saved_state.fake_tx(user_id, at, role.rank())
  make_edit(edit after)
  saved_state.run_rules(before, after, edit tx)
  tx.broken_rule is none
}

test "only an admin gives anyone a name" {
  (user_id, id) = (each("bo", "cy", "ivy", "dee"), each("bo", "cy"))
  expect is_allowed(user_id, db => db.names.put(id, "A new name")) == (user_id == "dee")
}

test "nobody is given a name that someone else has, but those who share one keep it" {
  expect not is_allowed("dee", db => db.names.put("cy", " someone "))
  expect is_allowed("dee", db => db.names.put("bo", "SOMEONE"))
  expect not is_allowed("dee", db => {
    for id in ["bo", "jon"] { db.names.put(id, "Twin") }
  })
}

test "only an admin who's being added can be a second Admin" {
  (user_id, id) = (each("dee", "eve"), each("bo", "eve"))
  expect is_allowed(user_id, db => db.names.put(id, "Admin")) == (user_id == "eve" and id == "eve")
}

test "nobody changes their own name, unless it's from Admin" {
  expect is_allowed("dee", db => db.names.put("dee", "Dee"))
  expect not is_allowed("dee", db => db.names.put("dee", "admin"))
  expect not is_allowed("fay", db => db.names.put("fay", "Fay"))
}

test "only an inspector can remove someone else's name" {
  user_id = each("ann", "ivy")
  expect is_allowed(user_id, db => db.names.remove("bo")) == (user_id == "ivy")
}

test "whoever has a qualification is never renamed" {
  expect not is_allowed(each("ann", "ivy", "dee"), db => db.names.put("ann", "Bob"))
  expect is_allowed("dee", db => db.names.put("ann", "Someone"))
}

test "only its welder logs, changes or deletes a job" {
  (user_id, id) = (each("ann", "bo", "ivy"), each("new", "waiting"))
  changed = job_of("ann", done_on: "2027-01-11")
  expect is_allowed(user_id, db => db.jobs.put(id, changed)) == (user_id == "ann")
  expect is_allowed(user_id, db => db.jobs.remove("waiting")) == (user_id == "ann")
  expect not is_allowed(user_id, db => db.jobs.put("waiting", job_of("bo")))
}

fn decisions_by(signer: Str) -> List<Status> {
  [:confirmed(signed_by(signer)), :rejected(Remark { signed: signed_by(signer), reason: "No" })]
}

test "only an inspector decides on a job, in their own name, and never on their own" {
  user_id = each("ann", "bo", "ivy")
  for status in decisions_by(user_id) {
    is_saved = is_allowed(user_id, db => db.jobs.put("waiting", job_of("ann", status)))
    expect is_saved == (user_id == "ivy")
    expect not is_allowed("jon", db => db.jobs.put("waiting", job_of("ann", status)))
    expect not is_allowed(user_id, db => db.jobs.put("new", job_of(user_id, status)))
  }
}

test "an inspector can't alter a job while confirming it" {
  altered = job_of("ann", :confirmed(signed_by("ivy")), done_on: "2027-01-11")
  expect not is_allowed("ivy", db => db.jobs.put("waiting", altered))
}

test "a confirmed job never changes" {
  user_id = each("ann", "ivy")
  expect not is_allowed(user_id, db => db.jobs.remove("confirmed"))
  expect not is_allowed(user_id, db => db.jobs.put("confirmed", job_of("ann")))
}

test "only an inspector enters a qualification, in their own name, and never for themselves" {
  (user_id, signer, welder_id) = (each("bo", "ivy"), each("bo", "ivy", "jon"), each("ann", "ivy"))
  expect is_allowed(
    user_id,
    db => db.qualifications.put("new", Private(welder_id, entered_by(signer))),
  ) == (user_id == "ivy" and signer == "ivy" and welder_id == "ann")
}

test "a qualification is never edited or deleted" {
  widened = Qualification { ..entered_by("ivy"), scope: scope(3, 20) }
  expect not is_allowed("ivy", db => db.qualifications.put("tig", Private("ann", widened)))
  expect not is_allowed(each("ann", "ivy"), db => db.qualifications.remove("tig"))
}

fn withdrawn_by(signer: Str) -> Qualification {
  Qualification {
    ..entered_by("ivy"),
    withdrawal: Remark { signed: signed_by(signer), reason: "No" },
  }
}

test "only an inspector withdraws a qualification, in their own name, and it stays withdrawn" {
  (user_id, signer) = (each("ann", "jon"), each("ann", "ivy", "jon"))
  expect is_allowed(
    user_id,
    db => db.qualifications.put("tig", Private("ann", withdrawn_by(signer))),
  ) == (user_id == "jon" and signer == "jon")
  expect not is_allowed(
    "ivy",
    db => db.qualifications.put("withdrawn", Private("ann", entered_by("ivy"))),
  )
  expect not is_allowed(
    "ivy",
    db => db.qualifications.put("withdrawn", Private("ann", withdrawn_by("ivy"))),
  )
}

// Everything in this file is dated 1 February, which begins at 10:00 UTC the day before in
// Kiribati.
test "whatever is logged, decided, entered or withdrawn bears the day of the change" {
  (utc, is_that_day) = each(
    ("2027-01-31T09:59:59Z", false),
    ("2027-01-31T10:00:00Z", true),
    ("2027-02-02T13:59:59Z", true),
    ("2027-02-02T14:00:00Z", false),
  )
  for id in ["new", "waiting"] {
    job = job_of("ann", done_on: "2027-01-11")
    expect is_allowed_at(utc, "ann", db => db.jobs.put(id, job)) == is_that_day
  }

  for status in decisions_by("ivy") {
    decided = job_of("ann", status)
    expect is_allowed_at(utc, "ivy", db => db.jobs.put("waiting", decided)) == is_that_day
  }

  for (id, row) in [("new", entered_by("ivy")), ("tig", withdrawn_by("ivy"))] {
    expect is_allowed_at(utc, "ivy", db => db.qualifications.put(id, Private("ann", row)))
      == is_that_day
  }
}

test "a later decision or withdrawal has its own date, and leaves the earlier one alone" {
  (utc, signed) = ("2027-03-01T12:00:00Z", Signature { inspector_id: "ivy", on: day("2027-03-01") })
  expect is_allowed_at(utc, "ivy", db => db.jobs.put("waiting", job_of("ann", :confirmed(signed))))

  redated = Job { work: work("2027-01-10"), logged_on: signed.on, status: :confirmed(signed) }
  expect not is_allowed_at(utc, "ivy", db => db.jobs.put("waiting", Private("ann", redated)))

  withdrawn = Qualification { ..entered_by("ivy"), withdrawal: Remark { signed, reason: "No" } }
  expect is_allowed_at(utc, "ivy", db => db.qualifications.put("tig", Private("ann", withdrawn)))
}

test "a welder can't make up, reword or drop the rejection that a job answers" {
  real = remark_by("ivy", "Porous")
  answers =
    each(none, some(copy real), some(remark_by("ivy", "Fine")), some(remark_by("jon", "Porous")))
  job = Private("ann", Job { work: work("2027-01-11"), logged_on: day("2027-02-01"), answers })
  expect is_allowed("ann", db => db.jobs.put("rejected", job)) == (answers == real)
  for id in ["new", "waiting"] {
    expect is_allowed("ann", db => db.jobs.put(id, job)) == (answers is none)
  }
}

test "whoever has a job or a qualification has a name" {
  expect not is_allowed("cy", db => db.jobs.put("new", job_of("cy")))
  expect not is_allowed("ivy", db => db.qualifications.put("new", Private("cy", entered_by("ivy"))))
  expect is_allowed("ivy", db => db.names.remove("bo"))
  expect not is_allowed("ivy", db => db.names.remove("ann"))
}

test "a new job never gives its welder more than 5,000 that are waiting" {
  // Ann starts with one that's waiting, and two that have been decided on.
  added = each(4_999, 5_000)
  expect is_allowed("ann", db => {
    for number in 0..added { db.jobs.insert("new {number}", job_of("ann")) }
  }) == (added == 4_999)
}

// ## Paper records

fn paper_by(signer: Str, source: Source = "Binder", date: Str = "2027-01-20") -> Paper {
  Paper { source, dates: [day(date)], signed: signed_by(signer) }
}

fn with_paper(held: Qualification, paper: Paper) -> Qualification {
  Qualification { ..held, paper }
}

fn struck_by(signer: Str, held: Qualification) -> Qualification {
  struck = StruckPaper { paper: held.paper else never, strike: remark_by(signer, "No") }
  Qualification { ..held, paper: none, struck_papers: held.struck_papers + [struck] }
}

fn papered() -> Qualification {
  with_paper(
    struck_by("ivy", with_paper(entered_by("ivy"), paper_by("ivy", "Card"))),
    paper_by("ivy"),
  )
}

fn closed(held: Qualification) -> Qualification {
  Qualification { ..held, withdrawal: remark_by("ivy", "No") }
}

fn may_put(user_id: Str, id: Str, row: Qualification, welder_id: Str = "ann") -> Bool {
  is_allowed(user_id, db => db.qualifications.put(id, Private(welder_id, row)))
}

test "only an inspector adds or strikes paper, in their own name, and never their own" {
  (user_id, signer) = (each("ann", "bo", "ivy", "jon"), each("ann", "bo", "ivy", "jon"))
  is_fair = signer == user_id and user_id is "ivy" | "jon"
  expect may_put(user_id, "tig", with_paper(entered_by("ivy"), paper_by(signer))) == is_fair
  expect may_put(user_id, "new", with_paper(entered_by(user_id), paper_by(signer))) == is_fair
  expect may_put(user_id, "papered", struck_by(signer, papered())) == is_fair
  expect may_put(
    user_id,
    "ivy's",
    with_paper(entered_by("jon"), paper_by(signer)),
    welder_id: "ivy",
  ) == (is_fair and user_id != "ivy")
  expect may_put(user_id, "jon's", struck_by(signer, papered()), welder_id: "jon")
    == (is_fair and user_id != "jon")
}

test "paper is never altered, lost or brought back" {
  (held, struck) = (papered(), struck_by("ivy", papered()))
  redated = with_paper(held, paper_by("ivy", date: "2027-01-21"))
  for changed in [
    copy redated,
    struck_by("ivy", redated),
    with_paper(held, paper_by("ivy", "Another binder")),
    Qualification { ..held, paper: none },
    Qualification { ..held, struck_papers: [] },
    Qualification { ..struck, struck_papers: struck.struck_papers[1..] },
    Qualification { ..struck, paper: held.paper },
    with_paper(entered_by("ivy"), paper_by("ivy", "Card")),
    closed(entered_by("ivy")),
  ] {
    expect not may_put("ivy", "papered", changed)
  }

  expect may_put("ivy", "papered", closed(held))
  expect not may_put("ivy", each("new", "tig"), held)
}

test "a qualification isn't edited or moved along with its paper" {
  added = with_paper(entered_by("ivy"), paper_by("ivy"))
  expect not may_put("ivy", "tig", Qualification { ..added, scope: scope(3, 20) })
  expect not may_put("ivy", "tig", added, welder_id: "bo")
}

test "nothing is added to or struck from a withdrawn qualification" {
  expect not may_put("ivy", "withdrawn", with_paper(withdrawn_by("jon"), paper_by("ivy")))
  expect not may_put("ivy", "closed", struck_by("ivy", closed(papered())))
}

test "a paper record and its strike bear the day of the change" {
  (utc, is_that_day) = each(("2027-02-02T13:59:59Z", true), ("2027-02-02T14:00:00Z", false))
  added = with_paper(entered_by("ivy"), paper_by("ivy"))
  for (id, row) in [("tig", added), ("papered", struck_by("ivy", papered()))] {
    expect is_allowed_at(utc, "ivy", db => db.qualifications.put(id, Private("ann", row)))
      == is_that_day
  }
}
