// The rules that every change has to pass. row_rules.stet has the tests that they make of each row.
//
// All of them are checked as a change is saved. `keeps_rule`, with the `proved require` after it,
// also proves that no change in the program can break the rule. Three have just `guard_rule`, since
// they rest on what the accounts library does, and each says what a proof would need to know.
part of state

pub State is saved_state.Stored {
  keeps_members = true
  keeps_jobs = true
  staff_role = Role.inspector.rank()  // The lowest rank for an export that takes `Staff`.

  // This runs after every change, whether a mutation, a job or ADMIN_EMAIL made it. If a rule is
  // broken, nothing is saved.
  fn rules(before: State, after: State, edit tx: saved_state.Tx) {
    // A new table won't compile until it's listed here.
    State { names, jobs: _, qualifications: _ } = after

    name_rules(before, after, edit tx)

    // A record says whose it is by that name alone. Keep a proved rule such as this one here, since
    // a function only hands on the proofs of those that it calls if it has a `proved require` too.
    kept = tx.keeps_rule(
      "whoever has a qualification is never renamed",
      names.all_changes(
        before.names,
        (id, _, _) => row_rules.leaves_holder_alone(before, after, id),
      ),
    )
    proved require kept

    job_rules(before, after, edit tx)
    qualification_rules(before, after, edit tx)
    paper_rules(before, after, edit tx)
  }
}

fn name_rules(before: State, after: State, edit tx: saved_state.Tx) {
  (user_id, is_inspector) = (tx.user_id, tx.role >= Role.inspector.rank())
  is_admin = tx.role >= Role.admin.rank()

  // Every account is given its name as it's made. A proof doesn't know that ADMIN_EMAIL's change
  // counts as that admin's.
  tx.guard_rule(
    "only an admin gives anyone a name",
    after.names.all_changes(before.names, (_, _, now) => now is none or is_admin),
  )

  var kept = tx.keeps_rule(
    "only an inspector can remove someone else's name",
    after.names.all_changes(before.names, (id, _, _) => id == user_id or is_inspector),
  )
  proved require kept

  kept = tx.keeps_rule(
    "nobody is given a name that someone else has",
    after.names.all_changes(
      before.names,
      (id, _, _) => row_rules.is_no_new_namesake(before, after, id, user_id),
    ),
  )
  proved require kept

  // A proof doesn't know that nobody can invite themselves, or delete their own invitation.
  tx.guard_rule(
    "nobody changes their own name, unless it's from Admin",
    after.names.all_changes(
      before.names,
      (id, _, _) => row_rules.leaves_own_name_alone(before, after, id, user_id),
    ),
  )

  // The review queue finds logbooks by their names, so it would miss one that had none. A proof
  // doesn't know that whoever is signed in has a name, or that someone who's only invited has no
  // jobs.
  tx.guard_rule(
    "whoever has a job or a qualification has a name",
    row_rules.are_logbooks_named(before, after),
  )
}

fn job_rules(before: State, after: State, edit tx: saved_state.Tx) {
  (user_id, is_inspector, at) = (tx.user_id, tx.role >= Role.inspector.rank(), tx.now)

  var kept = tx.keeps_rule(
    "only its welder logs, changes or deletes a job",
    after.jobs.all_changes(
      before.jobs,
      (_, was, now) => row_rules.is_left_to_its_welder(was, now, user_id),
    ),
  )
  proved require kept

  kept = tx.keeps_rule(
    "a new job never gives its welder too many that are waiting",
    after.jobs.all_new_values(
      before.jobs,
      row => row.owner,
      id => after.jobs.count_by(it => it.waiting_for, id) <= most_waiting,
    ),
  )
  proved require kept

  kept = tx.keeps_rule(
    "only an inspector decides on a job, and never their own",
    after.jobs.all_changes(
      before.jobs,
      (_, _, now) => row_rules.is_fairly_decided(now, user_id, is_inspector),
    ),
  )
  proved require kept

  kept = tx.keeps_rule(
    "a confirmed job never changes",
    after.jobs.all_old_rows(before.jobs, was => not row_rules.is_confirmed(was)),
  )
  proved require kept

  kept = tx.keeps_rule(
    "a job that's sent again carries its last rejection",
    after.jobs.all_changes(before.jobs, (_, was, now) => row_rules.quotes_last_rejection(was, now)),
  )
  proved require kept

  kept = tx.keeps_rule(
    "a job's logging and its decision bear the day of the change",
    after.jobs.all_changes(before.jobs, (_, was, now) => row_rules.is_job_dated(was, now, at)),
  )
  proved require kept
}

fn qualification_rules(before: State, after: State, edit tx: saved_state.Tx) {
  (user_id, is_inspector, at) = (tx.user_id, tx.role >= Role.inspector.rank(), tx.now)

  var kept = tx.keeps_rule(
    "only an inspector signs for a qualification, and never their own",
    after.qualifications.all_changes(
      before.qualifications,
      (_, was, now) => row_rules.is_fairly_signed(was, now, user_id, is_inspector),
    ),
  )
  proved require kept

  kept = tx.keeps_rule(
    "a qualification can be withdrawn once, but never edited or deleted",
    after.qualifications.all_changes(
      before.qualifications,
      (_, was, now) => row_rules.stays_as_entered(was, now),
    ),
  )
  proved require kept

  kept = tx.keeps_rule(
    "a qualification's entry and its withdrawal bear the day of the change",
    after.qualifications.all_changes(
      before.qualifications,
      (_, was, now) => row_rules.is_qualification_dated(was, now, at),
    ),
  )
  proved require kept
}

fn paper_rules(before: State, after: State, edit tx: saved_state.Tx) {
  (user_id, is_inspector, at) = (tx.user_id, tx.role >= Role.inspector.rank(), tx.now)

  var kept = tx.keeps_rule(
    "paper can be struck out once, but never altered or lost",
    after.qualifications.all_changes(
      before.qualifications,
      (_, was, now) => row_rules.is_paper_kept(was, now),
    ),
  )
  proved require kept

  kept = tx.keeps_rule(
    "only an inspector adds or strikes paper, and never their own",
    after.qualifications.all_changes(
      before.qualifications,
      (_, was, now) => row_rules.is_paper_fairly_signed(was, now, user_id, is_inspector),
    ),
  )
  proved require kept

  kept = tx.keeps_rule(
    "a paper record and its strike bear the day of the change",
    after.qualifications.all_changes(
      before.qualifications,
      (_, was, now) => row_rules.is_paper_dated(was, now, at),
    ),
  )
  proved require kept

  kept = tx.keeps_rule(
    "nothing is added to or struck from a withdrawn qualification",
    after.qualifications.all_changes(
      before.qualifications,
      (_, was, now) => row_rules.leaves_withdrawn_paper_alone(was, now),
    ),
  )
  proved require kept
}
