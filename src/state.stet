// What the server saves, and the rules that it follows. Rows are held in memory, and each change is
// synced to a log on disk before the reply is sent.
import time { Date }
import server/members
import server/private_rows { Private }
import server/saved_state
import server/store
import ../share/welds { Certificate, Day, PaperDates, Reason, Scope, Source, Work }
import ./names { first_admin, has_name, is_taken }
import ./roles { Role }
import ./row_rules

// A form shows the message that follows each `where`.
pub type UserName = Text
  where not it.is_blank() and it.char_count() <= 100, "Enter a name of up to 100 characters."

pub data Signature { inspector_id: Text, on: Date }
pub data Remark { signed: Signature, reason: Reason }
pub type Status = waiting | confirmed(Signature) | rejected(Remark)

// `answers` is the last rejection, if the job has been sent again since.
pub data Job { work: Work, logged_on: Date, status: Status = :waiting, answers: Remark? = none }
  where work.done_on <= logged_on

// A request reads a whole logbook at once, so nobody may grow theirs without end. This is over
// thirteen years of daily jobs that no inspector has looked at.
pub const most_waiting = 5_000

// Both are by the welder's id, and `waiting_for` has only the jobs that nobody has decided on.
pub data JobIndexes { welder: store.Index<Text>, waiting_for: store.Index<Text> }

pub JobIndexes is store.Indexes<Text, Private<Job>> {
  fn add_keys(edit self, _id: Text, stored: Private<Job>) {
    @welder.add(stored.owner)
    if stored.read_for_index(@waiting_for).status is :waiting { @waiting_for.add(stored.owner) }
  }
}

pub data Paper { source: Source, dates: PaperDates, signed: Signature }
pub data StruckPaper { paper: Paper, strike: Remark }

// No lapse date is saved. It's always worked out from the test, `paper` and the confirmed jobs. A
// paper record that's struck out moves to the end of `struck_papers`.
pub data Qualification {
  scope: Scope,
  tested_on: Day,
  certificate: Certificate,
  entered: Signature,
  withdrawal: Remark? = none,
  paper: Paper? = none,
  struck_papers: List<StruckPaper> = [],
} where tested_on <= entered.on and is_between(paper, tested_on, entered.on)

// Paper is for the time before the app.
fn is_between(paper: Paper?, first: Date, last: Date) -> Bool {
  paper is not some(record) or record.dates.all(day => first <= day <= last)
}

pub data QualificationIndexes { welder: store.Index<Text> }

pub QualificationIndexes is store.Indexes<Text, Private<Qualification>> {
  fn add_keys(edit self, _id: Text, stored: Private<Qualification>) { @welder.add(stored.owner) }
}

// The owner of a private row is its welder. Only access.stet and the rules can look inside one.
pub type State {
  // By user id. Show these to others, and not email addresses.
  pub names: store.Table<Text, UserName> = store.Table(),
  pub jobs: store.Table<Text, Private<Job>, store.InMemory, JobIndexes> = store.Table(),
  pub qualifications: store.Table<Text, Private<Qualification>, store.InMemory, QualificationIndexes> =
    store.Table(),
}

pub State is store.Tables

pub const database = saved_state.Database<State>.new()

// Users sign in with an email address that they've shown is theirs. Their session is in a cookie.
pub const store_options: saved_state.Options = saved_state.Options {
  members: members.Options {
    token_transport: :cookie,
    names: :confirmed_emails,
    // So that an admin who leaves can be removed by another.
    top_role: Role.admin.rank(),
  },
}

pub State is saved_state.Stored {
  keeps_members = true
  keeps_jobs = true
  staff_role = Role.inspector.rank()  // The lowest rank for an export that takes `Staff`.

  // This runs after every change, whether a mutation, a job or ADMIN_EMAIL made it. If a rule is
  // broken, nothing is saved.
  fn rules(before: State, after: State, edit tx: saved_state.Tx) {
    State { names, jobs, qualifications } = after
    (user_id, is_inspector, at) = (tx.user_id, tx.role >= Role.inspector.rank(), tx.now)

    is_admin = tx.role >= Role.admin.rank()

    // Every account is given its name as it's made. ADMIN_EMAIL's change counts as that admin's.
    named_by_admin = names.all_changes(before.names, (_, _, name) => name is none or is_admin)
    tx.guard_rule("only an admin gives anyone a name", named_by_admin)

    only_own_name = names.all_changes(before.names, (id, _, _) => id == user_id)
    tx.guard_rule("only an inspector can remove someone else's name", only_own_name or is_inspector)

    no_new_namesakes = names.all_changes(before.names, (id, was, now) => {
      name = now else return true
      is_from_settings = was is none and id == user_id and name == first_admin
      has_name(before, id, name) or is_from_settings or not is_taken(after, id, name)
    })

    tx.guard_rule("nobody is given a name that someone else has", no_new_namesakes)

    renamed_once = names.all_changes(before.names, (id, was, now) => {
      id != user_id
        or was is none
        or was == now
        or (has_name(before, id, first_admin) and not has_name(after, id, first_admin))
    })

    tx.guard_rule("nobody changes their own name, unless it's from Admin", renamed_once)

    // The review queue finds logbooks by their names, so it would miss one that had none.
    is_named = jobs.all_new_values(before.jobs, row => row.owner, id => names.has(id))
      and qualifications.all_new_values(
        before.qualifications,
        row => row.owner,
        id => names.has(id),
      )
    stays_named = names.all_changes(before.names, (id, _, name) => {
      name is not none
        or jobs.count_by(it => it.welder, id) + qualifications.count_by(it => it.welder, id) == 0
    })

    tx.guard_rule("whoever has a job or a qualification has a name", is_named and stays_named)

    // A record says whose it is by that name alone.
    same_holder = names.all_changes(before.names, (id, was, now) => {
      was is none or was == now or qualifications.count_by(it => it.welder, id) == 0
    })

    kept_holders = tx.keeps_rule("whoever has a qualification is never renamed", same_holder)
    proved require kept_holders

    only_own_jobs = jobs.all_changes(before.jobs, (_, was, now) => {
      row_rules.is_welders_own_change(was, now, user_id) or row_rules.is_only_decided(was, now)
    })

    kept_own_jobs = tx.keeps_rule("only its welder logs, changes or deletes a job", only_own_jobs)
    proved require kept_own_jobs

    had_room = jobs.all_new_values(
      before.jobs,
      row => row.owner,
      id => jobs.count_by(it => it.waiting_for, id) <= most_waiting,
    )
    kept_room =
      tx.keeps_rule("a new job never gives its welder too many that are waiting", had_room)
    proved require kept_room

    decided_by_another = jobs.all_changes(
      before.jobs,
      (_, _, now) => row_rules.is_fairly_decided(now, user_id, is_inspector),
    )
    kept_decisions =
      tx.keeps_rule("only an inspector decides on a job, and never their own", decided_by_another)
    proved require kept_decisions

    stays_confirmed = jobs.all_old_rows(before.jobs, was => not row_rules.is_confirmed(was))
    kept_confirmed = tx.keeps_rule("a confirmed job never changes", stays_confirmed)
    proved require kept_confirmed

    quoted_truly =
      jobs.all_changes(before.jobs, (_, was, now) => row_rules.quotes_last_rejection(was, now))
    kept_rejections =
      tx.keeps_rule("a job that's sent again carries its last rejection", quoted_truly)
    proved require kept_rejections

    jobs_dated =
      jobs.all_changes(before.jobs, (_, was, now) => row_rules.is_job_dated(was, now, at))
    kept_job_dates =
      tx.keeps_rule("a job's logging and its decision bear the day of the change", jobs_dated)
    proved require kept_job_dates

    signed_by_another = qualifications.all_changes(
      before.qualifications,
      (_, was, now) => row_rules.is_only_paper(was, now)
        or row_rules.is_fairly_signed(now, user_id, is_inspector),
    )
    kept_signatures = tx.keeps_rule(
      "only an inspector signs for a qualification, and never their own",
      signed_by_another,
    )
    proved require kept_signatures

    stays_as_entered = qualifications.all_changes(
      before.qualifications,
      (_, was, now) => row_rules.is_only_paper(was, now)
        or row_rules.is_entered_or_withdrawn(was, now),
    )
    kept_qualifications = tx.keeps_rule(
      "a qualification can be withdrawn once, but never edited or deleted",
      stays_as_entered,
    )
    proved require kept_qualifications

    signatures_dated = qualifications.all_changes(
      before.qualifications,
      (_, was, now) => row_rules.is_only_paper(was, now)
        or row_rules.is_qualification_dated(now, at),
    )
    kept_signature_dates = tx.keeps_rule(
      "a qualification's entry and its withdrawal bear the day of the change",
      signatures_dated,
    )
    proved require kept_signature_dates

    paper_stays = qualifications.all_changes(
      before.qualifications,
      (_, was, now) => row_rules.is_paper_kept(was, now),
    )
    kept_paper =
      tx.keeps_rule("paper can be struck out once, but never altered or lost", paper_stays)
    proved require kept_paper

    paper_signed = qualifications.all_changes(
      before.qualifications,
      (_, was, now) => row_rules.is_paper_fairly_signed(was, now, user_id, is_inspector),
    )
    kept_paper_signatures =
      tx.keeps_rule("only an inspector adds or strikes paper, and never their own", paper_signed)
    proved require kept_paper_signatures

    paper_dated = qualifications.all_changes(
      before.qualifications,
      (_, was, now) => row_rules.is_paper_dated(was, now, at),
    )
    kept_paper_dates =
      tx.keeps_rule("a paper record and its strike bear the day of the change", paper_dated)
    proved require kept_paper_dates

    stays_closed = qualifications.all_changes(
      before.qualifications,
      (_, was, now) => row_rules.leaves_withdrawn_paper_alone(was, now),
    )
    kept_closed =
      tx.keeps_rule("nothing is added to or struck from a withdrawn qualification", stays_closed)
    proved require kept_closed
  }
}
