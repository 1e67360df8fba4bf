// Proves that a refusal tells a welder nothing about anyone else's logbook. Nothing calls this
// code. What a reply holds when it isn't refused is claimed on each query, in logbooks.stet.
import calls { Edit, Seen }
import time { Date }
import server/backend { Now, ServerZone, Tx, User }
import ../share/logbook { Job }
import ../share/welds { Certificate, Day, Reason, Scope, Source, Work }
import ./jobs
import ./logbooks
import ./papers
import ./pastes
import ./qualifications
import ./review
import ./roles { Role }
import ./state { State }

fn refusal<E>(call: fn() fails E) -> E? {
  call() catch failure { return some(failure) }
  none
}

// Add a case for each new query that takes `db`.
pub type Query =
  | logbook(id: Text)
  | job(id: Text)
  | qualification(id: Text)
  | queue
  | paste(rows: Text)

fn ask(user: User, db: State, now: Now, zone: ServerZone, asked: Query) {
  match asked {
    :logbook(id) => _ = logbooks.of_welder(user, db, now, zone, id)
    :job(id) => _ = logbooks.with_job(user, db, now, zone, id)
    :qualification(id) => _ = logbooks.with_qualification(user, db, now, zone, id)
    :queue => _ = review.queue(user, db, now, zone)
    :paste(rows) => _ = pastes.preview(user, db, now, zone, rows)
  }
}

spec fn is_about_own(asked: Query, db: State, user_id: Str) -> Bool {
  match asked {
    :logbook(id) => id == user_id
    :job(id) => db.jobs.row(id)?.owner == user_id
    :qualification(id) => db.qualifications.row(id)?.owner == user_id
    :queue | :paste(_) => false
  }
}

// A welder who asks for what isn't theirs is refused just as they would be by an empty server.
pub fn queries_give_nothing_away(
  user: User,
  db: State,
  now: Now,
  zone: ServerZone,
  asked: Query,
) -> ProofOnly<Bool> fails nothing {
  claim result

  real = refusal(() => ask(user, db, now, zone, asked))
  empty = refusal(() => ask(user, State {}, now, zone, asked))
  proof_only(
    user.role >= Role.inspector.rank()
      or is_about_own(asked, db, user.id)
      or (real is not none and identical(real, empty))
  )
}

// The same goes for each mutation that names a job, a qualification or a welder.
pub type Mutation =
  | correct(id: Text, change: Edit<Work>)
  | delete(Seen<Job>)
  | confirm(Seen<Job>)
  | confirm_all(Seen<List<Job>>)
  | reject(Seen<Job>, Reason)
  | enter(Text, Scope, Day, Certificate)
  | withdraw(Text, Reason)
  | add_paper(Text, Source, List<Date>)
  | strike_paper(Text, Int, Reason)
  | paste(Source, Text)

fn attempt(edit db: State, edit tx: Tx, zone: ServerZone, asked: Mutation) {
  match asked {
    :correct(id, change) => _ = jobs.correct(edit db, edit tx, zone, id, change)
    :delete(seen) => jobs.delete(edit db, edit tx, seen)
    :confirm(seen) => review.confirm(edit db, edit tx, zone, seen)
    :confirm_all(seen) => _ = review.confirm_all(edit db, edit tx, zone, seen)
    :reject(seen, reason) => review.reject(edit db, edit tx, zone, seen, reason)
    :enter(id, scope, day, certificate) =>
      _ = qualifications.enter(edit db, edit tx, zone, id, scope, day, certificate)
    :withdraw(id, reason) => qualifications.withdraw(edit db, edit tx, zone, id, reason)
    :add_paper(id, source, dates) => papers.add(edit db, edit tx, zone, id, source, dates)
    :strike_paper(id, number, reason) => papers.strike(edit db, edit tx, zone, id, number, reason)
    :paste(source, rows) => _ = pastes.save(edit db, edit tx, zone, source, rows)
  }
}

spec fn changes_own_row(asked: Mutation, db: State, user_id: Str) -> Bool {
  match asked {
    :correct(id, _) => db.jobs.row(id)?.owner == user_id
    :delete(seen) => db.jobs.row(seen.value.id)?.owner == user_id
    :add_paper(id, _, _) | :strike_paper(id, _, _) => db.qualifications.row(id)?.owner == user_id
    else => false
  }
}

pub fn mutations_give_nothing_away(
  edit db: State,
  edit tx: Tx,
  zone: ServerZone,
  asked: Mutation,
) -> ProofOnly<Bool> fails nothing {
  claim result

  var empty_db = State {}
  real = refusal(() => attempt(edit db, edit tx, zone, asked))

  // allow(lost-edit): only the refusal matters.
  empty = refusal(() => attempt(edit empty_db, edit tx, zone, asked))
  proof_only(
    tx.role >= Role.inspector.rank()
      or changes_own_row(asked, old db, tx.user_id)
      or (real is not none and identical(real, empty))
  )
}
