// Who may see and do what. Queries and mutations get their rows from these functions, and don't
// test the user themselves.
import calls
import server/backend { Tx, User }
import server/private_rows { Private }
import ./names
import ./roles { Role }
import ./state { Job, Qualification, State }

// Whoever is calling. Only this module can make one, so a query can't ask as someone else.
pub check Caller {
  pub readonly id: Text,
  pub readonly is_inspector: Bool,
  pub readonly is_admin: Bool,
}

pub fn reader(user: User) -> Caller {
  claim result.id == user.id and result.is_inspector == (user.role >= Role.inspector.rank())
  claim result.is_admin == (user.role >= Role.admin.rank())

  Caller {
    id: user.id,
    is_inspector: user.role >= Role.inspector.rank(),
    is_admin: user.role >= Role.admin.rank(),
  }
}

// A mutation goes by its transaction, since that's who `State.rules` takes the caller to be.
pub fn writer(tx: Tx) -> Caller {
  claim result.id == tx.user_id and result.is_inspector == (tx.role >= Role.inspector.rank())
  claim result.is_admin == (tx.role >= Role.admin.rank())

  Caller {
    id: tx.user_id,
    is_inspector: tx.role >= Role.inspector.rank(),
    is_admin: tx.role >= Role.admin.rank(),
  }
}

pub fn Caller.check_is_inspector(self) {
  if not @is_inspector { fail calls.forbidden("Only an inspector can do that.") }
}

pub fn Caller.check_is_admin(self) {
  if not @is_admin { fail calls.forbidden("Only an admin can do that.") }
}

// ## Changing one's own name

pub fn may_give_name(db: State, caller: Caller) -> Bool {
  caller.is_admin
    and names.has_name(db, caller.id, names.first_admin)
    and db.qualifications.count_by(it => it.welder, caller.id) == 0
}

pub fn check_may_give_name(db: State, caller: Caller) {
  caller.check_is_admin()
  if not may_give_name(db, caller) { fail calls.forbidden("Your name can't be changed.") }
}

// ## Reading

fn Caller.may_read(self, welder_id: Str) -> Bool { @is_inspector or @id == welder_id }

// Returns none if the row is in a logbook that the caller may not read.
pub fn open<T>(caller: Caller, stored: Private<T>) -> read T? {
  from stored

  claim (result is not none) == (caller.is_inspector or stored.owner == caller.id)

  if not caller.may_read(stored.owner) { return none }
  stored.read(private_rows.read_as(stored.owner))
}

// Someone else's logbook looks just like one that doesn't exist.
pub fn check_may_read_logbook(db: State, caller: Caller, welder_id: Str) {
  if not (caller.may_read(welder_id) and db.names.has(welder_id)) {
    fail calls.not_found("There's no such logbook.")
  }
}

// A saved row, and whose logbook it's in.
pub data Opened<T> { welder_id: Text, row: T }

// Someone else's job looks just like one that doesn't exist.
pub fn job(db: State, caller: Caller, id: Str) -> Opened<Job> {
  if db.jobs.get(id) is some(stored) and open(caller, stored) is some(row) {
    return Opened { welder_id: stored.owner, row }
  }

  fail calls.not_found("There's no such job. Its welder may have deleted it.")
}

pub fn qualification(db: State, caller: Caller, id: Str) -> Opened<Qualification> {
  if db.qualifications.get(id) is some(stored) and open(caller, stored) is some(row) {
    return Opened { welder_id: stored.owner, row }
  }

  fail calls.not_found("There's no such qualification.")
}

// ## Changing one's own jobs

pub fn Caller.owns(self, welder_id: Str) -> Bool { @id == welder_id }

pub fn job_to_change(db: State, caller: Caller, id: Str) -> Job {
  opened = job(db, caller, id)
  if not caller.owns(opened.welder_id) {
    fail calls.forbidden("Only the welder who logged a job can change it.")
  }

  if opened.row.status is :confirmed(_) {
    fail calls.forbidden("That job has been confirmed, so it can't be changed.")
  }

  opened.row
}

// ## Signing

// Whether the caller may decide on this welder's jobs, and enter or withdraw their qualifications.
pub fn Caller.may_sign_for(self, welder_id: Str) -> Bool { @is_inspector and @id != welder_id }

fn Caller.check_may_sign_for(self, welder_id: Str) {
  claim succeeds == (@is_inspector and @id != welder_id)

  @check_is_inspector()
  if not @may_sign_for(welder_id) {
    fail calls.forbidden("Nobody signs for their own work. Ask another inspector.")
  }
}

pub fn check_may_qualify(db: State, caller: Caller, welder_id: Str) {
  caller.check_may_sign_for(welder_id)
  check_may_read_logbook(db, caller, welder_id)
}

pub fn qualification_to_withdraw(db: State, caller: Caller, id: Str) -> Opened<Qualification> {
  caller.check_is_inspector()
  opened = qualification(db, caller, id)
  caller.check_may_sign_for(opened.welder_id)
  if opened.row.withdrawal is not none {
    fail calls.invalid("That qualification has already been withdrawn.")
  }

  opened
}

// To add a paper record to it, or to strike one out.
pub fn qualification_for_paper(db: State, caller: Caller, id: Str) -> Opened<Qualification> {
  opened = qualification(db, caller, id)
  caller.check_may_sign_for(opened.welder_id)
  if opened.row.withdrawal is not none {
    fail calls.invalid("That qualification has been withdrawn.")
  }

  opened
}

pub fn job_to_decide(db: State, caller: Caller, id: Str) -> Opened<Job> {
  caller.check_is_inspector()
  opened = job(db, caller, id)
  caller.check_may_sign_for(opened.welder_id)
  match opened.row.status {
    :waiting => opened
    :confirmed(_) => fail calls.invalid("That job has already been confirmed.")
    :rejected(_) => fail calls.invalid("That job has already been rejected.")
  }
}
