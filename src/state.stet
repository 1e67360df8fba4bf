// What the server saves. rules.stet says how it may change. Rows are held in memory, and each
// change is synced to a log on disk before the reply is sent.
import time { Date }
import server/members
import server/private_rows { Private }
import server/saved_state
import server/store
import ../share/welds { Certificate, Day, PaperDates, Reason, Scope, Source, Work }
import ./roles { Role }
import ./row_rules

part rules

// A form shows the message that follows each `where`.
pub type UserName = Text
  where not it.is_blank() and it.char_count() <= 100, "Enter a name of up to 100 characters."

pub data Signature { inspector_id: Text, on: Date }
pub data Remark { signed: Signature, reason: Reason }
pub type Status = waiting | confirmed(Signature) | rejected(Remark)

// `answers` is the last rejection, if the job has been sent again since.
pub data Job { work: Work, logged_on: Date, status: Status = :waiting, answers: Remark? = none }
  where work.done_on <= logged_on

// A request reads a whole logbook at once, so nobody may grow theirs without end. This is over
// thirteen years of daily jobs that no inspector has looked at.
pub const most_waiting = 5_000

// Both are by the welder's id, and `waiting_for` has only the jobs that nobody has decided on.
pub data JobIndexes { welder: store.Index<Text>, waiting_for: store.Index<Text> }

pub JobIndexes is store.Indexes<Text, Private<Job>> {
  fn add_keys(edit self, _id: Text, stored: Private<Job>) {
    @welder.add(stored.owner)
    if stored.read_for_index(@waiting_for).status is :waiting { @waiting_for.add(stored.owner) }
  }
}

pub data Paper { source: Source, dates: PaperDates, signed: Signature }
pub data StruckPaper { paper: Paper, strike: Remark }

// No lapse date is saved. It's always worked out from the test, `paper` and the confirmed jobs. A
// paper record that's struck out moves to the end of `struck_papers`.
pub data Qualification {
  scope: Scope,
  tested_on: Day,
  certificate: Certificate,
  entered: Signature,
  withdrawal: Remark? = none,
  paper: Paper? = none,
  struck_papers: List<StruckPaper> = [],
} where tested_on <= entered.on and is_between(paper, tested_on, entered.on)

// Paper is for the time before the app.
fn is_between(paper: Paper?, first: Date, last: Date) -> Bool {
  paper is not some(record) or record.dates.all(day => first <= day <= last)
}

pub data QualificationIndexes { welder: store.Index<Text> }

pub QualificationIndexes is store.Indexes<Text, Private<Qualification>> {
  fn add_keys(edit self, _id: Text, stored: Private<Qualification>) { @welder.add(stored.owner) }
}

// The owner of a private row is its welder. Only access.stet and the rules can look inside one.
pub type State {
  // By user id. Show these to others, and not email addresses.
  pub names: store.Table<Text, UserName> = store.Table(),
  pub jobs: store.Table<Text, Private<Job>, store.InMemory, JobIndexes> = store.Table(),
  pub qualifications: store.Table<Text, Private<Qualification>, store.InMemory, QualificationIndexes> =
    store.Table(),
}

pub State is store.Tables

pub const database = saved_state.Database<State>.new()

// Users sign in with an email address that they've shown is theirs. Their session is in a cookie.
pub const store_options: saved_state.Options = saved_state.Options {
  members: members.Options {
    token_transport: :cookie,
    names: :confirmed_emails,
    // So that an admin who leaves can be removed by another.
    top_role: Role.admin.rank(),
  },
}
