// A welder's logbook, as it's shown to those who may read it.
import time { Date }
import ./welds { Scope, Work }

pub data Signature { inspector: Text, on: Date }
pub data Remark { signed: Signature, reason: Text }
pub type Status = waiting | confirmed(Signature) | rejected(Remark)

// `answers` is the last rejection, if the job has been sent again since.
pub data Job {
  key id: Text,
  work: Work,
  logged_on: Date,
  status: Status = :waiting,
  answers: Remark? = none,
}

// The days on which a shop's paper shows work that a qualification covers.
pub data Paper { source: Text, dates: List<Date>, signed: Signature }
pub data StruckPaper { paper: Paper, strike: Remark }

// `paper` is the record that counts. Those in `struck_papers` don't, and the oldest comes first.
pub data Qualification {
  key id: Text,
  scope: Scope,
  tested_on: Date,
  certificate: Text,
  entered: Signature,
  withdrawal: Remark? = none,
  paper: Paper? = none,
  struck_papers: List<StruckPaper> = [],
}

// The newest job comes first. `today` is the server's, so that everyone sees the same lapses.
pub data Logbook {
  welder_id: Text,
  welder: Text,
  is_own: Bool,
  may_sign: Bool,
  today: Date,
  qualifications: List<Qualification>,
  jobs: List<Job>,
}
