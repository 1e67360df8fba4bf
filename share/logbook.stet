// A welder's logbook, as it's shown to those who may read it.
import time { Date }
import ./welds { Work }

pub data Signature { inspector: Text, on: Date }
pub data Remark { signed: Signature, reason: Text }
pub type Status = waiting | confirmed(Signature) | rejected(Remark)

pub data Job { key id: Text, work: Work, logged_on: Date, status: Status = :waiting }

// The newest job comes first. `today` is the server's, so that everyone sees the same lapses.
pub data Logbook { welder_id: Text, welder: Text, today: Date, jobs: List<Job> }
