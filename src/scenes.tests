// The steps that many scenes share. A scene starts on 2027-03-01.
import calls { Seen }
import server/scenarios { TestClient }
import ../share/logbook { Job }
import ../share/samples { day }
import ../share/welds { Scope, Work }
import ./account
import ./jobs
import ./logbooks
import ./people { invited }
import ./qualifications
import ./review

pub fn inspector(name: Str) -> TestClient { invited(name, :inspector).0 }

pub fn id_of(person: TestClient) -> Text { person.send(Server.account.me()).id }

// Returns the new qualification's id.
pub fn qualified(welder: TestClient, signer: TestClient, scope: Scope, tested_on: Str) -> Text {
  signer.send(Server.qualifications.enter(id_of(welder), scope, day(tested_on), ""))
}

// Returns the job as its welder sees it now.
pub fn job_now(welder: TestClient, id: Str) -> Job {
  book = welder.send(Server.logbooks.mine())
  copy (book.jobs.first_where(job => job.id == id) else panic("it isn't in their logbook"))
}

pub fn logged(welder: TestClient, work: Work) -> Job {
  job_now(welder, welder.send(Server.jobs.log(work)))
}

pub fn confirmed(welder: TestClient, signer: TestClient, work: Work) -> Job {
  job = logged(welder, work)
  signer.send(Server.review.confirm(Seen.of(job)))
  job_now(welder, job.id)
}
