// The steps that scenes share. A scene starts on 2027-03-01.
//
// `Server.FILE.NAME(…)` makes the call that the page would. A client's `send` sends it and returns
// the result, or fails as it would on the page. `post_call` returns the whole reply.
import calls { Seen }
import test_tabs { BrowserTab }
import server/scenarios {
  Checkpoint, TestClient, anonymous, as_user, becomes_true, checkpoint, last_as_reply,
}
import ../share/chains { Chain }
import ../share/logbook { Job }
import ../share/samples { day, days, scope }
import ../share/welds { Metal, Process, Scope, Thickness, Work }
import ./account
import ./jobs
import ./logbooks
import ./papers
import ./people
import ./qualifications
import ./reset
import ./review
import ./roles { Role }

// ## Accounts

// The one way to get a new account: the admin invites LOGIN@example.com, who chooses a password and
// signs in. They're called by their login, unless they're given a `name`.
pub fn invited(login: Str, role: Role = :welder, name: Str? = none) -> TestClient {
  (admin, since) = (signed_in("admin"), checkpoint())
  admin.send(Server.people.invite(name else login, "{login}@example.com", role))
  anonymous().send(Server.reset.set_password(mailed_code(login, since), "a-password"))
  signed_in(login)
}

// For an account that exists. The settings in `play` add an admin, who is `signed_in("admin")`.
pub fn signed_in(login: Str) -> TestClient {
  signing_in = Server.account.sign_in("{login}@example.com", "a-password")
  as_user(login).with_login(anonymous().post_call(signing_in))
}

pub fn sign_in_by_form(tab: BrowserTab, login: Str, password: Str) {
  tab.type("Email", "{login}@example.com")
  tab.type("Password", password)
  tab.click("Sign in")
}

// Returns the code in the newest mail to them, which starts with a link that ends in it.
pub fn mailed_code(login: Str, since: Checkpoint) -> Text {
  to_them: Text = "MAIL {login.lower_ascii()}@example.com"
  expect becomes_true(20s, () => not since.outgoing_calls(to_them).is_empty())
  link = copy last_as_reply(since.outgoing_calls(to_them)).body.lines()[0]
  Text(link.cut('#').1 else panic("the link has no code"))
}

pub fn id_of(person: TestClient) -> Text { person.send(Server.account.me()).id }

// Looks under People, which also lists those who have never signed in.
pub fn listed_id(staff: TestClient, login: Str) -> Text {
  everyone = staff.send(Server.people.list())
  copy (everyone.first_where(it => it.email == "{login}@example.com") else panic("not listed")).id
}

// ## Logbooks

// Returns the new qualification's id.
pub fn qualified(welder: TestClient, signer: TestClient, scope: Scope, tested_on: Str) -> Text {
  signer.send(Server.qualifications.enter(id_of(welder), scope, day(tested_on), ""))
}

// Returns the job as its welder sees it now.
pub fn job_now(welder: TestClient, id: Str) -> Job {
  book = welder.send(Server.logbooks.mine())
  copy (book.jobs.first_where(job => job.id == id) else panic("it isn't in their logbook"))
}

pub fn logged(welder: TestClient, work: Work) -> Job {
  job_now(welder, welder.send(Server.jobs.log(work)))
}

pub fn confirmed(welder: TestClient, signer: TestClient, work: Work) -> Job {
  job = logged(welder, work)
  signer.send(Server.review.confirm(Seen.of(job)))
  job_now(welder, job.id)
}

// The page works these out from the logbook that it's sent, and so does this.
pub fn chains_of(welder: TestClient) -> List<Chain> {
  chains.of_logbook(welder.send(Server.logbooks.mine()))
}

// Such as "Due soon to 2027-03-18", for each of their qualifications in the logbook's order.
pub fn standings(welder: TestClient) -> List<Text> {
  chains_of(welder).map(chain => "{chain.standing.label} to {chain.last_day}")
}

// ## The review queue

pub fn to_review(inspector: TestClient) -> Int { inspector.send(Server.review.count()) }

// How the question that "Confirm all" asks always ends.
pub const for_good =
  "This is for good. Once they're confirmed, nobody can change them or take them back."

// Presses a button such as "Confirm Spool", "Reject Spool" or "Confirm all 3", and answers yes.
pub fn decide_on_screen(desk: BrowserTab, button: Str) {
  open_question(desk, button)
  accept_question(desk)
}

// A rejection's dialog is still open if it was stopped.
pub fn open_question(desk: BrowserTab, button: Str) {
  if desk.is_visible("Reject the job") { return }
  desk.click(button)
  if button.starts_with("Reject") { desk.type("Reason", "Porous") }
}

pub fn accept_question(desk: BrowserTab) {
  desk.click(if desk.is_visible("Reject the job") { "Reject the job" } else { "Confirm for good" })
}

// ## Workshops to start from

// The ids are those of Ann's qualifications for TIG from 3 to 12 mm, and for stick.
pub data BusyShop { ann: TestClient, ivy: TestClient, tig_id: Text, stick_id: Text }

// Ivy inspects Ann, who has one qualification that's due soon, two that are current and one that
// has lapsed. Some of her jobs count, and some just miss.
pub fn busy_shop() -> BusyShop {
  (ann, ivy) = (invited("ann"), invited("ivy", :inspector))
  stick = Scope { process: :stick, metal: :carbon_steel, thinnest: 3, thickest: 20.00 }
  mig = Scope { process: :mig, metal: :carbon_steel, thinnest: 5, thickest: none }
  stick_id = qualified(ann, ivy, stick, "2025-12-01")
  _ = qualified(ann, ivy, mig, "2026-06-08")
  _ = qualified(ann, ivy, scope(1, 4), "2026-04-14")
  tig_id = qualified(ann, ivy, scope(3, 12), "2025-11-10")
  for work in [
    weld("Dairy pipe spool", "2026-02-16", :tig, :stainless_steel, 6),
    weld("Excavator bucket", "2026-05-04", :stick, :carbon_steel, 16),
    weld("Brewery manifold", "2026-06-22", :tig, :stainless_steel, 3),
    weld("Mixing tank nozzle", "2026-09-18", :tig, :stainless_steel, 8),
    weld("Mezzanine beams", "2026-10-12", :mig, :carbon_steel, 12),
    weld("Kitchen worktop", "2026-11-20", :tig, :stainless_steel, 1.5),
    weld("Gate hinges", "2026-12-09", :stick, :carbon_steel, 10),
    Work {
      ..weld("Flange to shell", "2027-01-11", :tig, :stainless_steel, 6),
      other_thickness: 16.00,
    },
    weld("Crane rail brackets", "2027-01-28", :mig, :carbon_steel, 25),
  ] {
    _ = confirmed(ann, ivy, work)
  }

  _ = logged(ann, weld("Conveyor frame", "2027-02-24", :mig, :carbon_steel, 8))
  BusyShop { ann, ivy, tig_id, stick_id }
}

pub fn weld(
  description: Str,
  done_on: Str,
  process: Process,
  metal: Metal,
  thickness: Thickness,
) -> Work {
  Work { description, done_on: day(done_on), process, metal, thickness }
}

pub data LapsedShop { ann: TestClient, ivy: TestClient, tig_id: Text, job: Job }

// Ann's TIG qualification lapsed after 20 September 2026, and her one job is waiting. Unless it's
// another, that was in time, and would carry it to 8 March. Her MIG/MAG one runs to 10 June.
pub fn lapsed_shop(work: Work = samples.work("2026-09-08")) -> LapsedShop {
  (ann, ivy) = (invited("ann"), invited("ivy", :inspector))
  mig = Scope { process: :mig, metal: :carbon_steel, thinnest: 5, thickest: none }
  tig_id = qualified(ann, ivy, scope(3, 12), "2026-03-20")
  _ = qualified(ann, ivy, mig, "2026-12-10")
  job = logged(ann, work)
  LapsedShop { ann, ivy, tig_id, job }
}

// `id` is that of the qualification for 3 to 12 mm, and `thick_id` of the one for 6 to 20 mm.
pub data PaperShop { ann: TestClient, ivy: TestClient, id: Text, thick_id: Text }

// Ann has no jobs, so both of her qualifications lapsed after 10 September 2025.
pub fn paper_shop() -> PaperShop {
  (ann, ivy) = (invited("ann"), invited("ivy", :inspector))
  id = qualified(ann, ivy, scope(3, 12), "2025-03-10")
  thick_id = qualified(ann, ivy, scope(6, 20), "2025-03-10")
  PaperShop { ann, ivy, id, thick_id }
}

// These would carry either to 4 March 2027.
pub const binder: [Str] = ["2026-09-04", "2025-09-10", "2026-03-06", "2025-09-10"]

pub fn PaperShop.add_paper(self, dates: [Str]) {
  @ivy.send(Server.papers.add(@id, "Continuity binder 2", days(dates)))
}
