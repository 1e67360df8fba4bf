// Confirming a screenful of jobs at once.
import calls { Edit, Seen }
import tasks
import server/scenarios { TestClient, anonymous, start, wait }
import ../share/logbook { Job, Signature }
import ../share/samples { day, scope, work }
import ../share/welds { Scope }
import ./account { joined, signed_in }
import ./jobs
import ./logbooks
import ./main { play }
import ./review
import ./scenes { inspector, job_now, logged, qualified, weld }

with scenarios

// `jobs` are Ann's flange and spool, and then Bo's beam.
data Week { ann: TestClient, bo: TestClient, ivy: TestClient, jobs: List<Job> }

const beam = weld("Beam", "2027-02-24", :mig, :carbon_steel, 8)

// Ann's qualification runs to 10 May and Bo's to 18 March, and three jobs are waiting.
fn usual_week() -> Week {
  (ann, bo, ivy) = (joined("ann"), joined("bo"), inspector("ivy"))
  mig = Scope { process: :mig, metal: :carbon_steel, thinnest: 5, thickest: none }
  _ = qualified(ann, ivy, scope(3, 12), "2026-11-10")
  _ = qualified(bo, ivy, mig, "2026-09-18")
  jobs: List<Job> = [
    logged(ann, weld("Flange", "2027-02-22", :tig, :stainless_steel, 4)),
    logged(ann, weld("Spool", "2027-02-25", :tig, :stainless_steel, 6)),
    logged(bo, beam),
  ]

  Week { ann, bo, ivy, jobs }
}

fn Week.statuses(self) -> List<logbook.Status> {
  @jobs.map(job => @ivy.send(Server.logbooks.with_job(job.id)).job.status)
}

fn Week.to_review(self) -> Int { @ivy.send(Server.review.count()) }

fn ids(jobs: [Job]) -> List<Text> { jobs.map(job => copy job.id) }

fn confirmed_by(inspector: Str, on: Str = "2027-03-01") -> logbook.Status {
  :confirmed(Signature { inspector, on: day(on) })
}

// By then it's 11:00 on 1 March in UTC.
test "each job is signed by the inspector, and dated by the server's time zone" {
  play(() => {
    (zone, today) = each(("TZ=LINT-14", "2027-03-02"), ("TZ=AOE12", "2027-02-28"))
    start([zone])
    wait(2h)
    week = usual_week()
    expect week.ivy.send(Server.review.confirm_all(Seen.of(week.jobs))) == ids(week.jobs)
    expect week.statuses() == List.filled(3, confirmed_by("ivy", today))
  })
}

test "a welder is refused as if the jobs didn't exist, and a visitor is refused too" {
  play(() => {
    week = usual_week()
    made_up = week.jobs.map(job => Job { ..job, id: "not-{job.id}" })
    for welder in [joined("cy"), copy week.ann] {
      for sent in [copy week.jobs, made_up, []] {
        expect welder.send(Server.review.confirm_all(Seen.of(sent))) fails e
          and e.kind is :forbidden
          and e.message == "Only an inspector can do that."
      }
    }

    expect anonymous().send(Server.review.confirm_all(Seen.of(week.jobs))) fails e
      and e.kind is :signed_out
    expect week.to_review() == 3
  })
}

test "an inspector's own job isn't confirmed, and one that's sent twice counts once" {
  play(() => {
    week = usual_week()
    own = logged(week.ivy, work("2027-02-10"))
    sent = [copy own] + week.jobs + week.jobs
    expect week.ivy.send(Server.review.confirm_all(Seen.of(sent))) == ids(week.jobs)
    expect job_now(week.ivy, own.id) == own
  })
}

type Meanwhile = corrected | deleted | confirmed | rejected

// Does that to the spool.
fn Week.change(self, how: Meanwhile) {
  (spool, admin) = (@jobs[1], signed_in("admin"))
  match how {
    :corrected => {
      _ = @ann.send(Server.jobs.correct(spool.id, Edit.of(spool.work, work("2027-02-28", "Spool"))))
    }
    :deleted => @ann.send(Server.jobs.delete(Seen.of(spool)))
    :confirmed => admin.send(Server.review.confirm(Seen.of(spool)))
    :rejected => admin.send(Server.review.reject(Seen.of(spool), "Porous"))
  }
}

test "a job that has changed since it was shown is left as it is, and isn't counted" {
  play(() => {
    week = usual_week()
    week.change(each(Meanwhile.all))
    spool = week.ann.send(Server.logbooks.mine()).jobs.filter(job => job.id == week.jobs[1].id)
    expect week.ivy.send(Server.review.confirm_all(Seen.of(week.jobs)))
      == [week.jobs[0].id, week.jobs[2].id]
    expect week.ann.send(Server.logbooks.mine()).jobs
      == spool + [Job { ..week.jobs[0], status: confirmed_by("ivy") }]
    expect job_now(week.bo, week.jobs[2].id).status == confirmed_by("ivy")
  })
}

test "a crash or a failing disk confirms all of the jobs or none, and a repeat has the same answer" {
  play(() => {
    week = usual_week()
    confirming = Server.review.confirm_all(Seen.of(week.jobs))
    same_call = week.ivy.with_header("idempotency-key", "first-screenful")
    reply = simulate(() => same_call.post_call(confirming))
    left = week.to_review()
    expect left == 0 or (left == 3 and reply.end is not :status(200))
    expect same_call.send(confirming) == ids(week.jobs) and week.to_review() == 0
  })
}

test "when two inspectors and a welder act at once, each is told just what they did" {
  play(() => {
    week = usual_week()
    (spool, signers) = (week.jobs[1], [copy week.ivy, inspector("jon")])
    correction = Server.jobs.correct(spool.id, Edit.of(spool.work, work("2027-02-28")))
    simulate(only: [], () => {
      done = tasks.map_index(3, i => {
        if i < 2 {
          return signers[i].send(Server.review.confirm_all(Seen.of(week.jobs[i..i + 2])))
        }

        if week.ann.post_call(correction).status() == 200 { ids([spool]) } else { ids([]) }
      })

      expect done.flat_map(it => it).sorted() == ids(week.jobs).sorted()
      for at, status in week.statuses() {
        expect done[0].has(week.jobs[at].id) == (status == confirmed_by("ivy"))
        expect done[1].has(week.jobs[at].id) == (status == confirmed_by("jon"))
      }

      expect (job_now(week.ann, spool.id).work == spool.work) == done[2].is_empty()
    })
  })
}
