// What happens when the network, the server or the calendar gets in the way.
import calls { Edit, Seen }
import tasks
import test_tabs
import server/scenarios { start, wait }
import ../share/samples { day, scope, work }
import ./jobs
import ./logbooks
import ./main { play }
import ./people
import ./qualifications
import ./review
import ./scenes { id_of, invited, job_now, logged, qualified, signed_in }
import ./workshop

with scenarios

test "a job is logged once, whatever the network does" with test_tabs {
  play(() => {
    ann = invited("ann")
    tab = ann.open_tab("/log?process=tig&metal=titanium")
    tab.type("What you welded", "Exhaust")
    tab.type("Thickness (mm)", "1.2")
    tab.set_network(each(:lost_request(1), :lost_reply(1), :repeat(5s)))
    tab.click("Send for confirmation")
    wait(45s)
    expect ann.send(Server.logbooks.mine()).jobs.size == 1 and tab.address() == "/logbook"
  })
}

test "a confirmation survives a crash or a failing disk, and sending it again is harmless" {
  play(() => {
    ann = invited("ann")
    job = logged(ann, work("2027-02-10"))
    same_call = invited("ivy", :inspector).with_header("idempotency-key", "first-confirmation")
    _ = simulate(() => same_call.post_call(Server.review.confirm(Seen.of(job))))
    same_call.send(Server.review.confirm(Seen.of(job)))
    expect job_now(ann, job.id).status is :confirmed(_)
  })
}

test "if a correction races a confirmation, only what the inspector saw can be confirmed" {
  play(() => {
    simulate(only: [], () => {
      (ann, ivy) = (invited("ann"), invited("ivy", :inspector))
      job = logged(ann, work("2027-02-10"))
      correction = Server.jobs.correct(job.id, Edit.of(job.work, work("2027-01-05")))
      replies = tasks.map_index(2, i => {
        if i == 0 {
          ivy.post_call(Server.review.confirm(Seen.of(job)))
        } else {
          ann.post_call(correction)
        }
      })

      saved = job_now(ann, job.id)
      expect replies.count(reply => reply.status() == 200) == 1
      expect (saved.status is :confirmed(_)) == (saved.work == job.work)
    })
  })
}

test "if a deletion races a confirmation, the job is either confirmed or gone" {
  play(() => {
    (ann, ivy) = (invited("ann"), invited("ivy", :inspector))
    seen = Seen.of(logged(ann, work("2027-02-10")))
    (callers, requests) =
      ([copy ivy, copy ann], [Server.review.confirm(seen), Server.jobs.delete(seen)])
    simulate(only: [], () => {
      replies = tasks.map_index(2, i => callers[i].post_call(requests[i]).status())
      left = ann.send(Server.logbooks.mine()).jobs.map(job => job.status is :confirmed(_))
      expect (replies == [200, 403] and left == [true])
        or (replies == [404, 200] and left.is_empty())
    })
  })
}

test "when two inspectors enter the same certificate at once, it's saved once" {
  play(() => {
    (ann, signers) = (invited("ann"), [invited("ivy", :inspector), invited("jon", :inspector)])
    entering = Server.qualifications.enter(id_of(ann), scope(3, 12), day("2027-01-15"), "WQ-1")
    simulate(only: [], () => {
      replies = tasks.map_index(2, i => signers[i].post_call(entering))
      expect replies.count(reply => reply.status() == 200) == 1
      expect replies.count(reply => reply.contains("has already been entered")) == 1
      expect ann.send(Server.logbooks.mine()).qualifications.size == 1
    })
  })
}

test "an inspector is told if the job has been deleted, or if they've been demoted" {
  play(() => {
    (ann, ivy) = (invited("ann"), invited("ivy", :inspector))
    (gone, kept) = (logged(ann, work("2027-02-10")), logged(ann, work("2027-02-11")))
    ann.send(Server.jobs.delete(Seen.of(gone)))
    expect ivy.send(Server.review.confirm(Seen.of(gone))) fails e
      and e.message == "There's no such job. Its welder may have deleted it."

    signed_in("admin").send(Server.people.set_role(id_of(ivy), :welder))
    expect ivy.send(Server.review.confirm(Seen.of(kept))) fails e
      and e.message == "Only an inspector can do that."
    expect ivy.send(Server.logbooks.with_job(kept.id)) fails e and e.kind is :not_found
  })
}

// It's 09:00 on 1 March in UTC, so ten hours to the west it's still February.
test "today is the date in the server's time zone" {
  play(() => {
    start(["TZ=HST10"])
    (ann, ivy) = (invited("ann"), invited("ivy", :inspector))
    expect ann.send(Server.logbooks.mine()).today == day("2027-02-28")
    expect logged(ann, work("2027-03-01")) fails e and e.message == "That day hasn't come yet."
    entering = Server.qualifications.enter(id_of(ann), scope(3, 12), day("2027-03-01"), "")
    expect ivy.send(entering) fails e and e.message == "That day hasn't come yet."
  })
}

// By then it's 11:00 on 1 March in UTC, and these are the furthest zones to its east and west.
test "every change is dated by the server's time zone" {
  play(() => {
    (zone, today) = each(("TZ=LINT-14", day("2027-03-02")), ("TZ=AOE12", day("2027-02-28")))
    start([zone])
    wait(2h)
    (ann, ivy) = (invited("ann"), invited("ivy", :inspector))
    job = logged(ann, work("2027-02-10"))
    ivy.send(Server.review.reject(Seen.of(job), "The wrong day."))
    _ = ann.send(Server.jobs.correct(job.id, Edit.of(job.work, work("{today}"))))
    ivy.send(Server.review.confirm(Seen.of(job_now(ann, job.id))))
    ivy.send(Server.qualifications.withdraw(qualified(ann, ivy, scope(3, 12), "{today}"), "A slip"))

    book = ann.send(Server.logbooks.mine())
    (saved, tig) = (book.jobs[0], book.qualifications[0])
    expect job.logged_on == today and saved.logged_on == today and saved.answers?.signed.on == today
    expect saved.status is :confirmed(signed) and signed.on == today
    expect tig.entered.on == today and tig.withdrawal?.signed.on == today
    expect ivy.send(Server.review.queue()).today == today
    expect ivy.send(Server.workshop.overview()).today == today
  })
}

test "nothing is dated by a time zone that doesn't exist" {
  play(() => {
    start([each("TZ=XXX-15", "TZ=XXX15")])
    expect logged(invited("ann"), work("2027-02-10")) fails e
      and e.message == "The server's time zone is wrong. Ask whoever runs it to check TZ."
  })
}
