// A scene starts on 2027-03-01.
import test_tabs { BrowserTab, css }
import server/scenarios { kill, start, wait }
import ../share/samples { day, work }
import ./logbooks
import ./main { play }
import ./review
import ./scenes { busy_shop, confirmed, invited, job_now, logged, qualified }

with scenarios

fn fill_in_job(tab: BrowserTab, description: Str) {
  tab.type("What you welded", description)
  tab.type("Process", "tig")
  tab.type("Metal", "stainless_steel")
  tab.type("Thickness (mm)", "6")
}

test "a welder's jobs are listed by the day they were done, newest first" with test_tabs {
  play(() => {
    tab = invited("ann").open_tab("/")
    expect tab.is_visible("No jobs have been logged yet.")
    tab.click("Log a job")
    fill_in_job(tab, "Handrail")
    tab.click("Send for confirmation")

    tab.click("Log a job")
    fill_in_job(tab, "Tank nozzle")
    tab.type("Done on", "2027-02-10")
    tab.type("Up to (mm), if it varied", "2.5")
    tab.click("Send for confirmation")
    expect tab.texts(css("tbody td")) == [
      "Handrail", "Mar 1, 2027", "TIG on stainless steel", "6 mm", "Waiting", "–",
      "Tank nozzle", "Feb 10, 2027", "TIG on stainless steel", "2.5–6 mm", "Waiting", "–",
    ]
  })
}

test "a mistake in a job is explained, and what was typed stays" with test_tabs {
  play(() => {
    ann = invited("ann")
    tab = ann.open_tab("/log")
    fill_in_job(tab, "Handrail")
    (field, typed, message) = each(
      ("Done on", "2027-03-02", "That day hasn't come yet."),
      ("Done on", "1927-03-01", "Check the year."),
      ("Thickness (mm)", "0", "Enter a thickness over 0 and up to 1,000 mm."),
    )
    tab.type(field, typed)
    tab.click("Send for confirmation")
    expect tab.is_visible(message) and tab.value("What you welded") == "Handrail"
    expect ann.send(Server.logbooks.mine()).jobs.is_empty()
  })
}

test "a job is logged once, even if it's sent again after the server is killed" {
  play(() => {
    ann = invited("ann")
    same_call = ann.with_header("idempotency-key", "k1")
    _ = same_call.send(Server.jobs.log(work("2027-02-10")))
    kill()
    start([])
    _ = same_call.send(Server.jobs.log(work("2027-02-10")))
    expect ann.send(Server.logbooks.mine()).jobs.size == 1
  })
}

test "a rejected job is corrected and sent again, with the reason it was rejected" with test_tabs {
  play(() => {
    (ann, ivy) = (invited("ann"), invited("ivy", :inspector))
    job = logged(ann, work("2027-02-10"))
    ivy.send(Server.review.reject(Seen.of(job), "That was MIG."))
    wait(48h)

    tab = ann.open_tab("/")
    expect tab.is_visible("Handrail was rejected by ivy: That was MIG.")
    tab.click(css(".alert a"))
    expect tab.is_visible("Rejected by ivy on Mar 1, 2027: That was MIG.")
    tab.click("Correct")
    tab.type("Process", "mig")
    tab.click("Send for confirmation")
    expect tab.texts(css(".facts dd"))
      == ["MIG/MAG on stainless steel", "6 mm", "Feb 10, 2027", "21 days later"]
    expect ivy.open_tab("/review")
      .is_visible("Sent again after it was rejected by ivy on Mar 1, 2027: That was MIG.")
  })
}

test "a correction can't move a job into the future, and saving no change changes nothing" {
  play(() => {
    ann = invited("ann")
    job = logged(ann, work("2027-02-10"))
    wait(24h)
    expect ann.send(Server.jobs.correct(job.id, Edit.of(job.work, work("2027-03-03")))) fails e
      and e.message == "That day hasn't come yet."
    _ = ann.send(Server.jobs.correct(job.id, Edit.of(job.work, job.work)))
    expect job_now(ann, job.id).logged_on == day("2027-03-01")
  })
}

test "a welder deletes a job that's waiting" with test_tabs {
  play(() => {
    ann = invited("ann")
    tab = ann.open_tab("/jobs/{logged(ann, work("2027-02-10")).id}")
    tab.click("Delete")
    tab.click("Delete the job")
    expect tab.is_visible("No jobs have been logged yet.")
  })
}

test "a confirmed job can't be corrected, deleted or rejected" with test_tabs {
  play(() => {
    (ann, ivy) = (invited("ann"), invited("ivy", :inspector))
    job = confirmed(ann, ivy, work("2027-02-10"))
    tab = ann.open_tab("/jobs/{job.id}")
    expect tab.is_visible("Confirmed by ivy on Mar 1, 2027. It can't be changed.")
    expect not tab.is_visible("Correct") and not tab.is_visible("Delete")

    refusal = "That job has been confirmed, so it can't be changed."
    change = Edit.of(job.work, work("2027-02-11"))
    expect ann.send(Server.jobs.correct(job.id, change)) fails e and e.message == refusal
    expect ann.send(Server.jobs.delete(Seen.of(job))) fails e and e.message == refusal
    expect ivy.send(Server.review.reject(Seen.of(job), "No")) fails e
      and e.message == "That job has already been confirmed."
    expect job_now(ann, job.id) == job
  })
}

test "nobody else can change a job, and another welder can't tell that it exists" {
  play(() => {
    job = logged(invited("ann"), work("2027-02-10"))
    (bo, ivy) = (invited("bo"), invited("ivy", :inspector))
    correct = Server.jobs.correct(job.id, Edit.of(job.work, work("2027-02-11")))
    delete = Server.jobs.delete(Seen.of(job))
    expect bo.send(Server.logbooks.with_job(job.id)) fails e and e.kind is :not_found
    expect bo.send(correct) fails e and e.kind is :not_found
    expect bo.send(delete) fails e and e.kind is :not_found
    expect ivy.send(correct) fails e and e.kind is :forbidden
    expect ivy.send(delete) fails e and e.kind is :forbidden
  })
}

test "a job that's corrected while its confirmation is on the way isn't confirmed" with test_tabs {
  play(() => {
    ann = invited("ann")
    job = logged(ann, work("2027-02-10"))
    desk = invited("ivy", :inspector).open_tab("/review")
    desk.click("Confirm Handrail")
    desk.set_network(:late_request(2s))
    desk.click("Confirm for good")
    _ = ann.send(Server.jobs.correct(job.id, Edit.of(job.work, work("2027-01-05"))))
    wait(10s)
    expect desk.has_text(css("body"), "changed since") and desk.is_visible("Jan 5, 2027")
    expect job_now(ann, job.id).status is :waiting
  })
}

test "a correction that arrives after the confirmation is refused" with test_tabs {
  play(() => {
    (ann, ivy) = (invited("ann"), invited("ivy", :inspector))
    job = logged(ann, work("2027-02-10"))
    tab = ann.open_tab("/jobs/{job.id}/edit")
    tab.type("Thickness (mm)", "20")
    tab.set_network(:late_request(2s))
    tab.click("Send for confirmation")
    ivy.send(Server.review.confirm(Seen.of(job)))
    wait(10s)
    expect tab.has_text(css("body"), "That job has been confirmed, so it can't be changed.")
    expect job_now(ann, job.id).work == job.work
  })
}

test "the form shows what a job would extend, as it's typed" with test_tabs {
  play(() => {
    tab = busy_shop().ann.open_tab("/log?process=tig&metal=stainless_steel")
    expect tab.count(css(".impacts")) == 0
    tab.type("Thickness (mm)", "4")
    expect tab.texts(css(".impacts small")) == [
      "Would move its last day from Mar 18, 2027 to Sep 1, 2027.",
      "Would move its last day from May 20, 2027 to Sep 1, 2027.",
    ]

    tab.type("Up to (mm), if it varied", "5")
    tab.type("Done on", "2027-02-20")
    expect tab.texts(css(".impacts small")) == [
      "Would move its last day from Mar 18, 2027 to Aug 20, 2027.",
      "Goes thicker than the range.",
    ]
  })
}

test "a job that's being moved past the lapse isn't saved by its own old date" with test_tabs {
  play(() => {
    ann = invited("ann")
    _ = qualified(ann, invited("ivy", :inspector), samples.scope(3, 12), "2026-08-10")
    tab = ann.open_tab("/jobs/{logged(ann, work("2027-02-05")).id}/edit")
    tab.type("Done on", "2027-02-11")
    expect tab.texts(css(".impacts small")) == ["Done after its last day, Feb 10, 2027."]
  })
}

test "a second correction keeps the rejection's reason, and an old screen can't delete it" {
  play(() => {
    ann = invited("ann")
    job = logged(ann, work("2027-02-10"))
    invited("ivy", :inspector).send(Server.review.reject(Seen.of(job), "The wrong day."))
    first = ann.send(Server.jobs.correct(job.id, Edit.of(job.work, work("2027-02-11"))))
    _ = ann.send(Server.jobs.correct(job.id, Edit.of(first, work("2027-02-12"))))
    expect ann.send(Server.jobs.delete(Seen.of(job))) fails e and e.code == "changed_elsewhere"
    expect job_now(ann, job.id).answers?.reason == "The wrong day."
  })
}

test "a waiting job's screen offers each person just what they may do" with test_tabs {
  play(() => {
    jon = invited("jon", :inspector)
    address = "/jobs/{logged(jon, work("2027-02-10")).id}"
    buttons = css("main header .button, main header button")
    expect jon.open_tab(address).texts(buttons) == ["Correct", "Delete"]
    expect invited("ivy", :inspector).open_tab(address).texts(buttons) == ["Confirm", "Reject"]
  })
}
