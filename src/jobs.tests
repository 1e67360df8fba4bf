// A scene starts on 2027-03-01.
import test_tabs { BrowserTab, css }
import server/scenarios { kill, start }
import ../share/samples { work }
import ./account { joined }
import ./logbooks
import ./main { play }

with scenarios

fn fill_in_job(tab: BrowserTab, description: Str) {
  tab.type("What you welded", description)
  tab.type("Process", "tig")
  tab.type("Metal", "stainless_steel")
  tab.type("Thickness (mm)", "6")
}

test "a welder's jobs are listed by the day they were done, newest first" with test_tabs {
  play(() => {
    tab = joined("ann").open_tab("/")
    expect tab.is_visible("No jobs have been logged yet.")
    tab.click("Log a job")
    fill_in_job(tab, "Handrail")
    tab.click("Send for confirmation")

    tab.click("Log a job")
    fill_in_job(tab, "Tank nozzle")
    tab.type("Done on", "2027-02-10")
    tab.type("Up to (mm), if it varied", "2.5")
    tab.click("Send for confirmation")
    expect tab.texts(css("tbody td")) == [
      "Handrail", "Mar 1, 2027", "TIG on stainless steel", "6 mm", "Waiting",
      "Tank nozzle", "Feb 10, 2027", "TIG on stainless steel", "2.5–6 mm", "Waiting",
    ]
  })
}

test "a mistake in a job is explained, and what was typed stays" with test_tabs {
  play(() => {
    ann = joined("ann")
    tab = ann.open_tab("/log")
    fill_in_job(tab, "Handrail")
    (field, typed, message) = each(
      ("Done on", "2027-03-02", "That day hasn't come yet."),
      ("Done on", "1927-03-01", "Check the year."),
      ("Thickness (mm)", "0", "Enter a thickness over 0 and up to 1,000 mm."),
    )
    tab.type(field, typed)
    tab.click("Send for confirmation")
    expect tab.is_visible(message) and tab.value("What you welded") == "Handrail"
    expect ann.send(Server.logbooks.mine()).jobs.is_empty()
  })
}

test "a job is logged once, even if it's sent again after the server is killed" {
  play(() => {
    ann = joined("ann")
    same_call = ann.with_header("idempotency-key", "k1")
    _ = same_call.send(Server.jobs.log(work("2027-02-10")))
    kill()
    start([])
    _ = same_call.send(Server.jobs.log(work("2027-02-10")))
    expect ann.send(Server.logbooks.mine()).jobs.size == 1
  })
}
