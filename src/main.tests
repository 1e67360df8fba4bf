// Scenes run the real main on a simulated network, disk and clock.
import test_tabs { open_tab }
import server/scenarios { becomes_true, checkpoint }
import ./scenes { invited, mailed_code, sign_in_by_form }  // `invited` is for stet eval.

// Starts the server and runs a scene. Put any settings that the server needs here, as in "LIMIT=5".
pub fn play(scene: fn()) {
  settings: [Str] = [
    "ADMIN_EMAIL=admin@example.com",
    "ADMIN_PASSWORD=a-password",
    "SMTP={scenarios.mail_relay_address("smtp")}",
    "MAIL_FROM=app@example.com",
    "SITE_URL=https://app.example",
  ]

  scenarios.run(main, settings: settings, scene)
}

test "the example in README.md goes from an empty start to the lapse date"
    with scenarios, test_tabs {
  play(() => {
    (desk, since) = (open_tab("/"), checkpoint())
    sign_in_by_form(desk, "admin", "a-password")
    desk.click("People")
    desk.type("Their name", "Ann")
    desk.type("Their email", "ann@example.com")
    desk.click("Invite")

    desk.click("Ann")
    desk.click("Enter a qualification")
    desk.type("Test date", "2026-10-01")
    desk.type("Process", "tig")
    desk.type("Metal", "stainless_steel")
    desk.type("From (mm)", "3")
    desk.type("To (mm)", "12")
    desk.click("Enter the qualification")
    expect desk.is_visible("Lapses after Apr 1, 2027")

    tab = open_tab("/reset#{mailed_code("ann", since)}", browser: "private")
    tab.type("Password", "another-one-to-try")
    tab.click("Set password")
    tab.click("Sign in with it")
    sign_in_by_form(tab, "ann", "another-one-to-try")

    tab.click("Log a job")
    tab.type("What you welded", "Handrail")
    tab.type("Done on", "2027-01-05")
    tab.type("Process", "tig")
    tab.type("Metal", "stainless_steel")
    tab.type("Thickness (mm)", "6")
    tab.click("Send for confirmation")
    expect tab.is_visible("Lapses after Apr 1, 2027")

    desk.visit("/review")
    expect desk.is_visible("Would move its last day from Apr 1, 2027 to Jul 5, 2027.")
    desk.click("Confirm Handrail")
    desk.click("Confirm for good")
    expect becomes_true(15s, () => tab.is_visible("Lapses after Jul 5, 2027"))
  })
}
