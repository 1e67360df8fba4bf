import test_tabs { open_tab }
import server/scenarios { anonymous, checkpoint, wait }
import ./account
import ./main { play }
import ./people
import ./scenes { invited, mailed_code, sign_in_by_form, signed_in }

test "a mailed link replaces a forgotten password, and works once" with scenarios, test_tabs {
  play(() => {
    (old_session, tab, since) = (invited("ann"), open_tab("/"), checkpoint())
    tab.click("Forgot your password?")
    tab.type("Email", "ann@example.com")
    tab.click("Send a link")
    code = mailed_code("ann", since)

    tab.visit("/reset#{code}")
    tab.type("Password", "another-password")
    tab.click("Set password")
    tab.click("Sign in with it")
    sign_in_by_form(tab, "ann", "another-password")
    expect tab.is_visible("Sign out")
    expect old_session.send(Server.account.me()) fails e and e.kind is :signed_out
    expect anonymous().send(Server.reset.set_password(code, "a-third-password")) fails _
  })
}

test "asking for a forgotten password doesn't resend an invitation, or give away that there is one"
    with scenarios {
  play(() => {
    invited_at = checkpoint()
    signed_in("admin").send(Server.people.invite("Ann", "ann@example.com", :welder))
    code = mailed_code("ann", invited_at)

    since = checkpoint()
    for typed in [
      "ann@example.com", "Ann@Example.com", " ann@example.com ", "ann@example.com\n",
      "nobody@example.com",
    ] {
      wait(1h)
      anonymous().send(Server.reset.send_link(typed))
    }

    wait(1m)
    expect since.outgoing_calls("MAIL").is_empty()
    anonymous().send(Server.reset.set_password(code, "a-password"))
  })
}
