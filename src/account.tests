import test_tabs { open_tab }
import server/scenarios { anonymous, checkpoint, wait }
import ./main { play }
import ./people
import ./scenes { invited, mailed_code, sign_in_by_form, signed_in }

test "signing in takes the right password, which its owner can change" with scenarios, test_tabs {
  play(() => {
    (_, tab) = (invited("ann"), open_tab("/"))
    sign_in_by_form(tab, "ann", "a-wrong-one")
    expect tab.is_visible("Those details don't match an account.")
    sign_in_by_form(tab, "ann", "a-password")
    tab.visit("/account")
    tab.type("Current password", "a-password")
    tab.type("New password", "another-password")
    tab.click("Change password")
    expect tab.is_visible("Your password has been changed.")
  })
}

test "a request to join is refused, whether or not the address has been invited" with scenarios {
  play(() => {
    (admin, before) = (signed_in("admin"), checkpoint())
    admin.send(Server.people.invite("Cy", "cy@example.com", :welder))
    _ = mailed_code("cy", before)

    (everyone, since) = (admin.send(Server.people.list()), checkpoint())
    for email in ["cy@example.com", "nobody@example.com"] {
      for code in [none, some(Text("")), some(Text("k7qm-2x9d-ht4b"))] {
        expect anonymous().send(Server.account.join("Cy", email, "a-password", code)) fails e
          and e.kind is :forbidden
          and e.message == "You need an invitation to join."
      }

      expect anonymous().send(Server.account.sign_in(email, "a-password")) fails _
    }

    wait(1m)
    expect admin.send(Server.people.list()) == everyone and since.outgoing_calls("MAIL").is_empty()
  })
}
