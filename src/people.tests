import test_tabs { css, open_tab }
import server/scenarios { anonymous, checkpoint, wait }
import ./account
import ./main { play }
import ./people
import ./reset
import ./scenes { id_of, invited, listed_id, mailed_code, signed_in }

test "an admin invites someone as an inspector, demotes them, and disables them"
    with scenarios, test_tabs {
  play(() => {
    (office, since) = (signed_in("admin").open_tab("/account"), checkpoint())
    office.click("People")
    office.type("Their name", "ann")
    office.type("Their email", "ann@example.com")
    office.type("Their role", "inspector")
    office.click("Invite")
    anonymous().send(Server.reset.set_password(mailed_code("ann", since), "a-password"))

    ann = signed_in("ann")
    expect ann.send(Server.people.list()).size == 2
    office.click("Change ann@example.com")
    office.click("Make welder")
    expect ann.send(Server.people.list()) fails e and e.kind is :forbidden
    office.click("Change ann@example.com")
    office.click("Disable")
    expect ann.send(Server.people.list()) fails e and e.kind is :signed_out
  })
}

test "an inspector can't give a role, or change their equals or an admin" with scenarios {
  play(() => {
    (ann, _) = (invited("ann", :inspector), invited("bo", :inspector))
    inviting = Server.people.invite("cy", "cy@example.com", :inspector)
    expect ann.send(inviting) fails e and e.kind is :forbidden
    for person in ann.send(Server.people.list()) {
      expect ann.send(Server.people.set_disabled(person.id, true)) fails e and e.kind is :forbidden
    }
  })
}

test "an admin can disable another, even the first, but not themselves" with scenarios {
  play(() => {
    (ann, first) = (invited("ann", :admin), signed_in("admin"))
    ann.send(Server.people.set_disabled(listed_id(ann, "admin"), true))
    expect first.send(Server.people.list()) fails e and e.kind is :signed_out
    expect ann.send(Server.people.set_disabled(id_of(ann), true)) fails e and e.kind is :forbidden
  })
}

test "only an admin lets people in, and an inspector keeps their other powers"
    with scenarios, test_tabs {
  play(() => {
    (admin, ivy, bo) = (signed_in("admin"), invited("ivy", :inspector), invited("bo"))
    before = checkpoint()
    admin.send(Server.people.invite("Cy", "cy@example.com", :welder))
    code = mailed_code("cy", before)
    admin.send(Server.people.invite("Typo", "typo@example.com", :welder))
    wait(1h)

    (everyone, since) = (admin.send(Server.people.list()), checkpoint())
    for (name, email) in [("Di", "di@example.com"), ("Cy", "cy@example.com")] {
      expect ivy.send(Server.people.invite(name, email, :welder)) fails e
        and e.kind is :forbidden
        and e.message == "Only an admin can do that."
      expect bo.send(Server.people.invite(name, email, :welder)) fails e and e.kind is :forbidden
    }

    joining = Server.account.join("Di", "di@example.com", "a-password", none)
    expect anonymous().send(joining) fails e and e.message == "You need an invitation to join."
    wait(1m)
    expect admin.send(Server.people.list()) == everyone and since.outgoing_calls("MAIL").is_empty()

    ivy.send(Server.people.withdraw(listed_id(ivy, "typo")))
    ivy.send(Server.people.set_disabled(id_of(bo), true))
    expect bo.send(Server.account.me()) fails e and e.kind is :signed_out
    anonymous().send(Server.reset.set_password(code, "a-password"))
    expect signed_in("cy").send(Server.account.me()).name == "Cy"
  })
}

test "the screens offer no way to join, and only offer an admin a way to invite"
    with scenarios, test_tabs {
  play(() => {
    door = open_tab("/", browser: "visitor")
    expect door.texts(css("button")) == ["Sign in"]
    desk = invited("ivy", :inspector).open_tab("/people")
    expect desk.is_visible("ivy@example.com") and not desk.is_visible("Invite someone")
    expect signed_in("admin").open_tab("/people").is_visible("Invite someone")
  })
}
