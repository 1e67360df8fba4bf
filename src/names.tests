import tasks
import test_tabs
import server/scenarios { TestClient, anonymous, checkpoint, wait }
import ./account { mailed_code, signed_in }
import ./main { play }
import ./people { id_of, invited }
import ./reset

with scenarios

fn names_on_list(admin: TestClient) -> List<Text> {
  admin.send(Server.people.list()).map(person => copy person.name).sorted()
}

test "a name is refused if anyone has it, even someone who's disabled or only invited" {
  play(() => {
    (admin, before) = (signed_in("admin"), checkpoint())
    admin.send(Server.people.invite("Ann Smith", "ann@example.com", :welder))
    code = mailed_code("ann", before)
    (has_accepted, is_disabled) = (each(false, true), each(false, true))
    if has_accepted {
      anonymous().send(Server.reset.set_password(code, "a-password"))
    }

    admin.send(Server.people.set_disabled(id_of(admin, "ann"), is_disabled))

    since = checkpoint()
    for typed in ["Ann Smith", " ann smith ", "\u{a0}ANN SMITH\t", "admin"] {
      expect admin.send(Server.people.invite(typed, "other@example.com", :welder)) fails e
        and e.message.starts_with("Someone else has that name. Add a stamp number")
    }

    wait(1m)
    expect names_on_list(admin) == ["Admin", "Ann Smith"]
      and since.outgoing_calls("MAIL").is_empty()
  })
}

test "a stamp number tells two people apart, and that invitation can be sent again" with test_tabs {
  play(() => {
    admin = signed_in("admin")
    admin.send(Server.people.invite("Ann Smith", "ann@example.com", :welder))
    office = admin.open_tab("/people")
    office.type("Their name", " ann smith ")
    office.type("Their email", "other@example.com")
    office.click("Invite")
    expect office.is_visible(
      "Someone else has that name. Add a stamp number, as in “ann smith (W-12)”."
    )

    for _ in 0..2 {
      since = checkpoint()
      office.type("Their name", "Ann Smith (W-12)")
      office.type("Their email", "other@example.com")
      office.click("Invite")
      _ = mailed_code("other", since)
      expect names_on_list(admin) == ["Admin", "Ann Smith", "Ann Smith (W-12)"]
    }
  })
}

test "a second invitation can't take someone's name, and a deleted one frees its own" {
  play(() => {
    admin = signed_in("admin")
    admin.send(Server.people.invite("Ann", "ann@example.com", :welder))
    admin.send(Server.people.invite("Bo", "bo@example.com", :welder))
    renaming = Server.people.invite("Ann", "bo@example.com", :welder)
    expect admin.send(renaming) fails e and e.message.starts_with("Someone else has that name.")
    admin.send(Server.people.withdraw(id_of(admin, "ann")))
    admin.send(renaming)
    expect names_on_list(admin) == ["Admin", "Ann"]
  })
}

test "when two admins give out the same name at once, one person gets it" {
  play(() => {
    admins = [signed_in("admin"), invited("eve", :admin).0]
    simulate(only: [], () => {
      replies = tasks.map_index(
        2,
        i => admins[i].post_call(Server.people.invite("Ann", "ann{i}@example.com", :welder)),
      )
      expect replies.map(reply => reply.status()).sorted() == [200, 400]
      expect names_on_list(admins[0]) == ["Admin", "Ann", "eve"]
    })
  })
}
