import test_tabs { BrowserTab, css }
import server/scenarios
import ../share/samples { day, scope }
import ./account { joined, signed_in }
import ./main { play }
import ./people
import ./scenes { id_of, inspector, qualified }

with scenarios

fn fill_in_test(tab: BrowserTab) {
  tab.type("Test date", "2027-01-15")
  tab.type("Process", "tig")
  tab.type("Metal", "stainless_steel")
  tab.type("From (mm)", "1.5")
  tab.type("To (mm)", "12")
}

test "an inspector enters qualifications, with or without an upper limit" with test_tabs {
  play(() => {
    ann = joined("ann")
    desk = inspector("ivy").open_tab("/welders/{id_of(ann)}")
    for has_no_limit in [false, true] {
      desk.click("Enter a qualification")
      fill_in_test(desk)
      if has_no_limit { desk.click("It has no upper limit") }
      desk.click("Enter the qualification")
    }

    expect ann.open_tab("/").texts(css("h3"))
      == ["TIG on stainless steel, 1.5–12 mm", "TIG on stainless steel, 1.5 mm and up"]
  })
}

test "a mistake in a qualification is explained, and nothing is saved" with test_tabs {
  play(() => {
    ann = joined("ann")
    desk = inspector("ivy").open_tab("/welders/{id_of(ann)}/qualify")
    fill_in_test(desk)
    (field, typed, message) = each(
      ("Test date", "2027-03-02", "That day hasn't come yet."),
      ("To (mm)", "1", "The range has to go from the thinnest to the thickest."),
      ("To (mm)", "", "This is required."),
    )
    desk.type(field, typed)
    desk.click("Enter the qualification")
    expect desk.is_visible(message)
    expect ann.send(Server.logbooks.mine()).qualifications.is_empty()
  })
}

test "nobody enters their own qualification, and a welder enters none" with test_tabs {
  play(() => {
    (ann, bo, ivy) = (joined("ann"), joined("bo"), inspector("ivy"))
    for (caller, welder) in [(copy ann, copy ann), (bo, ann), (copy ivy, copy ivy)] {
      entering = Server.qualifications.enter(id_of(welder), scope(3, 12), day("2027-01-15"), "")
      expect caller.send(entering) fails e and e.kind is :forbidden
    }

    expect not ivy.open_tab("/").is_visible("Enter a qualification")
    expect ivy.send(
      Server.qualifications.enter("nobody", scope(3, 12), day("2027-01-15"), "")
    ) fails e and e.kind is :not_found
  })
}

test "the same qualification isn't entered twice" {
  play(() => {
    ann = joined("ann")
    _ = qualified(ann, inspector("ivy"), scope(3, 12), "2027-01-15")
    expect qualified(ann, inspector("jon"), scope(3, 12), "2027-01-15") fails e
      and e.message == "That qualification has already been entered."
  })
}

test "a welder can't open another's logbook" {
  play(() => {
    ann_id = id_of(joined("ann"))
    expect joined("bo").send(Server.logbooks.of_welder(ann_id)) fails e and e.kind is :not_found
  })
}

test "an invitation can't be deleted once that person has a qualification" {
  play(() => {
    admin = signed_in("admin")
    admin.send(Server.people.invite("Ann", "ann@example.com", :welder))
    id = people.id_of(admin, "ann")
    _ = admin.send(Server.qualifications.enter(id, scope(3, 12), day("2027-01-15"), ""))
    expect admin.send(Server.people.withdraw(id)) fails e
      and e.message == "They have a qualification on record, so disable them instead."
  })
}
