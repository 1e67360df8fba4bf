import test_tabs { BrowserTab, css }
import server/scenarios
import ../share/samples { day, scope }
import ./main { play }
import ./people
import ./review
import ./scenes { busy_shop, confirmed, id_of, invited, listed_id, logged, qualified, signed_in }

with scenarios

fn fill_in_test(tab: BrowserTab) {
  tab.type("Test date", "2027-01-15")
  tab.type("Process", "tig")
  tab.type("Metal", "stainless_steel")
  tab.type("From (mm)", "1.5")
  tab.type("To (mm)", "12")
}

test "an inspector enters qualifications, with or without an upper limit" with test_tabs {
  play(() => {
    ann = invited("ann")
    desk = invited("ivy", :inspector).open_tab("/welders/{id_of(ann)}")
    for has_no_limit in [false, true] {
      desk.click("Enter a qualification")
      fill_in_test(desk)
      if has_no_limit { desk.click("It has no upper limit") }
      desk.click("Enter the qualification")
    }

    expect ann.open_tab("/").texts(css("h3"))
      == ["TIG on stainless steel, 1.5–12 mm", "TIG on stainless steel, 1.5 mm and up"]
  })
}

test "a mistake in a qualification is explained, and nothing is saved" with test_tabs {
  play(() => {
    ann = invited("ann")
    desk = invited("ivy", :inspector).open_tab("/welders/{id_of(ann)}/qualify")
    fill_in_test(desk)
    (field, typed, message) = each(
      ("Test date", "2027-03-02", "That day hasn't come yet."),
      ("To (mm)", "1", "The range has to go from the thinnest to the thickest."),
      ("To (mm)", "", "This is required."),
    )
    desk.type(field, typed)
    desk.click("Enter the qualification")
    expect desk.is_visible(message)
    expect ann.send(Server.logbooks.mine()).qualifications.is_empty()
  })
}

test "a space isn't taken for no upper limit, and what was typed stays" with test_tabs {
  play(() => {
    ann = invited("ann")
    desk = invited("ivy", :inspector).open_tab("/welders/{id_of(ann)}/qualify")
    fill_in_test(desk)
    typed = each(" ", "   ", "\u{a0}")
    desk.type("Test date", "2027-01-10")
    desk.type("From (mm)", "3")
    desk.type("To (mm)", typed)
    desk.click("Enter the qualification")
    expect ann.send(Server.logbooks.mine()).qualifications.is_empty()
    expect desk.texts(css(".field-error")) == ["This is required."]
    expect ["Test date", "Process", "Metal", "From (mm)", "To (mm)"].map(it => desk.value(it))
      == ["2027-01-10", "tig", "stainless_steel", "3", typed]

    desk.click("It has no upper limit")
    desk.click("Enter the qualification")
    expect desk.texts(css("h3")) == ["TIG on stainless steel, 3 mm and up"]
    expect desk.texts(css(".lapse b")) == ["Lapses after Jul 10, 2027"]
  })
}

table Keys         | text: Str {
  space            | " "
  tab              | "\t"
  no_break_space   | "\u{a0}"
  wide_space       | "\u{3000}"
  zero_width_space | "\u{200b}"
  byte_order_mark  | "\u{feff}"
  dash             | "-"
  point            | "."
  zero             | "0"
  twelve           | "12"
}

type Typing = List<Keys> where it.size <= 3

test "whatever is typed, a qualification has no upper limit just if that's ticked" (
  typing: Typing,
  is_ticked: Bool,
  is_retest: Bool,
) with test_tabs {
  set_time_limit(3m)
  play(() => {
    (ann, ivy) = (invited("ann"), invited("ivy", :inspector))

    // The form for its retest starts with the box ticked.
    earlier = qualified(ann, ivy, scope(3, none), "2026-01-15")
    desk = ivy.open_tab("/welders/{id_of(ann)}/qualify?like={if is_retest { earlier } else { "" }}")
    if is_retest { desk.click("It has no upper limit") }
    fill_in_test(desk)
    desk.type("To (mm)", typing.map(keys => Text(keys.text)).join(""))
    if is_ticked { desk.click("It has no upper limit") }
    desk.click("Enter the qualification")

    book = ann.send(Server.logbooks.mine())
    if book.qualifications.first_where(it => it.id != earlier) is some(saved) {
      expect (saved.scope.thickest is none) == is_ticked
    } else {
      expect not is_ticked and typing != [:twelve] and desk.count(css(".field-error")) == 1
    }
  })
}

test "nobody enters their own qualification, and a welder enters none" with test_tabs {
  play(() => {
    (ann, bo, ivy) = (invited("ann"), invited("bo"), invited("ivy", :inspector))
    for (caller, welder) in [(copy ann, copy ann), (bo, ann), (copy ivy, copy ivy)] {
      entering = Server.qualifications.enter(id_of(welder), scope(3, 12), day("2027-01-15"), "")
      expect caller.send(entering) fails e and e.kind is :forbidden
    }

    expect not ivy.open_tab("/logbook").is_visible("Enter a qualification")
    expect ivy.send(
      Server.qualifications.enter("nobody", scope(3, 12), day("2027-01-15"), "")
    ) fails e and e.kind is :not_found
  })
}

test "the same qualification isn't entered twice" {
  play(() => {
    ann = invited("ann")
    _ = qualified(ann, invited("ivy", :inspector), scope(3, 12), "2027-01-15")
    expect qualified(ann, invited("jon", :inspector), scope(3, 12), "2027-01-15") fails e
      and e.message == "That qualification has already been entered."
  })
}

test "a certificate's number is the same in any case, or with spaces round it" {
  play(() => {
    (ann_id, ivy, tested_on) =
      (id_of(invited("ann")), invited("ivy", :inspector), day("2027-01-15"))
    _ = ivy.send(Server.qualifications.enter(ann_id, scope(3, 12), tested_on, "WQ-1"))
    for typed in ["WQ-1 ", "\u{a0}WQ-1", "wq-1"] {
      expect ivy.send(Server.qualifications.enter(ann_id, scope(3, 12), tested_on, typed)) fails e
        and e.message == "That qualification has already been entered."
    }

    expect ivy.send(Server.qualifications.enter(ann_id, scope(3, 12), tested_on, "WQ-2")) succeeds
  })
}

test "a welder can't open another's logbook" {
  play(() => {
    ann_id = id_of(invited("ann"))
    expect invited("bo").send(Server.logbooks.of_welder(ann_id)) fails e and e.kind is :not_found
  })
}

test "an invitation can't be deleted once that person has a qualification" {
  play(() => {
    admin = signed_in("admin")
    admin.send(Server.people.invite("Ann", "ann@example.com", :welder))
    id = listed_id(admin, "ann")
    _ = admin.send(Server.qualifications.enter(id, scope(3, 12), day("2027-01-15"), ""))
    expect admin.send(Server.people.withdraw(id)) fails e
      and e.message == "They have a qualification on record, so disable them instead."
  })
}

test "a qualification's record lists each link, and why similar jobs aren't there" with test_tabs {
  play(() => {
    shop = busy_shop()
    tab = shop.ann.open_tab("/qualifications/{shop.tig_id}")
    expect tab.is_visible("Lapses after Mar 18, 2027")
    expect tab.texts(css(".links tbody td")).filter(text => not text.is_empty()) == [
      "Mixing tank nozzle", "Sep 18, 2026", "8 mm", "88 days", "Mar 18, 2027", "ivy on Mar 1, 2027",
      "Brewery manifold", "Jun 22, 2026", "3 mm", "126 days", "Dec 22, 2026", "ivy on Mar 1, 2027",
      "Dairy pipe spool", "Feb 16, 2026", "6 mm", "98 days", "Aug 16, 2026", "ivy on Mar 1, 2027",
    ]
    expect tab.texts(css(".misses tbody td")) == [
      "Flange to shell", "Jan 11, 2027", "6–16 mm", "Goes thicker than the range.",
      "Kitchen worktop", "Nov 20, 2026", "1.5 mm", "Goes thinner than the range.",
    ]
    expect not tab.is_visible("Withdraw") and not tab.is_visible("Enter a retest")
  })
}

test "a retest starts a new chain, and the lapsed qualification stays lapsed" with test_tabs {
  play(() => {
    shop = busy_shop()
    desk = shop.ivy.open_tab("/qualifications/{shop.stick_id}")
    desk.click("Enter a retest")
    desk.type("Test date", "2027-02-26")
    desk.click("Enter the qualification")
    expect desk.texts(css(".qualification h3")).last() == "Stick on carbon steel, 3–20 mm"
    expect desk.texts(css(".lapse b")).last() == "Lapses after Aug 26, 2027"
    expect desk.texts(css(".past-list small"))
      == ["Tested on Dec 1, 2025 · Lapsed after Nov 4, 2026"]
    expect desk.texts(css(".past-list .badge")) == ["Replaced"]
  })
}

test "a withdrawn qualification stays on record, and can be entered afresh" with test_tabs {
  play(() => {
    (ann, ivy) = (invited("ann"), invited("ivy", :inspector))
    id = qualified(ann, ivy, scope(3, 12), "2027-01-15")
    _ = confirmed(ann, ivy, samples.work("2027-02-10"))
    desk = ivy.open_tab("/qualifications/{id}")
    desk.click("Withdraw")
    desk.type("Reason", "The wrong welder.")
    desk.click("Withdraw for good")
    expect desk.is_visible("Withdrawn by ivy on Mar 1, 2027: The wrong welder.")
    expect desk.texts(css(".drawing .final")) == ["Mar 1"] and not desk.is_visible("Aug 10, 2027")
    tab = ann.open_tab("/")
    expect tab.is_visible("Withdrawn") and not tab.is_visible("To prevent the next lapse")
    expect ivy.send(Server.qualifications.withdraw(id, "Again")) fails e
      and e.message == "That qualification has already been withdrawn."
    _ = qualified(ann, ivy, scope(3, 12), "2027-01-15")
  })
}

test "nobody withdraws their own qualification, and a welder can't see or withdraw another's" {
  play(() => {
    (jon, bo) = (invited("jon", :inspector), invited("bo"))
    id = qualified(jon, invited("ivy", :inspector), scope(3, 12), "2027-01-15")
    expect bo.send(Server.logbooks.with_qualification(id)) fails e and e.kind is :not_found
    for caller in [jon, bo] {
      expect caller.send(Server.qualifications.withdraw(id, "No")) fails e and e.kind is :forbidden
    }
  })
}

test "a record explains the jobs that are waiting or were rejected" with test_tabs {
  play(() => {
    (ann, ivy) = (invited("ann"), invited("ivy", :inspector))
    id = qualified(ann, ivy, scope(3, 12), "2027-01-15")
    _ = logged(ann, samples.work("2027-02-20"))
    rejected = logged(ann, samples.work("2027-02-10"))
    ivy.send(Server.review.reject(calls.Seen.of(rejected), "No"))
    cells = ann.open_tab("/qualifications/{id}").texts(css(".misses tbody td"))
    expect cells.size == 8 and cells[3] == "Waiting for an inspector." and cells[7] == "Rejected."
  })
}

test "a retest starts from the earlier range, even one with no upper limit" with test_tabs {
  play(() => {
    (ann, ivy) = (invited("ann"), invited("ivy", :inspector))
    id = qualified(ann, ivy, scope(2.5, none), "2026-01-15")
    desk = ivy.open_tab("/welders/{id_of(ann)}/qualify?like={id}")
    expect desk.value("From (mm)") == "2.5" and desk.is_checked("It has no upper limit")
  })
}

test "inviting an address again doesn't put its qualification in another person's name" {
  play(() => {
    admin = signed_in("admin")
    admin.send(Server.people.invite("Ann Smith", "ann@example.com", :welder))
    id = listed_id(admin, "ann")
    _ = admin.send(Server.qualifications.enter(id, scope(3, 12), day("2027-01-15"), "WQ-1"))
    reply = admin.post_call(Server.people.invite("Bob Jones", "Ann@example.com", :welder))
    expect admin.send(Server.logbooks.of_welder(id)).welder == "Ann Smith"
    expect reply.status() == 400 and reply.contains("That address is Ann Smith's")
  })
}

test "an invitation can be sent again, and its name corrected until there's a qualification" {
  play(() => {
    admin = signed_in("admin")
    admin.send(Server.people.invite("Ann Smiht", "ann@example.com", :welder))
    admin.send(Server.people.invite("Ann Smith", "ann@example.com", :welder))
    id = listed_id(admin, "ann")
    _ = admin.send(Server.qualifications.enter(id, scope(3, 12), day("2027-01-15"), "WQ-1"))
    admin.send(Server.people.invite("Ann Smith", "ann@example.com", :welder))
    expect admin.send(Server.logbooks.of_welder(id)).welder == "Ann Smith"
  })
}

test "withdrawing a qualification that has lapsed doesn't hide when it lapsed" with test_tabs {
  play(() => {
    shop = busy_shop()
    shop.ivy.send(Server.qualifications.withdraw(shop.stick_id, "No longer needed."))
    ending = "Lapsed after Nov 4, 2026, and withdrawn on Mar 1, 2027"
    expect shop.ann.open_tab("/").texts(css(".past-list small"))
      == ["Tested on Dec 1, 2025 · {ending}"]
    expect shop.ann.open_tab("/qualifications/{shop.stick_id}").texts(css(".card h2")) == [ending]
  })
}
