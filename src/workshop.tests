import test_tabs { css }
import server/scenarios
import ../share/samples { scope }
import ./main { play }
import ./people
import ./qualifications
import ./scenes { busy_shop, id_of, invited, qualified, signed_in }

with scenarios

test "an inspector sees everyone's qualifications, with the most urgent first" with test_tabs {
  play(() => {
    shop = busy_shop()
    _ = qualified(invited("bo"), shop.ivy, scope(2, 5), "2026-09-04")
    desk = shop.ivy.open_tab("/")
    expect desk.texts(css(".stats dd")) == ["2", "1", "2"] and desk.is_visible("Review 1 job")
    expect desk.texts(css("tbody td")) == [
      "TIG on stainless steel, 2–5 mm",
      "bo",
      "Mar 4, 2027",
      "3 days left",
      "Due soon",
      "TIG on stainless steel, 3–12 mm",
      "ann",
      "Mar 18, 2027",
      "17 days left",
      "Due soon",
      "Stick on carbon steel, 3–20 mm",
      "ann",
      "Nov 4, 2026",
      "117 days ago",
      "Lapsed",
      "TIG on stainless steel, 1–4 mm",
      "ann",
      "May 20, 2027",
      "80 days left",
      "Current",
      "MIG/MAG on carbon steel, 5 mm and up",
      "ann",
      "Jul 28, 2027",
      "149 days left",
      "Current Job waiting",
    ]

    desk.click("Welders")
    expect desk.texts(css("tbody td"))[5..15] == [
      "ann", "ann@example.com", "3", "Mar 18, 2027", "Jan 28, 2027",
      "bo", "bo@example.com", "1", "Mar 4, 2027", "–",
    ]
  })
}

test "someone who is disabled leaves the workshop's list, and keeps their logbook" with test_tabs {
  play(() => {
    shop = busy_shop()
    ann_id = id_of(shop.ann)
    shop.ivy.send(Server.people.set_disabled(ann_id, true))
    desk = shop.ivy.open_tab("/")
    expect desk.texts(css(".stats dd")) == ["0", "0", "0"]
    desk.click("People")
    desk.click("ann")
    expect desk.count(css(".qualification")) == 4
  })
}

test "a new workshop leads its admin to entering a qualification" with test_tabs {
  play(() => {
    _ = invited("ann")
    desk = signed_in("admin").open_tab("/")
    desk.click("Choose a welder")
    desk.click("ann")
    expect desk.is_visible("Enter a qualification")
  })
}

test "the workshop leaves out what's withdrawn or replaced, and gauges the time left"
    with test_tabs {
  play(() => {
    (ann, ivy) = (invited("ann"), invited("ivy", :inspector))
    _ = qualified(ann, ivy, scope(3, 12), "2026-01-10")
    _ = qualified(ann, ivy, scope(3, 12), "2026-12-01")
    ivy.send(
      Server.qualifications.withdraw(qualified(ann, ivy, scope(1, 2), "2027-01-10"), "A slip")
    )
    desk = ivy.open_tab("/")
    expect desk.texts(css("td .badge")) == ["Current"] and desk.is_visible("92 days left")
    expect (desk.attribute(css(".gauge span"), "style") else "").contains("width: 50%")
  })
}

test "the workshop says how long ago a lapsed qualification's last day was" with test_tabs {
  play(() => {
    (ann, ivy) = (invited("ann"), invited("ivy", :inspector))
    _ = qualified(ann, ivy, scope(3, 12), "2025-03-10")
    _ = qualified(ann, ivy, scope(1, 2), "2026-08-28")
    _ = qualified(ann, ivy, scope(2, 3), "2026-09-01")
    expect ivy.open_tab("/").texts(css("tbody td")).chunks(5).map(cells => copy cells[3])
      == ["Today is the last day", "537 days ago", "1 day ago"]
  })
}

test "a welder can't see the workshop" {
  play(() => {
    expect invited("ann").send(Server.workshop.overview()) fails e and e.kind is :forbidden
  })
}
