// What a logbook shows. The dates that these expect were worked out by hand.
import calls { Seen }
import test_tabs { css }
import server/scenarios { becomes_true, kill, start, wait }
import ../share/samples { scope, work }
import ./main { play }
import ./review
import ./scenes { busy_shop, confirmed, id_of, invited, logged, qualified }

with scenarios

test "each qualification shows its lapse date, and the weld that would extend it" with test_tabs {
  play(() => {
    tab = busy_shop().ann.open_tab("/")
    expect tab.texts(css(".qualification h3")) == [
      "TIG on stainless steel, 3–12 mm",
      "TIG on stainless steel, 1–4 mm",
      "MIG/MAG on carbon steel, 5 mm and up",
      "Stick on carbon steel, 3–20 mm",
    ]
    expect tab.texts(css(".lapse b")) == [
      "Lapses after Mar 18, 2027",
      "Lapses after May 20, 2027",
      "Lapses after Jul 28, 2027",
      "Lapsed after Nov 4, 2026",
    ]
    expect tab.texts(css(".lapse small")) == ["17 days left", "80 days left", "149 days left"]
    expect tab.texts(css(".lapse .badge")) == ["Due soon", "Current", "Current", "Lapsed"]
    expect tab.texts(css(".advice li")) == [
      "To extend it, weld TIG on stainless steel, 3–12 mm, by Mar 18, 2027.",
      "To extend it, weld TIG on stainless steel, 1–4 mm, by May 20, 2027.",
      "To extend it, weld MIG/MAG on carbon steel, 5 mm and up, by Jul 28, 2027.",
      "Work that was done in time is waiting for an inspector. Once confirmed, it runs to Aug 24, 2027.",
      "Work done after Nov 4, 2026 can't revive it. It needs a new test.",
    ]
  })
}

test "a qualification lapses overnight, and later work doesn't revive it" with test_tabs {
  play(() => {
    (ann, ivy) = (invited("ann"), invited("ivy", :inspector))
    _ = qualified(ann, ivy, scope(3, 12), "2026-09-01")
    tab = ann.open_tab("/")
    expect tab.is_visible("Today is the last day")
    tab.close()

    wait(24h)
    _ = confirmed(ann, ivy, work("2027-03-02"))
    kill()
    start([])
    expect ann.open_tab("/").texts(css(".lapse b")) == ["Lapsed after Mar 1, 2027"]
  })
}

test "a job that was done in time counts from that day, though it's confirmed late" with test_tabs {
  play(() => {
    (ann, ivy) = (invited("ann"), invited("ivy", :inspector))
    _ = qualified(ann, ivy, scope(3, 12), "2026-08-10")
    job = logged(ann, work("2027-02-05"))
    tab = ann.open_tab("/")
    expect tab.is_visible("Lapsed after Feb 10, 2027")
    expect not tab.has_text(css("body"), "It needs a new test.")
    ivy.send(Server.review.confirm(Seen.of(job)))
    expect becomes_true(15s, () => tab.is_visible("Lapses after Aug 5, 2027"))
  })
}

test "one welder's job does nothing for another's qualification" with test_tabs {
  play(() => {
    (ann, ivy) = (invited("ann"), invited("ivy", :inspector))
    _ = qualified(ann, ivy, scope(3, 12), "2026-10-10")
    _ = confirmed(invited("bo"), ivy, work("2027-02-05"))
    expect ivy.open_tab("/welders/{id_of(ann)}").is_visible("Lapses after Apr 10, 2027")
  })
}

test "each chain is drawn with just the jobs that belong on it" with test_tabs {
  play(() => {
    tab = busy_shop().ann.open_tab("/")
    expect tab.texts(css(".drawing .date")) == [
      "Nov 10", "Feb 16", "Jun 22", "Sep 18", "Mar 18",
      "Apr 14", "Jun 22", "Nov 20", "May 20",
      "Jun 8", "Oct 12", "Jan 28", "Jul 28",
      "Dec 1", "May 4", "Nov 4",
    ]
    expect tab.count(css(".drawing .counted")) == 8 and tab.count(css(".arc")) == 12
    expect tab.attribute(css(".drawing .hoped"), "data-tip")
      == "Conveyor frame, Feb 24, 2027. Waiting for an inspector."
    expect tab.attribute(css(".drawing .late"), "data-tip")
      == "Gate hinges, Dec 9, 2026. Done after the lapse."
  })
}

// The axis has the 335 days from the test to 184 days from today, and a margin of 21 at each end.
// The job is 60 days after the test, today is 151 and the last day is 241.
test "a chain's parts are drawn at their dates" with test_tabs {
  play(() => {
    (ann, ivy) = (invited("ann"), invited("ivy", :inspector))
    _ = qualified(ann, ivy, scope(3, 12), "2026-10-01")
    _ = confirmed(ann, ivy, work("2026-11-30"))
    tab = ann.open_tab("/")
    for (part, place) in [
      (".test", "left: 5.57%"),
      (".counted", "left: 21.48%"),
      (".today", "left: 45.62%"),
      (".end", "left: 69.49%"),
      (".bead:not(.ahead)", "left: 5.57%; right: 54.38%"),
      (".ahead", "left: 45.62%; right: 30.51%"),
      (".arc.last", "left: 21.48%; right: 30.51%"),
    ] {
      style = tab.attribute(css(".drawing {part}"), "style") else ""
      expect style.contains(place)
    }
  })
}

test "following the suggested weld extends both qualifications that it names" with test_tabs {
  play(() => {
    shop = busy_shop()
    tab = shop.ann.open_tab("/")
    expect tab.texts(css(".first h2, .first .deadline, .first .tip")) == [
      "Weld TIG on stainless steel, 3–12 mm",
      "By March 18, 2027 · 17 days left",
      "Keep it to 3–4 mm, and the same job also extends the 1–4 mm qualification.",
    ]
    expect tab.texts(css(".later b, .later small"))
      == ["MIG/MAG on carbon steel, 5 mm and up", "By Jul 28, 2027"]

    tab.click("Log this weld")
    tab.type("What you welded", "Hopper")
    tab.type("Thickness (mm)", "3.5")
    tab.click("Send for confirmation")
    expect tab.is_visible("A job like this is already waiting for an inspector.")

    desk = shop.ivy.open_tab("/review")
    desk.click("Confirm Hopper")
    desk.click("Confirm for good")
    expect becomes_true(15s, () => tab.is_visible("By Sep 1, 2027, for 2 qualifications"))
    expect tab.is_visible("Weld MIG/MAG on carbon steel, 5 mm and up")
  })
}

test "each job shows which qualifications it kept alive, and why not the others" with test_tabs {
  play(() => {
    tab = busy_shop().ann.open_tab("/")
    expect tab.texts(css("td .chips .badge")) == [
      "MIG/MAG 5 mm and up", "TIG 1–4 mm", "MIG/MAG 5 mm and up", "TIG 3–12 mm",
      "TIG 3–12 mm", "TIG 1–4 mm", "Stick 3–20 mm", "TIG 3–12 mm",
    ]

    tab.click("Kitchen worktop")
    expect tab.texts(css(".impacts div > *")) == [
      "TIG on stainless steel, 1–4 mm", "Carried it to May 20, 2027.",
      "TIG on stainless steel, 3–12 mm", "Goes thinner than the range.",
    ]

    tab.back()
    tab.click("Gate hinges")
    expect tab.is_visible("This job counts towards no qualification.")
    expect tab.is_visible("Done after its last day, Nov 4, 2026.")
  })
}

test "a logbook that's left open overnight shows the lapse in the morning" with test_tabs {
  play(() => {
    ann = invited("ann")
    _ = qualified(ann, invited("ivy", :inspector), scope(3, 12), "2026-09-01")
    wait(14h + 50m)
    tab = ann.open_tab("/logbook")
    expect tab.is_visible("Today is the last day")
    wait(20m)
    expect tab.is_visible("Lapsed after Mar 1, 2027")
  })
}

test "a weld that needs no narrowing just names what else it extends" with test_tabs {
  play(() => {
    (ann, ivy) = (invited("ann"), invited("ivy", :inspector))
    _ = qualified(ann, ivy, scope(3, 12), "2026-10-01")
    _ = qualified(ann, ivy, scope(2, none), "2026-11-01")
    tab = ivy.open_tab("/welders/{id_of(ann)}")
    expect tab.texts(css(".tip")) == ["The same job also extends the 2 mm and up qualification."]
    expect not tab.is_visible("Log this weld") and not tab.is_visible("Log a job")
  })
}

test "a waiting job that's too old to make a qualification current raises no hopes" with test_tabs {
  play(() => {
    (ann, ivy) = (invited("ann"), invited("ivy", :inspector))
    _ = qualified(ann, ivy, scope(3, 12), "2026-01-10")
    _ = logged(ann, work("2026-03-05"))
    expect ann.open_tab("/").texts(css(".advice li"))
      == ["Work done after Jul 10, 2026 can't revive it. It needs a new test."]
    expect ivy.open_tab("/review").texts(css(".impacts small"))
      == ["Would move its last day from Jul 10, 2026 to Sep 5, 2026."]
  })
}
