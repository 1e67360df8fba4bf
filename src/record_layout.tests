// A qualification's record shows every date and signature whole. These need Chromium's layout.
import calls { Seen }
import test_tabs { BrowserTab, css }
import server/scenarios
import ../share/samples { day, days, scope, work }
import ../share/welds { Work }
import ./main { play }
import ./papers
import ./qualifications
import ./review
import ./scenes { confirmed, id_of, invited, logged, paper_shop, qualified }

with scenarios, test_tabs

const link = "Tank nozzle, see https://files.example.com/sites/Fabrication/Shared%20Documents/2026/WO2291/Drawings/4471_0093_RevC_Spool14.pdf"

// In pixels, between Chromium's usual margins.
const upright_a4 = 718

// Nothing runs off the page, ends in "…" or has to be scrolled to sideways.
fn expect_whole(tab: BrowserTab) {
  expect not tab.overflows_horizontally(css("html"))
  expect not tab.overflows_horizontally(css("main :is(.links, .paper-dates, .misses)"))
  expect not tab.overflows_horizontally(css("main :is(h1, h2, p, li, dd, td, th)"))
}

test "a long description doesn't push any column off the printed record" {
  play(() => {
    (ann, ivy) = (invited("ann"), invited("ivy", :inspector))
    id = qualified(ann, ivy, scope(3, 12), "2026-06-10")
    description = each(Text(link), "W".repeat(200))
    _ = confirmed(ann, ivy, work("2026-08-05", "Pipe spool 14"))
    _ = confirmed(ann, ivy, work("2026-12-05", description))
    tab = ivy.open_tab("/qualifications/{id}")
    tab.resize(upright_a4, 1000)
    tab.set_printing(true)
    expect tab.texts(css(".links th"))
      == ["Job", "Done on", "Thickness", "After a gap of", "Carried it to", "Confirmed by"]
    expect tab.texts(css(".links tbody td")).filter(text => not text.is_empty()) == [
      description, "Dec 5, 2026", "6 mm", "122 days", "Jun 5, 2027", "ivy on Mar 1, 2027",
      "Pipe spool 14", "Aug 5, 2026", "6 mm", "56 days", "Feb 5, 2027", "ivy on Mar 1, 2027",
    ]
    expect tab.bounding_boxes(css(".links :is(th, td)"))
      .all(box => box.x + box.width <= F64(upright_a4))
    expect_whole(tab)
  })
}

test "on a tablet, a paper date that came too late still says which last day it missed" {
  play(() => {
    shop = paper_shop()
    shop.add_paper(["2025-09-10", "2026-03-11", "2026-09-04"])
    tab = shop.ann.open_tab("/qualifications/{shop.id}")
    tab.resize(820, 1100)
    expect tab.count(css("td", text: "Too late Came after the last day, Mar 10, 2026.")) == 2
    expect not tab.overflows_horizontally(css(".paper-dates td"))
  })
}

// ## Whatever people have typed

// Repeats the pattern up to the field's limit, or else is short.
fn typed(is_long: Bool, pattern: Str, first: Str, limit: Int) -> Text {
  if not is_long { return first }
  var text = Text(first)
  for c in pattern.repeat(limit).chars {
    if text.char_count() < limit { text.push_char(c) }
  }

  text
}

// It has every part that a record can have, and each text on it is as long as it may be.
test "a record is whole in print and at any width, whatever has been typed" {
  set_time_limit(3m)
  play(() => {
    (pattern, has_long_names, has_long_jobs) = each(
      ("", false, false),
      ("W", true, true),
      ("W", true, false),
      (link, false, true),
      ("Wide words ", true, true),
      ("溶接🔥\u{a0}", true, true),
    )
    ann = invited("ann", name: typed(has_long_names, pattern, "Ann", 100))
    ivy = invited("ivy", :inspector, name: typed(has_long_names, pattern, "Ivy", 100))
    (certificate, source) = (typed(true, pattern, "WQ", 60), typed(true, pattern, "Binder", 200))
    (job, reason) = (typed(has_long_jobs, pattern, "Job", 200), typed(true, pattern, "No", 500))

    id = ivy.send(
      Server.qualifications.enter(id_of(ann), scope(1, none), day("2025-03-10"), certificate)
    )
    ivy.send(Server.papers.add(id, source, days(["2025-09-10"])))
    ivy.send(Server.papers.strike(id, 0, reason))
    ivy.send(Server.papers.add(id, source, days(["2025-09-10", "2026-11-20"])))
    _ = confirmed(ann, ivy, Work {
      ..work("2025-11-25", job),
      thickness: 100.25,
      other_thickness: 999.75,
    })

    _ = confirmed(ann, ivy, work("2026-11-25", job))
    ivy.send(Server.review.reject(Seen.of(logged(ann, work("2026-05-25", job))), reason))

    tab = ivy.open_tab("/qualifications/{id}")
    expect tab.has_text(css(".advice"), "It can still be saved")
    expect_whole_anywhere(tab)
    ivy.send(Server.qualifications.withdraw(id, reason))
    tab.reload()
    expect tab.has_text(css("main"), "Withdrawn by")
    expect_whole_anywhere(tab)
  })
}

test "an inspector's name can't turn the date of their signature round" {
  play(() => {
    (ann, ivy) = (invited("ann"), invited("ivy", :inspector, name: "Ivy\u{202e}"))
    tab = ann.open_tab("/qualifications/{qualified(ann, ivy, scope(3, 12), "2026-09-10")}")
    expect tab.texts(css(".facts dd")).last() == "Ivy on Mar 1, 2027"
  })
}

// Rows become cards at 768 pixels.
fn expect_whole_anywhere(tab: BrowserTab) {
  for width in [320, 768, 769, 1000, 1440] {
    tab.resize(width, 1000)
    expect_whole(tab)
  }

  tab.resize(upright_a4, 1000)
  tab.set_printing(true)
  expect_whole(tab)
  tab.set_printing(false)
}

// On screen the table only draws the rows that are in view, and wrapping makes their heights
// differ.
test "every link of a long record can be scrolled to, and is printed" {
  set_time_limit(3m)
  play(() => {
    (ann, ivy) = (invited("ann"), invited("ivy", :inspector))
    id = qualified(ann, ivy, scope(3, 12), "2026-09-10")
    for number in 0..100 {
      done_on = day("2026-09-10").plus_days(number) else never
      _ = confirmed(ann, ivy, work("{done_on}", if number % 3 == 0 { link } else { "Spool" }))
    }

    tab = ivy.open_tab("/qualifications/{id}")
    tab.resize(820, 1000)
    var drawn = Set<Text>()
    for _ in 0..40 {
      for date in tab.texts(css(".links td:nth-child(2)")) { drawn.add(date) }
      tab.scroll_by(css(".links"), 0.0, 400.0)
    }

    expect drawn.size == 100
    (table, last) =
      (tab.bounding_box(css(".links")), tab.bounding_box(css("tr", showing: "Sep 10, 2026")))
    expect table.y <= last.y and last.y + last.height <= table.y + table.height + 1.0

    // Print styles move a table that's scrolled, and it then draws just the rows in view again. A
    // real printout is made before the table hears of that, but `set_printing` leaves time for it.
    tab.reload()
    tab.set_printing(true)
    expect tab.count(css(".links td", text: "ivy on Mar 1, 2027")) == 100
  })
}
