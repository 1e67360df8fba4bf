// What a welder is told about a qualification that has lapsed, while its jobs aren't confirmed. The
// dates that these expect were worked out by hand.
import calls { Edit, Seen }
import test_tabs { BrowserTab, css }
import server/scenarios
import ../share/samples { days, scope, work }
import ../share/welds { Work }
import ./jobs
import ./main { play }
import ./papers
import ./review
import ./scenes { LapsedShop, confirmed, invited, lapsed_shop, logged, qualified }

with scenarios, test_tabs

fn suggested(tab: BrowserTab) -> List<Text> {
  tab.texts(css(".first h2, .first .deadline, .first .tip, .later b, .later small"))
}

const tig_then_mig: List<Text> = [
  "Weld TIG on stainless steel, 3–12 mm",
  "By March 8, 2027 · 7 days left",
  "The 3–12 mm qualification shows as lapsed, so extending it depends on the waiting work being confirmed.",
  "MIG/MAG on carbon steel, 5 mm and up",
  "By Jun 10, 2027",
]

const mig_first: List<Text> = [
  "Weld MIG/MAG on carbon steel, 5 mm and up",
  "By June 10, 2027 · 101 days left",
]

const mig_advice = "To extend it, weld MIG/MAG on carbon steel, 5 mm and up, by Jun 10, 2027."
const retest_advice = "Work done after Sep 20, 2026 can't revive it. It needs a new test."

test "a lapsed qualification that a waiting job would save gets a weld and a deadline" {
  play(() => {
    shop = lapsed_shop()
    tab = shop.ann.open_tab("/")
    expect suggested(tab) == tig_then_mig
    expect tab.texts(css(".lapse b")) == ["Lapses after Jun 10, 2027", "Lapsed after Sep 20, 2026"]
    expect tab.texts(css(".lapse .badge")) == ["Current", "Lapsed"]
    expect tab.texts(css(".advice li")) == [
      mig_advice,
      "To extend it, weld TIG on stainless steel, 3–12 mm, by Mar 8, 2027. This depends on the waiting work being confirmed.",
      "Work that was done in time is waiting for an inspector. Once confirmed, it runs to Mar 8, 2027.",
    ]

    _ = logged(shop.ann, work("2027-03-01"))
    tab.reload()
    expect suggested(tab)
      == mig_first + [
        "TIG on stainless steel, 3–12 mm",
        "By Sep 1, 2027",
        "The 3–12 mm qualification shows as lapsed, so extending it depends on the waiting work being confirmed.",
      ]
  })
}

test "a waiting job that reaches just today still gives a weld" {
  play(() => {
    expect suggested(lapsed_shop(work("2026-09-01")).ann.open_tab("/"))[..2]
      == ["Weld TIG on stainless steel, 3–12 mm", "By March 1, 2027 · Today is the last day"]
  })
}

test "a waiting job that only reaches yesterday gives none" {
  play(() => {
    tab = lapsed_shop(work("2026-08-31")).ann.open_tab("/")
    expect suggested(tab) == mig_first
    expect tab.texts(css(".advice li")) == [mig_advice, retest_advice]
  })
}

test "the weld for a lapsed qualification is narrowed to extend one that's alive" {
  play(() => {
    shop = lapsed_shop()
    _ = qualified(shop.ann, shop.ivy, scope(6, 20), "2026-10-15")
    tip: Text = "Keep it to 6–12 mm, and the same job also extends the 6–20 mm qualification."
    expect suggested(shop.ann.open_tab("/")) == tig_then_mig[..2] + [tip] + tig_then_mig[2..]
  })
}

test "a lapsed qualification that joins another's weld is still said to depend on its job" {
  play(() => {
    shop = lapsed_shop()
    _ = qualified(shop.ann, shop.ivy, scope(10, 20), "2026-09-04")
    expect suggested(shop.ann.open_tab("/"))
      == [
        "Weld TIG on stainless steel, 10–20 mm",
        "By March 4, 2027 · 3 days left",
        "Keep it to 10–12 mm, and the same job also extends the 3–12 mm qualification.",
      ] + tig_then_mig[2..]
  })
}

fn rejected_shop(work: Work) -> LapsedShop {
  shop = lapsed_shop(work)
  shop.ivy.send(Server.review.reject(Seen.of(shop.job), "Give the drawing number"))
  shop
}

test "a qualification that correcting a rejected job would save isn't said to need a test" {
  play(() => {
    shop = rejected_shop(work("2026-09-08"))
    rescue = "It can still be saved, and would run to Mar 8, 2027, if this rejected job is corrected and confirmed: Handrail (Sep 8, 2026)."
    tab = shop.ann.open_tab("/")
    expect suggested(tab) == mig_first and tab.texts(css(".advice li")) == [mig_advice, rescue]
    expect tab.texts(css(".lapse b")).last() == "Lapsed after Sep 20, 2026"
    expect tab.attribute(css(".advice a"), "href") == "/jobs/{shop.job.id}"

    tab.visit("/qualifications/{shop.tig_id}")
    expect tab.texts(css(".advice li")) == [rescue]
    tab.click(css(".advice a"))
    tab.click("Correct")
    tab.click("Send for confirmation")
    tab.click("Logbook")
    expect suggested(tab) == tig_then_mig
  })
}

test "it needs a new test once the rejected job is deleted" {
  play(() => {
    shop = rejected_shop(work("2026-09-08"))
    tab = shop.ann.open_tab("/jobs/{shop.job.id}")
    tab.click("Delete")
    tab.click("Delete the job")
    expect tab.texts(css(".advice li")) == [mig_advice, retest_advice]
  })
}

test "it needs a new test if the rejected job doesn't fit, was too late or falls short of today" {
  play(() => {
    useless =
      each(Work { ..work("2026-09-08"), thickness: 16 }, work("2026-09-21"), work("2026-08-31"))
    expect rejected_shop(useless).ann.open_tab("/").texts(css(".advice li"))
      == [mig_advice, retest_advice]
  })
}

test "a rescue names each rejected job in its chain, and says if it needs waiting work too" {
  play(() => {
    shop = rejected_shop(work("2026-09-08"))
    for other in [
      work("2026-05-01", "Bracket"),
      Work { ..work("2026-09-09", "Slab"), thickness: 16 },
    ] {
      shop.ivy.send(Server.review.reject(Seen.of(logged(shop.ann, other)), "No"))
    }

    _ = logged(shop.ann, work("2027-02-01"))
    tab = shop.ann.open_tab("/")
    expect suggested(tab) == mig_first
    expect tab.texts(css(".advice li")) == [
      mig_advice,
      "It can still be saved, and would run to Aug 1, 2027, if the waiting work is confirmed, and these rejected jobs are corrected and confirmed: Bracket (May 1, 2026), Handrail (Sep 8, 2026).",
    ]
  })
}

test "paper, a waiting job and a rejected one can save a qualification between them" {
  play(() => {
    (ann, ivy) = (invited("ann"), invited("ivy", :inspector))
    id = qualified(ann, ivy, scope(3, 12), "2025-06-10")
    ivy.send(Server.papers.add(id, "Binder", days(["2025-12-10"])))
    _ = logged(ann, work("2026-06-10"))
    december = logged(ann, work("2026-12-10"))
    ivy.send(Server.review.reject(Seen.of(december), "No"))
    _ = confirmed(ann, ivy, work("2027-02-01"))
    tab = ann.open_tab("/")
    expect tab.texts(css(".lapse b")) == ["Lapsed after Jun 10, 2026"] and suggested(tab).is_empty()
    expect tab.texts(css(".advice li")) == [
      "It can still be saved, and would run to Aug 1, 2027, if the waiting work is confirmed, and this rejected job is corrected and confirmed: Handrail (Dec 10, 2026).",
    ]

    _ = ann.send(Server.jobs.correct(december.id, Edit.of(december.work, december.work)))
    tab.reload()
    expect tab.texts(css(".lapse b")) == ["Lapsed after Jun 10, 2026"]
    expect suggested(tab) == [
      "Weld TIG on stainless steel, 3–12 mm",
      "By August 1, 2027 · 153 days left",
      "The 3–12 mm qualification shows as lapsed, so extending it depends on the waiting work being confirmed.",
    ]
  })
}
