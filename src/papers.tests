import calls { CallErrorKind, Seen }
import tasks
import test_tabs { css }
import server/scenarios { TestClient, wait }
import ../share/chains { Chain }
import ../share/samples { day, days, scope, work }
import ./logbooks
import ./main { play }
import ./qualifications
import ./review
import ./scenes { binder, confirmed, invited, logged, paper_shop, qualified, signed_in, weld }

with scenarios

fn chain_of(reader: TestClient, id: Str) -> Chain {
  found = reader.send(Server.logbooks.with_qualification(id))
  chains.of(found.qualification, found.book)
}

fn daily(count: Int) -> List<Date> {
  List.filled_by(count, i => day("2025-03-10").plus_days(i) else never)
}

test "paper is signed, counts each date once, and carries just its own qualification" {
  play(() => {
    shop = paper_shop()
    shop.add_paper(binder)
    chain = chain_of(shop.ann, shop.id)
    expect chain.standing is :due_soon and chain.last_day == day("2027-03-04")
    expect chain.qualification.paper is some(added)
      and added.dates == days(["2025-09-10", "2026-03-06", "2026-09-04"])
      and added.source == "Continuity binder 2"
      and (added.signed.inspector, added.signed.on) == ("ivy", day("2027-03-01"))
    expect chain_of(shop.ann, shop.thick_id).last_day == day("2025-09-10")
    expect shop.ann.send(Server.logbooks.mine()).jobs.is_empty()
  })
}

test "paper with the wrong dates or no source is refused, and saves nothing" {
  play(() => {
    shop = paper_shop()
    for (dates, message) in [
      (
        days(["2025-09-10", "2025-03-09"]),
        "2025-03-09 is before the test, which was on 2025-03-10.",
      ),
      (days([]), "A paper record takes 1 to 100 different dates."),
      (daily(101), "A paper record takes 1 to 100 different dates."),
    ] {
      expect shop.ivy.send(Server.papers.add(shop.id, "Binder", dates)) fails e
        and e.message == message
    }

    for source in ["", " \u{a0}", "é".repeat(201)] {
      body = `{"id": "` + shop.id + `", "source": "` + source + `", "dates": ["2025-09-10"]}`
      reply = shop.ivy.post("/_calls/papers/add", body)
      expect reply.status() == 400 and reply.contains("Name the source")
    }

    expect chain_of(shop.ann, shop.id).qualification.paper is none
  })
}

test "paper may have 100 different dates among its repeats, or just the day of the test" {
  play(() => {
    shop = paper_shop()
    shop.ivy.send(Server.papers.add(shop.thick_id, "é".repeat(200), daily(100) + daily(3)))
    expect chain_of(shop.ann, shop.thick_id).paper_links == daily(100)
    shop.add_paper(["2025-03-10"])
    expect chain_of(shop.ann, shop.id).paper_links == days(["2025-03-10"])
    expect chain_of(shop.ann, shop.id).last_day == day("2025-09-10")
  })
}

test "paper that's added later still stops at the day the qualification was entered" {
  play(() => {
    shop = paper_shop()
    wait(216h)
    ivy = signed_in("ivy")
    adding = Server.papers.add(shop.id, "Binder", days(binder + ["2027-03-02"]))
    expect ivy.send(adding) fails e and e.message.contains("has to be logged as a job")

    (more, last_day, is_alive) =
      each(("2026-09-04", "2027-03-04", false), ("2027-03-01", "2027-09-01", true))
    ivy.send(Server.papers.add(shop.id, "Binder", days(binder + [more])))
    chain = chain_of(ivy, shop.id)
    expect chain.last_day == day(last_day) and chain.standing.is_alive == is_alive
    expect chain.qualification.paper?.signed.on == day("2027-03-10")
  })
}

test "one that's withdrawn and entered again takes paper up to its new day of entry" {
  play(() => {
    shop = paper_shop()
    wait(216h)
    (ann, ivy) = (signed_in("ann"), signed_in("ivy"))
    ivy.send(Server.qualifications.withdraw(shop.id, "A slip"))
    id = qualified(ann, ivy, scope(3, 12), "2025-03-10")
    ivy.send(Server.papers.add(id, "Binder", days(binder + ["2027-03-02", "2027-03-10"])))
    expect chain_of(ann, id).last_day == day("2027-09-10")
    expect chain_of(ann, shop.id).standing is :withdrawn
  })
}

test "paper is struck out once, and a late strike doesn't hit the record that followed it" {
  play(() => {
    shop = paper_shop()
    shop.add_paper(binder)
    job = confirmed(shop.ann, shop.ivy, work("2027-02-20"))
    expect shop.add_paper(["2026-01-01"]) fails e
      and e.message.contains("already has a paper record")
    expect chain_of(shop.ann, shop.id).last_day == day("2027-08-20")

    striking = Server.papers.strike(shop.id, 0, "Wrong welder's card")
    shop.ivy.send(striking)
    struck = chain_of(shop.ann, shop.id)
    expect struck.last_day == day("2025-09-10") and struck.too_late == [job]
    expect shop.ivy.send(striking) fails e and e.message.contains("already been struck out")
    expect shop.ivy.send(Server.papers.strike(shop.id, each(-1, 1, 2), "No")) fails e
      and e.kind is :not_found

    shop.add_paper(binder)
    expect signed_in("admin").send(striking) fails e
      and e.message.contains("already been struck out")
    chain = chain_of(shop.ann, shop.id)
    expect chain.last_day == day("2027-08-20")
    expect chain.qualification.struck_papers == struck.qualification.struck_papers
  })
}

// The first qualification has no paper, and the second has a record.
fn expect_refusals(
  caller: TestClient,
  bare_id: Str,
  papered_id: Str,
  kind: CallErrorKind,
  why: Str,
) {
  expect caller.send(Server.papers.add(bare_id, "Binder", days(binder))) fails e
    and e.kind == kind
    and e.message == why
  expect caller.send(Server.papers.strike(papered_id, 0, "No")) fails e
    and e.kind == kind
    and e.message == why
}

test "only an inspector adds or strikes paper, and not on their own or a withdrawn qualification" {
  play(() => {
    (shop, bo, jon) = (paper_shop(), invited("bo"), invited("jon", :inspector))
    shop.add_paper(binder)
    expect_refusals(shop.ann, shop.thick_id, shop.id, :forbidden, "Only an inspector can do that.")
    expect_refusals(bo, shop.thick_id, shop.id, :not_found, "There's no such qualification.")
    expect_refusals(bo, "none", "none", :not_found, "There's no such qualification.")

    own = [scope(1, 2), scope(2, 3)].map(range => qualified(shop.ivy, jon, range, "2025-03-10"))
    jon.send(Server.papers.add(own[1], "Binder", days(binder)))
    why = "Nobody signs for their own work. Ask another inspector."
    expect_refusals(shop.ivy, own[0], own[1], :forbidden, why)

    for id in [copy shop.id, copy shop.thick_id] {
      jon.send(Server.qualifications.withdraw(id, "No"))
    }

    expect_refusals(jon, shop.thick_id, shop.id, :invalid, "That qualification has been withdrawn.")
    for (bare_id, papered_id) in [(copy shop.thick_id, copy shop.id), (own[0], own[1])] {
      expect chain_of(jon, bare_id).qualification.paper is none
      expect chain_of(jon, papered_id).paper_links.size == 3
    }
  })
}

test "a replaced qualification can take paper, and have it struck out" {
  play(() => {
    shop = paper_shop()
    _ = qualified(shop.ann, shop.ivy, scope(3, 12), "2027-02-01")
    shop.add_paper(["2025-09-10"])
    expect chain_of(shop.ann, shop.id).standing is :replaced
    shop.ivy.send(Server.papers.strike(shop.id, 0, "There's more"))
    shop.add_paper(binder)
    expect chain_of(shop.ann, shop.id).standing is :due_soon
  })
}

test "when two inspectors add paper at once, or strike it at once, just one does" {
  play(() => {
    shop = paper_shop()
    signers = [copy shop.ivy, invited("jon", :inspector)]
    simulate(only: [], () => {
      for call in [
        Server.papers.add(shop.id, "Binder", days(binder)),
        Server.papers.strike(shop.id, 0, "No"),
      ] {
        expect tasks.map_index(2, i => signers[i].post_call(call).status()).sorted() == [200, 400]
      }

      saved = chain_of(shop.ann, shop.id).qualification
      expect saved.paper is none and saved.struck_papers.size == 1
    })
  })
}

// ## What the screens show

test "the advice, the workshop and the printed record follow the paper" with test_tabs {
  play(() => {
    shop = paper_shop()
    shop.add_paper(binder)
    tab = shop.ann.open_tab("/")
    expect tab.texts(css(".first h2")) == ["Weld TIG on stainless steel, 3–12 mm"]
    expect tab.is_visible("By March 4, 2027 · 3 days left")
    expect tab.is_visible("No jobs have been logged yet.")

    tab.visit("/qualifications/{shop.id}")
    tab.set_printing(true)
    expect tab.texts(css(".paper-record dd")) == ["Continuity binder 2", "ivy on Mar 1, 2027"]
    expect tab.texts(css(".paper-dates tbody td")).filter(text => not text.is_empty()) == [
      "Sep 4, 2026", "182 days", "Mar 4, 2027",
      "Mar 6, 2026", "177 days", "Sep 6, 2026",
      "Sep 10, 2025", "184 days", "Mar 10, 2026",
    ]
    expect tab.count(css(".drawing .paper")) == 3 and tab.count(css(".drawing .arc")) == 4
    expect tab.count(css(".drawing .counted")) == 0
    expect tab.is_visible("No confirmed job has extended it.")

    desk = shop.ivy.open_tab("/")
    expect desk.texts(css("tbody td")) == [
      "TIG on stainless steel, 3–12 mm", "ann", "Mar 4, 2027", "3 days left", "Due soon",
      "TIG on stainless steel, 6–20 mm", "ann", "Sep 10, 2025", "537 days ago", "Lapsed",
    ]
    desk.click("Welders")
    expect desk.texts(css("tbody td"))[5..10] == ["ann", "ann@example.com", "1", "Mar 4, 2027", "–"]
  })
}

test "paper beyond a gap is too late, until a job closes the gap" with test_tabs {
  play(() => {
    shop = paper_shop()
    shop.add_paper(["2025-09-10", "2026-03-11", "2026-09-04"])
    tab = shop.ann.open_tab("/qualifications/{shop.id}")
    expect tab.is_visible("Work done after Mar 10, 2026 can't revive it. It needs a new test.")
    for is_printing in [true, false] {
      tab.set_printing(is_printing)
      expect tab.texts(css(".paper-dates tbody td")).filter(text => not text.is_empty()) == [
        "Sep 4, 2026",
        "–",
        "Too late Came after the last day, Mar 10, 2026.",
        "Mar 11, 2026",
        "–",
        "Too late Came after the last day, Mar 10, 2026.",
        "Sep 10, 2025",
        "184 days",
        "Mar 10, 2026",
      ]
    }

    expect tab.count(css(".drawing .paper")) == 1 and tab.count(css(".drawing .paper-late")) == 2

    job = logged(shop.ann, weld("Rail", "2026-02-02", :tig, :stainless_steel, 4))
    expect shop.ivy.open_tab("/review")
      .is_visible("Would move its last day from Mar 10, 2026 to Mar 4, 2027.")
    tab.reload()
    expect tab.texts(css(".advice li"))[0]
      == "To extend it, weld TIG on stainless steel, 3–12 mm, by Mar 4, 2027. This depends on the waiting work being confirmed."

    if each(true, false) {
      shop.ivy.send(Server.review.confirm(Seen.of(job)))
      tab.reload()
      expect tab.is_visible("Lapses after Mar 4, 2027") and tab.count(css(".drawing .paper")) == 3
      expect tab.has_text(css(".links"), "145 days")
        and tab.has_text(css(".paper-dates"), "37 days")
    } else {
      shop.ivy.send(Server.review.reject(Seen.of(job), "No"))
      tab.reload()
      expect tab.has_text(css(".advice"), "It can still be saved, and would run to Mar 4, 2027")
    }
  })
}

test "on a record, paper comes before a job of its day, and a withdrawal cuts both short"
    with test_tabs {
  play(() => {
    (ann, ivy) = (invited("ann"), invited("ivy", :inspector))
    id = qualified(ann, ivy, scope(3, 12), "2026-03-10")
    ivy.send(Server.papers.add(id, "Binder", days(["2026-09-01", "2027-02-25"])))
    for done_on in ["2026-09-01", "2027-02-20"] { _ = confirmed(ann, ivy, work(done_on)) }
    (is_withdrawn, job_until, paper_until) =
      each((false, "Aug 20, 2027", "Aug 25, 2027"), (true, "Mar 1, 2027", "Mar 1, 2027"))
    if is_withdrawn { ivy.send(Server.qualifications.withdraw(id, "No")) }

    tab = ann.open_tab("/qualifications/{id}")
    expect tab.texts(css(".links tbody td")).filter(text => not text.is_empty()) == [
      "Handrail", "Feb 20, 2027", "6 mm", "172 days", job_until, "ivy on Mar 1, 2027",
      "Handrail", "Sep 1, 2026", "6 mm", "0 days", "Mar 1, 2027", "ivy on Mar 1, 2027",
    ]
    expect tab.texts(css(".paper-dates tbody td")).filter(text => not text.is_empty()) == [
      "Feb 25, 2027", "5 days", paper_until,
      "Sep 1, 2026", "175 days", "Mar 1, 2027",
    ]
  })
}

test "paper on the day of the test has no gap, and nor has a second job in one day" with test_tabs {
  play(() => {
    shop = paper_shop()
    shop.add_paper(["2025-03-10"])
    for name in ["First", "Second"] { _ = confirmed(shop.ann, shop.ivy, work("2025-03-20", name)) }
    tab = shop.ann.open_tab("/qualifications/{shop.id}")
    expect tab.texts(css(".paper-dates td:nth-child(2)")) == ["0 days"]
    expect tab.texts(css(".links td:nth-child(1)")) == ["Second", "First"]
    expect tab.texts(css(".links td:nth-child(4)")) == ["0 days", "10 days"]
  })
}

test "a record keeps the paper that was struck out, with who struck it, when and why"
    with test_tabs {
  play(() => {
    shop = paper_shop()
    shop.add_paper(binder)
    wait(24h)
    signed_in("admin").send(Server.papers.strike(shop.id, 0, "Wrong welder's card"))
    tab = signed_in("ann").open_tab("/qualifications/{shop.id}")
    tab.set_printing(true)
    expect tab.texts(css(".struck-paper dd")) == ["Continuity binder 2", "ivy on Mar 1, 2027"]
    expect tab.texts(css(".struck-paper s")) == ["Sep 10, 2025", "Mar 6, 2026", "Sep 4, 2026"]
    expect tab.is_visible("Struck out by Admin on Mar 2, 2027: Wrong welder's card")
    expect tab.count(css(".paper-record")) == 0 and tab.count(css(".drawing .paper")) == 0
  })
}

test "an inspector is warned before paper brings a qualification alive" with test_tabs {
  play(() => {
    shop = paper_shop()
    desk = shop.ivy.open_tab("/qualifications/{shop.id}")
    desk.click("Add a paper record")
    desk.type("Source", "Continuity binder 2")
    desk.type("Dates", "2025-09-10\n2026-03-11\n2026-09-04")
    expect desk.texts(css(".outcome > *")) == ["Lapsed", "Its last day would be Mar 10, 2026."]
    expect desk.count(css(".alert.warning")) == 0

    desk.type("Dates", "2026-09-04\n\n2025-09-10, 2026-03-06\t2025-09-10\n")
    expect desk.texts(css(".outcome > *")) == ["Due soon", "Its last day would be Mar 4, 2027."]
    expect desk.is_visible("It has lapsed. It would come alive, and run to Mar 4, 2027.")
    expect chain_of(shop.ann, shop.id).qualification.paper is none

    desk.click("Add the record")
    expect desk.is_visible("Lapses after Mar 4, 2027") and desk.is_visible("3 days left")
    expect not desk.is_visible("Add a paper record")
  })
}

test "a mistake in a paper record is explained, and what was typed stays" with test_tabs {
  play(() => {
    shop = paper_shop()
    desk = shop.ivy.open_tab("/qualifications/{shop.id}/paper")
    (source, dates, message) = each(
      ("Binder", "03/04/2026", "“03/04/2026” isn't a date that's written as 2021-03-01."),
      ("Binder", "2025-03-09", "2025-03-09 is before the test, which was on 2025-03-10."),
      (" ", "2025-09-10", "Name the source, in up to 200 characters."),
    )
    desk.type("Source", source)
    desk.type("Dates", dates)
    desk.click("Add the record")
    expect desk.texts(css(".field-error")) == [message] and desk.value("Dates") == dates
    expect chain_of(shop.ann, shop.id).qualification.paper is none
  })
}

test "an inspector is warned before a strike makes a qualification lapse" with test_tabs {
  play(() => {
    shop = paper_shop()
    shop.add_paper(binder)
    _ = confirmed(shop.ann, shop.ivy, work("2027-02-20"))
    desk = shop.ivy.open_tab("/qualifications/{shop.id}")
    desk.click("Strike out")
    expect desk.texts(css(".outcome > *")) == ["Lapsed", "Its last day would be Sep 10, 2025."]
    expect desk.is_visible("It's alive now. It would have lapsed after Sep 10, 2025.")
    desk.type("Reason", "Wrong welder's card")
    desk.click("Strike out for good")
    expect desk.is_visible("Lapsed after Sep 10, 2025") and desk.is_visible("Add a paper record")
    expect desk.is_visible("Done after its last day, Sep 10, 2025.")
  })
}

test "a strike that's being written isn't turned on the record that replaces its own"
    with test_tabs {
  play(() => {
    shop = paper_shop()
    shop.add_paper(binder)
    office = signed_in("admin").open_tab("/qualifications/{shop.id}")
    office.click("Strike out")
    office.type("Reason", "Wrong welder's card")
    office.set_network(:offline)
    shop.ivy.send(Server.papers.strike(shop.id, 0, "Wrong welder's card"))
    shop.add_paper(binder)
    office.set_network(:ok)
    wait(1m)
    expect office.count(css(".struck-paper")) == 1 and not office.is_visible("Strike out for good")
  })
}

test "paper's buttons aren't offered to its welder, or once it's withdrawn" with test_tabs {
  play(() => {
    shop = paper_shop()
    shop.add_paper(binder)
    is_withdrawn = each(false, true)
    for id in [copy shop.id, copy shop.thick_id] {
      if is_withdrawn { shop.ivy.send(Server.qualifications.withdraw(id, "No")) }
      tab = (if is_withdrawn { shop.ivy } else { shop.ann }).open_tab("/qualifications/{id}")
      expect tab.is_visible("Print")
      expect not tab.is_visible("Strike out") and not tab.is_visible("Add a paper record")
    }
  })
}
