import tasks
import test_tabs { BrowserTab, css }
import server/scenarios { TestClient, start }
import ../share/samples { day, days, scope, work }
import ../share/welds { Scope }
import ./main { play }
import ./people
import ./scenes { PaperShop, confirmed, id_of, invited, listed_id, logged, paper_shop, signed_in }
import ./workshop

with scenarios

fn pasted(lines: [Str]) -> Text { lines.join("\n").replace("|", "\t") }

const three_lines: [Str] = [
  "ann |GTAW|stainless steel|1.5|4|2025-08-31|W-7|2026-02-28||2026-08-28|2027-02-28",
  "Bo|MIG/MAG|Carbon steel|5||2026-12-10||||",
  "Bo|Stick|Carbon steel|3|20|2021-03-01|S-2|2021-09-01|2022-03-02",
]

// Bo is invited, and hasn't signed in yet. Returns his id too.
fn shop_with_bo() -> (PaperShop, Text) {
  (shop, admin) = (paper_shop(), signed_in("admin"))
  admin.send(Server.people.invite("Bo", "bo@example.com", :welder))
  (shop, listed_id(admin, "bo"))
}

// What the inspector is told of each line.
fn told(ivy: TestClient, lines: [Str]) -> List<Text> {
  shown = ivy.send(Server.pastes.preview(pasted(lines)))
  good: List<Text> = shown.outlooks.map(it => "{it.line}: {it.standing.label} {it.last_day}")
  (good + shown.faults.map(it => "{it.line}: {it.message}")).sorted()
}

fn count_listed(ivy: TestClient) -> Int { ivy.send(Server.workshop.overview()).qualifications.size }

test "pasted rows are shown first, saved in the inspector's name, and not taken twice" {
  play(() => {
    (shop, bo_id) = shop_with_bo()
    expect told(shop.ivy, three_lines)
      == ["1: Current 2027-08-28", "2: Current 2027-06-10", "3: Lapsed 2022-03-01"]
    expect count_listed(shop.ivy) == 2

    saving = Server.pastes.save("Binders", pasted(three_lines))
    found = shop.ivy.send(saving).map(id => shop.ivy.send(Server.logbooks.with_qualification(id)))
    expect found.map(it => copy it.book.welder_id) == [id_of(shop.ann), copy bo_id, bo_id]
    expect found.map(it => chains.of(it.qualification, it.book).last_day)
      == days(["2027-08-28", "2027-06-10", "2022-03-01"])
    signed = logbook.Signature { inspector: "ivy", on: day("2027-03-01") }
    expect found.all(it => it.qualification.entered == signed)
    expect found.map(it => copy it.qualification.certificate) == ["W-7", "", "S-2"]
    expect found[1].qualification.paper is none
    expect found[2].qualification.paper
      == logbook.Paper { source: "Binders", dates: days(["2021-09-01", "2022-03-02"]), signed }

    expect told(shop.ivy, three_lines)
      == [1, 2, 3].map(line => "{line}: That qualification has already been entered.")[..]
    expect shop.ivy.send(saving) fails _
    expect count_listed(shop.ivy) == 5
  })
}

const bad_lines: [Str] = [
  "",
  "Ivy|TIG|Titanium|1|2|2026-12-10",
  "Zed|TIG|Titanium|1|2|2026-12-10",
  "Bo|TIG|Titanium|1|2|03/04/2026",
  "Bo|MIG/MAG|Carbon steel|5||2026-12-10||||",
]

test "each bad line is named with its fault, and none of the rows is saved" {
  play(() => {
    (shop, _) = shop_with_bo()
    expect told(shop.ivy, three_lines + bad_lines)[3..] == [
      "5: Nobody signs for their own work. Ask another inspector.",
      "6: No account has the name “Zed”.",
      "7: “03/04/2026” isn't a date that's written as 2021-03-01.",
      "8: It repeats line 2.",
    ]
    expect shop.ivy.send(Server.pastes.save("Binders", pasted(three_lines + bad_lines))) fails e
      and e.message.starts_with("Nothing was saved. Line 5:")
    expect count_listed(shop.ivy) == 2
  })
}

test "the rules for entering a qualification or paper by hand apply to each row" {
  play(() => {
    shop = paper_shop()
    many = List.filled_by(101, i => "{day("2026-01-01").plus_days(i) else never}").join("|")
    expect told(shop.ivy, [
      "Ann|TIG|Titanium|1|2|2027-03-02",
      "Ann|TIG|Titanium|1|3|2026-12-10||2026-12-09",
      "Ann|TIG|Titanium|1|4|2026-12-10||2027-03-02",
      "Ann|TIG|Titanium|1|5|2026-01-01||{many}",
      "Ann|TIG|Stainless steel|3|12|2025-03-10||2025-09-10",
      "Ann|TIG|Titanium|1|6|2027-03-01|w-1|2027-03-01|2027-03-01",
      "ANN|gtaw|titanium|1.0|6|2027-03-01|W-1",
      "Ann|TIG|Titanium|1|6|2027-03-01|W-2",
    ])
      == [
        "1: That day hasn't come yet.",
        "2: 2026-12-09 is before the test, which was on 2026-12-10.",
        "3: 2027-03-02 is after the qualification's entry on 2027-03-01, so that work has to be logged as a job.",
        "4: A paper record takes 1 to 100 different dates.",
        "5: That qualification has already been entered.",
        "6: Current 2027-09-01",
        "7: It repeats line 6.",
        "8: Current 2027-09-01",
      ]
  })
}

test "a repeat ignores the case of a certificate's number, but not the spaces inside it" {
  play(() => {
    (ann, _, ivy) = (invited("ann"), invited("bo"), invited("ivy", :inspector))
    (ann_id, tested_on) = (id_of(ann), day("2026-11-10"))
    _ = ivy.send(Server.qualifications.enter(ann_id, scope(3, 12), tested_on, "WQ 7"))
    expect told(ivy, [
      "Ann|TIG|Stainless steel|3|12|2026-11-10|wq 7",
      "Ann|TIG|Stainless steel|3|12|2026-11-10|WQ  7",
      "Ann|TIG|Stainless steel|3|12|2026-11-10|wq  7",
      "Bo|TIG|Stainless steel|3|12|2026-11-10|WQ 7",
      "Ann|TIG|Stainless  steel|3|12|2026-11-10|WQ 7",
    ])
      == [
        "1: That qualification has already been entered.",
        "2: Current 2027-05-10",
        "3: It repeats line 2.",
        "4: Current 2027-05-10",
        "5: “Stainless  steel” isn't a metal.",
      ]
    expect ivy.send(Server.qualifications.enter(ann_id, scope(3, 12), tested_on, "WQ  7")) succeeds
  })
}

test "a row's standing counts confirmed jobs, and the tests that would replace it" {
  play(() => {
    shop = paper_shop()
    _ = confirmed(shop.ann, shop.ivy, work("2026-09-10"))
    _ = logged(shop.ann, work("2027-02-01"))
    expect told(shop.ivy, [
      "Ann|TIG|Stainless steel|2|8|2026-01-10||2026-04-01",
      "Ann|TIG|Stainless steel|4|5|2024-01-10",
      "Ann|TIG|Titanium|1|2|2024-01-10",
      "Ann|TIG|Titanium|1||2025-01-10",
    ])
      == [
        "1: Due soon 2027-03-10",
        "2: Replaced 2024-07-10",
        "3: Replaced 2024-07-10",
        "4: Lapsed 2025-07-10",
      ]
  })
}

test "a row can be for someone who's disabled, but not for a name that two accounts have" {
  play(() => {
    (ann_id, _) = (id_of(invited("ann")), invited("ivy", :inspector))
    signed_in("admin").send(Server.people.set_disabled(ann_id, true))
    start(["ADMIN_EMAIL=second@example.com"])
    expect told(signed_in("ivy"), [
      "Ann|TIG|Titanium|1|2|2026-12-10", "admin|TIG|Titanium|1|2|2026-12-10",
    ]) == ["1: Current 2027-06-10", "2: More than one account has the name “admin”."]
  })
}

test "a welder's paste is refused in the same way, whoever has an account" {
  play(() => {
    (ann, _) = (invited("ann"), invited("bo"))
    rows = pasted(["{each("Bo", "Zed", "Ann")}|TIG|Titanium|1|2|2026-12-10"])
    expect ann.send(Server.pastes.preview(rows)) fails e
      and e.message == "Only an inspector can do that."
    expect ann.send(Server.pastes.save("Binder", rows)) fails e
      and e.message == "Only an inspector can do that."
  })
}

test "when two inspectors paste rows that overlap at once, just one's are saved" {
  play(() => {
    (shop, _) = shop_with_bo()
    signers = [copy shop.ivy, invited("jon", :inspector)]
    simulate(only: [], () => {
      replies = tasks.map_index(2, i => {
        signers[i].post_call(Server.pastes.save("Binders", pasted(three_lines[i..i + 2]))).status()
      })

      expect replies.sorted() == [200, 400] and count_listed(shop.ivy) == 4
    })
  })
}

test "a crash or a failing disk saves all of a paste or none, and sending it again is harmless" {
  play(() => {
    (shop, _) = shop_with_bo()
    saving = Server.pastes.save("Binders", pasted(three_lines))
    same_call = shop.ivy.with_header("idempotency-key", "first-paste")
    _ = simulate(() => same_call.post_call(saving))
    expect count_listed(shop.ivy) is 2 | 5
    expect same_call.send(saving).size == 3 and count_listed(shop.ivy) == 5
  })
}

// ## The screen

fn checked_in_tab(ivy: TestClient, lines: [Str]) -> BrowserTab {
  desk = ivy.open_tab("/")
  desk.click("Bring in paper records")
  desk.type("Source, for all the rows", "Binders")
  desk.type("Rows", pasted(lines))
  desk.click("Check the rows")
  desk
}

test "an inspector sees what each row would give, and then saves them" with test_tabs {
  play(() => {
    (shop, _) = shop_with_bo()
    desk = checked_in_tab(shop.ivy, three_lines)
    expect desk.texts(css(".outlooks tbody td")).filter(text => not text.is_empty()) == [
      "1",
      "ann",
      "TIG on stainless steel, 1.5–4 mm",
      "Aug 31, 2025",
      "W-7",
      "3",
      "Current",
      "Aug 28, 2027",
      "2",
      "Bo",
      "MIG/MAG on carbon steel, 5 mm and up",
      "Dec 10, 2026",
      "0",
      "Current",
      "Jun 10, 2027",
      "3",
      "Bo",
      "Stick on carbon steel, 3–20 mm",
      "Mar 1, 2021",
      "S-2",
      "2",
      "Lapsed",
      "Mar 1, 2022",
    ]
    desk.click("Last day")
    expect desk.texts(css(".outlooks .badge")) == ["Lapsed", "Current", "Current"]
    expect count_listed(shop.ivy) == 2
    desk.click("Save 3 qualifications")
    expect desk.address() == "/" and desk.texts(css(".stats dd")) == ["0", "3", "2"]
  })
}

test "rows can't be saved while one is bad, or until they've been checked as they stand"
    with test_tabs {
  play(() => {
    (shop, _) = shop_with_bo()
    desk = checked_in_tab(shop.ivy, three_lines + bad_lines)
    expect desk.texts(css(".faults li")).map(text => text.first_bytes(14))
      == ["Line 5: Nobody", "Line 6: No acc", "Line 7: “03/", "Line 8: It rep"]
    expect desk.texts(css(".paste footer button")) == ["Check the rows", "Cancel"]

    desk.type("Rows", pasted(three_lines))
    desk.click("Check the rows")
    expect desk.is_visible("Save 3 qualifications")
    desk.type("Rows", pasted(three_lines[..2]))
    expect desk.texts(css(".paste footer button")) == ["Check the rows", "Cancel"]

    desk.paste("Rows", "\nx".repeat(199))
    desk.click("Check the rows")
    expect desk.is_visible("Paste up to 200 rows at a time.")
  })
}

test "if a row is entered by hand after the check, none is saved and the text stays"
    with test_tabs {
  play(() => {
    (shop, bo_id) = shop_with_bo()
    desk = checked_in_tab(shop.ivy, three_lines)
    mig = Scope { process: :mig, metal: :carbon_steel, thinnest: 5, thickest: none }
    _ = signed_in("admin").send(Server.qualifications.enter(bo_id, mig, day("2026-12-10"), ""))
    desk.click("Save 3 qualifications")
    expect desk.is_visible(
      "Nothing was saved. Line 2: That qualification has already been entered."
    )
    expect desk.texts(css(".faults li")) == ["Line 2: That qualification has already been entered."]
    expect desk.value("Rows") == pasted(three_lines) and count_listed(shop.ivy) == 3
  })
}

test "the screen's example is a good paste, and a welder isn't offered the form" with test_tabs {
  play(() => {
    (ivy, admin) = (invited("ivy", :inspector), signed_in("admin"))
    admin.send(Server.people.invite("Ann Smith", "ann@example.com", :welder))
    admin.send(Server.people.invite("Bo Jones", "bo@example.com", :welder))
    desk = ivy.open_tab("/paste")
    desk.type("Source, for all the rows", "Binders")
    desk.type("Rows", desk.value(css(".example")))
    desk.click("Check the rows")
    expect desk.is_visible("Save 2 qualifications")
    expect invited("cy")
      .open_tab("/paste")
      .is_visible("Only an inspector can bring in paper records.")
  })
}

test "the last of 200 rows can be looked at before they're saved" with test_tabs {
  play(() => {
    (shop, _) = shop_with_bo()
    desk = shop.ivy.open_tab("/paste")
    desk.type("Source, for all the rows", "Binders")
    desk.paste(
      "Rows",
      List.filled_by(200, i => "Bo\tTIG\tTitanium\t1\t{i + 1}\t2027-01-01").join("\n"),
    )
    desk.click("Check the rows")
    desk.click("Page 8")
    expect desk.is_visible("TIG on titanium, 1–200 mm") and count_listed(shop.ivy) == 2
    desk.click("Save 200 qualifications")
    expect count_listed(shop.ivy) == 202
  })
}
