// A qualification's record shows every date and signature whole. These need Chromium's layout.
import test_tabs { BrowserTab, css }
import server/scenarios
import ../share/samples { scope, work }
import ./account { joined }
import ./main { play }
import ./scenes { confirmed, inspector, paper_shop, qualified }

with scenarios, test_tabs

const link = "Tank nozzle, see https://files.example.com/sites/Fabrication/Shared%20Documents/2026/WO2291/Drawings/4471_0093_RevC_Spool14.pdf"

// In pixels, between Chromium's usual margins.
const upright_a4 = 718

// Nothing runs off the page, ends in "…" or has to be scrolled to sideways.
fn expect_whole(tab: BrowserTab) {
  expect not tab.overflows_horizontally(css("html"))
  expect not tab.overflows_horizontally(css("main :is(.links, .paper-dates, .misses)"))
  expect not tab.overflows_horizontally(css("main :is(h1, h2, p, li, dd, td, th, th *)"))
}

test "a long description doesn't push any column off the printed record" {
  play(() => {
    (ann, ivy) = (joined("ann"), inspector("ivy"))
    id = qualified(ann, ivy, scope(3, 12), "2026-06-10")
    description = each(Text(link), "W".repeat(200))
    _ = confirmed(ann, ivy, work("2026-08-05", "Pipe spool 14"))
    _ = confirmed(ann, ivy, work("2026-12-05", description))
    tab = ivy.open_tab("/qualifications/{id}")
    tab.resize(upright_a4, 1000)
    tab.set_printing(true)
    expect tab.texts(css(".links th"))
      == ["Job", "Done on", "Thickness", "After a gap of", "Carried it to", "Confirmed by"]
    expect tab.texts(css(".links tbody td")).filter(text => not text.is_empty()) == [
      description, "Dec 5, 2026", "6 mm", "122 days", "Jun 5, 2027", "ivy on Mar 1, 2027",
      "Pipe spool 14", "Aug 5, 2026", "6 mm", "56 days", "Feb 5, 2027", "ivy on Mar 1, 2027",
    ]
    expect tab.bounding_boxes(css(".links :is(th, td)"))
      .all(box => box.x + box.width <= F64(upright_a4))
    expect_whole(tab)
  })
}

test "on a tablet, a paper date that came too late still says which last day it missed" {
  play(() => {
    shop = paper_shop()
    shop.add_paper(["2025-09-10", "2026-03-11", "2026-09-04"])
    tab = shop.ann.open_tab("/qualifications/{shop.id}")
    tab.resize(820, 1100)
    expect tab.count(css("td", text: "Too late Came after the last day, Mar 10, 2026.")) == 2
    expect not tab.overflows_horizontally(css(".paper-dates td"))
  })
}
