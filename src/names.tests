import calls { Seen }
import tasks
import test_tabs { css }
import server/scenarios { TestClient, anonymous, checkpoint, start, wait }
import ../share/samples { scope }
import ./account
import ./main { play }
import ./logbooks
import ./pastes
import ./people
import ./qualifications
import ./reset
import ./review
import ./scenes { invited, lapsed_shop, listed_id, mailed_code, qualified, signed_in }

with scenarios

fn names_on_list(admin: TestClient) -> List<Text> {
  admin.send(Server.people.list()).map(person => copy person.name).sorted()
}

test "a name is refused if anyone has it, even someone who's disabled or only invited" {
  play(() => {
    (admin, before) = (signed_in("admin"), checkpoint())
    admin.send(Server.people.invite("Ann Smith", "ann@example.com", :welder))
    code = mailed_code("ann", before)
    (has_accepted, is_disabled) = (each(false, true), each(false, true))
    if has_accepted {
      anonymous().send(Server.reset.set_password(code, "a-password"))
    }

    admin.send(Server.people.set_disabled(listed_id(admin, "ann"), is_disabled))

    since = checkpoint()
    for typed in ["Ann Smith", " ann smith ", "\u{a0}ANN SMITH\t", "admin"] {
      expect admin.send(Server.people.invite(typed, "other@example.com", :welder)) fails e
        and e.message.starts_with("Someone else has that name. Add a stamp number")
    }

    wait(1m)
    expect names_on_list(admin) == ["Admin", "Ann Smith"]
      and since.outgoing_calls("MAIL").is_empty()
  })
}

test "a stamp number tells two people apart, and that invitation can be sent again" with test_tabs {
  play(() => {
    admin = signed_in("admin")
    admin.send(Server.people.invite("Ann Smith", "ann@example.com", :welder))
    office = admin.open_tab("/people")
    office.type("Their name", " ann smith ")
    office.type("Their email", "other@example.com")
    office.click("Invite")
    expect office.is_visible(
      "Someone else has that name. Add a stamp number, as in “ann smith (W-12)”."
    )

    for _ in 0..2 {
      since = checkpoint()
      office.type("Their name", "Ann Smith (W-12)")
      office.type("Their email", "other@example.com")
      office.click("Invite")
      _ = mailed_code("other", since)
      expect names_on_list(admin) == ["Admin", "Ann Smith", "Ann Smith (W-12)"]
    }
  })
}

test "a second invitation can't take someone's name, and a deleted one frees its own" {
  play(() => {
    admin = signed_in("admin")
    admin.send(Server.people.invite("Ann", "ann@example.com", :welder))
    admin.send(Server.people.invite("Bo", "bo@example.com", :welder))
    renaming = Server.people.invite("Ann", "bo@example.com", :welder)
    expect admin.send(renaming) fails e and e.message.starts_with("Someone else has that name.")
    admin.send(Server.people.withdraw(listed_id(admin, "ann")))
    admin.send(renaming)
    expect names_on_list(admin) == ["Admin", "Ann"]
  })
}

test "when two admins give out the same name at once, one person gets it" {
  play(() => {
    admins = [signed_in("admin"), invited("eve", :admin)]
    simulate(only: [], () => {
      replies = tasks.map_index(
        2,
        i => admins[i].post_call(Server.people.invite("Ann", "ann{i}@example.com", :welder)),
      )
      expect replies.map(reply => reply.status()).sorted() == [200, 400]
      expect names_on_list(admins[0]) == ["Admin", "Ann", "eve"]
    })
  })
}

test "the first admin gives their name once, and their earlier signatures show it" with test_tabs {
  set_time_limit(120s)
  play(() => {
    (shop, admin) = (lapsed_shop(), signed_in("admin"))
    admin.send(Server.review.confirm(Seen.of(shop.job)))
    job = shop.ann.open_tab("/jobs/{shop.job.id}")
    expect job.is_visible("Confirmed by Admin on Mar 1, 2027. It can't be changed.")
    job.close()

    wait(24h)
    desk = admin.open_tab("/")
    desk.click("Give your own name")
    for (typed, message) in [
      ("Ivy", "Someone else has that name. Add a stamp number, as in “Ivy (W-12)”."),
      (" admin", "Enter your own name."),
      ("Dana Reyes", "Your signatures now show your name."),
    ] {
      desk.type("Your name", typed)
      desk.click("Use this name for good")
      expect desk.is_visible(message)
    }

    expect desk.is_visible("Dana Reyes · Admin") and not desk.is_visible("Your name")
    desk.click("Workshop")
    expect not desk.is_visible("Give your own name")
    expect admin.send(Server.account.give_name("Dana R")) fails e
      and e.message == "Your name can't be changed."

    tab = shop.ann.open_tab("/jobs/{shop.job.id}")
    expect tab.is_visible("Confirmed by Dana Reyes on Mar 1, 2027. It can't be changed.")
    tab.visit("/qualifications/{shop.tig_id}")
    expect tab.texts(css(".links tbody td")).filter(text => not text.is_empty())
      == ["Handrail", "Sep 8, 2026", "6 mm", "172 days", "Mar 8, 2027", "Dana Reyes on Mar 1, 2027"]
  })
}

test "an admin who has a qualification, even a withdrawn one, isn't asked or renamed"
    with test_tabs {
  play(() => {
    (admin, ivy) = (signed_in("admin"), invited("ivy", :inspector))
    id = qualified(admin, ivy, scope(3, 12), "2027-01-15")
    if each(false, true) { ivy.send(Server.qualifications.withdraw(id, "A slip")) }
    desk = admin.open_tab("/")
    expect not desk.is_visible("Give your own name")
    desk.click("Your account")
    expect not desk.is_visible("Your name")
    expect admin.send(Server.account.give_name("Dana Reyes")) fails e and e.kind is :forbidden
  })
}

test "nobody else changes their name, even an Admin who has been demoted" {
  play(() => {
    (first, eve, bo) = (signed_in("admin"), invited("eve", :admin), invited("bo"))
    eve.send(Server.people.set_role(listed_id(eve, "admin"), :inspector))
    for person in [first, eve, bo] {
      expect not person.send(Server.account.me()).may_give_name
      expect person.send(Server.account.give_name("Dana Reyes")) fails e and e.kind is :forbidden
    }
  })
}

test "ADMIN_EMAIL adds an Admin beside any other, and one who shares a name can be invited again" {
  play(() => {
    first = signed_in("admin")
    first.send(Server.account.give_name("Dana Reyes"))
    first.send(Server.people.invite("Admin", "office@example.com", :welder))
    start(["ADMIN_EMAIL=second@example.com"])
    start(["ADMIN_EMAIL=third@example.com"])
    expect names_on_list(first) == ["Admin", "Admin", "Admin", "Dana Reyes"]

    since = checkpoint()
    first.send(Server.people.invite("Admin", "office@example.com", :welder))
    _ = mailed_code("office", since)
    signed_in("second").send(Server.account.give_name("Eve Park"))
    expect names_on_list(first) == ["Admin", "Admin", "Dana Reyes", "Eve Park"]
    expect signed_in("third").send(Server.account.me()).may_give_name
  })
}

test "when an admin gives two names at once, one stands" {
  play(() => {
    (admin, typed) = (signed_in("admin"), ["Dana Reyes", "Eve Park"])
    simulate(only: [], () => {
      replies =
        tasks.map_index(2, i => admin.post_call(Server.account.give_name(typed[i])).status())
      name = admin.send(Server.account.me()).name
      expect (replies == [200, 403] and name == typed[0])
        or (replies == [403, 200] and name == typed[1])
    })
  })
}

// ## Names that read the same

fn paste_for(name: Str, signer: TestClient) -> Text {
  row = "{name}\tTIG\tStainless steel\t3\t12\t2027-01-10"
  copy signer.send(Server.pastes.save("Binder", row))[0]
}

test "a name is taken whatever its spaces, and whatever is invisible in it" {
  play(() => {
    admin = signed_in("admin")
    admin.send(Server.people.invite("Ann Smith ", "ann@example.com", :welder))
    for typed in ["Ann  Smith", "Ann\u{a0}Smith", "Ann Smith\u{200b}", "Ann \u{200b} Smith"] {
      expect admin.send(Server.people.invite(typed, "other@example.com", :welder)) fails e
        and e.message.starts_with("Someone else has that name. Add a stamp number")
    }

    // The last one begins with a Cyrillic letter.
    for at, typed in ["Ann Smith (W-12)", "AnnSmith", "\u{410}nn Smith"] {
      admin.send(Server.people.invite(typed, "other{at}@example.com", :welder))
    }

    expect names_on_list(admin).size == 5
  })
}

test "a paste and a second invitation find someone however their name is spaced" {
  play(() => {
    (admin, ivy) = (signed_in("admin"), invited("ivy", :inspector))
    admin.send(Server.people.invite("Ann Smith ", "ann@example.com", :welder))
    id = paste_for(each("Ann Smith", "ann  smith"), ivy)
    expect ivy.send(Server.logbooks.with_qualification(id)).book.welder_id
      == listed_id(admin, "ann")

    wait(1m)
    since = checkpoint()
    admin.send(Server.people.invite("Ann Smith", "ann@example.com", :welder))
    code = mailed_code("ann", since)
    expect admin.send(Server.people.invite("Ann Jones", "ann@example.com", :welder)) fails e
      and e.message.starts_with("That address is Ann Smith's, who has a qualification on record.")
    anonymous().send(Server.reset.set_password(code, "a-password"))
    expect names_on_list(admin) == ["Admin", "Ann Smith ", "ivy"]
  })
}

// README.md lists this as a known limit. Zero-width spaces alone are refused, as blank.
test "a name of nothing but invisible characters can be given, and an empty cell matches it" {
  play(() => {
    unseen = invited("ann", name: each("\u{ad}", "\u{200e}\u{200b}"))
    id = paste_for("", signed_in("admin"))
    expect unseen.send(Server.logbooks.mine()).qualifications.map(it => copy it.id) == [id]
  })
}

test "people who were given such names by an earlier release keep them, and no paste picks one" {
  var db = State {}
  db.names.insert("ann", "Ann Smith")
  db.names.insert("other", "Ann  Smith")
  expect give(edit db, "other", "Ann  Smith") succeeds
  expect give(edit db, "third", "Ann\u{a0}Smith") fails e and e.field == "name"
  expect only_one_called(db, "Ann Smith") fails e
    and e.message == "More than one account has the name “Ann Smith”."
}

// A name is written from its words, so the test knows which are the same without comparing texts.
table Word | lower: Str    | capital: Str {
  ann      | "ann"         | "ANN"
  annzoe   | "annzo\u{eb}" | "AnnZo\u{cb}"
  zoe      | "zo\u{eb}"    | "Zoe\u{308}"
}

table Space | text: Str {
  plain     | " "
  tab       | "\t"
  new_line  | "\n"
  no_break  | "\u{a0}"
  thin      | "\u{2009}"
  wide      | "\u{3000}"
  braille   | "\u{2800}"
}

table Unseen       | text: Str {
  nothing          | ""
  zero_width_space | "\u{200b}"
  joiner           | "\u{200d}"
  soft_hyphen      | "\u{ad}"
  byte_order_mark  | "\u{feff}"
  direction_mark   | "\u{200e}"
  variation        | "\u{fe0f}"
  tag              | "\u{e0041}"
  control          | "\u{1}"
}

type Words = List<Word> where 1 <= it.size <= 2
type Spaces = List<Space> where 1 <= it.size <= 3

// `unseen` follows every character, even a space.
data Spelling { is_capital: Bool, gap: Spaces, is_padded: Bool, unseen: Unseen }

fn Spelling.write(self, words: [Word]) -> Text {
  gap = @gap.map(space => Text(space.text)).join("")
  name = words.map(word => Text(if @is_capital { word.capital } else { word.lower })).join(gap)
  padded: Text = if @is_padded { "{gap}{name}{gap}" } else { name }
  var written = ""
  for c in padded.chars { written.add("{c}{@unseen.text}") }
  written
}

test "every place that compares names goes by their words alone" (
  words: Words,
  other_words: Words?,
  first: Spelling,
  second: Spelling,
  is_invitation: Bool,
) {
  set_time_limit(3m)
  play(() => {
    admin = signed_in("admin")
    (name, typed) = (first.write(words), second.write(other_words else words))
    is_same = (other_words else words) == words
    admin.send(Server.people.invite(name, "ann@example.com", :welder))
    id = listed_id(admin, "ann")
    _ = admin.send(Server.qualifications.enter(id, scope(1, 4), samples.day("2027-01-10"), ""))

    // A tab or a new line would end a pasted cell.
    expect (paste_for(typed.replace("\t", " ").replace("\n", " "), admin) succeeds) == is_same
    expect (admin.send(Server.people.invite(typed, "ann@example.com", :welder)) succeeds) == is_same
    expect admin.send(Server.logbooks.of_welder(id)).welder == name
    giving = if is_invitation {
      admin.post_call(Server.people.invite(typed, "other@example.com", :welder))
    } else {
      admin.post_call(Server.account.give_name(typed))
    }

    expect giving.status() == if is_same { 400 } else { 200 }
  })
}
