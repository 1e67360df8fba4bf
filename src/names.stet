// A record says who someone is by their name alone, so no two accounts are given the same one.
import calls
import unicode
import ./state { State, UserName }

// What an admin who's added by ADMIN_EMAIL is called, even if another already is.
pub const first_admin: UserName = "Admin"

// Two names are the same if their keys are. A run of spaces of any kind counts as one, and
// invisible characters don't count, and nor do case or the spaces round a name.
fn key_of(name: Str) -> Text {
  var visible = ""
  for c in name.chars {
    if c.is_space() or c == blank_braille {
      visible.push(' ')
    } else if not unicode.is_default_ignorable(c) and unicode.category(c) is not :control {
      visible.push_char(c)
    }
  }

  unicode.name_key(unicode.words(visible).join(" "))
}

// Unicode calls it a symbol, but it's drawn as a space.
const blank_braille: Char = '\u{2800}'

// Whether any account but this one has the name, even one that's disabled or only invited.
pub fn is_taken(db: State, user_id: Str, name: Str) -> Bool {
  claim result == any other: Text { other != user_id and is_called(db, other, name) }

  wanted = key_of(name)
  db.names.all().keys().any(other => other != user_id and has_key(db, other, wanted))
}

pub fn has_name(db: State, user_id: Str, name: Str) -> Bool {
  claim result == is_called(db, user_id, name)

  has_key(db, user_id, key_of(name))
}

fn has_key(db: State, user_id: Str, wanted: Str) -> Bool {
  db.names.get(user_id) is some(theirs) and key_of(theirs) == wanted
}

// Returns the id of the account that has this name, even if it's disabled or only invited.
pub fn only_one_called(db: State, name: Str) -> Text {
  claim if succeeds {
    every id: Text { is_called(db, id, name) == (id == result) }
  }

  wanted = key_of(name)
  match db.names.all().keys().filter(id => has_key(db, id, wanted)) {
    [id] => id
    [] => fail calls.invalid("No account has the name “{name}”.")
    else => fail calls.invalid("More than one account has the name “{name}”.")
  }
}

// Someone who already shares their name may keep it.
pub fn give(edit db: State, user_id: Str, name: UserName) {
  claim succeeds
    == (is_called(old db, user_id, name) or not any other: Text { is_called(old db, other, name) })
  claim if succeeds {
    db.names.row(user_id) == name and has_no_new_namesakes(old db, db)
  }

  claim if succeeds { db.names.differs_only_at((old db).names, user_id) }

  if not has_name(db, user_id, name) and is_taken(db, user_id, name) {
    fail calls.invalid(
      "Someone else has that name. Add a stamp number, as in “{unicode.trim(name)} (W-12)”.",
      field: "name",
    )
  }

  db.names.put(user_id, name)
}

// ## The claims' own definitions

pub spec fn is_called(db: State, user_id: Str, name: Str) -> Bool {
  db.names.row(user_id) is some(theirs) and key_of(theirs) == key_of(name)
}

spec fn are_namesakes(db: State, one: Str, other: Str) -> Bool {
  db.names.row(one) is some(name) and is_called(db, other, name)
}

// Two people who could be told apart still can be.
pub spec fn has_no_new_namesakes(before: State, after: State) -> Bool {
  every one: Text {
    every other: Text {
      if one != other and are_namesakes(after, one, other) { are_namesakes(before, one, other) }
    }
  }
}
