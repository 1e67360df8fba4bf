// Enters a whole shop's qualifications and their paper at once, from pasted rows.
import calls
import time { Date }
import server/backend { Now, ServerZone, Tx, User }
import server/private_rows { Private }
import ../share/chains { Standing }
import ../share/logbook
import ../share/paper
import ../share/welds { PaperDates, Source }
import ./access { Caller }
import ./as_saved
import ./calendar
import ./logbooks
import ./names
import ./pasted_rows { Row }
import ./qualifications { WeldTest, are_same_test, test_of }
import ./roles { Role }
import ./state { Paper, Qualification, Signature, State }

pub data Fault { line: Int, message: Text }

pub data Outlook {
  line: Int,
  welder: Text,
  title: Text,
  tested_on: Date,
  certificate: Text,
  paper_dates: Int,
  standing: Standing,
  last_day: Date,
}

// Each row is in one list or the other, in the order of the lines.
pub data Preview { outlooks: List<Outlook>, faults: List<Fault> }

export query preview(user: User, db: State, now: Now, zone: ServerZone, rows: Text) -> Preview {
  caller = access.reader(user)
  caller.check_is_inspector()
  today = calendar.date_at(now, zone)
  checked = check_all(db, caller, rows, today)

  var outlooks = List<Outlook>()
  for welder_id in Set.of(checked.entries.map(entry => copy entry.welder_id)) {
    theirs = checked.entries.filter(entry => entry.welder_id == welder_id)
    outlooks.append(outlooks_in(logbooks.logbook_of(db, caller, welder_id, today), theirs))
  }

  Preview { outlooks: outlooks.sorted_by(outlook => outlook.line), faults: checked.faults }
}

// All of a welder's rows go in their logbook first, since one may replace another.
fn outlooks_in(take book: logbook.Logbook, entries: [Entry]) -> List<Outlook> {
  book.qualifications.append(entries.map(entry => entry.to_shown(book.today)))
  entries.map(entry => {
    chain = chains.of(entry.to_shown(book.today), book)
    Outlook {
      line: entry.line,
      welder: book.welder,
      title: entry.row.scope.title(),
      tested_on: entry.row.tested_on,
      certificate: entry.row.certificate,
      paper_dates: entry.dates?.size else 0,
      standing: chain.standing,
      last_day: chain.last_day,
    }
  })
}

// Returns the new qualifications' ids. The rows are checked afresh, since someone may have entered
// one of them since the preview.
export mutation save(
  edit db: State,
  edit tx: Tx,
  zone: ServerZone,
  source: Source,
  rows: Text,
) -> List<Text> {
  spec signature = as_saved.signed_today(old tx, zone)
  claim if succeeds {
    old tx.role >= Role.inspector.rank() and calendar.is_real(zone, old tx.now)
  }

  claim if succeeds { only_adds(result, old db, db) }

  claim if succeeds {
    every later in 0..result.size {
      every earlier in 0..later { not are_twins(db, result[earlier], result[later]) }
    }
  }

  // Each line that isn't blank gives a new qualification, which could have been entered by hand.
  claim if succeeds {
    lines = pasted_rows.lines_of(rows)
    result.size == lines.size and every i in 0..lines.size {
      pasted_rows.read(lines[i].text) succeeds
        and is_saved_as(result[i], pasted_rows.read(lines[i].text), source, old db, db, signature)
    }
  }

  caller = access.writer(tx)
  caller.check_is_inspector()
  signed = calendar.signature(tx, zone)
  checked = check_all(db, caller, rows, signed.on)
  if checked.faults.first() is some(fault) {
    fail calls.invalid("Nothing was saved. Line {fault.line}: {fault.message}", field: "rows")
  }

  insert_all(edit db, edit tx, checked.entries, source, signed)
}

fn insert_all(
  edit db: State,
  edit tx: Tx,
  entries: [Entry],
  source: Source,
  signed: Signature,
) -> List<Text> {
  claim only_adds(result, old db, db)
  claim result.size == entries.size
    and every i in 0..entries.size { holds(db, result[i], entries[i], source, signed) }

  var ids = List<Text>()
  for done, entry in entries {
    invariant only_adds(ids, old db, db)
    invariant ids.size == done
      and every i in 0..done { holds(db, ids[i], entries[i], source, signed) }

    id = tx.new_id()
    db.qualifications.insert(id, Private(entry.welder_id, entry.to_saved(source, signed)))
    ids.push(id)
  }

  ids
}

// ## Checking the rows

// A row that could be entered. `dates` is none if it has no paper.
data Entry { line: Int, welder_id: Text, row: Row, dates: PaperDates? }
data Checked { entries: List<Entry> = [], faults: List<Fault> = [] }

fn check_all(db: State, caller: Caller, rows: Str, today: Date) -> Checked {
  claim if succeeds {
    every entry in result.entries { is_fair(entry, db, caller.id, today) }
  }

  claim if succeeds { has_no_repeats(result.entries) }
  claim if succeeds and result.faults.is_empty() {
    are_read_from(pasted_rows.lines_of(rows), result.entries)
  }

  var checked = Checked {}
  for line in pasted_rows.lines_of(rows) {
    entry = check_line(db, caller, line, checked.entries, today) catch e {
      checked.faults.push(Fault { line: line.number, message: e.message })
      continue
    }

    checked.entries.push(entry)
  }

  checked
}

fn check_line(
  db: State,
  caller: Caller,
  line: pasted_rows.Line,
  earlier: [Entry],
  today: Date,
) -> Entry {
  claim if succeeds {
    is_read_from(line, result) and is_fair(result, db, caller.id, today)
  }

  claim if succeeds {
    every other in earlier { not repeats(result, other) }
  }

  row = pasted_rows.read(line.text)
  welder_id = names.only_one_called(db, row.name)
  access.check_may_qualify(db, caller, welder_id)
  taken = row.weld_test()
  qualifications.check_is_new(db, caller, welder_id, taken, today)
  repeated =
    earlier.first_where(it => it.welder_id == welder_id and taken.is_same_as(it.row.weld_test()))
  if repeated is some(first) { fail calls.invalid("It repeats line {first.line}.") }

  dates = if row.dates.is_empty() {
    none
  } else {
    some(paper.checked_dates(row.dates, row.tested_on, today))
  }

  Entry { line: line.number, welder_id, row, dates }
}

fn Entry.to_saved(self, source: Source, signed: Signature) -> Qualification {
  Qualification {
    scope: @row.scope,
    tested_on: @row.tested_on,
    certificate: @row.certificate,
    entered: signed,
    paper: @dates.map(dates => Paper { source, dates, signed }),
  }
}

// It has no id or signature yet, and a chain depends on neither.
fn Entry.to_shown(self, today: Date) -> logbook.Qualification {
  signed = logbook.Signature { inspector: "", on: today }
  logbook.Qualification {
    id: "",
    scope: @row.scope,
    tested_on: @row.tested_on,
    certificate: @row.certificate,
    entered: signed,
    paper: @dates.map(dates => logbook.Paper { source: "", dates, signed }),
  }
}

// ## The claims' own definitions

spec fn is_read_from(line: pasted_rows.Line, entry: Entry) -> Bool {
  row = pasted_rows.read(line.text) catch _ { return false }
  identical(entry.row, row)
}

spec fn are_read_from(lines: [pasted_rows.Line], entries: [Entry]) -> Bool {
  entries.size == lines.size and every i in 0..lines.size { is_read_from(lines[i], entries[i]) }
}

spec fn test_in(row: Row) -> WeldTest {
  WeldTest { scope: row.scope, tested_on: row.tested_on, certificate: row.certificate }
}

// Whether the row names just this welder, and this inspector could enter it for them by hand.
spec fn may_enter(row: Row, welder_id: Str, db: State, inspector_id: Str, today: Date) -> Bool {
  (every id: Text { names.is_called(db, id, row.name) == (id == welder_id) })
    and welder_id != inspector_id
    and row.tested_on <= today
    and not qualifications.is_entered(db, welder_id, test_in(row))
    and (row.dates.is_empty() or paper.are_fair(row.dates, row.tested_on, today))
}

spec fn has_dates_of(row: Row, dates: PaperDates?) -> Bool {
  if dates is some(kept) { paper.is_tidied(kept, row.dates) } else { row.dates.is_empty() }
}

spec fn is_fair(entry: Entry, db: State, inspector_id: Str, today: Date) -> Bool {
  may_enter(entry.row, entry.welder_id, db, inspector_id, today)
    and has_dates_of(entry.row, entry.dates)
}

spec fn repeats(entry: Entry, other: Entry) -> Bool {
  entry.welder_id == other.welder_id and are_same_test(test_in(entry.row), test_in(other.row))
}

spec fn has_no_repeats(entries: [Entry]) -> Bool {
  every later in 0..entries.size {
    every earlier in 0..later { not repeats(entries[later], entries[earlier]) }
  }
}

spec fn are_twins(db: State, id: Str, other_id: Str) -> Bool {
  db.qualifications.row(id) is some(stored)
    and as_saved.qualification(db, stored.owner, id) is some(saved)
    and as_saved.qualification(db, stored.owner, other_id) is some(other)
    and are_same_test(test_of(saved), test_of(other))
}

// Whether these ids are new, and every other qualification is as it was.
spec fn only_adds(ids: [Text], before: State, after: State) -> Bool {
  ids.all_distinct(id => id) and every id: Text {
    if ids.has(id) {
      before.qualifications.row(id) is none and after.qualifications.row(id) is not none
    } else {
      identical(after.qualifications.row(id), before.qualifications.row(id))
    }
  }
}

spec fn holds(db: State, id: Str, entry: Entry, source: Source, signed: Signature) -> Bool {
  as_saved.qualification(db, entry.welder_id, id) is some(saved)
    and is_made_of(saved, entry.row, source, signed)
    and identical(saved.paper?.dates, entry.dates)
}

spec fn is_made_of(saved: Qualification, row: Row, source: Source, signed: Signature) -> Bool {
  (saved.scope, saved.tested_on, saved.certificate) == (row.scope, row.tested_on, row.certificate)
    and saved.entered == signed
    and saved.withdrawal is none
    and saved.struck_papers.is_empty()
    and if saved.paper is some(added) { added.source == source and added.signed == signed }
}

spec fn is_saved_as(
  id: Str,
  row: Row,
  source: Source,
  before: State,
  after: State,
  signed: Signature,
) -> Bool {
  after.qualifications.row(id) is some(stored)
    and may_enter(row, stored.owner, before, signed.inspector_id, signed.on)
    and as_saved.qualification(after, stored.owner, id) is some(saved)
    and is_made_of(saved, row, source, signed)
    and has_dates_of(row, saved.paper?.dates)
}
