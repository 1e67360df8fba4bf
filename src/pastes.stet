// Enters a whole shop's qualifications and their paper at once, from pasted rows.
import calls
import time { Date }
import unicode
import server/backend { Now, ServerZone, Tx, User }
import server/private_rows { Private }
import ../share/chains { Standing }
import ../share/logbook
import ../share/paper
import ../share/welds { PaperDates, Source }
import ./access { Caller }
import ./calendar
import ./logbooks
import ./names
import ./pasted_rows { Row }
import ./qualifications
import ./state { Paper, Qualification, Signature, State }

pub data Fault { line: Int, message: Text }

pub data Outlook {
  line: Int,
  welder: Text,
  title: Text,
  tested_on: Date,
  certificate: Text,
  paper_dates: Int,
  standing: Standing,
  last_day: Date,
}

// Each row is in one list or the other, in the order of the lines.
pub data Preview { outlooks: List<Outlook>, faults: List<Fault> }

export query preview(user: User, db: State, now: Now, zone: ServerZone, rows: Text) -> Preview {
  caller = access.reader(user)
  caller.check_is_inspector()
  today = calendar.date_at(now, zone)
  checked = check_all(db, caller, rows, today)

  var outlooks = List<Outlook>()
  for welder_id in Set.of(checked.entries.map(entry => copy entry.welder_id)) {
    theirs = checked.entries.filter(entry => entry.welder_id == welder_id)
    outlooks.append(outlooks_in(logbooks.logbook_of(db, caller, welder_id, today), theirs))
  }

  Preview { outlooks: outlooks.sorted_by(outlook => outlook.line), faults: checked.faults }
}

// All of a welder's rows go in their logbook first, since one may replace another.
fn outlooks_in(take book: logbook.Logbook, entries: [Entry]) -> List<Outlook> {
  book.qualifications.append(entries.map(entry => entry.as_shown(book.today)))
  entries.map(entry => {
    chain = chains.of(entry.as_shown(book.today), book)
    Outlook {
      line: entry.line,
      welder: book.welder,
      title: entry.row.scope.title(),
      tested_on: entry.row.tested_on,
      certificate: entry.row.certificate,
      paper_dates: entry.dates?.size else 0,
      standing: chain.standing,
      last_day: chain.last_day,
    }
  })
}

// Returns the new qualifications' ids. The rows are checked afresh, since someone may have entered
// one of them since the preview.
export mutation save(
  edit db: State,
  edit tx: Tx,
  zone: ServerZone,
  source: Source,
  rows: Text,
) -> List<Text> {
  caller = access.writer(tx)
  caller.check_is_inspector()
  signed = calendar.signature(tx, zone)
  checked = check_all(db, caller, rows, signed.on)
  if checked.faults.first() is some(fault) {
    fail calls.invalid("Nothing was saved. Line {fault.line}: {fault.message}", field: "rows")
  }

  var ids = List<Text>()
  for entry in checked.entries {
    id = tx.new_id()
    db.qualifications.insert(id, Private(entry.welder_id, entry.as_saved(source, signed)))
    ids.push(id)
  }

  ids
}

// ## Checking the rows

// A row that could be entered. `dates` is none if it has no paper.
data Entry { line: Int, welder_id: Text, row: Row, dates: PaperDates? }
data Checked { entries: List<Entry> = [], faults: List<Fault> = [] }

fn check_all(db: State, caller: Caller, rows: Str, today: Date) -> Checked {
  var checked = Checked {}
  for line in pasted_rows.lines_of(rows) {
    entry = check_line(db, caller, line, checked.entries, today) catch e {
      checked.faults.push(Fault { line: line.number, message: e.message })
      continue
    }

    checked.entries.push(entry)
  }

  checked
}

fn check_line(
  db: State,
  caller: Caller,
  line: pasted_rows.Line,
  earlier: [Entry],
  today: Date,
) -> Entry {
  row = pasted_rows.read(line.text)
  welder_id = names.only_one_called(db, row.name)
  access.check_may_qualify(db, caller, welder_id)
  qualifications.check_is_new(
    db, caller, welder_id, row.scope, row.tested_on, row.certificate, today,
  )
  if earlier.first_where(entry => entry.is_same_as(welder_id, row)) is some(first) {
    fail calls.invalid("It repeats line {first.line}.")
  }

  dates = if row.dates.is_empty() {
    none
  } else {
    some(paper.checked_dates(row.dates, row.tested_on, today))
  }

  Entry { line: line.number, welder_id, row, dates }
}

fn Entry.is_same_as(self, welder_id: Str, other: Row) -> Bool {
  @welder_id == welder_id
    and @row.scope == other.scope
    and @row.tested_on == other.tested_on
    and unicode.name_key(@row.certificate) == unicode.name_key(other.certificate)
}

fn Entry.as_saved(self, source: Source, signed: Signature) -> Qualification {
  Qualification {
    scope: @row.scope,
    tested_on: @row.tested_on,
    certificate: @row.certificate,
    entered: signed,
    paper: @dates.map(dates => Paper { source, dates, signed }),
  }
}

// It has no id or signature yet, and a chain depends on neither.
fn Entry.as_shown(self, today: Date) -> logbook.Qualification {
  signed = logbook.Signature { inspector: "", on: today }
  logbook.Qualification {
    id: "",
    scope: @row.scope,
    tested_on: @row.tested_on,
    certificate: @row.certificate,
    entered: signed,
    paper: @dates.map(dates => logbook.Paper { source: "", dates, signed }),
  }
}
