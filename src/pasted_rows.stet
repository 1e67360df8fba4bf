// Reads the rows that an inspector pastes from a spreadsheet. Each is a qualification and its
// paper.
import calls
import time { Date }
import unicode
import ../share/paper
import ../share/welds { Certificate, Day, Metal, Millimeters, Process, Scope, Thickness }
import ./qualifications { WeldTest }

const most_rows = 200

// Lines are numbered from 1, counting the blank ones.
pub data Line { number: Int, text: Text }

pub data Row {
  name: Text,
  scope: Scope,
  tested_on: Day,
  certificate: Certificate,
  dates: List<Date>,
}

pub fn Row.weld_test(self) -> WeldTest {
  WeldTest { scope: @scope, tested_on: @tested_on, certificate: @certificate }
}

// Leaves out the lines that are blank.
pub fn lines_of(text: Str) -> List<Line> {
  claim if succeeds { 1 <= result.size <= 200 }
  claim if succeeds {
    every at, line in text.lines() {
      line.is_blank() or result.has(Line { number: at + 1, text: line })
    }
  }

  var lines = List<Line>()
  for at, line in text.lines() {
    invariant every i in 0..at {
      text.lines()[i].is_blank() or lines.has(Line { number: i + 1, text: text.lines()[i] })
    }

    if line.is_blank() { continue }
    if lines.size == most_rows {
      fail calls.invalid("Paste up to {most_rows} rows at a time.", field: "rows")
    }

    lines.push(Line { number: at + 1, text: line })
  }

  if lines.is_empty() { fail calls.invalid("Paste at least one row.", field: "rows") }
  lines
}

// Fails with the first thing that's wrong with the line.
pub fn read(line: Str) -> Row {
  cells = line.split('\t').list().map(cell => unicode.trim(cell))
  [name, process, metal, thinnest, thickest, tested_on, ..] =
    cells else fail calls.invalid("A row needs six cells or more, with tabs between them.")
  Row {
    name,
    scope: read_scope(process, metal, thinnest, thickest),
    tested_on: Day.of(paper.read_date(tested_on))
      else fail calls.invalid("Check the year of {tested_on}."),
    certificate: Certificate.of(cells.get(6) else "")
      else fail calls.invalid("Keep the certificate's number to 60 characters."),
    dates: cells[min(7, cells.size)..]
      .filter(cell => not cell.is_blank())
      .map(cell => paper.read_date(cell)),
  }
}

fn read_scope(process_cell: Str, metal_cell: Str, from_cell: Str, to_cell: Str) -> Scope {
  process = Process.all.first_where(it => is_any_of(process_cell, [
    it.short_name,
    it.initials,
    it.label,
  ])) else fail calls.invalid("“{process_cell}” isn't a process.")
  metal = Metal.all.first_where(it => is_any_of(metal_cell, [it.label]))
    else fail calls.invalid("“{metal_cell}” isn't a metal.")
  thinnest = read_thickness(from_cell)
  thickest = if to_cell.is_blank() { none } else { some(read_thickness(to_cell)) }
  if thinnest > (thickest else thinnest) {
    fail calls.invalid("The range has to go from the thinnest to the thickest.")
  }

  Scope { process, metal, thinnest, thickest }
}

fn is_any_of(cell: Str, names: [Str]) -> Bool {
  names.any(name => unicode.name_key(name) == unicode.name_key(cell))
}

fn read_thickness(cell: Str) -> Thickness {
  if Millimeters.read(cell) is some(length) and Thickness.of(length) is some(thickness) {
    return thickness
  }

  fail calls.invalid("“{cell}” isn't a thickness such as 1.25, over 0 and up to 1000.")
}
