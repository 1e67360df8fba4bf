import ../share/samples { day, days, scope }

fn row(cells: Str) -> Row { read(cells.replace("|", "\t")) }

test "a row is read whatever its case, the spaces round its cells or its empty paper cells" {
  expect row("ann \u{a0}| gtaw|STAINLESS steel |1.5| 4|2025-08-31 | W-7 |2026-02-28| |2026-01-05|")
    == Row {
      name: "ann",
      scope: scope(1.5, 4),
      tested_on: day("2025-08-31"),
      certificate: "W-7",
      dates: days(["2026-02-28", "2026-01-05"]),
    }
}

test "a row needs no upper limit, certificate or paper" {
  expect row("Bo|TIG|Stainless steel|5||2026-12-10{each("", "|", "||||")}") == Row {
    name: "Bo",
    scope: scope(5, none),
    tested_on: day("2026-12-10"),
    certificate: "",
    dates: [],
  }
}

test "each process is known by its name or its initials, and each metal by its name" {
  names = ["Stick", "mig/mag", "TIG", "Flux-cored", "Submerged arc", "Plasma", "Oxy-fuel"]
  initials = ["SMAW", "GMAW", "GTAW", "fcaw", "SAW", "PAW", "OFW"]
  for at, process in Process.all {
    for cell in [names[at], initials[at], "{names[at]} ({initials[at]})"] {
      expect row("Bo|{cell}|Titanium|5||2026-12-10").scope.process == process
    }
  }

  for metal in Metal.all {
    expect row("Bo|TIG|{metal.label}|5||2026-12-10").scope.metal == metal
  }
}

test "a cell that can't be read is named, and nothing is guessed at" {
  (cells, start) = each(
    ("Bo,TIG,Titanium,3,12,2026-12-10", "A row needs six cells or more"),
    ("Bo|TIG|Titanium|3|12", "A row needs six cells or more"),
    ("Bo|MIG|Titanium|3|12|2026-12-10", "“MIG” isn't a process."),
    ("Bo|TIG|Steel|3|12|2026-12-10", "“Steel” isn't a metal."),
    ("Bo|TIG|Titanium||12|2026-12-10", "“” isn't a thickness"),
    ("Bo|TIG|Titanium|0|12|2026-12-10", "“0” isn't a thickness"),
    ("Bo|TIG|Titanium|1,5|12|2026-12-10", "“1,5” isn't a thickness"),
    ("Bo|TIG|Titanium|1.555|12|2026-12-10", "“1.555” isn't a thickness"),
    ("Bo|TIG|Titanium|3|1000.01|2026-12-10", "“1000.01” isn't a thickness"),
    ("Bo|TIG|Titanium|12|3|2026-12-10", "The range has to go from the thinnest"),
    ("Bo|TIG|Titanium|3|12|03/04/2026", "“03/04/2026” isn't a date"),
    ("Bo|TIG|Titanium|3|12|2026-3-4", "“2026-3-4” isn't a date"),
    ("Bo|TIG|Titanium|3|12|1949-12-31", "Check the year of 1949-12-31."),
    ("Bo|TIG|Titanium|3|12|2026-01-10||2026-02-29", "“2026-02-29” isn't a date"),
    (
      "Bo|TIG|Titanium|3|12|2026-01-10||2026-02-01 2026-03-01",
      "“2026-02-01 2026-03-01” isn't a date",
    ),
  )
  expect row(cells) fails e and e.message.starts_with(start)
}

test "a certificate's number has up to 60 characters" {
  expect row("Bo|TIG|Titanium|3|3|2026-12-10| {"é".repeat(60)} ") succeeds
  expect row("Bo|TIG|Titanium|3|3|2026-12-10|{"é".repeat(61)}") fails _
}

test "blank lines are skipped, and count in the numbers but not towards the limit" {
  expect lines_of("\r\na\r\n \t\t\r\nb")
    == [Line { number: 2, text: "a" }, Line { number: 4, text: "b" }]
  expect lines_of("a\n\n".repeat(200)).size == 200
  expect lines_of("a\n".repeat(201)) fails e and e.message == "Paste up to 200 rows at a time."
  expect lines_of(each("", "\t\n")) fails e and e.message == "Paste at least one row."
}
