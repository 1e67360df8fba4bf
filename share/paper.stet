// Which dates a paper record may have, and what they would do. The page checks them as they're
// typed, and the server again.
import calls
import time { Date }
import ./chains { Chain }
import ./logbook { Logbook, Paper, Qualification }
import ./welds { PaperDates }

// No other form is guessed at, since 03/04 is in March or April by who wrote it.
pub fn read_date(text: Str) -> Date {
  Date.parse(text) else fail refusal("“{text}” isn't a date that's written as 2021-03-01.")
}

// They may have new lines, spaces or commas between them.
pub fn read_dates(text: Str) -> List<Date> {
  text.replace(",", " ").words().list().map(word => read_date(word))
}

// Returns each date once, with the oldest first.
pub fn checked_dates(dates: [Date], tested_on: Date, entered_on: Date) -> PaperDates {
  claim succeeds == are_fair(dates, tested_on, entered_on)
  claim if succeeds { is_tidied(result, dates) }

  if dates.first_where(day => day < tested_on) is some(early) {
    fail refusal("{early} is before the test, which was on {tested_on}.")
  }

  if dates.first_where(day => day > entered_on) is some(late) {
    fail refusal(
      "{late} is after the qualification's entry on {entered_on}, so that work has to be logged as a job."
    )
  }

  different = Set.of(dates).keys().sorted()
  PaperDates.of(different) else fail refusal("A paper record takes 1 to 100 different dates.")
}

// The chain that a qualification would have if just these paper dates counted.
pub fn chain_with(dates: [Date], held: Qualification, book: Logbook) -> Chain {
  chains.of(
    Qualification { ..held, paper: Paper { source: "", dates, signed: held.entered } },
    book,
  )
}

fn refusal(message: Str) -> calls.CallError { calls.invalid(message, field: "dates") }

// ## The claims' own definitions

pub spec fn are_fair(dates: [Date], tested_on: Date, entered_on: Date) -> Bool {
  1 <= Set.of(dates).size <= 100 and every day in dates { tested_on <= day <= entered_on }
}

pub spec fn is_tidied(saved: [Date], sent: [Date]) -> Bool {
  opaque

  (every day: Date { saved.has(day) == sent.has(day) })
    and every i in 1..saved.size { saved[i - 1] < saved[i] }
}
