// Values that the tests share.
import time { Date }
import ./logbook { Job, Logbook, Paper, Qualification, Remark, Signature }
import ./welds { Day, Scope, Thickness, Work }

pub fn day(text: Str) -> Day {
  Day.of(Date.parse(text) else panic("that isn't a date")) else panic("that's too long ago")
}

// Six millimeters of stainless steel, by TIG.
pub fn work(done_on: Str, description: Str = "Handrail") -> Work {
  Work { description, done_on: day(done_on), process: :tig, metal: :stainless_steel, thickness: 6 }
}

// A range of stainless steel, by TIG.
pub fn scope(thinnest: Thickness, thickest: Thickness?) -> Scope {
  Scope { process: :tig, metal: :stainless_steel, thinnest, thickest }
}

pub fn signature(on: Str) -> Signature { Signature { inspector: "Ivy", on: day(on) } }

// A job's id is its date.
pub fn waiting(done_on: Str) -> Job {
  Job { id: done_on, work: work(done_on), logged_on: day(done_on) }
}

pub fn confirmed(done_on: Str) -> Job {
  Job { ..waiting(done_on), status: :confirmed(signature(done_on)) }
}

pub fn rejected(done_on: Str) -> Job {
  Job { ..waiting(done_on), status: :rejected(Remark { signed: signature(done_on), reason: "No" }) }
}

// A qualification's id is its test date.
pub fn qualification(tested_on: Str, covers: Scope = scope(3, 12)) -> Qualification {
  Qualification {
    id: tested_on,
    scope: covers,
    tested_on: day(tested_on),
    certificate: "",
    entered: signature(tested_on),
  }
}

pub fn days(texts: [Str]) -> List<Date> { texts.map(text => Date { ..day(text) }) }

pub fn with_paper(held: Qualification, dates: [Str]) -> Qualification {
  Qualification {
    ..held,
    paper: Paper { source: "Binder", dates: days(dates), signed: held.entered },
  }
}

pub fn book(today: Str, qualifications: [Qualification], jobs: [Job]) -> Logbook {
  Logbook {
    welder_id: "ann",
    welder: "Ann",
    is_own: true,
    may_sign: false,
    today: day(today),
    qualifications,
    jobs,
  }
}
