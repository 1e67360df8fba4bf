// Values that the tests share.
import time { Date }
import ./welds { Day, Scope, Thickness, Work }

pub fn day(text: Str) -> Day {
  Day.of(Date.parse(text) else panic("that isn't a date")) else panic("that's too long ago")
}

// Six millimeters of stainless steel, by TIG.
pub fn work(done_on: Str, description: Str = "Handrail") -> Work {
  Work { description, done_on: day(done_on), process: :tig, metal: :stainless_steel, thickness: 6 }
}

// A range of stainless steel, by TIG.
pub fn scope(thinnest: Thickness, thickest: Thickness?) -> Scope {
  Scope { process: :tig, metal: :stainless_steel, thinnest, thickest }
}
