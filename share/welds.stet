// The words for a weld: its process, its metal and its thickness.
import time { Date }

pub table Process | short_name: Str | initials: Str | label: Str {
  stick           | "Stick"         | "SMAW"        | "Stick (SMAW)"
  mig             | "MIG/MAG"       | "GMAW"        | "MIG/MAG (GMAW)"
  tig             | "TIG"           | "GTAW"        | "TIG (GTAW)"
  flux_cored      | "Flux-cored"    | "FCAW"        | "Flux-cored (FCAW)"
  submerged_arc   | "Submerged arc" | "SAW"         | "Submerged arc (SAW)"
  plasma          | "Plasma"        | "PAW"         | "Plasma (PAW)"
  oxy_fuel        | "Oxy-fuel"      | "OFW"         | "Oxy-fuel (OFW)"
}

pub table Metal   | label: Str {
  carbon_steel    | "Carbon steel"
  low_alloy_steel | "Low-alloy steel"
  stainless_steel | "Stainless steel"
  aluminum        | "Aluminum"
  nickel_alloy    | "Nickel alloy"
  copper_alloy    | "Copper alloy"
  titanium        | "Titanium"
  cast_iron       | "Cast iron"
}

pub type Millimeters = Decimal(2)

// A form shows the message that follows each `where`.
pub type Thickness = Millimeters
  where 0 < it <= 1_000, "Enter a thickness over 0 and up to 1,000 mm."

pub type Day = Date where it.year >= 1950, "Check the year."

pub type Description = Text
  where not it.is_blank() and it.char_count() <= 200,
    "Say what you welded, in up to 200 characters."

pub type Certificate = Text where it.char_count() <= 60, "Keep the number to 60 characters."

pub type Reason = Text
  where not it.is_blank() and it.char_count() <= 500, "Give a reason, in up to 500 characters."

// Where a paper record's dates were read from.
pub type Source = Text
  where not it.is_blank() and it.char_count() <= 200, "Name the source, in up to 200 characters."

pub type PaperDates = List<Date> where 1 <= it.size <= 100

// What a welder says about a job. If its parts differ in thickness, the two thicknesses are the
// thinnest and the thickest, in either order.
pub data Work {
  description: Description,
  done_on: Day,
  process: Process,
  metal: Metal,
  thickness: Thickness,
  other_thickness: Thickness? = none,
}

pub fn Work.thinnest(self) -> Thickness { min(@thickness, @other_thickness else @thickness) }
pub fn Work.thickest(self) -> Thickness { max(@thickness, @other_thickness else @thickness) }

pub fn Work.kind(self) -> Text { kind_text(@process, @metal) }
pub fn Work.range(self) -> Text { range_text(@thinnest(), @thickest()) }

// The welds that a qualification covers. `thickest` is none if there's no upper limit.
pub data Scope { process: Process, metal: Metal, thinnest: Thickness, thickest: Thickness? }
  where thinnest <= (thickest else thinnest),
    "The range has to go from the thinnest to the thickest."

// Whether `outer` covers every weld that `inner` does.
pub spec fn is_within(inner: Scope, outer: Scope) -> Bool {
  inner.process == outer.process
    and inner.metal == outer.metal
    and inner.thinnest >= outer.thinnest
    and if outer.thickest is some(limit) { inner.thickest is some(thickest) and thickest <= limit }
}

// The welds that both cover, if there are any.
pub fn Scope.overlap(self, other: Scope) -> Scope? {
  if @process != other.process or @metal != other.metal { return none }
  thinnest = max(@thinnest, other.thinnest)
  thickest = match (@thickest, other.thickest) {
    (some(mine), some(theirs)) => some(min(mine, theirs))
    (limit, none) | (none, limit) => limit
  }

  if thinnest > (thickest else thinnest) { return none }
  Scope { process: @process, metal: @metal, thinnest, thickest }
}

pub fn Scope.kind(self) -> Text { kind_text(@process, @metal) }

pub fn Scope.range(self) -> Text {
  thickest = @thickest else return "{number_text(@thinnest)} mm and up"
  range_text(@thinnest, thickest)
}

pub fn Scope.title(self) -> Text { "{@kind()}, {@range()}" }

fn kind_text(process: Process, metal: Metal) -> Text {
  "{process.short_name} on {metal.label.lower_ascii()}"
}

fn range_text(thinnest: Millimeters, thickest: Millimeters) -> Text {
  if thinnest == thickest { return "{number_text(thinnest)} mm" }
  "{number_text(thinnest)}–{number_text(thickest)} mm"
}

// Leaves out the zeros that nobody would write, so 6.00 is "6" and 1.50 is "1.5".
pub fn number_text(length: Millimeters) -> Text {
  text = "{length}"
  Text(text.strip_suffix(".00") else text.strip_suffix("0") else text)
}

expect number_text(10.00) == "10" and number_text(1.50) == "1.5" and number_text(19.05) == "19.05"
