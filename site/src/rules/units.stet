// Reads and writes lengths as people do.
import json { Json }

// The rules count every length in ticks. A millimeter, a sixteenth of an inch and a tenth of one
// are each an even number of them, so half a repeat is exact too. Projects are saved in
// ticks, so changing this takes a new version of Project.
pub const mm = 800
pub const inch = 254 * mm / 10
pub const foot = 12 * inch

// An entry is rounded to the nearest multiple of this, which is 1/400 mm.
const finest_entry = 2

pub fn nearest_mm(length: Int) -> Int { Units.metric.rounded(length) / mm }

// The drawings are in millimeters.
pub fn to_mm(length: Int) -> F64 { F64(length) / F64(mm) }

// `symbol` is the unit of a number that's typed without one, and lengths are shown to the nearest
// `step`.
pub table Units | symbol: Str | label: Str    | step: Int | hint: Str {
  metric        | "cm"        | "Centimeters" | mm        | "240 or 2.4 m"
  imperial      | "in"        | "Inches"      | inch / 16 | "20 1/2 or 8 ft 6 in"
}

pub Units is Json

pub fn Units.rounded(self, length: Int) -> Int { (length + @step / 2) / @step * @step }

// The length from one point of a roll to another, as it's shown. A half drop can leave lengths that
// are midway between two steps. Those go up and down in turn, so that the halves don't build up.
pub fn Units.between(self, from: Int, to: Int) -> Int {
  is_midway = (to - from) % @step == @step / 2
  if is_midway { @rounded(to) - @rounded(from) } else { @rounded(to - from) }
}

// The number alone, as it goes in a field.
pub fn Units.number(self, length: Int) -> Text {
  steps = @rounded(length) / @step
  match self {
    :metric => decimal(steps)
    :imperial => fraction(steps)
  }
}

pub fn Units.length(self, length: Int) -> Text { "{@number(length)} {@symbol}" }

// The limits are rounded inward to whole units, so that both of them can be entered. That would
// lose too much of a limit under two units, which is rounded to a step.
pub fn Units.range(self, least: Int, most: Int) -> Text {
  unit = match self {
    :metric => 10 * mm
    :imperial => inch
  }

  limit = if most < 2 * unit { @number(most / @step * @step) } else { "{most / unit}" }
  "{least.ceil_div(unit)} to {limit} {@symbol}"
}

// A length that's better given in meters or feet, such as a total.
pub fn Units.distance(self, length: Int) -> Text {
  match self {
    :metric => "{(to_mm(length) / 1000.0).to_fixed(3)} m"
    :imperial => "{(F64(length) / F64(foot)).to_fixed(1)} ft"
  }
}

pub fn Units.area(self, area: Int) -> Text {
  match self {
    :metric => "{(F64(area) / F64(1_000_000 * mm * mm)).to_fixed(2)} m²"
    :imperial => "{(F64(area) / F64(foot * foot)).to_fixed(1)} ft²"
  }
}

fn decimal(tenths: Int) -> Text {
  if tenths % 10 == 0 { "{tenths / 10}" } else { "{tenths / 10}.{tenths % 10}" }
}

fn fraction(count: Int) -> Text {
  whole = count / 16
  var above = count % 16, below = 16
  if above == 0 { return "{whole}" }
  while above % 2 == 0 { (above, below) = (above / 2, below / 2) }
  if whole == 0 { "{above}/{below}" } else { "{whole} {above}/{below}" }
}

// A length that names its unit is understood in either system.
pub fn Units.read(self, typed: Str) -> Int? {
  text = respell(typed)
  length = if text.strip_suffix("mm") is some(rest) {
    F64(mm) * try read_number(rest)
  } else if text.strip_suffix("cm") is some(rest) {
    F64(10 * mm) * try read_number(rest)
  } else if text.strip_suffix("m") is some(rest) {
    F64(1000 * mm) * try read_number(rest)
  } else if text.strip_suffix("yd") is some(rest) {
    F64(3 * foot) * try read_number(rest)
  } else if self is :imperial or text.has('\'') or text.has('"') {
    try read_feet_and_inches(text)
  } else {
    F64(10 * mm) * try read_number(text)
  }

  ((length / F64(finest_entry)).round() * F64(finest_entry)).to_int()
}

const fraction_signs: [(Str, Str)] = [
  ("¼", "1/4"), ("½", "1/2"), ("¾", "3/4"), ("⅛", "1/8"), ("⅜", "3/8"), ("⅝", "5/8"), ("⅞", "7/8"),
]

// Phones turn quotation marks into curly ones. An abbreviation takes its punctuation with it.
fn respell(typed: Str) -> Text {
  var text = typed.trim().lower_ascii()
  for spelling in ["feet", "foot", "ft.", "ft,", "ft", "’", "′"] {
    text = text.replace(spelling, "'")
  }

  for spelling in ["inches", "inch", "in.", "in", "”", "\u{2033}", "''"] {
    text = text.replace(spelling, "\"")
  }

  for spelling in ["yards", "yard", "yds"] { text = text.replace(spelling, "yd") }

  // The spaces keep a fraction's digits apart from those on either side.
  for (sign, spelled) in fraction_signs { text = text.replace(sign, " {spelled} ") }

  text
}

fn read_feet_and_inches(text: Str) -> F64? {
  (first, rest) = text.cut('\'')
  after_feet = rest else return F64(inch) * try read_inches(first)
  F64(foot) * try read_number(first) + F64(inch) * try read_inches_after_feet(after_feet.trim())
}

fn read_inches_after_feet(text: Str) -> F64? {
  if text.is_empty() { return 0.0 }
  figures = (text.strip_prefix("-") else text).trim()

  // 8'.5" could mean five inches, or half of one.
  if figures.starts_with(".") or figures.starts_with(",") { return none }
  inches = try read_inches(figures)

  // 8'-6" is a length, but 8'-102" is a range.
  if text.starts_with("-") and inches >= 12.0 { none } else { inches }
}

// Reads 20, 20.5, 20 1/2, 20-1/2 or 1/2.
fn read_inches(marked: Str) -> F64? {
  text = (marked.strip_suffix("\"") else marked).trim()
  (before, some(below)) = text.cut('/') else return read_number(text)
  divisor = try below.parse_digits(10)
  (first, second) = if before.has('-') { before.cut('-') } else { before.cut(' ') }
  whole = if second is none { 0 } else { try first.trim().parse_digits(10) }
  above = try (second else first).trim().parse_digits(10)

  // 201/2 is surely a slip for 20 1/2, and not a way to write 100.5.
  if above >= divisor { return none }
  F64(whole) + F64(above) / F64(divisor)
}

// A comma is a decimal mark. 1,005 could be meant either way, so it isn't read.
fn read_number(spaced: Str) -> F64? {
  text = spaced.trim()
  if not text.bytes.all(byte => byte is '0'..='9' | '.' | ',') { return none }
  if text.cut(',').1?.size == some(3) { return none }
  text.replace(",", ".").to_float()
}
