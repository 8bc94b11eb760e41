// Reads and writes lengths as people do. Whatever is typed is rounded to a millimeter.
import json { Json }

// The rules count every length in ticks, and this is how many there are in a millimeter.
pub const mm = 1

// The drawings are in millimeters.
pub fn to_mm(length: Int) -> F64 { F64(length) / F64(mm) }

const mm_per_inch = 25.4
const mm_per_foot = 304.8

// `symbol` is the unit of a number that's typed without one.
pub table Units | symbol: Str | label: Str    | hint: Str {
  metric        | "cm"        | "Centimeters" | "240 or 2.4 m"
  imperial      | "in"        | "Inches"      | "20 1/2 or 8 ft 6 in"
}

pub Units is Json

// The number alone, as it goes in a field. Inches are to the nearest sixteenth.
pub fn Units.number(self, length: Int) -> Text {
  match self {
    :metric => decimal(length / mm)
    :imperial => fraction(sixteenths(length))
  }
}

pub fn Units.length(self, length: Int) -> Text { "{@number(length)} {@symbol}" }

// The limits are rounded inward to whole units, so that both of them can be entered.
pub fn Units.range(self, least: Int, most: Int) -> Text {
  tenths_of_mm = match self {
    :metric => 100
    :imperial => 254
  }

  "{(least * 10).ceil_div(tenths_of_mm)} to {most * 10 / tenths_of_mm} {@symbol}"
}

// A length that's better given in meters or feet, such as a total.
pub fn Units.distance(self, length: Int) -> Text {
  match self {
    :metric => "{(to_mm(length) / 1000.0).to_fixed(3)} m"
    :imperial => "{(to_mm(length) / mm_per_foot).to_fixed(1)} ft"
  }
}

pub fn Units.area(self, area: Int) -> Text {
  square_mm = F64(area) / F64(mm * mm)
  match self {
    :metric => "{(square_mm / 1_000_000.0).to_fixed(2)} m²"
    :imperial => "{(square_mm / mm_per_foot / mm_per_foot).to_fixed(1)} ft²"
  }
}

fn sixteenths(length: Int) -> Int { (length / mm * 160 + 127) / 254 }

fn decimal(tenths: Int) -> Text {
  if tenths % 10 == 0 { "{tenths / 10}" } else { "{tenths / 10}.{tenths % 10}" }
}

fn fraction(count: Int) -> Text {
  whole = count / 16
  var above = count % 16, below = 16
  if above == 0 { return "{whole}" }
  while above % 2 == 0 { (above, below) = (above / 2, below / 2) }
  if whole == 0 { "{above}/{below}" } else { "{whole} {above}/{below}" }
}

// A length that names its unit is understood in either system.
pub fn Units.read(self, typed: Str) -> Int? {
  text = respell(typed)
  millimeters = if text.strip_suffix("mm") is some(rest) {
    try read_number(rest)
  } else if text.strip_suffix("cm") is some(rest) {
    10.0 * try read_number(rest)
  } else if text.strip_suffix("m") is some(rest) {
    1000.0 * try read_number(rest)
  } else if self is :imperial or text.has('\'') or text.has('"') {
    try read_feet_and_inches(text)
  } else {
    10.0 * try read_number(text)
  }

  (millimeters.round() * F64(mm)).to_int()
}

// Phones turn quotation marks into curly ones.
fn respell(typed: Str) -> Text {
  var text = typed.trim().lower_ascii()
  for spelling in ["feet", "foot", "ft", "’", "′"] { text = text.replace(spelling, "'") }
  for spelling in ["inches", "inch", "in", "”", "\u{2033}", "''"] {
    text = text.replace(spelling, "\"")
  }

  text
}

fn read_feet_and_inches(text: Str) -> F64? {
  (first, rest) = text.cut('\'')
  after_feet = rest else return mm_per_inch * try read_inches(first)
  inches = if after_feet.is_blank() { 0.0 } else { try read_inches(after_feet) }
  mm_per_foot * try read_number(first) + mm_per_inch * inches
}

// Reads 20, 20.5, 20 1/2 or 1/2.
fn read_inches(marked: Str) -> F64? {
  text = (marked.strip_suffix("\"") else marked).trim()
  (before, some(below)) = text.cut('/') else return read_number(text)
  divisor = try below.parse_digits(10)
  (first, second) = before.cut(' ')
  whole = if second is none { 0 } else { try first.parse_digits(10) }
  above = try (second else first).trim().parse_digits(10)

  // 201/2 is surely a slip for 20 1/2, and not a way to write 100.5.
  if above >= divisor { return none }
  F64(whole) + F64(above) / F64(divisor)
}

// A comma is a decimal mark. 1,005 could be meant either way, so it isn't read.
fn read_number(spaced: Str) -> F64? {
  text = spaced.trim()
  if not text.bytes.all(byte => byte is '0'..='9' | '.' | ',') { return none }
  if text.cut(',').1?.size == some(3) { return none }
  text.replace(",", ".").to_float()
}
