test "metric lengths are read as people write them" {
  expect Units.metric.read(each("240", " 240 CM ", "2.4m", "2,40 m", "2400 mm")) == 2400 * mm
  expect Units.metric.read("26,5") == 265 * mm
  expect Units.metric.read("0") == 0
}

test "feet and inches are read as people write them" {
  typed = each("102", `102"`, `8' 6"`, "8'6", "8 ft 6 in", "8.5 feet", "8’ 6”", "102 inches")
  expect Units.imperial.read(typed) == 102 * inch
  expect Units.imperial.read(each("20 1/2", "20.5", "1 ft 8 1/2 in")) == 41 * inch / 2
  expect Units.imperial.read("3/4") == 3 * inch / 4
}

test "millimeters, sixteenths and tenths are read exactly, and each has an exact half" (
  count: u16,
) {
  expect Units.metric.read("{count / 10}.{count % 10}") == Int(count) * mm
  expect Units.metric.read("{count / 1000}.{(count % 1000).zero_pad(3)} m") == Int(count) * mm
  for (typed, parts) in [("{count / 16} {count % 16}/16", 16), ("{count / 10}.{count % 10}", 10)] {
    length = Units.imperial.read(typed) else panic("unreadable")
    expect length * parts * 10 == Int(count) * 254 * mm and length % 2 == 0
  }
}

test "a finer entry is rounded to the nearest 1/400 mm" {
  expect Units.metric.read("240.04") == 2400 * mm + 4 * mm / 10
  expect Units.metric.read("1.0012 mm") == mm
  expect Units.metric.read("1.0013 mm") == mm + mm / 400
}

test "lengths are read as a plan or a label gives them" {
  expect Units.imperial.read(`12'-6"`) == 150 * inch
  expect Units.imperial.read(`12'-6 1/2"`) == 301 * inch / 2
  expect Units.imperial.read(each("20-1/2", "20½", "20 ½")) == 41 * inch / 2
  for units in Units.all {
    expect units.read("11 yd") == 396 * inch and units.read("5.5 yards") == 198 * inch
    expect units.read("-6") is none and units.read("20-30") is none
  }
}

test "a dot or comma straight after ft, or a dot after in, is only punctuation" {
  typed = each("7ft.11in", "7 ft.11 in", "7ft,11in", "7 ft. 11 in.", "7 ft, 11 in", "95 in.")
  expect Units.imperial.read(typed) == 95 * inch and Units.metric.read(typed) == 2413 * mm
  expect Units.imperial.read("8ft.6in") == 102 * inch and Units.imperial.read("8 ft.") == 96 * inch
}

test "after feet, a decimal needs a digit before its mark" {
  expect each(Units.all).read(each(`8'.5"`, "8 ft .5 in", "8 ft. ,5", `8'-.5"`)) is none
  expect Units.imperial.read("8 ft 0.5 in") == 193 * inch / 2
  expect Units.imperial.read("8.5 ft") == 102 * inch and Units.imperial.read(".5 in") == inch / 2
}

type Feet = Int where 0 <= it <= 330
type Inches = Int where 0 <= it <= 11
type Eighths = Int where 0 <= it <= 7

// The ways to write a length in feet and inches, with no mark after the inches.
fn spellings(feet: Feet, inches: Inches, eighths: Eighths) -> List<Text> {
  plain = ["", "1/8", "1/4", "3/8", "1/2", "5/8", "3/4", "7/8"][eighths]
  sign = ["", "⅛", "¼", "⅜", "½", "⅝", "¾", "⅞"][eighths]
  var all = List<Text>()
  for before in ["", "{feet}'", "{feet}' ", "{feet}'-", "{feet}’ - ", "{feet} ft-"] {
    whole = if before.is_empty() { 12 * feet + inches } else { inches }
    all.push("{before}{whole}{sign}")
    if eighths == 0 { continue }
    for part in [plain, sign] {
      for joint in [" ", "-", " - "] { all.push("{before}{whole}{joint}{part}") }
      if whole == 0 { all.push("{before}{part}") }
    }
  }

  all
}

test "every spelling of feet and inches is read alike, and refused after a minus" (
  feet: Feet,
  inches: Inches,
  eighths: Eighths,
) {
  length = (96 * feet + 8 * inches + eighths) * inch / 8
  for typed in spellings(feet, inches, eighths) {
    expect Units.imperial.read(typed) == length and Units.metric.read("{typed}\"") == length
    expect Units.imperial.read("-{typed}") is none
  }
}

// The text with a dot or a comma put in at each place in turn, except between two digits or before
// the first, where it's a decimal mark.
fn punctuated(text: Str) -> List<Text> {
  var all = List<Text>()
  for at in 1..=text.size {
    if at < text.size and text[at - 1].is_digit() and text[at].is_digit() { continue }
    before = text.first_bytes(at)
    after = text.strip_prefix(before) else panic("it's the start of the text")
    for mark in [".", ",", ". ", ", "] { all.push("{before}{mark}{after}") }
  }

  all
}

test "stray dots and commas never change a length, though they may get it refused" (
  feet: Feet,
  inches: Inches,
  units: Units,
) {
  set_time_limit(120s)
  for after_feet in ["'", "’ ", "′-", "ft", " FT ", " ft - ", " feet ", "foot"] {
    for after_inches in ["", `"`, "in", " inches"] {
      for once in punctuated("{feet}{after_feet}{inches}{after_inches}") {
        twice = if after_inches == "in" { punctuated(once) } else { [] }
        for typed in twice + [once] {
          length = units.read(typed) else continue
          expect (typed, length) == (typed, feet * foot + inches * inch)
        }
      }
    }
  }
}

test "yards are read in either system" (tenths: u16, units: Units) {
  for name in ["yd", " yds", " Yard", " yards"] {
    expect units.read("{tenths / 10}.{tenths % 10}{name}") == Int(tenths) * 36 * inch / 10
    expect units.read("-{tenths}{name}") is none
  }
}

test "a range is never taken for a length" {
  ascending = [
    "1/4",
    "½",
    "3/4",
    "6",
    `6"`,
    "6½",
    "6-3/4",
    "1'",
    `18"`,
    "20",
    "20 1/2",
    "1 yd",
    "8'",
    `8'-6"`,
    "108",
    "11 yd",
  ]
  for index, low in ascending {
    for high in ascending[index + 1..] {
      for dash in ["-", " - ", "–"] {
        expect Units.all.all(units => units.read("{low}{dash}{high}") is none)
      }
    }
  }
}

test "a named unit wins over the page's own" {
  expect Units.imperial.read("53 cm") == 530 * mm
  expect Units.metric.read("33 ft") == 396 * inch
}

test "what isn't one plain length is refused" {
  typed = each(
    "",
    "m",
    "'",
    "tall",
    "-5",
    "1e3",
    "nan",
    "1,005",
    "2 40",
    "1/0",
    "201/2",
    "1.2.3",
    "12'-",
    "12'--6",
    "20-",
    "20--1/2",
    "½5",
    "½½",
    "20.5½",
    "yd",
    "99999999999999999999999",
  )
  expect each(Units.all).read(typed) is none
}

test "lengths are written without needless digits" {
  expect [0, 265, 2400].map(length => Units.metric.length(length * mm))
    == ["0 cm", "26.5 cm", "240 cm"]
  expect [19, 521, 640, 2438].map(length => Units.imperial.number(length * mm))
    == ["3/4", "20 1/2", "25 3/16", "96"]
  expect (Units.metric.distance(10_050 * mm), Units.imperial.distance(10_058 * mm))
    == ("10.050 m", "33.0 ft")
  expect (Units.metric.area(5_326_500 * mm * mm), Units.imperial.area(5_326_500 * mm * mm))
    == ("5.33 m²", "57.3 ft²")
}

expect Units.imperial.range(250 * mm, 3000 * mm) == "10 to 118 in"

test "a field's own text reads back as the same text, and within half a step" (
  length: u32,
  units: Units,
) {
  shown = units.number(length)
  again = units.read(shown) else panic("unreadable")
  expect units.number(again) == shown
  expect (again - length).abs() <= if units is :metric { mm / 2 } else { inch / 32 }
}
