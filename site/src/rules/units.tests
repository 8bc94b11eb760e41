test "metric lengths are read as people write them" {
  expect Units.metric.read(each("240", " 240 CM ", "2.4m", "2,40 m", "2400 mm")) == 2400 * mm
  expect Units.metric.read("26,5") == 265 * mm
  expect Units.metric.read("0") == 0
}

test "feet and inches are read as people write them" {
  typed = each("102", `102"`, `8' 6"`, "8'6", "8 ft 6 in", "8.5 feet", "8’ 6”", "102 inches")
  expect Units.imperial.read(typed) == 102 * inch
  expect Units.imperial.read(each("20 1/2", "20.5", "1 ft 8 1/2 in")) == 41 * inch / 2
  expect Units.imperial.read("3/4") == 3 * inch / 4
}

test "millimeters, sixteenths and tenths are read exactly, and each has an exact half" (
  count: u16,
) {
  expect Units.metric.read("{count / 10}.{count % 10}") == Int(count) * mm
  expect Units.metric.read("{count / 1000}.{(count % 1000).zero_pad(3)} m") == Int(count) * mm
  for (typed, parts) in [("{count / 16} {count % 16}/16", 16), ("{count / 10}.{count % 10}", 10)] {
    length = Units.imperial.read(typed) else panic("unreadable")
    expect length * parts * 10 == Int(count) * 254 * mm and length % 2 == 0
  }
}

test "a finer entry is rounded to the nearest 1/400 mm" {
  expect Units.metric.read("240.04") == 2400 * mm + 4 * mm / 10
  expect Units.metric.read("1.0012 mm") == mm
  expect Units.metric.read("1.0013 mm") == mm + mm / 400
}

test "lengths are read as a plan or a label gives them" {
  expect Units.imperial.read(`12'-6"`) == 150 * inch
  expect Units.imperial.read(`12'-6 1/2"`) == 301 * inch / 2
  expect Units.imperial.read(each("20-1/2", "20½", "20 ½")) == 41 * inch / 2
  for units in Units.all {
    expect units.read("11 yd") == 396 * inch and units.read("5.5 yards") == 198 * inch
    expect units.read("-6") is none and units.read("20-30") is none
  }
}

test "a named unit wins over the page's own" {
  expect Units.imperial.read("53 cm") == 530 * mm
  expect Units.metric.read("33 ft") == 396 * inch
}

test "what isn't one plain length is refused" {
  typed = each(
    "",
    "m",
    "'",
    "tall",
    "-5",
    "1e3",
    "nan",
    "1,005",
    "2 40",
    "1/0",
    "201/2",
    "1.2.3",
    "99999999999999999999999",
  )
  expect each(Units.all).read(typed) is none
}

test "lengths are written without needless digits" {
  expect [0, 265, 2400].map(length => Units.metric.length(length * mm))
    == ["0 cm", "26.5 cm", "240 cm"]
  expect [19, 521, 640, 2438].map(length => Units.imperial.number(length * mm))
    == ["3/4", "20 1/2", "25 3/16", "96"]
  expect (Units.metric.distance(10_050 * mm), Units.imperial.distance(10_058 * mm))
    == ("10.050 m", "33.0 ft")
  expect (Units.metric.area(5_326_500 * mm * mm), Units.imperial.area(5_326_500 * mm * mm))
    == ("5.33 m²", "57.3 ft²")
}

expect Units.imperial.range(250 * mm, 3000 * mm) == "10 to 118 in"

test "a field's own text reads back as the same text, and within half a step" (
  length: u32,
  units: Units,
) {
  shown = units.number(length)
  again = units.read(shown) else panic("unreadable")
  expect units.number(again) == shown
  expect (again - length).abs() <= if units is :metric { mm / 2 } else { inch / 32 }
}
