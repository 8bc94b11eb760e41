import ./samples { study }

test "every length and choice in an old save is read as it was meant" {
  saved = `{"walls":[{"width":1500,"height":2400,"openings":[{"kind":"door","left":400,"sill":0,`
    + `"width":800,"height":2000}]},{"width":1400,"height":2400,"openings":[{"kind":"window",`
    + `"left":300,"sill":900,"width":1000,"height":1200}]}],"paper":{"width":500,"length":10000,`
    + `"repeat":800,"matching":"half_drop","roll_start":"pattern_top"},`
    + `"hanging":{"trim":51,"corners":"fresh_strip","first_strip_percent":40}}`
  expect json.try_decode<Project>(saved) == Project {
    walls: study.walls,
    paper: Paper { ..study.paper, matching: :half_drop },
    hanging: Hanging { trim: 51 * mm, corners: :fresh_strip, first_strip_percent: 40 },
  }

  expect json.try_decode<Project>(saved.replace("2400", "20001")) is none
}

test "a new save is never taken for an old one" (entered: Project) {
  expect json.try_decode<Project>(json.encode(entered)) == entered
  expect json.try_decode<List<Project>>(json.encode([entered][..])) == some([entered])
}
