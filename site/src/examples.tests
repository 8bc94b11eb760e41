import ./rules/estimate { Estimate }

// Each roll's pieces in order, with where their cuts start in millimeters.
fn cuts(project: Project) -> List<Text> {
  Estimate(project).rolls.map(roll => {
    roll.cuts.map(cut => "{cut.piece.label()}@{cut.start / mm}").join(" ")
  })
}

test "the examples keep their cuts" {
  expect all.map(example => cuts(example.project)) == [
    [
      "1@0 2@2500 3@5000 4@7500",
      "5@0 6@2500 7@5000 8@7500",
      "9@0 10@2500 11@5000 12@7500",
      "13@0 14@2500 15@5000 16@7500",
      "17@0 18@2500 19@5000 20@7500",
      "21@0 22@2500 23@5000",
    ],
    [
      "1@640 3@3840 4@6720",
      "5@640 6@3520 7@6400 2a@9280",
      "8@640 9@3520 10@6400 17a@9280",
      "11@640 12@3520 13@6400 16a@9280",
      "14@640 15@3520 18@6400 23a@9280",
      "19@640 20@3520 21@6400",
      "22@640 24@3840 25@6720",
      "26@640 16b@3520 17b@5120 23b@6400",
    ],
    ["1@760 2@3800 3@6840", "4@760 5@3800 6@6840", "7@760 8@3800"],
    [
      "10a@457 4@1371 17@4486 10b@7029",
      "1@457 16b@3600 6@4800 15a@7915",
      "3@457 16a@3571 2a@3886 5@5029",
      "11a@457 7@1371 14@4486 11b@7029",
      "9@457 13@3657 15b@7029",
      "8@457 12@3657",
    ],
  ]
}
