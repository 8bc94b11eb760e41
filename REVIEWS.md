# Reviews

## 2027-01-08, at 4ca953e

One bug, in reading feet and inches. All that follows was seen on the released page in Chromium, except the counts of generated rooms under the first gap, which ran natively.

### Bug

**A dot or comma after "ft" turns the inches into a fraction of one, with no warning.**
- Input: start from "Four bare walls", switch to inches, enter `7ft.11in` as Wall 1's height, and press "Give all walls this height".
- Right answer: 95 in, 8 rolls and strips cut 98 15/16 in, as `7 ft 11 in` gives, since "ft." is a usual way to write feet. A refusal would do too, as `7 ft. 11 in.` gets.
- What it did: took the height as 84 1/8 in, said "Buy 6 rolls", and listed every strip as 88 1/16 in, which is about 7 in shorter than the wall. The only sign is the figure in the field. `7 ft.11 in` and `7ft,11in` do the same, and `8ft.6in` becomes 96 5/8 in.

### Gaps for the owner to decide

README.md names each of these, and the page warns of none. Lengths are centimeters, sizes are width × height, and rolls are 53 × 1005.

1. **Entering a window can add a roll.** Take four walls of 300 × 295, and a 61 repeat with a half drop. Wall 1 has a door of 86 × 205, 51 from its corner. Wall 3 has a window of 150 × 120, 22 from its corner and 70 up, and Wall 4 one of 130 × 120, 50 from its corner and 90 up. That's 7 rolls. Add to Wall 2 a window of 140 × 100, 20 from its corner and 80 up, and it's "Buy 8 rolls", though the first plan still papers the room. It's rare: a third window added a roll in 1 of 1,500 generated rooms. The quicker search was used in 76 of them with two windows, and 339 with three.
2. **"A spare strip" may fit only the lowest wall.** Walls of 159 × 240 and 53 × 90, with plain paper and fresh strips, give "enough left for a spare strip" and "keep it for repairs". What's left is 155, and three of the four strips need 250.
3. **A room that was saved before inches were exact can be a roll short.** An old save with a wall of 2084 × 2388 mm, rolls of 521 × 10,058 mm and a trim of 51 mm shows as 82 1/16 × 94 in, on 20 1/2 in paper, and says 4 strips and 1 roll. Typing those same two widths again gives 5 strips and 2 rolls.

### Also noticed

- With "Stop after 6 rolls" on, the bedroom prints partly bare, and the switch that explains it isn't printed.
- In Chromium's PDF, the pattern on the rolls is smeared into streaks. The cuts and their figures are right.

### Tried, with nothing found

- 1,981 generated rooms, read off the page and checked against a separate model: pieces, pattern, skips, each roll's sum, the breakdown's total, slivers, the plumb line and refusals. They mixed laps, centering, half drops, spoiled starts and walls of different heights.
- 30,000 more rooms planned natively, with repeats up to 3.9 m. None panicked or hung.
- About 1,200 random steps in two tabs: entries, drags, the slider, undo, links, examples and "Find the best width". There was no panic, and after every sixth step the plan was the one that a fresh load gave.
- Opening a link twice and getting the replaced room back, an unreadable save, half-typed entries, the cutting list's orders, printing from a phone's width and in dark mode, and about 45 ways to write a length.
- Five rooms of 8,640 pieces, which loaded in 7 to 12 s.
