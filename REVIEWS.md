# Reviews

## 2027-01-08, at 4ca953e

One bug, in reading feet and inches. All that follows was seen on the released page in Chromium, except the counts of generated rooms under the first gap, which ran natively.

### Bug

**A dot or comma after "ft" turns the inches into a fraction of one, with no warning.**
- Input: start from "Four bare walls", switch to inches, enter `7ft.11in` as Wall 1's height, and press "Give all walls this height".
- Right answer: 95 in, 8 rolls and strips cut 98 15/16 in, as `7 ft 11 in` gives, since "ft." is a usual way to write feet. A refusal would do too, as `7 ft. 11 in.` gets.
- What it did: took the height as 84 1/8 in, said "Buy 6 rolls", and listed every strip as 88 1/16 in, which is about 7 in shorter than the wall. The only sign is the figure in the field. `7 ft.11 in` and `7ft,11in` do the same, and `8ft.6in` becomes 96 5/8 in.

### Gaps for the owner to decide

README.md names each of these, and the page warns of none. Lengths are centimeters, sizes are width × height, and rolls are 53 × 1005.

1. **Entering a window can add a roll.** Take four walls of 300 × 295, and a 61 repeat with a half drop. Wall 1 has a door of 86 × 205, 51 from its corner. Wall 3 has a window of 150 × 120, 22 from its corner and 70 up, and Wall 4 one of 130 × 120, 50 from its corner and 90 up. That's 7 rolls. Add to Wall 2 a window of 140 × 100, 20 from its corner and 80 up, and it's "Buy 8 rolls", though the first plan still papers the room. It's rare: a third window added a roll in 1 of 1,500 generated rooms. The quicker search was used in 76 of them with two windows, and 339 with three.
2. **"A spare strip" may fit only the lowest wall.** Walls of 159 × 240 and 53 × 90, with plain paper and fresh strips, give "enough left for a spare strip" and "keep it for repairs". What's left is 155, and three of the four strips need 250.
3. **A room that was saved before inches were exact can be a roll short.** An old save with a wall of 2084 × 2388 mm, rolls of 521 × 10,058 mm and a trim of 51 mm shows as 82 1/16 × 94 in, on 20 1/2 in paper, and says 4 strips and 1 roll. Typing those same two widths again gives 5 strips and 2 rolls.

### Also noticed

- With "Stop after 6 rolls" on, the bedroom prints partly bare, and the switch that explains it isn't printed.
- In Chromium's PDF, the pattern on the rolls is smeared into streaks. The cuts and their figures are right.

### Tried, with nothing found

- 1,981 generated rooms, read off the page and checked against a separate model: pieces, pattern, skips, each roll's sum, the breakdown's total, slivers, the plumb line and refusals. They mixed laps, centering, half drops, spoiled starts and walls of different heights.
- 30,000 more rooms planned natively, with repeats up to 3.9 m. None panicked or hung.
- About 1,200 random steps in two tabs: entries, drags, the slider, undo, links, examples and "Find the best width". There was no panic, and after every sixth step the plan was the one that a fresh load gave.
- Opening a link twice and getting the replaced room back, an unreadable save, half-typed entries, the cutting list's orders, printing from a phone's width and in dark mode, and about 45 ways to write a length.
- Five rooms of 8,640 pieces, which loaded in 7 to 12 s.

## 2027-01-08, second review, at 5543da7

Two more bugs, both seen on the released page in Chromium. The first review's bug is still open. Lengths are centimeters, and sizes are width × height.

### Bugs

**1. "Copy a link" copies a link with no site in it, so whoever gets it can't open it.**
- Input: open the page with any room, press "Copy a link", and paste.
- Right answer: a whole address, which begins with the page's scheme and host and goes on with `/#room=eyJz…`. README.md says that a link can carry the room to someone else, and TICKET.md's case 6 opens one in another browser.
- What it did: said "A link to this room is on the clipboard", and copied only `/#room=eyJz…`. Sent to that in a new tab, Chromium refuses it as an invalid URL. It happened every time: served from a site's top, as `/index.html`, from a folder (`/sub/dir/#room=…`) and by `stet run --watch`. With the scheme and host put in front by hand, the page offers to open the room.
- sharing.tests passes, since it keeps only what follows the `#` of what was copied.

**2. Entering a window can add two rolls that aren't needed.** README.md allows for one too many, and the page warns of none.
- Input: start from "Four bare walls", and set a repeat of 64, matched straight across. Make six walls: 670 × 305, 430 × 305, 670 × 255, 430 × 305, 340 × 305 and 410 × 305. Enter these openings in turn:

  | Wall | Opening | From left corner | Above floor | Then it says |
  |-|-|-|-|-|
  | 1 | door, 86 × 210 | 40 | | 22 rolls |
  | 2 | window, 190 × 100 | 10 | 80 | 20 |
  | 3 | door, 80 × 210 | 70 | | 20 |
  | 5 | door, 80 × 205 | 70 | | 20 |
  | 5 | door, 80 × 200 | 230 | | 19 |
  | 6 | window, 110 × 110 | 60 | 100 | **21** |

- Right answer: 19 rolls at most, since the plan from before the last window still papers the room. A separate search also fitted the 60 listed pieces on 19 rolls, with the pattern matched and a repeat set aside on each.
- What it did: said "Buy 21 rolls". Its plan works, but two of the rolls are bought for nothing.
- Two too many is rare: 1 of 2,482 generated rooms.

### Gap for the owner to decide

**One roll too many is fairly common.** README.md says "now and then". The separate search saved a roll or more in 31 of 1,131 generated rooms with four walls (3%), and in 116 of 1,351 with six to eight (9%). They had up to two openings a wall and repeats up to 91, and up to 3 in 10 had walls of different heights. It doesn't take an opening: bare walls of 660 × 170, 490 × 180, 660 × 250 and 490 × 200, with a 70 repeat, a half drop, 25 spoiled and rolls that begin at the pattern's top, get "Buy 12 rolls" where 11 do.

### Also noticed

- Centering on an opening that runs from floor to ceiling can name a strip that isn't hung. On a wall of 400 × 240, with a door of 120 × 240 at 140 from the corner, it says "Strip 5 is centered" and puts the plumb line at 173.5. That's in the gap, and the cutting list goes from strip 4 to strip 6.

### Tried, with nothing found

- Coming back by the Back button, or to a frozen tab, after the room was changed elsewhere. The newer room was kept.
- Full storage, which gets a warning, 40 replaced rooms under "Start from", and a replaced room in the first saved format.
- Dragging a door with the mouse at five widths from 320 to 1,300 pixels, and a half-typed entry followed by a drag, a change of units or an example.
- "Center on" and its plumb line through a wall's removal, Undo and Redo, the slider by keyboard, and the print layout of a list of 129 pieces.
- Time: the slowest of the 2,482 rooms was planned in 0.35 s.
