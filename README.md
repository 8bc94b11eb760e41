# How Many Wallpaper Rolls

This page tells you how many rolls of wallpaper to buy, and how to cut them. It counts real strips with the pattern matched, and shows why dividing wall area by roll area comes up short. It runs in the browser, with no server. It's written in Stet, whose pages are experimental, and it has only been tried in Chromium.

## Getting a count

You need Stet, and Node 22.15 or later. Run this in the project's folder, and open the address that it prints:

    stet run --watch

Enter your walls, doors and windows on the Walls tab, in centimeters or inches. On the Wallpaper tab, enter the roll's size, its match, and its repeat, which is the distance after which the pattern recurs. The page says how many rolls to buy. Below that it draws the room and each roll, says where the extra paper goes, and gives a cutting list to print. Pick a strip to find it on its roll, or drag a door and watch the plan change.

### An example

This papers one wall with a door. Work in centimeters, and press Enter after each number.

1. Under "Start from", choose "One feature wall".
2. Set Wall 1's width to 260, and its height to 240.
3. Press "Door", which adds one of 86 × 205, and set "From left corner" to 40.
4. On the Wallpaper tab, set "Pattern repeat" to 64.

The page says:

> **Buy 2 rolls**
>
> 53 × 1005 cm, 64 cm repeat, straight match, all from one batch.
>
> You'll hang 4 whole strips and 1 short piece, with enough left for a spare strip.
>
> Wall area ÷ roll area says 1, which is 1 roll short.

For each row of the cutting list, skip to the right point in the pattern, and then cut. Piece 2a goes over the door.

| Piece | Roll | Skip | Then cut | Starts into pattern | Notes |
|-|-|-|-|-|-|
| 1 | 1 | up to 64 cm | 250 cm | 0 cm | Wall 1 |
| 3 | 1 | 6 cm | 250 cm | 0 cm | Wall 1 |
| 4 | 1 | 6 cm | 250 cm | 0 cm | Wall 1 |
| 2a | 1 | 6 cm | 45 cm | 0 cm | Wall 1, from an offcut |
| 5 | 2 | up to 64 cm | 250 cm | 0 cm | Wall 1, slit to 48 cm (take 5 cm off the right) |

## What's proved, and what's only tested

It's proved that the rolls are enough, for any room and paper that the page accepts:

- Every wall is papered.
- Every strip comes in one piece from one roll, unless a door or window spans its full width.
- Every piece starts at the right point in the pattern, so neighbors match straight across, or exactly half a repeat lower.
- Every piece is cut exactly once, and listed with its roll. Nothing else is cut, and no two cuts overlap.
- Cuts and waste add up to each roll's length exactly.

The proofs begin with your measurements as the page read them, and end at the plan's numbers. So these things are only tested:

- The count is the lowest possible. In a large room it may not be, as "The fewest rolls" explains.
- What you type is read correctly, and saved rooms and links open as they should.
- The page shows and prints what was planned, including the cutting list's skips, slits and notes.
- Planning finishes without a crash or a long wait.

## The rules in detail

In each item, what comes before "proved in" is proved too, in those files of site/src/rules/. The rest isn't.

### Walls and openings

- A room has up to 12 walls of up to 20 m, each with up to 8 openings, which are its doors and windows. Walls are rectangles on one level floor.
- The plan uses your walls and just the openings that fit, each once and where you put it (proved in room.stet). One that sticks out of its wall, or overlaps an earlier one, is flagged and counted as wall.
- An opening saves paper only where it spans a strip's full width as hung. There it always does, if it's taller than the two trims, but no opening spans a strip that has any of a lap (proved in pieces.stet and promises.stet). Paper that's slit off, or cut away round an opening, isn't used again.

### Strips and corners

- Each piece has 5 cm of trim at both ends, and strips are folded round corners without being slit. The Hanging tab can change the trim, overlap the corners, start each wall with a fresh strip, or narrow the first strip.
- The overlap is 0 to 4 cm, and applies only when strips are carried round. The paper runs that far past each corner between two walls, which is the lap. It's slit there, and the rest is hung from the corner, over the lap. If a strip runs out first, the next one finishes the lap. A slit strip is still one cut with one number.
- Each lap is exactly the overlap wide, from floor to ceiling, and nothing else is papered twice. No paper passes the room's two ends. A strip is as tall as the tallest wall that it or its lap lies on, with its trim added (proved in strips.stet, parts.stet and promises.stet).
- Only the first strip is slit on its left, to the width that you set or that centering needs. With fresh strips, every wall starts a new one, and centering narrows the first on its own wall instead. A strip is slit on its right only at the room's end, or before a fresh strip, so no other seam has a slit edge (proved in strips.stet and promises.stet).
- The pattern is level with the highest ceiling. It won't match where the last strip meets the first, or at a corner that starts a fresh strip. At a lapped corner it stays level, and the lap's width of it is hidden. The flowers in the drawings stand in for it, at its width, repeat and match.

### Slivers and the best width

- The slivers are just the parts under 10 cm wide, in strips that have any paper (proved in slivers.stet). A part is what a strip has on one wall, with any lap after it, whether it's slit or folded. Each narrow part is one sliver, even if it's only the end of a lap. They're counted beside the answer, and marked in the drawing and the cutting list.
- "Find the best width" tries the first strip at its present width, and at 10%, 15% and so on to 100%, skipping widths for which the rolls are too short. It picks the fewest rolls, then the fewest slivers, then the widest, so it never adds a roll (proved in best_width.stet). Putting that width to use is only tested. If it's wider but no better, the page says that nothing was saved. Stopping the search or making an edit cancels it.

### Centering

- Centering puts a strip's middle, or a seam, at the middle of one wall or of an opening that fits. The plan names the right strip, and the plumb line is on that wall, at the seam, left edge or middle that it names (proved in centering.stet and promises.stet). The middle and the left edge are those of the paper before it's slit. The line goes at the middle if the edge is off the wall, or covered in a lap.
- The plumb line has wall to be drawn on at some height, where an opening's very edge counts as wall, and the strips that it names are hung. It's moved or left out only if that wouldn't be so, as beside a door from floor to ceiling. A moved line is at the left edge of the strip that it names, between that wall's corners (proved in plumb.stet and promises.stet). It takes the nearest such edge to the centered point, or the left one on a tie, and never one that's exactly in a corner or in a lap. If there's none, there's no line. No strip moves, and the note says that the pattern is centered.
- Removing a wall or an opening leaves centering on the same thing, or ends it if that's what was removed (proved in project.stet). It follows every other edit too.
- While centering is on, the first strip's slider and "Find the best width" are disabled. If its opening doesn't fit, the slider's width is used.

### Rolls

- The plan works wherever in the pattern a roll begins, unless you've said on the Wallpaper tab that rolls begin at its top (proved in roll.stet). For that it sets aside one repeat of each roll, which is the choice most likely to add a roll.
- No piece, with its trim, has any spoiled paper in it, and each roll starts with just that length as "Spoiled" (proved in roll.stet and stretches.stet). "Spoiled at each roll's start" is 0 to 100 cm, and one outer turn is about 25 cm or 10 in. Picking a common roll size leaves it as it is, and "Roll length" is still what the label says. A note says to cut it off first, and each roll's first "Skip" is measured from that cut. At 0, the plan doesn't mention it.
- The repeat that's set aside comes after the spoiled paper, so such a roll is cut just like one that's that much shorter. A roll that begins at the pattern's top does so before it's cut, so a piece that needs the top waits for it to come round again, and that skip counts as "Matching".
- A short piece comes from an offcut, unless none that's left could give it with the pattern matched. No other piece is cut from a roll if an earlier roll's waste could give it (proved in offcuts.stet and cutting.stet). An offcut is paper that a roll's whole strips leave over, and that couldn't give another.
- A roll's end is "Spare" just if it could give one of the room's longest whole strips, with the pattern matched. Otherwise it's one of the "Roll ends" (proved in spare.stet and stretches.stet). This rule and the last rest on telling which pieces are short and which paper is an offcut. That's only tested, and so are the pieces' labels.
- Rolls are refused as too short only if a piece needs more than a new one has. The length that it's said to take is exact, and counts its trim, what's spoiled and the skip to the pattern, which is a whole repeat if rolls may begin anywhere (proved in estimate.stet and roll.stet).

### Totals

- The count by area is the walls' area less the openings', divided by a whole roll's and rounded up (proved in ledger.stet). It allows nothing for laps or spoiled paper, and is never the higher count.
- The breakdown adds up to the rolls that are bought, and its "Spoiled" is exactly that length times their number (proved in ledger.stet). Its split among the other causes is only tested. Laps count under "Cut away".
- Each roll's sum is in whole millimeters and adds up, and each of its figures is less than a millimeter out (proved in stretches.stet). Its waste is what the other two figures leave.

### The fewest rolls

- With few shapes of piece, the exact search finds the fewest. Pieces have one shape if they have the same length and start at the same point in the pattern. Add one to the count of each shape, and multiply those together, and by the number of starting points if rolls may begin anywhere. The limit is 400,000, which covers 24 in 25 four-wall rooms with a door and two windows, and a third of the first row below.
- Past that, the fewest can't be promised. The swap search trades pieces about, and then the mix search tries to save more. That nearly always ends by finding that one fewer won't do, but it gives up after a fixed amount of work, which takes about 0.2 s. If it has missed a plan, entering an opening can add a roll.
- A room of over 1,000 pieces doesn't get the mix search, and may be several rolls over. How often wasn't measured.

These generated rooms were compared with a separate solver, which had longer to search and also gave a lower bound. None was known to be more than one roll over. In an undecided room, it could neither beat the count nor show it to be the fewest.

| Rooms | Tried | A roll over | Undecided |
|-|-:|-:|-:|
| Four to eight walls, a door and two to four windows, on 53 × 1005 cm rolls | 10,000 | 0 | 0 |
| Like those, with more doors | 10,000 | 0 | 4 |
| Like the first, measured to the millimeter, on five sizes of roll | 10,000 | 1 | 8 |
| Eight to twelve walls, a door and five to seven windows | 1,000 | 5 | 0 |

Timed by hand, an edit takes about 0.1 s or less in a usual room, up to 0.4 s in the slowest with four to eight walls, and mostly 4 to 9 s in one of about 8,600 pieces. Each step of a drag plans again. Finding the best width takes 0.2 s in the example bedroom and about a minute in that largest room, and the page can be used meanwhile.

### Lengths

- A length can be typed as `12'-6"`, `20-1/2`, `20½` or `11 yd`. Only inches take fractions. Negative lengths and ranges are refused, and so is a hyphen between feet and 12 or more inches, such as `8'-102"`.
- A dot or comma straight after "ft", or a dot straight after "in", is only punctuation, so `7ft.11in` is 95 in. Other inches after feet that begin with a dot or comma, such as `8'.5"`, are refused.
- Whole millimeters, and sixteenths or tenths of an inch, are used exactly in any mix, as are the US roll sizes and the tall example's paper. Anything finer is rounded to the nearest 1/400 mm.
- Lengths are shown to the nearest millimeter or sixteenth of an inch, so finer ones may not seem to add up along a roll or in the breakdown. A width to slit that would show as 0 is given as "under 1/16 in" or "under 0.1 cm".
- An entry is used and saved when you press Enter or leave its field, even if you typed the figures that it already showed. Passing through a field, or switching units, changes no length.

### Saving and links

- Your room, paper and choices are saved in the browser and go in a copied link, and each edit can be undone. A room that a link or an example replaces is kept under "Start from" until the browser's storage is cleared.
- Each measurement is checked against its range whenever it comes in, and what's centered has to be in the room. A field that fails goes back to the value in use, a link isn't opened, and a saved room gives way to the example bedroom.
- Earlier rooms and links open with nothing spoiled. Those from before inches were exact keep the millimeters that they hold, so if you measured one in inches, type its lengths again, or it may be a roll short.

## The code

    stet test --scripts # some tests need Chromium
    stet prove
    stet release        # writes the site to site/dist

site/src/state.stet has the saved project and its history, and site/src/views/ draws it. site/src/rules/ has the rules, which count lengths in ticks of 1/800 mm (units.stet). Strips are laid along the run, which is the unfolded room with a lap added at each corner (room.stet), and parts.stet says where they land on the walls. planner.stet runs the three searches in searches/. estimate.stet puts the steps together, and promises.stet proves the main rules again as a homeowner would check them.

Slow models check the strips, slivers and plumb line (paperhanger.tests) and the exact search (planner.tests). The mix search is compared with the exact one, and with the separate solver's counts for 300 rooms (large_rooms.tests). Plans in mixed units are checked against what was typed (as_typed.tests). Page tests read back the figures, drawings and cutting list for the example above, a room that was worked out by hand, and generated rooms. They also try bad entries, interrupted drags and searches, undo, two tabs, old saves and a phone's screen. test/links.mjs opens a copied link in another browser.

Of Stet's parts, the page uses the look, icons, data_table, zoomable, undo, sortable's dragging, tabs, menus, tooltips, toasts, dialog and shortcuts. It leaves these:

- The waste bar's key isn't a data_table, since it's a legend in a fixed order.
- The walls aren't Sortable, since they're named only by position, and entered in order.
- "Center on" isn't a combobox, since a select does for a short list of plain names.
- There are no panes, since the page scrolls and prints as one document.
