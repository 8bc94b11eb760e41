# How Many Wallpaper Rolls

A wallpaper estimator that counts real strips, with the pattern matched, and shows why dividing wall area by roll area comes up short. It runs in the browser, with no server. It's written in Stet, whose pages are experimental, and has only been tried in Chromium.

Enter your walls, doors and windows, and then the roll's size, repeat and match, in centimeters or inches. The page says how many rolls to buy. It draws the unfolded room and each roll's cuts, says where the extra paper goes, and gives a cutting list to print. It can overlap the corners, center the pattern, warn of slivers and allow for the spoiled start of each roll. Pick a strip to find it on its roll, or drag a door and watch the plan change. Your room is saved in the browser, and a link can carry it to someone else. If a link or an example replaces it, it's kept under "Start from".

    stet run --watch    # serves the page, and needs Node 22.15 or later
    stet test --scripts # some tests need Chromium
    stet prove
    stet release        # writes the site to site/dist

## Corners, centering and slivers

These are on the Hanging tab. They're saved, go in links and can be undone.

- **Overlap at corners** is 0 to 4 cm, and applies only when strips are carried round. The paper runs that far past each corner between two walls, which is the lap. It's slit there, and the rest is hung from the corner, over the lap. If a strip runs out first, the next one finishes the lap. A strip with any of a lap is at least as tall as the wall that the lap lies on, and no opening spans it. A slit strip is still one cut with one number. Laps count under "Cut away", and not in the count by area.
- **Centering** puts a strip's middle, or a seam, at the middle of one wall, door or window, by narrowing the first strip on its left. With fresh strips that's the first strip of that wall, and every other wall starts with a full one. The plan names the strips, and says where to draw the plumb line. Centering follows its wall or opening through every edit, and ends if that's removed. While it's on an opening that doesn't fit, the slider's width is used.
- **The plumb line moves** if it would have no wall at any height, or its note would name a strip that isn't hung, as beside a door that runs from floor to ceiling. The note then says that the pattern is centered, and puts the line at the left edge of a strip that's hung. Of such edges that are between that wall's corners and have wall to draw on, it takes the nearest to the centered point, and the left one on a tie. An opening's very edge counts as wall. If there's no such edge, there's no line. No strip moves.
- **A sliver** is a strip under 10 cm wide, or such a part of a strip that turns a corner. A lap counts with the part before it. Slivers are counted beside the answer, and marked in the drawing and the cutting list.
- **Find the best width** tries the first strip at its present width, and at 10%, 15% and so on to 100%. It picks the fewest rolls, then the fewest slivers, then the widest, and skips widths for which the rolls are too short. Stopping it or making an edit cancels it. It and the slider are disabled while centering is on.

## The spoiled start of each roll

A roll's outer turn often arrives scuffed, or marked by its tape and label. **Spoiled at each roll's start**, on the Wallpaper tab, is 0 to 100 cm. It's saved, goes in links and can be undone, and picking a common roll size leaves it as it is. Earlier rooms and links open with 0, at which the page shows none of this.

- That much is thrown away from the loose end of every roll. "Roll length" is still what the label says, and the count by area uses all of it.
- It's drawn as "Spoiled" at the start of each roll, and has its own row in the breakdown.
- A note above the cutting list says to cut it off first. Each roll's first "Skip" is measured from that cut.
- If the rolls are too short, the length that a strip is said to take includes it.

## What's proved

These rules hold of every plan, for any room and paper that the page accepts. They have three limits:

- They begin with your measurements as the page read them, and end at the plan's numbers. Reading what you type is only tested, and so is all that's shown or printed, including the cutting list's skips, slits and notes.
- They show that the rolls are enough. That no fewer would do is only tested.
- They don't rule out a crash or a long wait.

The files named below are in site/src/rules/. estimate.stet ties the rules together, and promises.stet proves the main ones again as a homeowner would check them.

### On the walls

- **The plan uses your walls, and just the openings that fit,** each once and where you put it (room.stet).
- **Every wall is papered, and only the laps are papered twice.** Each lap is exactly the overlap wide, from floor to ceiling. No paper passes the room's two ends (strips.stet, parts.stet).
- **Every strip comes in one piece from one roll,** unless an opening spans its full width. It's as tall as the tallest wall that it or its lap lies on, with its trim added (pieces.stet, strips.stet).
- **An opening saves paper only where it spans a strip's full width.** There it always does, if it's taller than the two trims and the strip has no lap (pieces.stet).
- **Every piece starts at the right point in the pattern.** As they're cut from their rolls, neighbors match straight across, or exactly half a repeat lower (promises.stet).
- **Strips are narrowed only as you chose.** The first is slit on its left, to the width that you set or that centering needs. With fresh strips, every wall starts a new one, and centering narrows the first on its own wall instead. A strip is slit on its right only at the room's end, or before a fresh strip (strips.stet).
- **No seam between two strips has a slit edge,** except at a corner that starts a fresh strip, or where the last strip meets the first (promises.stet).
- **What you center is centered,** unless it's an opening that doesn't fit. The plan names the right strip, and puts the plumb line on that wall, at the seam, left edge or middle that it names. The choice between the edge and the middle is only tested (centering.stet, promises.stet).
- **The plumb line has wall to be drawn on, and its strips are hung.** It's moved or left out only if that wouldn't be so, and a line that's moved is between the same wall's corners, at the left edge of the strip that it names. That it takes the nearest such edge, and is left out only if there's none, is only tested (plumb.stet, promises.stet).
- **Removing a wall or an opening leaves centering on the same thing,** or turns it off if that's what was removed (project.stet).
- **The slivers that are counted are just the parts under 10 cm wide,** in strips that have any paper (slivers.stet).

### On the rolls

- **Every piece is cut exactly once,** and listed with the roll that it's on. Nothing else is cut, and no two cuts overlap (cutting.stet, roll.stet, estimate.stet).
- **The plan works wherever in the pattern a roll begins,** unless you've said that rolls begin at its top (roll.stet).
- **No piece, with its trim, has any spoiled paper in it.** Each roll starts with just that length as "Spoiled" (roll.stet, stretches.stet).
- **Cuts and waste add up to each roll's length exactly.** The roll's sum in whole millimeters adds up too, and each of its figures is less than a millimeter out (stretches.stet).
- **Offcuts are used, and rolls are used up in turn.** A short piece comes from an offcut, unless none that's left could give it with the pattern matched. No other piece is cut from a roll if an earlier roll's waste could give it. Both rules rest on telling which paper is an offcut, and that's only tested (offcuts.stet, cutting.stet).
- **A roll's end is spare just if it could give one of the room's longest whole strips,** with the pattern matched. Otherwise it's one of the "Roll ends". Telling a whole strip from a short piece is only tested (spare.stet, stretches.stet).
- **Rolls are refused as too short only if a piece needs more than a new one has,** and the length that it's said to take is exact. That length counts its trim, what's spoiled and the skip to the pattern, which is a whole repeat if rolls may begin anywhere (estimate.stet, roll.stet).

### In the totals

- **The count by area** is the walls' area less the openings', divided by a roll's and rounded up (ledger.stet).
- **The breakdown adds up to the rolls that are bought.** Its "Spoiled" is exactly that length times the number of rolls (ledger.stet).
- **The width that "Find the best width" picks never adds a roll.** Of the present width and every fifth percent, it has the fewest rolls, then the fewest slivers, and then is the widest (best_width.stet). Putting it to use is only tested.

## What's only tested

- **That the count is the lowest there can be.** "How near the fewest", below, says where it may not be. The exact search is tested against a slow model and on pieces whose best count is known. The second search is tested against the exact one, and on 300 rooms whose best counts came from a separate solver (large_rooms.tests).
- That planning finishes without a panic, on generated projects and on the longest room. Timed by hand, an edit takes about 0.1 s or less in a usual room, up to 0.4 s in the slowest with four to eight walls, and mostly 4 to 9 s in one of about 8,600 pieces. Finding the best width takes 0.2 s in the example bedroom, and about a minute in that largest room. It runs in a worker, so the page can be used meanwhile.
- That the strips, their parts, the slivers and the plumb line agree with a slow model, which hangs generated rooms wall by wall (paperhanger.tests).
- That a roll which may begin anywhere is cut just like one that's shorter by what's spoiled.
- How the breakdown is split among its other causes, and that the count by area is never the higher one.
- The pieces' labels, and which pieces are called short or offcuts.
- Reading and writing lengths, including that no stray dot or comma changes one, and opening rooms that were saved earlier. Plans for generated rooms in mixed units are checked against the lengths that were typed (as_typed.tests).
- All that the page draws and does. Page tests read its figures, drawings and cutting list back against a room that was worked out by hand, and against the plans for twelve generated rooms, or for the list's cuts, six more with spoiled rolls. They also try bad entries, the list's other orders, interrupted drags, undo, two tabs, links, replaced rooms, interrupted searches and the list on a phone.
- That a copied link opens the same room in another browser, from the built site on a port and in a folder (test/links.mjs).

## How near the fewest

- **With few kinds of piece, the search is exact** (searches/exact_search.stet). Pieces are of one kind if they have the same length and start at the same point in the pattern. Add one to the count of each kind, and multiply those together, and by the number of starting points if rolls may begin anywhere. The limit is 400,000. That covers 24 in 25 four-wall rooms with a door and two windows, and a third of the first row below.
- **Past that, the fewest can't be promised.** The page swaps pieces about, and then a second search tries to save rolls (searches/mix_search.stet). It nearly always ends by finding that one fewer won't do, but it gives up after a fixed amount of work, which takes about 0.2 s. If it has missed a plan, entering an opening can add a roll.
- **A room of over 1,000 pieces** doesn't get the second search, and may be several rolls over. How often wasn't measured.

These generated rooms were compared with a separate solver, which had longer to search and also gave a lower bound. None was known to be more than one roll over. An undecided room is one whose count it could neither beat nor show to be the fewest.

| Rooms | Tried | A roll over | Undecided |
|-|-:|-:|-:|
| Four to eight walls, a door and two to four windows, on 53 × 1005 cm rolls | 10,000 | 0 | 0 |
| Like those, with more doors | 10,000 | 0 | 4 |
| Like the first, measured to the millimeter, on five sizes of roll | 10,000 | 1 | 8 |
| Eight to twelve walls, a door and five to seven windows | 1,000 | 5 | 0 |

## What's checked as it runs

Each measurement is checked against its range as it comes in, from a field, a link or the browser's storage, and what's centered has to be in the room. A link that's out of range isn't opened, and in place of such a saved room the page shows the example bedroom.

## Choices where the brief is silent

- A roll may begin anywhere in the pattern, so one repeat of each is set aside. This is the choice most likely to add a roll, and the Wallpaper tab can turn it off.
- The repeat that's set aside comes after the spoiled paper, since the right point in the pattern may fall in what's cut off. A roll that begins at the pattern's top does so before it's cut, so a piece that needs the top waits for it to come round again, and that skip counts as "Matching". In inches, the field's note gives one turn as about 10 in.
- Each piece has 5 cm of trim at both ends, and strips carry round corners with no overlap. The Hanging tab can change the trim or the overlap, start each wall with a fresh strip, or narrow the first strip.
- With no overlap, a strip is folded round a corner and isn't slit, but its parts on either side can still be slivers. Each narrow part is one sliver, even if it's nothing but the end of a lap. A strip that an opening leaves no paper in isn't one.
- A centered strip's middle and left edge are those of its paper before it's slit, since that's what centers the pattern. An edge that falls in the lap counts as off the wall, since it's covered, so the plumb line goes at the strip's middle.
- A plumb line that has to move never goes to an edge that's in the lap, or exactly in a corner, since that isn't between the corners.
- If a wider first strip does just as well as the present one, "Find the best width" takes it, and says that nothing was saved.
- A strip's "full width" is its width as hung, which is less than the roll's if it's slit to fit. Paper that's slit off, or cut away round an opening, isn't used again.
- An opening that sticks out of its wall, or overlaps an earlier one, is flagged and counted as wall.
- Walls are rectangles on one level floor, and the pattern is level with the highest ceiling. It won't match where the last strip meets the first, or at a corner that starts a fresh strip. At a lapped corner it stays level, and the lap's width of it is hidden.
- A length in whole millimeters, or in sixteenths or tenths of an inch, is used exactly, in any mix of units. Anything finer is rounded to the nearest 1/400 mm. The US roll sizes and the tall example's paper are exact too.
- Rooms and links that were saved before inches were exact open with the millimeters that they hold. If you measured one in inches, type its lengths again, or it may still be a roll short.
- Lengths are shown to the nearest millimeter or sixteenth of an inch, so the figures along a roll, or in the breakdown, may not quite add up if the lengths are finer than that. Each roll's sum always does: it's in whole millimeters, and its waste is what the other two figures leave. A sliver to slit that would show as 0 is given as "under 1/16 in" or "under 0.1 cm".
- A length can be typed as `12'-6"`, `20-1/2`, `20½` or `11 yd`. Only inches take fractions. Negative lengths and ranges are refused, and so is a hyphen between feet and 12 or more inches, such as `8'-102"`.
- A dot or comma straight after "ft", or a dot straight after "in", is only punctuation, so `7ft.11in` is 95 in. Other inches after feet that begin with a dot or comma, such as `8'.5"`, could be meant either way, and are refused.
- An entry is used and saved when you press Enter or leave its field, even if you typed the figures that it already showed. Passing through a field without typing, or switching units, changes no length.
- Replaced rooms are kept until the browser's storage is cleared.
- A room has up to 12 walls of up to 20 m, each with up to 8 openings. An entry that's out of range is refused, and its field goes back to the value in use.
- An offcut is paper that a roll's whole strips leave over, and that couldn't give another.
- The flowers stand in for your pattern, at its width, repeat and match.

## The code

site/src/rules/ has the rules, with no vars or views. They count lengths in ticks of 1/800 mm (units.stet). Strips are laid along the run, which is the unfolded room with a lap added at each corner (room.stet), and parts.stet says where they land on the walls. site/src/state.stet has the saved project and its history, and site/src/views/ draws it.

Of Stet's parts, it uses the look, icons, data_table, zoomable, undo, sortable's dragging, tabs, menus, tooltips, toasts, dialog and shortcuts. It leaves these:
- data_table for the key to the waste bar, which is a legend in the bar's fixed order.
- Sortable for the walls, which are named only by their position, and are entered in order.
- combobox for "Center on", which is a short list of plain names, so the browser's own select does.
- panes, since the page scrolls and prints as one document, and doesn't fill a fixed frame.
