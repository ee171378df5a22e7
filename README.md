# Wet Paint Running Order

A terminal program for a road striping foreman. He reorders and reverses the night's passes, and it routes the truck between them, shows where it would drive over its own wet lines, and adds the detours, waits, flushes and refills. The crew gets a timed sheet, with the minute that each street's cones can come up.

    stet build
    tmp/main examples/old-town.job            # opens the screen, best at 80 by 24 or more
    tmp/main examples/old-town.job --print    # just prints the crew's sheet

The example starts in a poor order, with five flushes and 40 minutes of waiting. Press `o` for a better one.

| Key | What it does |
|-|-|
| ↑ ↓ or `k` `j` | select a pass |
| `K` `J` | move it earlier or later |
| `r` | reverse it |
| `o` | look for a better order |
| `u` | undo |
| `m` | enlarge the map, or shrink it again |
| Tab | go from the order to the cones and the sheet |
| `s` | save the order in the job file |
| `w` | write the sheet to crew-sheet.txt, or to the file given by `--sheet` |
| `q` | quit |

## The job file

    title Mill Road            # The title is optional.
    start 22:00
    drive 15 mph
    paint 5 mph
    flush 8 min
    refill 20 min
    tank white 30 gal          # A tank for each color.
    tank yellow 35 gal

    corner A 0 0               # A one-word name, then feet east and north.
    corner B 1100 0
    corner C 2200 0
    corner D 1100 900
    yard A                     # The truck starts, refills and ends here.

    street Mill Rd: A - B - C  # - is a two-way block, and > or < is one-way.
    street Hill St: C > D > A

    pass Mill center: yellow, A B C, dry 25 min, 33 gal/mi
    pass Hill edge: white, C D A, dry 15 min, 16.5 gal/mi

A street and the yard need their corners above them. Every other line may go anywhere, so a pass can be under its street, or even above the corners, streets and tank that it uses. The running order is the order of the pass lines. Saving moves only those, each with the comment on its line, and leaves every other line as it was.

A street that's in several pieces has a line for each. It has one cone time, and is named as on its first line. In `street` and `open` lines, a name is matched whatever its capitals, its spaces (narrow, no-break and zero-width too, or none at all), and whether an apostrophe is straight or curly. **Any other difference makes two streets,** so `Main St` and `Main St.` each get their own cone time.

Blocks are straight, so add corners to follow a bend. A pass's line runs through each corner between its first and its last. For a line that breaks at a corner, write two passes.

A pass that outlasts its tank, or runs into its own line, has to be split. **Neither half paints the corner at the split,** since the file can't say that the line goes on there. At a junction, the cross street would get no cones from that line, and the truck could cross while it's wet. So split at a corner that no other street meets, and add one in mid-block if need be. This splits `A B C` at a new corner X, and any other pass along that block has to list X too:

    corner X 1650 0
    street Mill Rd: A - B - X - C
    pass Mill center 1: yellow, A B X, dry 25 min, 33 gal/mi
    pass Mill center 2: yellow, X C, dry 25 min, 33 gal/mi

A row's compass word, and a pass's Way, is the way that the truck sets off along the first block, wherever the rest leads.

A corner's name may have a hyphen, such as `Main-1st`. The sheet and the screen then join all the job's corners by "to", as in `Main-1st to Main-2nd to C`.

Streets meet only at a corner that both list. A job doesn't open if two blocks cross anywhere else, even two of one street, unless it marks a bridge for them:

    bridge W E over N S        # Block W-E passes over block N-S.

The truck can't turn there, and paint on one block neither closes nor cones the other. It makes no difference which block is on top, or which way round its corners are given. A block that crosses two others needs two lines.

A permit's deadline or set time, and a pass that has to follow another, each take a line:

    open Mill Rd: by 23:30     # The first time after the start that the clock shows it.
    open Hill St: at 00:30     # A set time, which is read the same way.
    hold Hill edge: after Mill center

A street is late by the minutes that its cone time is past its deadline, and one without cones is never late. The sheet and the screen mark it, and the top line has the total. A `by` deadline changes no route or time, and a late job still opens, saves and prints.

A set time keeps the street's cones out until that minute. Its row on the sheet is `00:30  Hill St, at its set time, dry 23:20`, the screen marks it `set`, and it counts toward All open. It changes no route, none of the truck's times and no other street's cone time, and a street that no paint touches still has no cones. A set time is the street's deadline too, and a street can have only one. **If the paint isn't dry by the set time, the cones stay until it is,** and the street is marked late as it would be with `by`.

The row's dry time is the cone time that the street would have without a set time. A sheet with such a row tells a crew that falls behind to make the dry time later, and not the set time, and to lift those cones at whichever is later.

A hold keeps the first pass somewhere after the second, and their names have to match exactly. A move that would break a hold is refused, and a job whose order breaks one doesn't open.

## The suggestion

`o` looks for a better order and puts it on the screen. Better means fewer minutes late in total, then an earlier minute for All open, and then the truck back at an earlier second. One `u` undoes it, and nothing is saved until `s`.

It keeps every hold, and reverses only a pass that `r` could reverse and whose line has this mark:

    pass Mill center: yellow, A B C, dry 25 min, 33 gal/mi, either way

- With six passes or fewer, the answer is the best there is.
- With up to 30 passes on 100 corners, no move of one pass, or reversal of one marked pass, would better it.
- It takes about ten seconds at most. That comes before the two promises above, so a huge job may gain less, and one that takes seconds just to plan isn't searched. The notice says when a search was cut short.
- The same job in the same order always gets the same suggestion.

## What's proved

These hold of the plan for any job that opens, after any edits. src/rules.stet and src/cones.stet state them.

- The truck enters no painted block, and reaches no corner that a line runs through, until that paint has had its drying time.
- Its route is unbroken from the yard and back, and never goes the wrong way on a one-way block.
- Each block takes the time that its length needs at the driving or painting speed, rounded up to a second.
- No pass begins without enough paint in its tank to finish, or with another color in the gun. Refills are at the yard, and refills and flushes get their full time.
- Every pass is painted once, whole and without a stop, in the list's order and direction. The plan's pass numbers, street names and tank levels are right.
- A street's cone time is when the last of the night's paint along it and across it is dry, or its set time if that's later. The list has every street that paint touches and no other, in order of cone time. This is proved to the second. Rounding it up to the minute that's shown is only tested.

These are proved too.

- **The streets.** In a job that opens, each block is as long as its corners are apart, rounded up to a foot. No two blocks join the same corners, and no two corners are in one place. Two blocks touch only at a corner that both list, or where the job marks a bridge.
- **Edits.** A move exchanges the selected pass with its neighbor. A reversal runs the same pass backward over the same blocks. Neither changes anything else in the job. An undo puts the order back as it was before the last edit. If any of these is refused, the order stays as it is.
- **Holds.** The order that the program is working with always keeps every hold. A hold refuses a move only if that would exchange its own two passes, and never refuses a reversal.
- **Lateness.** A street is late exactly when its paint is dry after its deadline, and by that gap rounded up to a minute.
- **Suggestions.** `o` either leaves the order as it is, or puts a strictly better one in its place as a single edit, with the same pass selected. The new order has every pass exactly once, and reverses only those marked `either way`. This holds because the search's answer is checked and planned in full on every call. That the search finds a good order is only tested, and so is adding up the total lateness, which "better" goes by first.
- **Refusals.** A pass is refused as one that can't be painted only if it leaves the blocks, goes the wrong way, has no tank, needs more than a full tank, or comes back to its own line, wet or dry. Moving a pass never causes that. A job or an edit can also be refused for having no route, and it's only tested that there then is none.
- **Each pass's steps and map.** The screen and the sheet are given all of a pass's steps and no others. The map is given just the earlier passes' lines, each with the time that it's dry.
- **Files.** Only saving the order and writing the sheet change a file. The sheet is written only after a check that it isn't the job file. A save doesn't change the order on the screen, and marks it as saved only if writing the file succeeded. That the new text holds that order is checked on every save. That the rest of the file, and anyone else's changes, are kept is only tested.

The proofs don't rule out a crash, and they leave out reading and showing. So these are only tested:

- That the job is what its file says. This includes which `street` lines are pieces of one street, and which street an `open` line names.
- That the sheet and the screen say what the plan does, including the compass words, a set time's dry time, and the marks `set` and `LATE`.
- Which key makes which edit, however fast it's typed.

## What's only tested or checked

- A model crew follows the printed sheet in generated towns: a grid of round numbers, where ties are common, and towns with slanted blocks, bridges, odd rates, numbered and hyphenated corners, street names retyped with any capitals, spaces and apostrophes, rows that wrap and nights that pass midnight. That tests the rules above from the job's text to the sheet's, with each row's compass word, each flush's color, the rounding of cone times and the reasons given for waits, detours and cones.
- The crew also tests that routes are the quickest, that no wait, flush or refill is needless, and that a job is refused for want of a route only if there's none.
- After generated keys in such towns, the order, the times on each page, and the map's wet marks and names agree with that crew's. No move or undo is refused there, and a reversal only when NOTES.md says so. Where the map puts a corner, and the look of the screen, are tested by examples.
- Generated keys leave the same order on the screen and in the file, whether they're typed slowly or all at once. So does each key straight after `o`, `q` or Esc.
- In generated towns, a pass that has to be split is refused with the advice on where. What a split does to a cross street is tested by an example.
- In generated towns, a job is refused for a crossing only if the two blocks that it names do cross, and it opens once each message's bridge line has been copied in. A script does that on a grid of 70 by 70 corners.
- With deadlines and holds in those towns, the crew agrees with the sheet and the screen on what's late and by how much, and a move is refused just when it would break a hold.
- With set times in those towns, some of them within a minute of the paint's drying, the crew agrees with the sheet on every cone time and on which streets open at their set time, and the truck's plan is the same as without them. A crew that's behind time and does as the sheet says opens no street early or late. The screen is checked against the crew with set times too.
- The search's quick scores are the planner's, in generated towns with and without set times. Trying every order there finds none better than a suggestion for up to six passes. Trying every move and reversal finds none better for up to eight, or in one town of 30 passes on 100 corners.
- A script presses `o` on a grid of 70 by 70 corners with 420 passes. The screen says that it's searching, the answer comes within ten seconds, and a fresh run gives the same one.
- Mistakes in a job file are tested by examples, and a street that skips a corner in several directions.
- In generated layouts of a job file, any order is saved with only its pass lines moved, and opens again as the same order with the same sheet.
- With a disk that fails at any call of a save, and with more edits and failures after it, the file stays whole, the next sound save works, and the order counts as saved only if the file holds it. A power cut is tested too, and so are saves among someone else's changes, which are left alone, and a save while another run is stuck in its own.
- Every save checks that the new text reads back as the same job.
