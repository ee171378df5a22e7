# Wet Paint Running Order

This is a terminal program for a road striping foreman. You list the night's passes, which are the lines to paint, and put them in order. The program routes the truck between them, keeps it off its own wet paint, and adds the detours, waits, flushes and refills. The crew gets a timed sheet, with the minute that each street's cones can come up.

## Planning a night

Build the program, and open a copy of the example in a terminal of 80 by 24 or more:

    stet build
    cp examples/old-town.job tmp/night.job
    tmp/main tmp/night.job

The example starts in a poor order, and its last street opens at 01:25. Press `o` for a better order, which brings that forward to 00:17. Then press `s` to save it, `w` to write the crew's sheet, and `q` to quit.

| Key | What it does |
|-|-|
| ↑ ↓ or `k` `j` | Select a pass. |
| `K` `J` | Move it earlier or later. |
| `r` | Reverse it. |
| `o` | Look for a better order. |
| `u` | Undo an edit or a suggestion. |
| `m` | Enlarge the map, or shrink it again. |
| Tab | Go to the next page: the order, the cones or the sheet. |
| `s` | Save the order in the job file. |
| `w` | Write the sheet to crew-sheet.txt, or to the file given by `--sheet FILE`. |
| `q` | Quit. |

A better order has fewer minutes late in total, then opens the last street sooner, and then gets the truck back sooner. With six passes or fewer, `o` finds the best there is. With up to 30 passes on 100 corners, no single move or allowed reversal would better its answer.

## What the screen shows

The top line says when the truck is back, when all the streets are open and how late they are in total, and counts the waiting, flushes and refills. A `*` means that the order isn't saved. The bottom line lists the keys, or says what the last one did.

The first page lists the passes, each with its start time and the stops and wet paint on the way to it. Below are the truck's steps to the selected pass, a map of what's wet as it sets out, and each street's cone time. The second page has the cone times in full, and the third has the sheet.

## Writing a job

A job is a text file. Save this one as tmp/mill.job:

    title Mill Road            # The title is optional.
    start 22:00
    drive 15 mph
    paint 5 mph
    flush 8 min
    refill 20 min
    tank white 30 gal          # Each color has a tank.
    tank yellow 35 gal

    corner A 0 0               # A one-word name, then feet east and north.
    corner B 1100 0
    corner C 2200 0
    corner D 1100 900
    yard A                     # The truck starts, refills and ends here.

    street Mill Rd: A - B - C  # - is a two-way block, and > or < is one-way.
    street Hill St: C > D > A

    pass Mill center: yellow, A B C, dry 25 min, 33 gal/mi
    pass Hill edge: white, C D A, dry 15 min, 16.5 gal/mi

A pass has a color, its corners in order, a drying time and a rate of paint. The pass lines are the running order, and saving changes only those. A street and the yard need their corners above them, but every other line may go anywhere. Blocks are straight, so add corners to follow a bend.

## What the sheet shows

`tmp/main tmp/mill.job --print` prints the sheet without opening the screen:

    Mill Road: crew sheet
    2 passes, 0s waiting, 1 flush, 0 refills
    Leave A with full tanks and a clean gun. Drive at 15 mph, paint at 5 mph.
    Never run ahead of these times. If you fall behind, don't catch up: make every
    later time, and the cones, later by as much.

    22:00:00  PAINT   #1 Mill center, yellow, east A-B-C, 13.75 of 35.00 gal

    22:05:00  FLUSH   8m at C, and change to white
    22:13:00  PAINT   #2 Hill edge, white, west C-D-A, 8.89 of 30.00 gal

    22:19:28  Done    at A

    CONES UP
    22:30  Mill Rd, once #1 is dry
    22:35  Hill St, once #2 is dry

Each row says when a step begins and which way the truck sets off. A PAINT row ends with the paint that the pass needs, out of what's in the tank. Other jobs have Drive and REFILL rows too, and WAIT and DETOUR rows that name the wet line in the way. A street stays coned until every line along it or across it is dry.

## More that a job can say

    open Mill Rd: by 23:30
    open Hill St: at 00:30
    hold Hill edge: after Mill center

**A deadline** (`by`) marks its street `due`, or `LATE` if the cones come up after it. A late job still opens, saves and prints.

**A set time** (`at`) keeps the cones out until that minute, and marks the street `set`. If the paint isn't dry by then, the cones stay until it is, and the street is late. A street can have only one `open` line.

**A hold** keeps the first pass somewhere after the second. A move that would break it is refused.

**A pass that `o` may reverse** has `, either way` at the end of its line.

**A bridge** is needed wherever two blocks cross without a corner that both list. `bridge W E over N S` says that block W-E passes over block N-S. The truck can't turn there, and paint on one block neither closes nor cones the other.

## Limits

- A street may have several `street` lines. Names are matched whatever their capitals, spaces or kind of apostrophe, but **any other difference makes two streets.** So `Main St` and `Main St.` each get their own cone time.
- A pass that outlasts its tank, or runs into its own line, has to be split in two. **Neither half paints the corner at the split,** so a cross street there would get no cones. Split at a corner that no other street meets. If you add one in mid-block, the street and every pass along that block have to list it.
- A corner that's even slightly off a slanted street isn't on it, so two streets can share pavement unnoticed.
- Each block's time is rounded up, so on many short blocks a truck at the sheet's speed gets ahead of the plan.
- The sheet's times ignore a change of the clocks.
- An `open` time is the first time after the start that the clock shows it, so one just before the start means the next night.
- `#` starts a comment, even in a name or the title. A comment on a pass's line moves with the pass, but one on a line of its own doesn't.
- `w` writes the sheet of the job on the screen, even if the file has since been edited.
- `--print` ignores `--sheet`.
- A search takes about ten seconds at most, so `o` may gain less on a huge job, or not search it at all. The screen then says so.

NOTES.md has the finer rules.

## What's proved

The compiler proves these for any job that opens, after any edits. src/rules.stet and src/cones.stet state the main ones.

- The truck enters no painted block, and reaches no corner that a line runs through, until that paint is dry.
- Its route is unbroken from the yard and back, and never goes the wrong way. Each block takes the time that its length needs, and flushes and refills get their full time.
- No pass begins without enough paint to finish, or with another color in the gun. Every pass is painted once, without a stop, in the list's order and direction.
- A street's cone time is when the last paint along it and across it is dry, or its set time if that's later. Just the streets that paint touches are listed, soonest first. One is late exactly when its paint dries after its deadline, and by that gap rounded up to a minute.
- Each block is as long as its corners are apart, rounded up to a foot. Two blocks touch only at a corner that both list, or at a marked bridge.
- A move exchanges a pass with its neighbor, a reversal runs it backward, and an undo puts the order back. A refused edit leaves the order as it is, and the order always keeps every hold.
- A hold refuses only a move that would exchange its own two passes. A pass is refused as one that can't be painted only if it leaves the blocks, goes the wrong way, has no tank, outlasts a full one or comes back to its own line.
- Only saving the order and writing the sheet change a file. The sheet is written only after a check that it isn't the job file, and a save marks the order as saved only if the write succeeded.

Two more rules are checked on every call. `o` takes only a strictly better order, which has every pass once and reverses only marked ones. A save writes only text that reads back as the same job.

## What's only tested

The proofs don't rule out a crash, and these are only tested:

- **Reading a job.** Examples and generated files test that the job is what its file says, which names are one street's, and how mistakes are reported.
- **The sheet and the screen.** A model crew follows the printed sheet in generated towns, and the screen and the map have to agree with that crew. This covers the compass words, rounding cone times up to a minute, the marks `set` and `LATE`, and the total lateness that `o` goes by.
- **Wasted time.** That crew also tests that routes are the quickest, that no wait, flush or refill is needless, and that a job is refused for want of a route only if there's none.
- **The search.** Its answers are compared with every order of up to six passes, and with every single move or reversal for up to eight, and in one town of 30. A script times it on a grid of 70 by 70 corners.
- **Keys.** Generated keys have to make the right edits, however fast they're typed.
- **Saving.** Tests with generated layouts, a failing disk, a power cut and another writer check that the file stays whole, and that its other lines and anyone else's changes are kept.

To check all of this, run `stet prove --thorough`, and then `stet test --thorough --scripts`.
