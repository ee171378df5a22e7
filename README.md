# Wet Paint Running Order

A terminal program for a road striping foreman. He reorders and reverses the night's passes, and it routes the truck between them, shows where it would drive over its own wet lines, and adds the detours, waits, flushes and refills. The crew gets a timed sheet, with the minute that each street's cones can come up.

    stet build
    tmp/main examples/old-town.job            # opens the screen, best at 80 by 24 or more
    tmp/main examples/old-town.job --print    # just prints the crew's sheet

The example starts in a poor order, with five flushes and 40 minutes of waiting.

| Key | What it does |
|-|-|
| ↑ ↓ or `k` `j` | select a pass |
| `K` `J` | move it earlier or later |
| `r` | reverse it |
| `u` | undo |
| `m` | enlarge the map, or shrink it again |
| Tab | go from the order to the cones and the sheet |
| `s` | save the order in the job file |
| `w` | write the sheet to crew-sheet.txt, or to the file given by `--sheet` |
| `q` | quit |

## The job file

    title Mill Road            # The title is optional.
    start 22:00
    drive 15 mph
    paint 5 mph
    flush 8 min
    refill 20 min
    tank white 30 gal          # A tank for each color.
    tank yellow 35 gal

    corner A 0 0               # A one-word name, then feet east and north.
    corner B 1100 0
    corner C 2200 0
    corner D 1100 900
    yard A                     # The truck starts, refills and ends here.

    street Mill Rd: A - B - C  # - is a two-way block, and > or < is one-way.
    street Hill St: C > D > A

    pass Mill center: yellow, A B C, dry 25 min, 33 gal/mi
    pass Hill edge: white, C D A, dry 15 min, 16.5 gal/mi

A street and the yard need their corners above them. Every other line may go anywhere, so a pass can be under its street, or even above the corners, streets and tank that it uses. The running order is the order of the pass lines. Saving moves only those, each with the comment on its line, and leaves every other line as it was.

Blocks are straight, so add corners to follow a bend. Streets meet only at a corner that both list, and blocks that cross anywhere else are taken for a bridge. A pass's line runs through each corner between its first and its last. For a line that breaks at a corner, write two passes.

## What's proved

For any job as it was read, and after any edits, these hold of the planned steps. src/rules.stet and src/cones.stet state them.

- The truck enters no painted block, and reaches no corner that a line runs through, until that paint has had its drying time.
- Its route is unbroken from the yard and back, and never goes the wrong way on a one-way block.
- No pass begins without enough paint in its tank to finish, or with another color in the gun. Refills are at the yard, and they and flushes get their full time.
- Every pass in the list is painted once, whole and without a stop, in the list's order and direction.
- No street's cone time comes before all the night's paint along it and across it is dry, and no such street is left off the list.
- Moving a pass loses none, reversing one changes no other, and a refused edit changes nothing.

## What's only tested or checked

- A model crew follows the printed sheet in generated towns. That tests the rules above from the job's text to the sheet's. It also tests that travel times match the speeds, that routes are the quickest, that no wait, flush or refill is needless, that cones aren't late, and that a job is refused for want of a route only if there's none.
- Reading the job file, the screen, the keys, the map, the reasons given for waits and detours, and saving (with a failing disk too) are tested.
- In generated layouts of a job file, any order is saved with only its pass lines moved, and opens again as the same order with the same sheet.
- Every save checks that the new text reads back as the same job.
