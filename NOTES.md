# Notes

## Open questions
None.

## Rules that must always hold
1. The truck never drives or paints over a line before it has dried.
2. The truck never goes the wrong way on a one-way street.
3. No pass begins without enough paint in the tank to finish it.
4. The gun is flushed between any two colors.
5. Every pass is painted once, without a stop, in the order and direction that the foreman chose.
6. No street's cones come up while a line on it or across it is wet, or still to be painted.
7. Reordering and saving never lose a pass, or anything else in the job file.
8. Any order that the screen shows can be saved, however the job file is laid out, and opens again as the same order with the same sheet.
9. In a job that opens, two blocks touch only at a corner that both list, or at a marked bridge.
10. Marking a bridge changes no route, time or cone.
11. A suggestion has every pass exactly once, reverses only those marked `either way`, and is never worse than the order that it replaces.
12. No order that's shown, printed or saved breaks a hold.
13. A street is marked late exactly when its cones come up after its deadline.
14. A `by` deadline changes no route or time. A set time changes no route, none of the truck's times, and no other street's cone time.
15. No street's cones come up before its set time, and they come up at that minute if its paint is dry by then.
16. A driver who sets off by a row's compass word is heading along that row's first block.
17. Street names that differ only in capitals, in spaces of any kind or none, or in whether an apostrophe is straight or curly are one street, with one cone time.
18. The order that's shown and saved depends on the keys that are pressed, never on how fast.

## Other rules
- A wet line closes its whole block, in both directions, and every corner that it runs through. It stops short of its first and last corners, so those stay open.
- The truck goes around wet paint or waits for it, whichever gets it there sooner. On a tie it waits.
- In a street's name, the zero-width spaces are U+200B, U+200C, U+200D, U+2060, U+FEFF and U+180E, and the curly apostrophes are ‘, ’ and ʼ. An accented letter is the same whether it's typed as one character or two.
- A line across a street keeps that street coned, even after the street's own lines are dry.
- Each color has a tank, and they share one gun.
- The truck starts with full tanks and a clean gun. There's no flush before the first pass or after the last, and a flush uses no paint.
- A flush comes straight after the pass before it, so that lines dry meanwhile.
- The truck goes to refill only when the next pass needs more than its tank holds, and then fills every tank.
- A block starts to dry when the truck has painted to its end. It may be crossed at the very second that it's dry.
- The truck waits only at corners, and can turn around at any of them in no time. Cones don't stop it.
- A block's length is rounded up to a foot and its travel to a second, a pass's paint to a hundredth of a gallon, and cone times to a minute. A duration of an hour or more is shown rounded up to a minute.
- A slanted block's compass word is the nearest of the four, and north or south on a tie.
- If any corner's name has a hyphen (`-`, and no other dash), even a corner that's on no street, all of the job's corners are joined by " to " on the sheet, on the screen and in messages. Its rows then wrap only at spaces, unless a name is wider than the screen. Other jobs join corners by hyphens, and may wrap after one.
- The map shows what's wet as the truck sets out for the selected pass. Corners that share a cell are marked wet if any of them is. A corner whose name doesn't fit is shown as `+`.
- A time that's 24 hours or more after the start has a mark such as `+2d`, for two dates after the start's. Changes to daylight saving time are ignored.
- A job doesn't open if a pass goes the wrong way, outlasts a full tank, can't be reached or would strand the truck. Nor does it if two corners are in one place, or a street runs exactly through a corner that it doesn't list, bridge or no bridge.
- A street that stops short of another, however narrowly, doesn't cross it. If several crossings lack a bridge, the message names one.
- A bridge line is refused with its line number if it's miswritten, names a corner or a block that isn't in the file, names blocks that don't cross, or marks the same two blocks as an earlier one. A street that skips a corner is reported before any of those but a miswritten line.
- A pass that comes back to its own line is refused, wet or dry, and has to be split in two.
- A pass whose corner, block or tank is nowhere in the file is refused with its line number. Any line that's miswritten is reported first, since it may be the one that the pass needs.
- Reversing a pass is refused if it would then go against a one-way block, or end in a corner that it has run through, wet or dry. The second gives the same advice on splitting as a job that's refused. Moving one is refused only if it would break a hold.
- A deadline or set time at the very minute of the start is 24 hours later, and is shown with `+1d`. Lateness of an hour or more is shown as other durations are, as in `1h05m`.
- An `open` or `hold` line is refused with its line number if it's miswritten, names a street or pass that isn't in the file, holds a pass after itself, repeats a hold or gives a street a second deadline, whether each is `by` or `at`. If the order breaks several holds, the message names the first.
- A street whose paint is wet at its set time is shown as one that misses a `by` time is, with `due` and `LATE` and without `set`.
- The cones page and panel name the last pass to dry on a street, even if the street then waits for its set time.
- While a street is late, the top line leaves out the waits, flushes and refills unless all of it fits.
- `o` leaves the page as it is, so `u` undoes a suggestion on any page. It undoes other edits only on the order's page.
- Keys that are pressed during a search take effect when it ends, even Ctrl-C.
- Alt with a key counts as Esc and then that key, since a terminal sends both alike.
- Rule 18 is about the program's own keys. A `[` or a capital `O` straight after Esc begins a terminal's code for a key, and may take the next key with it.
- A click or the wheel that comes before a search has begun goes to the order that's still on the screen.
- A search is limited by a count of its work and not by the clock, so that a job gets the same suggestion on any machine. If a job is so large that the limit comes before the search has tried all that README.md promises, the notice says so.
- A job that would take several seconds just to plan isn't searched, and gets that notice too.
- The notice after a search names the street that's late by the most.
- Saving leaves line endings and a byte-order mark where they are. It's refused if the file has changed since it was opened or last saved, except by the program's own failed saves.
- A save waits up to 3 seconds for another run that's saving the same job, and then fails.
- After a save that fails or is refused, the file may hold any order. So until a save succeeds, the order counts as unsaved and `q` asks, even if the edits are undone, there were none or the file does hold the order.
- `w` replaces the last sheet without asking, but never the job file.
- An order that isn't saved is printed when the program ends.
