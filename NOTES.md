# Notes

## Open questions
- At 80 columns, the list cuts long pass names short, so `Washington Blvd north edge` and `Washington Blvd south edge` look alike. Should the screen always show the selected pass's whole name?

## Rules that must always hold
1. The truck never drives or paints over a line before it has dried.
2. The truck never goes the wrong way on a one-way street.
3. No pass begins without enough paint in the tank to finish it.
4. The gun is flushed between any two colors.
5. Every pass is painted once, without a stop, in the order and direction that the foreman chose.
6. No street's cones come up while a line on it or across it is wet or still to be painted, or before its set time. If its paint is dry by its set time, they come up at that minute.
7. A street is marked late exactly when its cones come up after its deadline.
8. A set time changes only its own street's cone time. A `by` deadline or a bridge line changes no route, time or cone.
9. Street names that differ only in capitals, in spaces of any kind or none, or in whether an apostrophe is straight or curly are one street, with one cone time.
10. In a job that opens, two blocks touch only at a corner that both list, or at a marked bridge.
11. A driver who sets off by a row's compass word is heading along that row's first block.
12. No order that's shown, printed or saved breaks a hold.
13. A suggestion has every pass exactly once, reverses only those marked `either way`, and is never worse than the order that it replaces.
14. Any order that the screen shows can be saved, however the job file is laid out, and opens again as the same order with the same sheet. Reordering and saving never lose a pass, or anything else in the file.
15. The order that's shown and saved depends on which of the program's keys are pressed, never on how fast.

## Other rules

### Paint and the truck
- A wet line closes its whole block, in both directions, and every corner that it runs through. It stops short of its first and last corners, so those stay open.
- A block starts to dry when the truck has painted to its end. It may be crossed at the very second that it's dry.
- The truck goes around wet paint or waits for it, whichever gets it there sooner. On a tie it waits.
- The truck waits only at corners, and can turn around at any of them in no time. Cones don't stop it.
- The truck starts with full tanks and a clean gun, which the colors share. It refills at the yard, only when the next pass needs more than its tank holds, and then fills every tank.
- A flush comes straight after the pass before it, so that lines dry meanwhile, and uses no paint. There's none before the first pass or after the last.

### Times and words
- A block's travel is rounded up to a second, and a pass's paint to a hundredth of a gallon. A duration of an hour or more, lateness included, is shown rounded up to a minute, as in `1h05m`.
- A time that's 24 hours or more after the start has a mark such as `+2d`, for two dates after the start's. A deadline or set time at the very minute of the start is 24 hours later, so it has `+1d`.
- A slanted block's compass word is the nearest of the four, and north or south on a tie.
- If any corner's name has a hyphen (`-`, and no other dash), even a corner that's on no street, all of the job's corners are joined by " to " on the sheet, on the screen and in messages. Rows then wrap only at spaces, unless a name is wider than the screen. In other jobs, a row may also wrap after a hyphen.
- A street in several pieces is named as on its first line. A hold's pass names have to match exactly.
- In a street's name, narrow, no-break and zero-width spaces count as spaces. The zero-width ones are U+200B, U+200C, U+200D, U+2060, U+FEFF and U+180E, and the curly apostrophes are ‘, ’ and ʼ. An accented letter is the same whether it's typed as one character or two.

### Deadlines and set times
- A street that no paint touches has no cones and is never late, whatever its `open` line says.
- A set time counts toward All open. Its row is like `00:30  Hill St, at its set time, dry 23:20`, where the dry time is the cone time that the street would otherwise have.
- A sheet with such a row tells a crew that falls behind to make the dry time later, and not the set time, and to lift those cones at whichever is later.
- A street that's wet at its set time is marked `due` and `LATE`, and not `set`.
- The cones page and panel name the last pass to dry on a street, even one that's marked `set`.

### Jobs that don't open
- A line that's miswritten, or names a corner, block, tank, street or pass that's nowhere in the file, is refused with its line number. A miswritten line is reported first, since it may be the one that another needs.
- Also refused with its line number is a bridge whose blocks don't cross, a bridge or hold that's repeated, a second `open` line for a street, a pass that's held after itself, and the first hold that the order breaks.
- A job doesn't open if a pass goes the wrong way, outlasts a full tank, comes back to its own line (wet or dry), can't be reached or would strand the truck.
- Nor does it if two corners are in one place, two blocks join the same corners, or a street runs exactly through a corner that it doesn't list, bridge or no bridge. That street is reported before any bridge line that isn't miswritten.
- Each pair of blocks that cross needs its own bridge line, even two of one street. The line may give either block first, and its corners either way round. If several crossings lack one, the message names one. A street that stops short of another, however narrowly, doesn't cross it.

### The screen and the keys
- Reversing a pass is refused if it would then go against a one-way block, or end in a corner that it has run through, wet or dry. The second gives the same advice on splitting as a job that's refused.
- The map shows what's wet as the truck sets out for the selected pass. Corners that share a cell are marked wet if any of them is. A corner whose name doesn't fit is shown as `+`.
- While a street is late, the top line leaves out the waits, flushes and refills unless all of it fits.
- A suggestion is one edit, keeps the same pass selected, and reverses only a pass that `r` could. `u` undoes it on any page, and other edits only on the order's page.
- Keys that are pressed during a search take effect when it ends, even Ctrl-C. A click or the wheel that comes before it has begun goes to the order that's still on the screen.
- Alt with a key counts as Esc and then that key, since a terminal sends both alike. A `[` or a capital `O` straight after Esc begins a terminal's code for a key, and may take the next key with it.
- A search is limited by a count of its work and not by the clock, so that the same job in the same order gets the same suggestion on any machine.
- The notice after a search names the street that's late by the most.

### Saving
- Saving leaves line endings and a byte-order mark where they are. It's refused if the file has changed since it was opened or last saved, except by the program's own failed saves.
- A save waits up to 3 seconds for another run that's saving the same job, and then fails.
- After a save that fails or is refused, the file may hold any order. So until a save succeeds, the order counts as unsaved and `q` asks, even if the edits are undone, there were none or the file does hold the order.
- `w` replaces the last sheet without asking, but never the job file.
- An order that isn't saved is printed when the program ends.
