# Reviews

## 2027-01-08, second review, at 6044b06

Two bugs: one in the directions that the sheet gives, and one in keys that are typed ahead. The code is the same as in the review below, so its bug is still there.

The small jobs here all begin with these lines:

    start 22:00
    drive 15 mph
    paint 5 mph
    flush 8 min
    refill 20 min
    tank white 30 gal

### Bug 1: on a street that doubles back, the sheet points the driver the wrong way, and at wet paint

This is a divided road, with a crossover at each end:

    corner A 0 0
    corner B 1000 0
    corner C 1500 0
    corner D 1500 60
    corner E 0 60
    yard A
    street Grand Blvd: A > B > C > D > E > A
    pass Lane line: white, A B, dry 10 min, 4.2 gal/mi

**The right answer** sends the truck on east from B to the crossover, and only then west. SPEC.md rules out going the wrong way or over a wet line, and the sheet is what the crew drives by.

**The program** prints this, and shows the same Drive row on the screen:

    22:00:00  PAINT   #1 Lane line, white, east A-B, 0.80 of 30.00 gal

    22:02:17  Drive   Grand Blvd west B-C-D-E-A

West from B is against the one-way sign, and down the line that has just been painted. The row's corners and the times are right. But the sheet has no map and doesn't say where a corner is, so the street and the compass word are all that a driver can check on the road.

- A PAINT row does it too. With `B C D E` as the pass's corners, it reads `west B-C-D-E`, though the pass has to set off east.
- So does a detour on two-way blocks. Take corners `A 0 0`, `B 600 0`, `C 600 400` and `D 0 400`, `yard D`, `street Court Sq: A - B - C - D - A` and `pass West edge: white, D A, dry 30 min, 16.5 gal/mi`. The sheet has `DETOUR  would cross #1 on Court Sq A-D`, and then `Drive   Court Sq north A-B-C-D`. North from A is that very block, and the detour goes east.

### Bug 2: on the cones and sheet pages, a `u` that's typed ahead after `o` is lost

Open the example, press Tab, and send `o` and `u` together, as `tmux send-keys o u` does. Then press `s` and `q`.

**The right answer** is that the suggestion is undone and the file is unchanged, as happens on the order's page. NOTES.md says that `u` undoes a suggestion on any page, and that keys pressed during a search take effect when it ends.

**The program** keeps the suggestion, with no notice. The top line says `*Old Town` and `Back 00:19`, where the file's order has `Back 01:07`. `s` then saves it over the foreman's own order, and `q` doesn't ask.

If the program is idle, the two keys have to come within about a millisecond. But it happens at a person's speed if both are typed while it's busy. On 30 passes and 100 corners, where a search takes about a second, Tab `o` `u` `o` `u` `s` at 0.3 seconds a key saved the suggestion. Without the Tab, the file stayed as it was.

### For the owner to decide

These aren't counted as bugs. NOTES.md or README.md allows the first five.

1. **Splitting a long line opens the corner where it's split.** A pass that outlasts the tank is refused with "split it up", but then neither half paints that corner. In the example, write Main center as `E F` and `F G H`. The wait of 15m36s goes, and 2nd center runs through F about 10 minutes after the 25-minute paint on both sides of it. A cross street there gets no cones from that line. That's right only if the line really breaks at the corner.
2. **A corner that's half a foot off a slanted street isn't on it.** Whole feet seldom land exactly on a slant. Take corners `A 0 0`, `B 500 167` and `C 1000 333`, `yard A`, `street Main St: A - B - C` and `street Route 9: A - C`. The job opens. The truck paints `A B C`, and drives straight back by `Route 9 west C-A`, on the same pavement. Route 9 gets no cones.
3. **The night that the clocks go forward.** With `start 01:45`, the example waits at B until 02:11:58. A crew that goes by its phones sees 03:00 at 02:00, and would set off 12 minutes early, over wet paint. The sheet doesn't warn of it.
4. **On a bend, a truck that keeps to the sheet's speed gets ahead of the plan,** since each block's time is rounded up. With 40 blocks of 25 feet before a wet corner, a pass that starts on time at 5 mph gets there 23 seconds before it's dry. The sheet has no times within a pass.
5. **A comment above a pass stays behind when the pass moves.** With `# Needs a police escort` above 2nd center, `J` and `s` leave it above Main center.
6. **`O'Neil St` and `O’Neil St` are two streets,** with the same harm as the no-break space below. An editor can curl an apostrophe by itself.
7. **At 80 columns, passes can look alike.** `Washington Blvd north edge` and `Washington Blvd south edge` are both `Washington Blv…`, and the panel below leaves out the full name whenever the steps don't fit.
8. **`--print --sheet FILE` ignores `--sheet`** and exits with 0, so an old sheet in FILE would stay there.

### What was tried

The review below covered times and the search's answers, so this one looked at other things.

- Reading the sheet as a driver would, on loops, divided roads and bends, and the gaps that NOTES.md names.
- 20,000 copies of the example, damaged or given odd names and numbers. Each opened or was refused, and none crashed.
- About 700 of those on a real terminal, with 40 random keys each, and clicks and resizes in half. After a save, the file had lost nothing, and `--print` matched the sheet from `w`. The other half were played again with all their keys sent at once. Five then saved a different order, and each of those had the keys of bug 2.
- Winding roads of up to 5,000 corners, a street name and a deadline for every block, passes of up to 60 blocks on a grid, and about 22,000 holds. The slowest search took 5.4 seconds, and the slowest job to open, with 9,660 street names, took 4 to 6.
- Saving a job that came from a pipe, has a hard link, or was moved away and back, and two runs saving one job. A sheet aimed at a folder, a missing folder or a full disk. Ctrl-Z and `fg`. Files in Latin-1 or UTF-16, or with bare CRs, are refused.

## 2027-01-08, at ad006ad

One bug, in how street names are matched. None in routes, times, set times, suggestions or saving.

### Bug: a no-break space splits a street in two, and its cones come up on wet paint

In this job, `<NBSP>` stands for one no-break space (U+00A0), which a name that's pasted from a permit or a web page can have. It looks like any other space.

    start 22:00
    drive 15 mph
    paint 5 mph
    flush 8 min
    refill 20 min
    tank white 30 gal
    corner A 0 0
    corner B 1100 0
    corner C 2200 0
    yard A
    street Main St: A - B
    street Main<NBSP>St: B - C
    pass West: white, A B, dry 10 min, 16.5 gal/mi
    pass East: white, B C, dry 60 min, 16.5 gal/mi
    open Main St: by 22:30

**The right answer** is one row, `23:05  Main St, once #2 is dry, due 22:30, LATE 35m`, as the program gives with two spaces or a tab there. NOTES.md says that names that differ only in spacing are one street with one cone time, and rules 6 and 13 then apply to all of it.

**The program** opens the job with no warning, shows nothing as late, and prints two rows with names that look the same:

    22:13  Main St, once #1 is dry, due 22:30
    23:05  Main St, once #2 is dry

So the crew is told to open Main St 52 minutes before its paint is dry, and the foreman isn't told that he'll miss the permit.

- With `at 22:30` in place of `by 22:30`, the first row is `22:30  Main St, at its set time`, while #2 is still wet.
- With `at 02:00`, the row at 23:05 lifts cones before the set time, against rule 15.
- A narrow no-break space (U+202F) does the same.
- If the no-break space is in the `open` line alone, the job is refused with `there's no street Canal St`, though the file plainly has one. That was seen with `open Canal<NBSP>St: at 00:30` in the example.

### For the owner to decide

These aren't counted as bugs. "The short job" is the example's first 43 lines.

1. **Is a missing space a difference in "spacing"?** With `MainSt` on the second street line above, the result is the same two rows, though here the names can be told apart. `MacArthur Blvd` and `Mac Arthur Blvd` would be an everyday case.
2. **A set time that's missed isn't shown as a set time.** With `open Main St: at 23:20` in the short job, the row is `00:09  Main St, once #5 across G is dry, due 23:20, LATE 49m`. Keeping the cones out is safe (NOTES.md's open question), but nothing tells the crew that an officer comes at 23:20.
3. **The sheet tells a crew that falls behind to put off every street's cones.** A crew that's 20 minutes behind would open Canal St, set for 00:30, at 00:50, though its paint is dry by 23:40.
4. **A time just before the start means the next evening, with no mark.** With `open Canal St: at 21:30` and a 22:00 start, the top line says `All open 21:30`. It's 23½ hours away, and `o` then has no All open to improve.
5. **`w` doesn't notice that the job file has changed.** Add a set time in an editor while the job is on the screen, and press `w`. It says that the sheet is written, and that sheet lifts the cones at the old, earlier time. `s` does notice, and refuses.
6. **Each extra `o` during a search is another whole search, and Ctrl-C waits for them all.** Six presses on a grid of 40 by 40 corners held the screen for 9 seconds.
7. **`#` cuts a title short without a word.** `title Job #42` gives a sheet headed `Job`.

### What was tried

- About 5,500 random towns, against a model written for this review, with one-way and slanted blocks, three colors, refills, holds, deadlines and set times. It agreed with `--print` on each pass's start, the end, every cone row's time and lateness, and which jobs are refused.
- `o` and `s` on a real terminal in about 4,800 of those. No order was better for up to six passes, and no single move or reversal for up to 12, or in five towns with 30.
- Large jobs, up to 3,000 passes or 70 by 70 corners. No search took over 3 seconds. On the largest grid, a move takes about a second, and scrolling the sheet about 0.3 seconds a line.
- The ticket's cases 1, 4 and 5 and most of 6, and set times at the start's minute, and on either side of the minute that the paint is dry.
- A job that's empty, cut short, doubled, piped in, without passes or with enormous numbers. One with a byte-order mark and CRLF endings was the same to the byte after edits, a save, undos and another save.
- Saving through a link and over someone else's change, a sheet aimed at the job file, keys in the quit dialog, very small screens, and SIGTERM with an unsaved order.
