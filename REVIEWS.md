# Reviews

## 2027-01-08, at ad006ad

One bug, in how street names are matched. None in routes, times, set times, suggestions or saving.

### Bug: a no-break space splits a street in two, and its cones come up on wet paint

In this job, `<NBSP>` stands for one no-break space (U+00A0), which a name that's pasted from a permit or a web page can have. It looks like any other space.

    start 22:00
    drive 15 mph
    paint 5 mph
    flush 8 min
    refill 20 min
    tank white 30 gal
    corner A 0 0
    corner B 1100 0
    corner C 2200 0
    yard A
    street Main St: A - B
    street Main<NBSP>St: B - C
    pass West: white, A B, dry 10 min, 16.5 gal/mi
    pass East: white, B C, dry 60 min, 16.5 gal/mi
    open Main St: by 22:30

**The right answer** is one row, `23:05  Main St, once #2 is dry, due 22:30, LATE 35m`, as the program gives with two spaces or a tab there. NOTES.md says that names that differ only in spacing are one street with one cone time, and rules 6 and 13 then apply to all of it.

**The program** opens the job with no warning, shows nothing as late, and prints two rows with names that look the same:

    22:13  Main St, once #1 is dry, due 22:30
    23:05  Main St, once #2 is dry

So the crew is told to open Main St 52 minutes before its paint is dry, and the foreman isn't told that he'll miss the permit.

- With `at 22:30` in place of `by 22:30`, the first row is `22:30  Main St, at its set time`, while #2 is still wet.
- With `at 02:00`, the row at 23:05 lifts cones before the set time, against rule 15.
- A narrow no-break space (U+202F) does the same.
- If the no-break space is in the `open` line alone, the job is refused with `there's no street Canal St`, though the file plainly has one. That was seen with `open Canal<NBSP>St: at 00:30` in the example.

### For the owner to decide

These aren't counted as bugs. "The short job" is the example's first 43 lines.

1. **Is a missing space a difference in "spacing"?** With `MainSt` on the second street line above, the result is the same two rows, though here the names can be told apart. `MacArthur Blvd` and `Mac Arthur Blvd` would be an everyday case.
2. **A set time that's missed isn't shown as a set time.** With `open Main St: at 23:20` in the short job, the row is `00:09  Main St, once #5 across G is dry, due 23:20, LATE 49m`. Keeping the cones out is safe (NOTES.md's open question), but nothing tells the crew that an officer comes at 23:20.
3. **The sheet tells a crew that falls behind to put off every street's cones.** A crew that's 20 minutes behind would open Canal St, set for 00:30, at 00:50, though its paint is dry by 23:40.
4. **A time just before the start means the next evening, with no mark.** With `open Canal St: at 21:30` and a 22:00 start, the top line says `All open 21:30`. It's 23½ hours away, and `o` then has no All open to improve.
5. **`w` doesn't notice that the job file has changed.** Add a set time in an editor while the job is on the screen, and press `w`. It says that the sheet is written, and that sheet lifts the cones at the old, earlier time. `s` does notice, and refuses.
6. **Each extra `o` during a search is another whole search, and Ctrl-C waits for them all.** Six presses on a grid of 40 by 40 corners held the screen for 9 seconds.
7. **`#` cuts a title short without a word.** `title Job #42` gives a sheet headed `Job`.

### What was tried

- About 5,500 random towns, against a model written for this review, with one-way and slanted blocks, three colors, refills, holds, deadlines and set times. It agreed with `--print` on each pass's start, the end, every cone row's time and lateness, and which jobs are refused.
- `o` and `s` on a real terminal in about 4,800 of those. No order was better for up to six passes, and no single move or reversal for up to 12, or in five towns with 30.
- Large jobs, up to 3,000 passes or 70 by 70 corners. No search took over 3 seconds. On the largest grid, a move takes about a second, and scrolling the sheet about 0.3 seconds a line.
- The ticket's cases 1, 4 and 5 and most of 6, and set times at the start's minute, and on either side of the minute that the paint is dry.
- A job that's empty, cut short, doubled, piped in, without passes or with enormous numbers. One with a byte-order mark and CRLF endings was the same to the byte after edits, a save, undos and another save.
- Saving through a link and over someone else's change, a sheet aimed at the job file, keys in the quit dialog, very small screens, and SIGTERM with an unsaved order.
