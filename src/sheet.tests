import ./jobs { sheet_of }
import ./samples

test "a sheet has every kind of step, and then the cones" {
  job = samples.six_corners_text([
    "Top center: yellow, A B C, dry 30.5 min, 10 gal/mi",
    "East edge: white, C F, dry 3 min, 20 gal/mi",
    "West edge: white, A D, dry 1 min, 20 gal/mi",
  ])
  expect sheet_of(job) == """
    Striping: crew sheet
    3 passes, 14m30s waiting, 1 flush, 1 refill
    Leave A with full tanks and a clean gun. Drive at 30 mph, paint at 6 mph.
    Never run ahead of these times. If you fall behind, don't catch up: make every
    later time, and the cones, later by as much.

    00:00:00  PAINT   #1 Top center, yellow, east A-B-C, 20.00 of 30.00 gal

    00:20:00  FLUSH   5m at C, and change to white
    00:25:00  PAINT   #2 East edge, white, south C-F, 20.00 of 30.00 gal

    00:35:00  WAIT    3m at F:
                      would cross #2 on East C-F at 00:35:00, dry 00:38:00
    00:38:00  Drive   East north F-C
    00:40:00  WAIT    10m30s at C:
                      would cross #1 on Top B-C at 00:40:00, dry 00:50:30
    00:50:30  Drive   Top west C-B-A
    00:54:30  REFILL  15m at A, and fill every tank
    01:09:30  PAINT   #3 West edge, white, south A-D, 20.00 of 30.00 gal

    01:19:30  WAIT    1m at D:
                      would cross #3 on West A-D at 01:19:30, dry 01:20:30
    01:20:30  Drive   West north D-A
    01:22:30  Done    at A

    CONES UP
    00:38  East, once #2 is dry
    00:41  Middle, once #1 across B is dry
    00:51  Top, once #1 is dry
    01:21  West, once #3 is dry

    """
}

test "a detour says what it avoids" {
  job = samples.six_corners_text(["top: white, A B, dry 30 min, 10 gal/mi"])
  expect sheet_of(job).contains(
    "00:10:00  DETOUR  would cross #1 on Top A-B at 00:10:00, dry 00:40:00\n00:10:00  Drive   Middle south B-E\n"
  )
}

test "a course of numbered corners wraps between them" {
  names = List.filled_by(25, at => "{at + 1}")
  job = samples.six_corners
    + names.map(name => "\ncorner {name} -{name}00 0").join("")
    + "\nstreet Bottom: D - {names.join(" - ")}"
    + "\npass Long edge: white, {names.join(" ")}, dry 1 min, 10 gal/mi"
  expect sheet_of(job)
    .contains("west 1-2-3-4-5-6-7-8-9-10-11-12-13-14-\n                  15-16-17-")
}

test "on a divided road, a row points the way that the truck sets off" {
  expect sheet_of(samples.divided_road).contains("22:02:17  Drive   Grand Blvd east B-C-D-E-A\n")
  expect sheet_of(samples.divided_road.replace("A B,", "B C D E,"))
    .contains("22:00:46  PAINT   #1 Lane line, white, east B-C-D-E,")
}

test "so it does around a square, even if the pass ends where it began" {
  expect sheet_of(samples.square).contains("22:00:55  Drive   Court Sq east A-B-C-D\n")
  expect sheet_of(samples.square.replace("D A,", "D A B C D,")).contains(" south D-A-B-C-D,")
}

test "a slanted block goes by its longer side, and on a tie by north or south" {
  (place, word) = each(
    ("100 99", "east"),
    ("-100 99", "west"),
    ("99 100", "north"),
    ("100 100", "north"),
    ("-100 -100", "south"),
  )
  expect sheet_of("""
    {samples.truck}
    corner A 0 0
    corner B {place}
    yard A
    street Slant St: A - B
    pass Edge: white, A B, dry 1 min, 1 gal/mi
    """)
    .contains(" {word} A-B,")
}

test "a job with no passes has no cones or set times, and a # ends its title" {
  job = samples.small_job.replace("pass", "# pass") + "title Job #4411\nopen Main St: at 23:00"
  expect sheet_of(job) == """
    Job: crew sheet
    0 passes, 0s waiting, 0 flushes, 0 refills
    Leave A with full tanks and a clean gun. Drive at 15 mph, paint at 5 mph.
    Never run ahead of these times. If you fall behind, don't catch up: make every
    later time, and the cones, later by as much.

    22:00:00  Done    at A

    CONES UP

    """
}
