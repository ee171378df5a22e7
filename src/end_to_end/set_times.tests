// Lines such as "open Main St: at 23:30".
import ../main { cone_rows, printed_sheet, refusal_of, saved_after }
import ../samples { short_job, six_corners_text }

with main

test "a set time is its street's cone time, and the sheet says what a crew that's behind does" {
  others = printed_sheet(short_job).replace("23:20  Canal St, once #4 is dry\n", "").lines()
  expect printed_sheet(samples.canal_st_set) == """
    {others[..5].join("\n")}
    A set time doesn't move. Make its dry time later instead, and lift those
    cones at whichever of the two is later.
    {others[5..].join("\n")}
    00:30  Canal St, at its set time, dry 23:20

    """
}

test "a set time takes its place in the list, beside a late street" {
  expect cone_rows(samples.one_set_one_late) == [
    "23:20  Canal St, once #4 is dry",
    "23:45  2nd Ave, at its set time, dry 23:15",
    "00:09  Main St, once #5 across G is dry, due 23:20, LATE 49m",
    "00:11  3rd Ave, once #5 is dry",
  ]
}

test "a set time may be the minute that the paint is dry, and gives an unpainted street no row" {
  var rows = cone_rows(short_job)
  rows[1] = "23:20  Canal St, at its set time, dry 23:20"
  expect cone_rows(samples.elm_st_set) == rows
}

test "a street that's wet at its set time keeps its cones until it's dry, and is late" {
  (time, late) = each(("23:20", "49m"), ("00:08", "1m"))
  expect printed_sheet("{short_job}open Main St: at {time}")
    == printed_sheet(short_job).replace("G is dry\n", "G is dry, due {time}, LATE {late}\n")
}

test "a sheet whose set times are all missed or without cones says nothing of them" {
  expect printed_sheet("{short_job}open Main St: at 23:20\nopen Elm St: at 03:00")
    == printed_sheet(samples.main_st_due)
}

test "paint that dries at the very second of the set time is in time, and a second later isn't" {
  (drying, row) = each(
    ("30", "00:40  Top, at its set time, dry 00:40"),
    ("30.01", "00:41  Top, once #1 is dry, due 00:40, LATE 1m"),
  )
  job = six_corners_text(["one: white, A B, dry {drying} min, 1 gal/mi"])
  expect cone_rows("{job}\nopen Top: at 0:40") == [row]
}

test "a set time is the first time after the start that the clock shows it" {
  (time, shown) = each(("21:59", "21:59"), ("22:00", "22:00+1d"))
  expect cone_rows("{short_job}open Canal St: at {time}")[3]
    == "{shown}  Canal St, at its set time, dry 23:20"
}

test "a save leaves a set time's line where it is, and the time holds for the new order" {
  line = "open Canal St: at 00:30  # buses\n"
  saved = saved_after(short_job + line, "Js")
  expect saved.ends_with("gal/mi\n{line}")
  expect cone_rows(saved).map(row => copy row.cut(',').0)
    == ["23:26  2nd Ave", "00:20  Main St", "00:22  3rd Ave", "00:30  Canal St"]
}

test "a wrong set time is refused with its line number" {
  miswritten = `44 of the job: expected something like "open Main St: at 23:30"`
  repeated = "45 of the job: Canal St already has a deadline"
  (lines, message) = each(
    ("open Canal St: at", miswritten),
    ("open Canal St: at 24:30", miswritten),
    ("open Canal St: at 00:30 by 01:00", miswritten),
    ("open Oak St: at 00:30", "44 of the job: there's no street Oak St"),
    ("open Canal St: by 23:30\nopen CANAL ST: at 00:30", repeated),
    ("open CANAL ST: at 00:30\nopen Canal St: by 23:30", repeated),
    ("open Canal St: at 00:30\nopen Canal St: at 00:30", repeated),
  )
  expect refusal_of(short_job + lines) == "line {message}"
}
