// Lines such as "open Main St: by 23:30".
import ../main { printed_sheet, refusal_of }
import ../samples { short_job }

with main

test "a late street's row says so, and nothing else on the sheet changes" {
  row = "\n00:09  Main St, once #5 across G is dry"
  printed = printed_sheet(samples.main_st_due)
  expect printed.contains("{row}, due 23:20, LATE 49m\n")
  expect printed.replace(", due 23:20, LATE 49m", "") == printed_sheet(short_job)
}

test "a street that opens at its deadline isn't late, and nor is one without cones" {
  printed = printed_sheet(samples.three_due)
  expect printed.contains("\n23:20  Canal St, once #4 is dry, due 23:20\n")
  expect printed.contains("\n00:09  Main St, once #5 across G is dry, due 00:10\n")
  expect not printed.contains("LATE") and not printed.contains("  Elm St, once")
}

test "a deadline is the first time after the start that the clock shows it" {
  (time, marks) = each(
    ("22:01", "due 22:01, LATE 2h08m"),
    ("0:08", "due 00:08, LATE 1m"),
    ("21:59", "due 21:59"),
    ("22:00", "due 22:00+1d"),
  )
  expect printed_sheet("{short_job}open Main St: by {time}").contains("G is dry, {marks}\n")
}

test "a wrong deadline is refused with its line number" {
  miswritten = `line 44 of the job: expected something like "open Main St: by 23:30"`
  (lines, message) = each(
    ("open Oak St: by 23:30", "line 44 of the job: there's no street Oak St"),
    ("open Main St: 23:30", miswritten),
    ("open Main St: by 24:30", miswritten),
    ("open Main St: by 23:30 sharp", miswritten),
    ("open Main St by 23:30", miswritten),
    ("open : by 23:30", miswritten),
    (
      "open Main St: by 23:30\nopen MAIN ST: by 23:45",
      "line 45 of the job: Main St already has a deadline",
    ),
  )
  expect refusal_of(short_job + lines) == message
}
