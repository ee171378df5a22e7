// Which names are one street's.
import ../main { cone_rows, printed_sheet, refusal_of }
import ../samples

with main

// A street in two pieces, whose second is the later to dry. This has 15 lines.
fn two_pieces(west: Str, east: Str, last_line: Str = "") -> Text {
  pieces = "street {west}: A - B\nstreet {east}: B - C"
  "{samples.small_job.replace("street Main St: A - B - C", pieces)}{last_line}\n"
}

test "a name with another kind of space, or with none, is the same street's" {
  due = "open Main St: by 22:30"
  job = two_pieces(
    "Main St",
    each("Main\u{a0}St", "Main\u{202f}St", "Main \u{200b}St", "MainSt"),
    due,
  )
  expect cone_rows(job) == ["23:05  Main St, once #2 is dry, due 22:30, LATE 35m"]
  expect printed_sheet(job) == printed_sheet(two_pieces("Main St", "Main St", due))
}

test "so is one with a curly apostrophe, and the street can have only one deadline" {
  job = two_pieces("O'Neil St", "O’Neil St", "open o’neil st: at 02:00")
  expect cone_rows(job) == ["02:00  O'Neil St, at its set time, dry 23:05"]
  expect refusal_of("{job}open O'NeilSt: by 23:00")
    == "line 16 of the job: O'Neil St already has a deadline"
}

test "a name with any other difference is another street's" {
  other = each("Main St.", "Main-St", "Main's St", "Maín St", "Main Street")
  expect cone_rows(two_pieces("Main St", other, "open Main St: by 22:30"))
    == ["22:13  Main St, once #1 is dry, due 22:30", "23:05  {other}, once #2 is dry"]
}

test "an accented letter is the same as one character or two, but isn't the plain letter" {
  expect cone_rows(two_pieces("Pe\u{f1}a St", "Pen\u{303}a St"))
    == ["23:05  Pe\u{f1}a St, once #2 is dry"]
  expect cone_rows(two_pieces("Pe\u{f1}a St", "Pena St"))
    == ["22:13  Pe\u{f1}a St, once #1 is dry", "23:05  Pena St, once #2 is dry"]
}
