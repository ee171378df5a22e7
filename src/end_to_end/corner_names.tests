// Corners whose names have hyphens.
import ../main { exit_code_after, printed_sheet, refusal_of, saved_after }
import ../samples { crossroads, overpass }

with main

// Renames W and E.
fn with_hyphens(text: Str) -> Text { text.replace(" W", " Main-1").replace(" E", " Main-2") }

test "if a corner's name has a hyphen, all corners are joined by a word" {
  printed = printed_sheet(with_hyphens(overpass))
  expect printed.contains("22:00:00  PAINT   #1 Main edge, white, east Main-1 to Main-2, 6.88 of")
  expect printed.contains(
    "22:05:00  DETOUR  would cross #1 on Main St Main-1 to Main-2 at 22:05:00"
  )
  expect printed.contains("22:05:00  Drive   Ring Rd west Main-2 to N\n")
  expect printed.contains("22:06:05  Drive   Mill Rd south N to S\n")
  expect printed.contains("22:08:32  Done    at Main-1\n")
}

test "so they are if that corner is on no street" {
  expect printed_sheet("{overpass}\ncorner 1-1 5 5").contains("Mill Rd south N to S\n")
}

test "so they are in messages, whose bridge line can still be copied" {
  (text, start, end) = each(
    (
      crossroads,
      "Main St Main-1 to Main-2 crosses Mill Rd N to S ",
      "bridge Main-1 Main-2 over N S",
    ),
    ("{crossroads}\nbridge N S over S W", "Mill Rd N to S doesn't cross", "Depot Rd S to Main-1"),
    (overpass.replace("W - E", "W < E"), "the wrong way", "on Main St Main-1 to Main-2"),
  )
  message = refusal_of(with_hyphens(text))
  expect message.contains(start) and message.ends_with(end)
}

test "so they are in an order that wasn't saved, and a save still writes them with spaces" {
  text = with_hyphens(overpass)
  expect saved_after(text, "rs") == text.replace("Main-1 Main-2,", "Main-2 Main-1,")
  expect exit_code_after("rqd") == 0
  expect Stdout.out.contains("1. Main edge, east Main-1 to Main-2\n")
}
