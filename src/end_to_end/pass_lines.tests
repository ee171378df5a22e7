// A pass's line may stand anywhere in the file, before a save and after it.
import ../main { exit_code, printed_sheet, saved_after }
import ../samples

with main

const mill_edge = "pass Mill edge: white, A B, dry 15 min, 16.5 gal/mi"
const hill_edge = "pass Hill edge: white, B C, dry 15 min, 16.5 gal/mi"

// A job with a pass under each street, on lines 12 and 14.
fn two_streets(first: Str = mill_edge, second: Str = hill_edge) -> Text {
  """
    {samples.truck}
    corner A 0 0
    corner B 1100 0
    corner C 1100 900
    yard A
    street Mill Rd: A - B
    {first}
    street Hill St: B - C
    {second}

    """
}

test "a pass can be saved above its street" {
  saved = saved_after(two_streets(), "Js")
  expect Stdout.out.contains("Saved the order") and saved == two_streets(hill_edge, mill_edge)

  printed = printed_sheet(saved)
  expect printed.contains("22:00:50  PAINT   #1 Hill edge")
  expect printed.contains("22:19:24  PAINT   #2 Mill edge")
  expect printed.contains("22:37:44  Done")
  expect printed.contains("22:18  Hill St, once") and printed.contains("22:37  Mill Rd, once")
}

test "a pass can be saved above its street on the way out" {
  saved = saved_after(two_streets(), "Jrqs")
  expect saved == two_streets(hill_edge, "pass Mill edge: white, B A, dry 15 min, 16.5 gal/mi")

  printed = printed_sheet(saved)
  expect printed.contains("22:18:34  PAINT   #2 Mill edge") and printed.contains("22:21:04  Done")
}

test "saving after an undo puts the file back as it began" {
  expect saved_after(two_streets(), "Jsus") == two_streets()
}

test "a pass can be saved above its corner and its tank" {
  yellow_edge = hill_edge.replace("white", "yellow")
  below = "\ncorner C 1100 900\ntank yellow 35 gal"
  text = two_streets(mill_edge + below, yellow_edge).replace("corner C 1100 900\nyard", "yard")
  saved = saved_after(text, "Js")
  expect saved
    == two_streets(yellow_edge + below, mill_edge).replace("corner C 1100 900\nyard", "yard")

  printed = printed_sheet(saved)
  expect printed.contains("22:00:50  PAINT   #1 Hill edge, yellow, north B-C, 2.82 of 35.00 gal")
  expect printed.contains("22:02:53  FLUSH")
  expect printed.contains("22:19:24  PAINT   #2 Mill edge, white, east A-B, 3.44 of 30.00 gal")
}

test "passes at the very top give the same sheet" {
  printed = printed_sheet("{mill_edge}\n{hill_edge}\n{two_streets("", "")}")
  expect printed == printed_sheet(two_streets())
  expect printed.contains("22:00:00  PAINT   #1 Mill edge")
  expect printed.contains("22:02:30  PAINT   #2 Hill edge") and printed.contains("22:21:04  Done")
}

test "a pass is refused for what's nowhere in the file, and a street for a corner below it" {
  corner = "corner C 1100 900\n"
  (text, message) = each(
    (
      two_streets(second: hill_edge.replace("white", "blue")),
      "line 14 of the job: there's no blue tank",
    ),
    (two_streets(mill_edge.replace("A B", "A C")), "line 12 of the job: no block joins A and C"),
    (
      two_streets().replace(corner, "") + corner,
      "line 12 of the job: there's no corner C above this line",
    ),
  )
  Fs.files["night.job"] = copy text.bytes
  expect exit_code() == 1 and Log.lines == ["wetpaint: {message}"]
}
