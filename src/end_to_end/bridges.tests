// Blocks that cross where there's no corner, with a bridge line and without.
import ../main { printed_sheet, refusal_of, saved_after }
import ../samples { crossroads, overpass }

with main

test "the truck drives under a wet line on a bridge, and the street below needs no cones" {
  printed = printed_sheet(overpass)
  expect printed.contains("22:06:05  Drive   Mill Rd south N-S\n")
  expect printed.ends_with("22:08:32  Done    at W\n\nCONES UP\n22:20  Main St, once #1 is dry\n")
}

test "a bridge may be marked anywhere in the file, and any way round" {
  (one, other) = (each("W E", "E W"), each("N S", "S N"))
  line = each("bridge {one} over {other}", "bridge {other} over {one}")
  expect printed_sheet("{line}\n{crossroads}") == printed_sheet(overpass)
  expect refusal_of("{line}\n{overpass}")
    == "line 18 of the job: an earlier line already marks that bridge"
}

test "a wrong bridge line is refused with its number" {
  miswritten = `expected something like "bridge A B over C D"`
  (line, message) = each(
    ("bridge W E over E N", "Main St W-E doesn't cross Ring Rd E-N"),
    ("bridge W E over E W", "Main St W-E doesn't cross Main St E-W"),
    ("bridge W E over N Q", "there's no corner Q"),
    ("bridge W N over S E", "no block joins W and N"),
    ("bridge W W over N S", "no block joins W and W"),
    ("bridge W E N S", miswritten),
    ("bridge W E under N S", miswritten),
    ("bridge W E over N S W", miswritten),
    ("bridge", miswritten),
  )
  expect refusal_of("{overpass}\n{line}") == "line 18 of the job: {message}"
}

test "a bridge doesn't let a street skip a corner" {
  (main_st, bridge) = each(("W - E", "W E"), ("W - X - E", "W X"))
  text = crossroads
    .replace("yard", "corner X 1100 900\nyard")
    .replace("W - E", main_st)
    .replace("pass", "# pass")
  expect refusal_of("{text}\nbridge {bridge} over N S")
    == if main_st == "W - E" {
      "the job: Main St has to list X, which is between W and E"
    } else {
      "the job: Mill Rd has to list X, which is between N and S"
    }
}

test "saving leaves a bridge's line where it is, and one pass may go under another's wet line" {
  main_edge = crossroads.lines()[15]
  mill_edge_line = "pass Mill edge: white, N S, dry 15 min, 16.5 gal/mi"
  saved = saved_after("{overpass}\n{mill_edge_line}", "Js")
  expect saved == "{overpass.replace(main_edge, mill_edge_line)}\n{main_edge}"

  printed = printed_sheet(saved)
  expect printed.contains("22:02:27  PAINT   #1 Mill edge")
  before = printed.cut_text("22:07:38  PAINT   #2 Main edge")
  expect before.1 is not none and not before.0.contains("WAIT")
}

test "blocks that cross without a corner are refused, and the message's bridge line cures that" {
  message = refusal_of(crossroads)
  expect message
    == "the job: Main St W-E crosses Mill Rd N-S where there's no corner. "
      + "If they meet, add a corner that both streets list. "
      + "If one goes over the other, add this line: bridge W E over N S"
  expect printed_sheet("{crossroads}\n{message.cut_last(':').1 else ""}") == printed_sheet(overpass)
}

test "with a corner at the junction, the truck waits for the line and the cross street is coned" {
  printed = printed_sheet(samples.junction)
  expect printed.contains("WAIT    10m44s at N:") and printed.contains("22:18:20  Done")
  expect printed.contains("22:18  Mill Rd, once") and printed.contains("22:20  Main St, once")
}

test "a street that goes a foot past another crosses it, and one that stops a foot short doesn't" {
  text = crossroads.replace("yard", "corner X 1100 901\nyard")
  expect refusal_of(text.replace("N - S", "N - X - S"))
    .starts_with("the job: Main St W-E crosses Mill Rd X-S ")

  printed = printed_sheet(text.replace("N - S", "N - X"))
  expect printed.contains("WAIT    15m at E:") and printed.contains("22:21:40  Done")
}
