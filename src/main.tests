// These tests run the real main on a fake terminal. Time is simulated, so waiting takes no time.
import sim
import sockets { FakeSignals }
import system { FakeDisk, FakeEnv, FakeLog, FakeStdin, FakeStdout }
import unix { FakeTerminal }
import ./jobs { open, sheet_of }
import ./keyboard { Key }
import ./samples { crossroads, old_town, overpass, short_job, six_corners_text, where_to_split }

fn disk_with_job() -> FakeDisk {
  var disk = FakeDisk.new()
  disk.files["night.job"] = copy old_town.bytes
  disk
}

with Env = FakeEnv { vars: Map(), arguments: ["night.job"] },
  Fs, Disk, FileInfo, FileControl = disk_with_job(),
  Log = FakeLog.new(),
  Signals = FakeSignals.new(),
  Stdin = FakeStdin { input: [], stays_open: true },
  Stdout, Console = FakeStdout.new(),
  Terminal = FakeTerminal.new()

test "q quits, and the terminal is put back" {
  // If the q were lost, the program would rightly keep running.
  run_as_written()
  Stdin.after(1s, "q")
  expect main() == 0 and Terminal.mode is :normal
  expect Stdout.out.contains("Old Town")
}

test "Ctrl-C isn't a success" {
  run_as_written()
  Stdin.after(1s, Key.interrupt.typed)
  expect main() == 130
}

test "the terminal is put back after SIGTERM" {
  run_as_written()  // If the signal were lost, the program would rightly keep running.
  Signals.after(1s, :term)
  _ = main()
  expect Terminal.mode is :normal and Signals.exit_signal == :term
}

test "it says so if there's no terminal" {
  Terminal.attached = false
  expect main() == 1 and Log.lines.any(line => line.contains("can't use the terminal"))
}

test "--print needs no terminal" {
  Terminal.attached = false
  Env.arguments = ["night.job", "--print"]
  expect main() == 0 and Stdout.out.starts_with("Old Town: crew sheet\n")
}

test "a job that can't be planned is refused, with the reason" {
  (pass, message) = each(
    ("a: white, A C, dry 1 min, 1 gal/mi", "line 21 of the job: no block joins A and C"),
    ("a: white, F E, dry 1 min, 1 gal/mi", "a would go the wrong way on Bottom F-E"),
    (
      "a: white, A B A, dry 1 min, 1 gal/mi",
      "a would run into its own line, so split it in two. {where_to_split}",
    ),
    (
      "a: white, C B E D A B, dry 1 min, 1 gal/mi",
      "a would run into its own line, so split it in two. {where_to_split}",
    ),
    (
      "a: white, A B, dry 1 min, 31 gal/mi",
      "a needs 31.00 gal and the tank holds 30.00, so split it up. {where_to_split}",
    ),
  )
  Fs.files["night.job"] = six_corners_text([pass]).into_bytes()
  expect main() == 1 and Log.lines == ["wetpaint: {message}"]
}

test "a missing job is reported" {
  Env.arguments = ["other.job"]
  expect main() == 1 and Log.lines == [`wetpaint: "other.job": no such file or folder`]
}

fn exit_code_after(keys: Str) -> u8 {
  Stdin.after(1s, keys)
  main()
}

const first_reversed: Text = old_town.replace("yellow, E F G H", "yellow, H G F E")

test "s saves the order, and so does s on the way out" {
  run_as_written()
  expect exit_code_after(each("rsq", "rqs", "JsKrsq")) == 0
  expect Fs.files["night.job"] == first_reversed and not Stdout.out.contains("wasn't saved")
}

test "an order that isn't saved is printed, and the file is left alone" {
  run_as_written()
  (keys, code) = each(("rqd", 0), ("r{Key.interrupt}", 130))
  expect exit_code_after(keys) == code and Fs.files["night.job"] == old_town
  expect Stdout.out.contains("This order wasn't saved:\n1. Main center, west H-G-F-E\n")
}

test "if the save fails, the program says so and doesn't quit" {
  run_as_written()
  Fs.free_bytes = 0
  Stdin.after(2s, Key.interrupt.typed)
  expect exit_code_after("rqs") == 130
  expect Stdout.out.contains("Not saved") and Fs.files["night.job"] == old_town
}

test "a job file that someone else has edited isn't overwritten" {
  edited = old_town.replace("dry 25 min", "dry 45 min")
  var state = open(old_town)
  state.reverse_selected()
  Fs.files["night.job"] = copy edited.bytes
  files.perform(files.Paths { job: "night.job", sheet: "sheet.txt" }, edit state, :save_order)
  expect Fs.files["night.job"] == edited and not state.is_saved()
  expect state.notice == :warning("Not saved: the job file has changed since it was opened.")
}

test "after a failing disk and a power cut, the job is whole, and is new if the screen said so" {
  simulate(() => sim.with_crashes(() => {
    var state = open(old_town)
    state.reverse_selected()
    files.perform(files.Paths { job: "night.job", sheet: "sheet.txt" }, edit state, :save_order)
    if state.is_saved() { Log.line("saved") }
  }))

  Disk.restart(Sim.below(9))
  saved = Fs.files["night.job"]
  expect saved == first_reversed or (saved == old_town and not Log.lines.has("saved"))
}

test "w writes the sheet for the order on the screen" {
  run_as_written()
  expect exit_code_after("rwqd") == 0
  expect Fs.files["crew-sheet.txt"] == sheet_of(first_reversed)
}

test "the sheet never replaces the job" {
  run_as_written()
  Env.arguments = ["night.job", "--sheet", "./night.job"]
  Stdin.after(2s, "q")
  expect exit_code_after("w") == 0
  expect Fs.files["night.job"] == old_town and Stdout.out.contains("it would replace the job file")
}

const mill_edge = "pass Mill edge: white, A B, dry 15 min, 16.5 gal/mi"
const hill_edge = "pass Hill edge: white, B C, dry 15 min, 16.5 gal/mi"

// A job with a pass under each street, on lines 12 and 14.
fn two_streets(first: Str = mill_edge, second: Str = hill_edge) -> Text {
  """
    {samples.truck}
    corner A 0 0
    corner B 1100 0
    corner C 1100 900
    yard A
    street Mill Rd: A - B
    {first}
    street Hill St: B - C
    {second}

    """
}

// Presses the keys, which have to leave nothing unsaved, and returns what the file then holds.
fn saved_after(take text: Text, keys: Str) -> Text {
  run_as_written()
  Fs.files["night.job"] = text.into_bytes()
  Stdin.after(2s, "qd")
  expect exit_code_after(keys) == 0
  expect not Stdout.out.contains("wasn't saved")
  Fs.files["night.job"].utf8_lossy()
}

fn printed_sheet(take text: Text) -> Text {
  Fs.files["night.job"] = text.into_bytes()
  Env.arguments = ["night.job", "--print"]
  Stdout.out.clear()
  expect main() == 0
  Stdout.out.utf8_lossy()
}

test "a pass can be saved above its street" {
  saved = saved_after(two_streets(), "Js")
  expect Stdout.out.contains("Saved the order") and saved == two_streets(hill_edge, mill_edge)

  printed = printed_sheet(saved)
  expect printed.contains("22:00:50  PAINT   #1 Hill edge")
  expect printed.contains("22:19:24  PAINT   #2 Mill edge")
  expect printed.contains("22:37:44  Done")
  expect printed.contains("22:18  Hill St, once") and printed.contains("22:37  Mill Rd, once")
}

test "a pass can be saved above its street on the way out" {
  saved = saved_after(two_streets(), "Jrqs")
  expect saved == two_streets(hill_edge, "pass Mill edge: white, B A, dry 15 min, 16.5 gal/mi")

  printed = printed_sheet(saved)
  expect printed.contains("22:18:34  PAINT   #2 Mill edge") and printed.contains("22:21:04  Done")
}

test "saving after an undo puts the file back as it began" {
  expect saved_after(two_streets(), "Jsus") == two_streets()
}

test "a pass can be saved above its corner and its tank" {
  yellow_edge = hill_edge.replace("white", "yellow")
  below = "\ncorner C 1100 900\ntank yellow 35 gal"
  text = two_streets(mill_edge + below, yellow_edge).replace("corner C 1100 900\nyard", "yard")
  saved = saved_after(text, "Js")
  expect saved
    == two_streets(yellow_edge + below, mill_edge).replace("corner C 1100 900\nyard", "yard")

  printed = printed_sheet(saved)
  expect printed.contains("22:00:50  PAINT   #1 Hill edge, yellow, north B-C, 2.82 of 35.00 gal")
  expect printed.contains("22:02:53  FLUSH")
  expect printed.contains("22:19:24  PAINT   #2 Mill edge, white, east A-B, 3.44 of 30.00 gal")
}

test "passes at the very top give the same sheet" {
  printed = printed_sheet("{mill_edge}\n{hill_edge}\n{two_streets("", "")}")
  expect printed == printed_sheet(two_streets())
  expect printed.contains("22:00:00  PAINT   #1 Mill edge")
  expect printed.contains("22:02:30  PAINT   #2 Hill edge") and printed.contains("22:21:04  Done")
}

test "a pass is refused for what's nowhere in the file, and a street for a corner below it" {
  corner = "corner C 1100 900\n"
  (text, message) = each(
    (
      two_streets(second: hill_edge.replace("white", "blue")),
      "line 14 of the job: there's no blue tank",
    ),
    (two_streets(mill_edge.replace("A B", "A C")), "line 12 of the job: no block joins A and C"),
    (
      two_streets().replace(corner, "") + corner,
      "line 12 of the job: there's no corner C above this line",
    ),
  )
  Fs.files["night.job"] = copy text.bytes
  expect main() == 1 and Log.lines == ["wetpaint: {message}"]
}

// What the program says of a job that it won't open, with --print or without.
fn refusal_of(text: Str) -> Text {
  Fs.files["night.job"] = copy text.bytes
  Env.arguments = if each(true, false) { ["night.job", "--print"] } else { ["night.job"] }
  Terminal.attached = false  // Or else a job that did open would wait for a key.
  Stdout.out.clear()
  expect main() == 1 and Log.lines.size == 1 and Stdout.out.is_empty()
  Log.lines[0].trim_prefix("wetpaint: ")
}

test "the truck drives under a wet line on a bridge, and the street below needs no cones" {
  printed = printed_sheet(overpass)
  expect printed.contains("22:06:05  Drive   Mill Rd south N-S\n")
  expect printed.ends_with("22:08:32  Done    at W\n\nCONES UP\n22:20  Main St, once #1 is dry\n")
}

test "a bridge may be marked anywhere in the file, and any way round" {
  (one, other) = (each("W E", "E W"), each("N S", "S N"))
  line = each("bridge {one} over {other}", "bridge {other} over {one}")
  expect printed_sheet("{line}\n{crossroads}") == printed_sheet(overpass)
  expect refusal_of("{line}\n{overpass}")
    == "line 18 of the job: an earlier line already marks that bridge"
}

test "a wrong bridge line is refused with its number" {
  miswritten = `expected something like "bridge A B over C D"`
  (line, message) = each(
    ("bridge W E over E N", "Main St W-E doesn't cross Ring Rd E-N"),
    ("bridge W E over E W", "Main St W-E doesn't cross Main St E-W"),
    ("bridge W E over N Q", "there's no corner Q"),
    ("bridge W N over S E", "no block joins W and N"),
    ("bridge W W over N S", "no block joins W and W"),
    ("bridge W E N S", miswritten),
    ("bridge W E under N S", miswritten),
    ("bridge W E over N S W", miswritten),
    ("bridge", miswritten),
  )
  expect refusal_of("{overpass}\n{line}") == "line 18 of the job: {message}"
}

test "a bridge doesn't let a street skip a corner" {
  (main_st, bridge) = each(("W - E", "W E"), ("W - X - E", "W X"))
  text = crossroads
    .replace("yard", "corner X 1100 900\nyard")
    .replace("W - E", main_st)
    .replace("pass", "# pass")
  expect refusal_of("{text}\nbridge {bridge} over N S")
    == if main_st == "W - E" {
      "the job: Main St has to list X, which is between W and E"
    } else {
      "the job: Mill Rd has to list X, which is between N and S"
    }
}

test "saving leaves a bridge's line where it is, and one pass may go under another's wet line" {
  main_edge = crossroads.lines()[15]
  mill_edge_line = "pass Mill edge: white, N S, dry 15 min, 16.5 gal/mi"
  saved = saved_after("{overpass}\n{mill_edge_line}", "Js")
  expect saved == "{overpass.replace(main_edge, mill_edge_line)}\n{main_edge}"

  printed = printed_sheet(saved)
  expect printed.contains("22:02:27  PAINT   #1 Mill edge")
  before = printed.cut_text("22:07:38  PAINT   #2 Main edge")
  expect before.1 is not none and not before.0.contains("WAIT")
}

test "blocks that cross without a corner are refused, and the message's bridge line cures that" {
  message = refusal_of(crossroads)
  expect message
    == "the job: Main St W-E crosses Mill Rd N-S where there's no corner. "
      + "If they meet, add a corner that both streets list. "
      + "If one goes over the other, add this line: bridge W E over N S"
  expect printed_sheet("{crossroads}\n{message.cut_last(':').1 else ""}") == printed_sheet(overpass)
}

test "with a corner at the junction, the truck waits for the line and the cross street is coned" {
  printed = printed_sheet(samples.junction)
  expect printed.contains("WAIT    10m44s at N:") and printed.contains("22:18:20  Done")
  expect printed.contains("22:18  Mill Rd, once") and printed.contains("22:20  Main St, once")
}

test "a street that goes a foot past another crosses it, and one that stops a foot short doesn't" {
  text = crossroads.replace("yard", "corner X 1100 901\nyard")
  expect refusal_of(text.replace("N - S", "N - X - S"))
    .starts_with("the job: Main St W-E crosses Mill Rd X-S ")

  printed = printed_sheet(text.replace("N - S", "N - X"))
  expect printed.contains("WAIT    15m at E:") and printed.contains("22:21:40  Done")
}

// Renames W and E.
fn with_hyphens(text: Str) -> Text { text.replace(" W", " Main-1").replace(" E", " Main-2") }

test "if a corner's name has a hyphen, all corners are joined by a word" {
  printed = printed_sheet(with_hyphens(overpass))
  expect printed.contains("22:00:00  PAINT   #1 Main edge, white, east Main-1 to Main-2, 6.88 of")
  expect printed.contains(
    "22:05:00  DETOUR  would cross #1 on Main St Main-1 to Main-2 at 22:05:00"
  )
  expect printed.contains("22:05:00  Drive   Ring Rd west Main-2 to N\n")
  expect printed.contains("22:06:05  Drive   Mill Rd south N to S\n")
  expect printed.contains("22:08:32  Done    at Main-1\n")
}

test "so they are if that corner is on no street" {
  expect printed_sheet("{overpass}\ncorner 1-1 5 5").contains("Mill Rd south N to S\n")
}

test "so they are in messages, whose bridge line can still be copied" {
  (text, start, end) = each(
    (
      crossroads,
      "Main St Main-1 to Main-2 crosses Mill Rd N to S ",
      "bridge Main-1 Main-2 over N S",
    ),
    ("{crossroads}\nbridge N S over S W", "Mill Rd N to S doesn't cross", "Depot Rd S to Main-1"),
    (overpass.replace("W - E", "W < E"), "the wrong way", "on Main St Main-1 to Main-2"),
  )
  message = refusal_of(with_hyphens(text))
  expect message.contains(start) and message.ends_with(end)
}

test "so they are in an order that wasn't saved, and a save still writes them with spaces" {
  text = with_hyphens(overpass)
  expect saved_after(text, "rs") == text.replace("Main-1 Main-2,", "Main-2 Main-1,")
  expect exit_code_after("rqd") == 0
  expect Stdout.out.contains("1. Main edge, east Main-1 to Main-2\n")
}

test "a late street's row says so, and nothing else on the sheet changes" {
  row = "\n00:09  Main St, once #5 across G is dry"
  printed = printed_sheet(samples.main_st_due)
  expect printed.contains("{row}, due 23:20, LATE 49m\n")
  expect printed.replace(", due 23:20, LATE 49m", "") == printed_sheet(short_job)
}

test "a street that opens at its deadline isn't late, and nor is one without cones" {
  printed = printed_sheet(samples.three_due)
  expect printed.contains("\n23:20  Canal St, once #4 is dry, due 23:20\n")
  expect printed.contains("\n00:09  Main St, once #5 across G is dry, due 00:10\n")
  expect not printed.contains("LATE") and not printed.contains("  Elm St, once")
}

test "a deadline is the first time after the start that the clock shows it" {
  (time, marks) = each(
    ("22:01", "due 22:01, LATE 2h08m"),
    ("0:08", "due 00:08, LATE 1m"),
    ("21:59", "due 21:59"),
    ("22:00", "due 22:00+1d"),
  )
  expect printed_sheet("{short_job}open Main St: by {time}").contains("G is dry, {marks}\n")
}

test "a wrong deadline is refused with its line number" {
  miswritten = `line 44 of the job: expected something like "open Main St: by 23:30"`
  (lines, message) = each(
    ("open Oak St: by 23:30", "line 44 of the job: there's no street Oak St"),
    ("open Main St: 23:30", miswritten),
    ("open Main St: by 24:30", miswritten),
    ("open Main St: by 23:30 sharp", miswritten),
    ("open Main St by 23:30", miswritten),
    ("open : by 23:30", miswritten),
    (
      "open Main St: by 23:30\nopen MAIN ST: by 23:45",
      "line 45 of the job: Main St already has a deadline",
    ),
  )
  expect refusal_of(short_job + lines) == message
}

fn cone_rows(text: Str) -> List<Text> {
  printed = printed_sheet(text)
  rows = printed.cut_text("CONES UP\n").1 else panic("the sheet has no cones")
  rows.lines().map(row => copy row)
}

// Oak St meets Main St at B, and the tank doesn't last from A to C. Each course is a pass's.
fn long_line(courses: [Str]) -> Text {
  passes = courses.map(course => "pass Edge {course}: white, {course}, dry 30 min, 16.5 gal/mi")
  """
    {samples.truck.replace("30 gal", "6 gal")}
    corner A 0 0
    corner B 1100 0
    corner C 2200 0
    corner N 1100 500
    yard C
    street Main St: A - B - C
    street Oak St: B - N
    {passes.join("\n")}
    """
}

test "advice to split a pass says where" {
  (text, advice) = each(
    (
      long_line(["A B C"]).replace("Edge A B C", "Edge"),
      "Edge needs 6.88 gal and the tank holds 6.00, so split it up.",
    ),
    (
      samples.square.replace("D A,", "D A B C D A,"),
      "West edge would run into its own line, so split it in two.",
    ),
  )
  expect refusal_of(text) == "{advice} {where_to_split}"
}

test "a split at a junction leaves the cross street without cones, and one in mid-block doesn't" {
  expect cone_rows(long_line(["A B", "B C"])).map(row => copy row[7..])
    == ["Main St, once #2 is dry"]

  mid_block = long_line(["A B X", "X C"])
    .replace("yard", "corner X 1650 0\nyard")
    .replace("B - C", "B - X - C")
  expect cone_rows(mid_block)
    == ["22:35  Oak St, once #1 across B is dry", "22:58  Main St, once #2 is dry"]
}

// A street in two pieces, whose second is the later to dry. This has 15 lines.
fn two_pieces(west: Str, east: Str, last_line: Str) -> Text {
  """
    {samples.truck}
    corner A 0 0
    corner B 1100 0
    corner C 2200 0
    yard A
    street {west}: A - B
    street {east}: B - C
    pass West: white, A B, dry 10 min, 16.5 gal/mi
    pass East: white, B C, dry 60 min, 16.5 gal/mi
    {last_line}

    """
}

test "a name with another kind of space, or with none, is the same street's" {
  due = "open Main St: by 22:30"
  job = two_pieces(
    "Main St",
    each("Main\u{a0}St", "Main\u{202f}St", "Main \u{200b}St", "MainSt"),
    due,
  )
  expect cone_rows(job) == ["23:05  Main St, once #2 is dry, due 22:30, LATE 35m"]
  expect printed_sheet(job) == printed_sheet(two_pieces("Main St", "Main St", due))
}

test "so is one with a curly apostrophe, and the street can have only one deadline" {
  job = two_pieces("O'Neil St", "O’Neil St", "open o’neil st: at 02:00")
  expect cone_rows(job) == ["02:00  O'Neil St, at its set time, dry 23:05"]
  expect refusal_of("{job}open O'NeilSt: by 23:00")
    == "line 16 of the job: O'Neil St already has a deadline"
}

test "a name with any other difference is another street's" {
  other = each("Main St.", "Main-St", "Main's St", "Maín St", "Main Street")
  expect cone_rows(two_pieces("Main St", other, "open Main St: by 22:30"))
    == ["22:13  Main St, once #1 is dry, due 22:30", "23:05  {other}, once #2 is dry"]
}

test "a set time is its street's cone time, and the sheet says what a crew that's behind does" {
  others = printed_sheet(short_job).replace("23:20  Canal St, once #4 is dry\n", "").lines()
  expect printed_sheet(samples.canal_st_set) == """
    {others[..5].join("\n")}
    A set time doesn't move. Make its dry time later instead, and lift those
    cones at whichever of the two is later.
    {others[5..].join("\n")}
    00:30  Canal St, at its set time, dry 23:20

    """
}

test "a set time takes its place in the list, beside a late street" {
  expect cone_rows(samples.one_set_one_late) == [
    "23:20  Canal St, once #4 is dry",
    "23:45  2nd Ave, at its set time, dry 23:15",
    "00:09  Main St, once #5 across G is dry, due 23:20, LATE 49m",
    "00:11  3rd Ave, once #5 is dry",
  ]
}

test "a set time may be the minute that the paint is dry, and gives an unpainted street no row" {
  var rows = cone_rows(short_job)
  rows[1] = "23:20  Canal St, at its set time, dry 23:20"
  expect cone_rows(samples.elm_st_set) == rows
}

test "a street that's wet at its set time keeps its cones until it's dry, and is late" {
  (time, late) = each(("23:20", "49m"), ("00:08", "1m"))
  expect printed_sheet("{short_job}open Main St: at {time}")
    == printed_sheet(short_job).replace("G is dry\n", "G is dry, due {time}, LATE {late}\n")
}

test "a sheet whose set times are all missed or without cones says nothing of them" {
  expect printed_sheet("{short_job}open Main St: at 23:20\nopen Elm St: at 03:00")
    == printed_sheet(samples.main_st_due)
}

test "paint that dries at the very second of the set time is in time, and a second later isn't" {
  (drying, row) = each(
    ("30", "00:40  Top, at its set time, dry 00:40"),
    ("30.01", "00:41  Top, once #1 is dry, due 00:40, LATE 1m"),
  )
  job = six_corners_text(["one: white, A B, dry {drying} min, 1 gal/mi"])
  expect cone_rows("{job}\nopen Top: at 0:40") == [row]
}

test "a set time is the first time after the start that the clock shows it" {
  (time, shown) = each(("21:59", "21:59"), ("22:00", "22:00+1d"))
  expect cone_rows("{short_job}open Canal St: at {time}")[3]
    == "{shown}  Canal St, at its set time, dry 23:20"
}

test "a save leaves a set time's line where it is, and the time holds for the new order" {
  line = "open Canal St: at 00:30  # buses\n"
  saved = saved_after(short_job + line, "Js")
  expect saved.ends_with("gal/mi\n{line}")
  expect cone_rows(saved).map(row => copy row.cut(',').0)
    == ["23:26  2nd Ave", "00:20  Main St", "00:22  3rd Ave", "00:30  Canal St"]
}

test "a wrong set time is refused with its line number" {
  miswritten = `44 of the job: expected something like "open Main St: at 23:30"`
  repeated = "45 of the job: Canal St already has a deadline"
  (lines, message) = each(
    ("open Canal St: at", miswritten),
    ("open Canal St: at 24:30", miswritten),
    ("open Canal St: at 00:30 by 01:00", miswritten),
    ("open Oak St: at 00:30", "44 of the job: there's no street Oak St"),
    ("open Canal St: by 23:30\nopen CANAL ST: at 00:30", repeated),
    ("open CANAL ST: at 00:30\nopen Canal St: by 23:30", repeated),
    ("open Canal St: at 00:30\nopen Canal St: at 00:30", repeated),
  )
  expect refusal_of(short_job + lines) == "line {message}"
}

test "a wrong hold, or one that the order breaks, is refused with its line number" {
  miswritten = `44 of the job: expected something like "hold Main edge: after Main center"`
  sound = "hold 2nd center: after Main center"
  (lines, message) = each(
    (
      "hold Main center: after 2nd center",
      "44 of the job: Main center is held after 2nd center, but comes before it",
    ),
    (
      "{sound}\nhold Main center: after 3rd center\nhold Main center: after 2nd center",
      "45 of the job: Main center is held after 3rd center, but comes before it",
    ),
    ("hold Canal lane: after Canal lane", "44 of the job: Canal lane can't be held after itself"),
    ("hold Canal lane: after Elm lane", "44 of the job: there's no pass Elm lane"),
    ("hold canal lane: after Main center", "44 of the job: there's no pass canal lane"),
    ("hold Canal lane: after Main  center", "44 of the job: there's no pass Main  center"),
    ("hold Canal lane: after Maincenter", "44 of the job: there's no pass Maincenter"),
    ("{sound}\n{sound}", "45 of the job: an earlier line already gives that hold"),
    ("hold Canal lane: before Main center", miswritten),
    ("hold Canal lane after Main center", miswritten),
    ("hold Canal lane: after", miswritten),
    ("hold : after Main center", miswritten),
  )
  expect refusal_of(short_job + lines) == "line {message}"
}

test "a hold that's kept changes nothing on the sheet" {
  expect printed_sheet(samples.second_held) == printed_sheet(short_job)
}

test "o saves nothing" {
  run_as_written()
  expect exit_code_after("oqd") == 0 and Fs.files["night.job"] == old_town
  expect Stdout.out.contains("This order wasn't saved:")
}

test "an undo that's typed ahead isn't lost, so s saves the foreman's own order" {
  expect saved_after(old_town, each("\t", "\t\t") + each("ous", "ouous")) == old_town
}

test "a suggestion reverses a marked pass, whose line keeps its mark and its comment" {
  lines = short_job.lines()
  marked = "{lines[42]}, either way  # no arrows"
  saved = saved_after(short_job.replace(lines[42], marked), "os")
  passes: List<Text> = [
    lines[39],
    marked.replace("C G K", "K G C"),
    lines[38],
    lines[41],
    lines[40],
  ]
  expect saved == "{lines[..38].join("\n")}\n{passes.join("\n")}\n"

  printed = printed_sheet(saved)
  expect printed.contains("23:18:58  Done")
    and printed.lines().last()?.starts_with("23:33  ") == true
}

// What the foreman is left with: the job file, and the order on the screen if that isn't saved.
type Outcome { file: Text, unsaved: Text?, exit_code: u8 }

// Types the keys this far apart, and then Ctrl-C. The job is quick to search, and a suggestion's
// notice takes two lines.
fn outcome_of(keys: [Key], gap: Duration) -> Outcome {
  Fs.files["night.job"] = copy samples.main_st_due.bytes
  Stdin.input.clear()
  Stdin.scheduled.clear()
  Stdout.out.clear()
  for at, key in keys + [Key.interrupt] { Stdin.after(1s + gap * at, key.typed) }

  exit_code = main()
  printed = Stdout.out.utf8_lossy()
  unsaved = printed.cut_text("This order wasn't saved:").1.map(order => copy order)
  Outcome { file: Fs.files["night.job"].utf8_lossy(), unsaved, exit_code }
}

fn check_typing(keys: [Key], gap: Duration, rows: Int) {
  run_as_written()
  Terminal.rows = rows
  expect outcome_of(keys, gap) == outcome_of(keys, 1s)
}

type Keys = List<Key> where it.size <= 10

test "the order that's shown and saved doesn't depend on how fast the keys are typed" (
  keys: Keys,
  pace: u8,
  rows: u8,
) {
  check_typing(keys, [0ms, 1ms, 30ms][pace % 3], 6 + rows % 20)
}

// The list doesn't fit this screen, and the r shows which pass is selected.
test "the same, for each key straight after o, on each page" {
  tabs = List.filled(each(0..3), Key.tab)
  check_typing(
    [Key.next, Key.next] + tabs + [Key.suggest, each(Key.all), Key.reverse_pass],
    0ms,
    13,
  )
}

test "the same, where a search's notice cuts the list short" {
  check_typing([:next, :next, :map, :suggest, :page_down, :reverse_pass], 0ms, 6)
}

test "the same, for each key straight after q or Esc, with an order that isn't saved" {
  asked = [Key.later, Key.quit] + List.filled(each(0, 1), Key.escape)
  check_typing(asked + [each(Key.all), Key.reverse_pass, Key.save], 0ms, 24)
}
