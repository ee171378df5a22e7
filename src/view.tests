import ./fake_screen { Screen }
import ./jobs { open, order_of }
import ./keyboard { Key }
import ./order { Order }
import ./samples

fn old_town() -> App { open(samples.old_town) }

fn after(keys: Str, job: Str = samples.old_town) -> (App, tui.Frame) {
  var screen = Screen(open(job))
  frame = screen.press_and_wait(keys)
  (screen.state, frame)
}

fn screen_after(keys: Str, job: Str = samples.old_town) -> Text { after(keys, job).1.text() }

// For a screen of another size. It doesn't wait for a search.
fn screen_of(take running_order: Order, size: (Int, Int), keys: Str = "") -> Text {
  var screen = Screen(App(running_order, ""), size)
  screen.press(keys).text()
}

fn selection_after(keys: Str, job: Str = samples.old_town) -> Text {
  ui.highlighted_text(after(keys, job).1).words().list().join(" ")
}

test "the list shows each pass, and what the truck meets on its way there" {
  expect selection_after("") == "1 Main center yellow east 25m 22:01:31"
  expect selection_after("j{Key.down}jk")
    == "3 Main north edge white west 15m 22:49:01 flush detour+wait 7m36s"
  expect selection_after(Key.end.typed).starts_with("Back to Yard")
  expect screen_after("jj").contains("would cross #2 in corner F at 22:46:25,")
}

test "Page Down and Page Up go by a row less than the list shows, and not while q is asking" {
  (keys, row) = each(
    ("{Key.page_down}", 8),
    ("{Key.page_down}".repeat(4), 30),
    ("{Key.end}{Key.page_up}", 22),
    ("j{Key.page_up}", 0),
    ("m{Key.page_down}", 2),
    ("Jq{Key.page_down}", 1),
    (keyboard.ctrl_page_down, 0),
  )
  expect after(keys, samples.five_by_five()).0.selected == row
}

test "the list doesn't cut a time short" {
  job = samples.six_corners_text([
    "slow: white, A B, dry 1500 min, 1 gal/mi",
    "back: white, B A, dry 12.5 min, 1 gal/mi",
  ])
  expect screen_after("", job).contains("12m30s 01:10:00+1d")
}

test "the selection follows a pass that's moved" {
  expect selection_after("JJ").starts_with("3 Main center")
  expect selection_after("jjK").starts_with("2 Main north edge")
}

test "nothing moves past either end, and the drive home stays last" {
  expect after(each("K", "{Key.end}K", "{Key.end}J", "{Key.end}r", "{Key.end}kJ")).0.order
    == old_town().order
}

test "r reverses a pass, and says what that did until the next key" {
  expect selection_after("r").starts_with("1 Main center yellow west")
  expect screen_after("r").contains("Reversed. The truck is back ")
  expect not screen_after("rj").contains("Reversed")
}

test "the Way column and the panel of steps give the way that the truck sets off" {
  expect screen_after("j", samples.divided_road).contains("Grand Blvd east B-C-D-E-A")
  expect selection_after("", samples.divided_road.replace("A B,", "B C D E,"))
    .starts_with("1 Lane line white east ")

  around = samples.square.replace("D A,", "D A B C D,")
  expect selection_after("", around).starts_with("1 West edge white south ")
  expect selection_after("r", around).starts_with("1 West edge white east ")
  expect screen_after("r", around).contains(" east D-C-B-A-D,")
}

test "r is refused on a one-way street" {
  expect screen_after("jjjr")
    .contains("Refused: Canal lane would go the wrong way on Canal St L-K.")
  expect screen_after("jjjru").contains("There's nothing to undo.")
}

test "a reversal that's refused with advice to split the pass says where" {
  job = samples.six_corners_text(["hook: white, B A D E B C, dry 1 min, 1 gal/mi"])
  expect screen_after("r", job)
    .words()
    .list()
    .join(" ")
    .ends_with(
      "Refused: hook would run into its own line, so split it in two. {samples.where_to_split}"
    )
}

test "u takes back one edit at a time" {
  expect after("JrJu").0.order == after("Jr").0.order
  expect after("JrJuuu").0.order == old_town().order
  expect selection_after("jjKu") == selection_after("jj")
    and selection_after("Ju") == selection_after("")
}

test "Tab goes to the cones, to the sheet and back" {
  expect screen_after("").contains("23:20 Canal St #4")
  expect selection_after("\t{Key.down}").starts_with("00:51 Main St #8 across E")
  expect screen_after("\t\t").contains("22:00:00  Drive   Depot Rd east Yard-I")
  expect screen_after("\t\t{Key.end}").contains("01:25  Elm St, once #9 is dry")
  expect screen_after("j\t\t\t") == screen_after("j")
}

test "the order can't be edited while it's out of sight" {
  expect after("\tJr\tJr").0.order == old_town().order
}

test "q asks first if the order has changed" {
  expect screen_after("J").starts_with("*Old Town")
  expect screen_after("Jq").contains("The order isn't saved")
  expect not screen_after("Jq{Key.escape}").contains("The order isn't saved")
  expect not screen_after("JKq").contains("The order isn't saved")
}

fn check_keys(job: Str, choices: [Str], keys: [u8], size: (Int, Int)) {
  var screen = Screen(open(job), size)
  _ = screen.press(keys.map(key => choices[key % choices.size]).join(""))

  edit state = screen.state
  original = order_of(job)
  passes = state.order.job.passes
  expect passes.size == original.job.passes.size
    and original.job.passes.all(pass => passes.has(pass) or passes.has(pass.reversed()))

  for _ in keys { state.undo() }
  expect state.order == original
}

const editing_keys = ["j", "k", "J", "K", "r", "u", "\t", Key.down.typed, Key.end.typed]

test "no keys lose a pass on any screen, and u undoes them all" (
  keys: List<u8>,
  columns: u8,
  rows: u8,
) {
  set_time_limit(120s)
  check_keys(samples.old_town, editing_keys, keys, (columns, rows % 60))
}

test "the same with o, in a job that's quick to search" (keys: List<u8>, columns: u8, rows: u8) {
  set_time_limit(120s)
  job = samples.three_due.replace("33 gal/mi", "33 gal/mi, either way")
    + "hold 2nd center: after Main center"
  check_keys(job, editing_keys[..] + ["o"], keys, (columns, rows % 60))
}

test "a job with no passes can be looked at" {
  expect screen_after("jkJKru\t", samples.six_corners).contains("No street needs cones.")
}

test "m gives the map the room of the other panels, and the keys still work" {
  expect not screen_after("m").contains("Cones up") and screen_after("m").contains("@Yard")
  expect screen_after("mJm").lines()[..23] == screen_after("J").lines()[..23]
}

test "a narrow screen keeps the names and the finishing time" {
  screen = screen_of(old_town().order, (60, 24))
  expect screen.contains("Main center") and screen.contains("Back 01:07")
}

fn sheet_page_of(running_order: Order, size: (Int, Int)) -> Text {
  screen_of(running_order, size, "\t\t")
}

test "a row wraps between names that have hyphens, on paper and on a narrow screen" {
  names = List.filled_by(12, at => "Main-{at + 1}")
  opened = Order(samples.long_street(names))
  page = each(sheet.text(opened), sheet_page_of(opened, (60, 24)))
  row = page.cut_text("PAINT").1?.cut_text(" gal").0 else panic("{page} has no pass")
  expect row.lines().size > 1
  expect row.replace("┃", "").words().list().join(" ").contains("east {names.join(" to ")},")
}

test "a name that's too long for a row's margin, or for the heading's line, is still whole" {
  name = "Martin-Luther-King-Boulevard-and-Washington-Avenue"
  opened = Order(samples.long_street([name, "{name}-East"]))
  page = sheet_page_of(opened, (60, 50))
  expect page.count(name) == sheet.text(opened).count(name)
  expect page.count("{name}-East") == sheet.text(opened).count("{name}-East")
}

// Left to itself, the screen would break these after a dash, or between any two characters.
const breakable_names = ["本町通-1丁目", "Elm–Main-North"]

test "the sheet's page keeps a name whole in any line, whatever it's written in" {
  name = each(breakable_names)
  opened = order_of(samples.junction.replace("X", name))
  expect sheet_page_of(opened, (each(36..60), 80)).count(name) == sheet.text(opened).count(name)
}

test "so does the panel of steps, when it has room only for those about wet paint" {
  name = each(breakable_names)
  screen = screen_of(Order(samples.long_street(["A", name])), (each(45..70), 14), "j")
  panel = screen.cut_text("│WAIT").1?.cut_text("╰").0
  expect panel?.count(name) == 2  // The truck waits there, and the wet block ends there.
}

fn line_with(screen: Str, text: Str) -> Text {
  line = screen.lines().first_where(line => line.contains(text)) else panic("{screen} lacks {text}")
  line.words().list().join(" ")
}

test "a late street is marked in the panel and on the cones page, and the top line has the total" {
  screen = screen_after("", samples.main_st_due)
  expect screen.lines()[0].contains("All open 00:11  Late 49m")
  expect line_with(screen, "00:09 Main St").ends_with("00:09 Main St #5 LATE 49m│")
  expect line_with(screen_after("\t", samples.main_st_due), "Main St")
    .ends_with(" due 23:20, LATE 49m")
}

test "streets that are on time show their deadlines, and nothing says late" {
  screen = screen_after(each("", "\t"), samples.three_due)
  expect screen.contains("due 23:20") and screen.contains("due 00:10")
  expect not screen.lower_ascii().contains("late")
  expect screen.lines()[0] == screen_after("", samples.short_job).lines()[0]
}

test "a set time is marked in its place in the panel and on the cones page, and can be All open" {
  screen = screen_after(each("", "\t"), samples.canal_st_set)
  expect screen.lines()[0].contains("All open 00:30") and not screen.contains("Late")

  row = line_with(screen.cut_text("00:11").1 else "", "Canal St")
  expect row.contains("00:30 Canal St #4 ") and row.trim_suffix("│").ends_with(" set")
  expect not screen.contains("due")
}

test "an earlier set time, or one on a street without cones, leaves All open as it was" {
  expect screen_after("", samples.one_set_one_late).lines()[0].contains("All open 00:11  Late 49m")
  expect screen_after("", samples.elm_st_set).lines()[0]
    == screen_after("", samples.short_job).lines()[0]
}

test "a street that's wet at its set time is shown as one that misses a deadline" {
  keys = each("", "\t")
  expect screen_after(keys, samples.main_st_due.replace(": by", ": at"))
    == screen_after(keys, samples.main_st_due)
}

test "long names and long nights don't cut the lateness short, or the sign of an unsaved order" {
  job = samples.main_st_due
    .replace("Old Town", "Old Town ".repeat(each(1, 20)))
    .replace("street Main St", "street Martin Luther King Boulevard")
    .replace("main  st", "martin luther king boulevard")
    .replace("dry 25 min", "dry 9000 min")
  (state, frame) = after("J", job)
  late = clock.span(state.order.lateness())
  expect late.size == 7 and frame.text().starts_with("*Old Town")
  expect frame.text().lines()[0].ends_with("Late {late}")
  expect frame.text().contains("LATE {late}│") and screen_after("J\t", job).contains("LATE {late}")
}

test "while a street is late, the top line has the totals only if all of it fits" {
  late = order_of("{samples.small_job}open Main St: by 22:30")
  expect screen_of(late, (83, 24)).lines()[0]
    == "Striping  Back 23:07  All open 23:05  Late 35m  1h00m waiting, 0 flushes, 0 refills"
  expect screen_of(late, (82, 24)).lines()[0].ends_with("Late 35m")
}

test "a panel that's too short for every street still has the whole mark on its last row" {
  streets = ["Elm St", "Main St", "Canal St", "1st Ave", "2nd Ave", "3rd Ave", "4th Ave"]
  job = samples.old_town + streets.map(street => "open {street}: by 23:00\n").join("")
  rows = screen_of(order_of(job), (80, each(18, 21, 24)))
    .lines()
    .filter_map(line => { line.cut_text("LATE ").1.map(rest => copy rest) })

  expect rows.size >= 3 and rows.all(rest => rest.contains("m"))
}

test "a move that would break a hold is refused, and there's nothing to undo" {
  (state, frame) = after(each("J", "jK"), samples.second_held)
  expect frame.text().contains("Refused: 2nd center is held after Main center.")
  expect state.order == order_of(samples.second_held) and state.edits.is_empty()
}

test "a refusal ends with one period, even after a name that has its own" {
  job = samples.small_job.replace("West", "W. Main St.") + "hold East: after W. Main St."
  expect screen_after("J", job).lines()[23] == "Refused: East is held after W. Main St."
}

test "a pass with several holds moves freely until it meets any of them" {
  job = "hold 3rd center: after Main center\nhold 3rd center: after 2nd center\n{samples.short_job}"
  expect selection_after("jjjjKKKK", job).starts_with("3 3rd center")
  expect screen_after("JjjjKKK", job).contains("Refused: 3rd center is held after Main center.")
}

fn names_after(keys: Str, job: Str) -> List<Text> {
  after(keys, job).0.order.job.passes.map(pass => pass.name)
}

test "the key hints are whole at 80 columns, on every page" {
  hints = screen_after(each("", "\t", "\t\t", "o\t")).lines()[23]
  expect hints.contains("  o better  ") and hints.ends_with("  q quit")
}

test "o says that it's searching before it begins" {
  var screen = Screen(old_town())
  expect screen.press("o").text().contains("Searching for a better order")
  expect screen.state.order == old_town().order
}

test "o puts the best order on the screen, with the same pass selected" {
  job = samples.short_job
  expect names_after("jjjo", job)
    == ["2nd center", "3rd center", "Main center", "Canal lane", "Main north edge"]
  expect selection_after("jjjo", job).starts_with("4 Canal lane")
  expect selection_after("o", job).starts_with("3 Main center")
  expect screen_after("jjjo", job).starts_with("*Old Town")
  expect screen_after("jjjo", job).lines()[23]
    == "Reordered. Lateness still none, All open 00:11 → 23:37, Back 23:53 → 23:24."
}

test "a second o finds nothing, one u brings back the file's order, and q doesn't ask" {
  var screen = Screen(open(samples.short_job))
  for keys in ["jjj", "o", "o"] { _ = screen.press_and_wait(keys) }

  expect screen.state.notice == :info("Found no better order.")
  _ = screen.press("uq")
  expect screen.state.order == order_of(samples.short_job) and screen.session.has_quit()
}

test "the edits before a suggestion are undone after it" {
  expect after("JrJou").0.order == after("JrJ").0.order
  expect after("JrJoKuuuuu").0.order == old_town().order
}

test "o works on any page, and so does its undo, but no other" {
  tabs = each("\t", "\t\t")
  expect after("J{tabs}o").0.order == after("Jo").0.order
  expect after("J{tabs}ouu").0.order == after("J").0.order
}

test "a u that's typed straight after o undoes it, on any page" {
  top = screen_after(each("", "\t", "\t\t") + each("ou", "ouou")).lines()[0]
  expect top.starts_with("Old Town") and top.contains("Back 01:07")
}

test "o does nothing while q is asking" { expect after("Jqo").0.order == after("J").0.order }

test "after o, the top line has what's still late, and the notice names it" {
  screen = screen_after("o", samples.main_st_due)
  expect screen.lines()[0].contains("All open 23:46  Late 16m")
  expect screen.lines()[23] == "Main St is still late, by 16m."
}

test "a search that finds nothing better names the late street too" {
  expect screen_after("o", "{samples.small_job}open Main St: by 22:30").lines()[22..]
    == ["Found no better order.", "Main St is still late, by 35m."]
}

test "after o, every street can be on time" {
  screen = screen_after("o", samples.three_due)
  expect screen.lines()[0].contains("All open 23:41") and screen.contains("22:24 Canal St")
  expect not screen.contains("LATE") and not screen.contains("still late")
}

test "o goes by an All open that's a set time, and a second o finds nothing" {
  job = "{samples.short_job}open Canal St: at 02:00\n"
  expect screen_after("o", job).lines()[23]
    == "Reordered. Lateness still none, All open still 02:00, Back 23:53 → 23:21."

  var state = after("o", job).0
  state.suggest()
  expect state.notice == :info("Found no better order.")
}

test "o finds nothing in a job with no passes" {
  expect screen_after("o", samples.six_corners).contains("Found no better order.")
}

test "an o that comes just as a search begins starts another, which ends too" {
  var screen = Screen(open(samples.short_job))
  for keys in ["o", "o", ""] {
    screen.session.advance(1ms)
    _ = screen.press(keys)
  }

  expect not screen.state.is_searching and screen.state.notice == :info("Found no better order.")
}
