// Presses keys in generated towns. A model foreman keeps the order that they should give, the model
// crew works a job that's written in that order, and the screen has to agree with the crew.
import extra/tui
import ./crew { Crew, Turn }
import ./fake_screen { Screen }
import ./jobs { open, sheet_of }
import ./keyboard { Key }
import ./order { Order }
import ./street_map
import ./towns { Pass, Town, in_seconds, is_span_of }

// The keys that the model foreman knows.
table OrderKey | key: Key {
  next         | :next
  previous     | :previous
  later        | :later
  earlier      | :earlier
  reverse_pass | :reverse_pass
  undo         | :undo
}

// `past` has the order before each edit that hasn't been undone.
type Foreman { town: Town, selected: Int, past: List<List<Pass>> = [] }

// Returns whether the key changed the order.
fn Foreman.press(edit self, key: Key) -> Bool {
  (before, row) = (copy @town.passes, @selected)
  match key {
    :next => @selected = min(row + 1, before.size)
    :previous => @selected = max(row - 1, 0)
    :later if row + 1 < before.size => @selected += 1
    :earlier if 0 < row < before.size => @selected -= 1
    :reverse_pass if row < before.size and @town.can_paint(before[row].corners.reversed()) =>
      @town.passes[row].corners.reverse()
    :undo => @town.passes = @past.pop() else return false
    else => {}
  }

  if key is :later | :earlier and @selected != row { @town.passes.swap(row, @selected) }
  if not @town.keeps_holds(@town.passes) { (@town.passes, @selected) = (before, row) }
  is_changed = @town.passes != before
  if is_changed and key is not :undo { @past.push(before) }
  is_changed
}

fn Screen.after(edit self, keys: Str) -> List<Text> {
  @press(keys).text().lines().map(line => copy line)
}

fn word_after(line: Str, label: Str) -> Str? { (try line.cut_text(label).1).words().first() }

fn has_row(turn: Turn, verb: Str) -> Bool { turn.rows.any(row => row.verb == verb) }

fn check_header(line: Str, worked: Crew, is_wide: Bool) {
  town = worked.town
  expect word_after(line, "Back ").map(time => town.read_time(time)) == worked.now.round_up(60)
  expect word_after(line, "All open ").map(time => town.read_time(time))
    == worked.reopenings().values().max()
  expect is_span_of(word_after(line, "Late ") else "0s", worked.total_lateness())
  expect line.contains("Late") == (worked.total_lateness() > 0)
  if is_wide and (worked.total_lateness() == 0 or line.contains("waiting")) {
    worked.check_totals(line)
  }
}

// Reads what follows a pass's color, as in "west 15m 22:49:01 flush detour+wait 7m36s".
fn check_list_row(line: Str, worked: Crew, at: Int, is_wide: Bool) {
  (town, turn) = (worked.town, worked.turns[at])
  pass = town.passes.get(at)
  before: Text = if pass is some(found) { " {found.color} " } else { " Back " }
  rest = line.trim_suffix("┃").cut_text(before).1 else panic("{line} isn't row {at + 1}")
  if pass is some(found) {
    words = rest.words().list()
    start = words[if is_wide { 2 } else { 1 }]
    expect line.words().first() == "{at + 1}" and town.read_time(start) == turn.rows.last()?.time
    expect turn.rows.last()?.text.contains(", {words[0]} ") == true
    if is_wide { expect is_span_of(words[1], in_seconds(found.drying)) }
  }

  expect rest.contains("flush") == (is_wide and has_row(turn, "FLUSH"))
  expect rest.contains("refill") == (is_wide and has_row(turn, "REFILL"))
  expect rest.contains("detour") == has_row(turn, "DETOUR")
  expect is_span_of(word_after(rest, "wait ") else "0s", turn.waited)
}

// The inside of the panel that has this title, whose corner is the first or second on its line.
fn panel(lines: [Text], title: Str, side: Int = 0) -> List<Text> {
  top = lines.find_where(line => line.contains(title)) else panic("there's no panel {title}")
  height = lines[top..].find_where(line => line.starts_with("╰")) else panic("{title} has no end")
  left = lines[top].split_text("╭").list()[..=side].join("╭").char_count() + 1
  right = lines[top].split_text("╮").list()[..=side].join("╮").char_count()
  lines[top + 1..top + height].map(line => {
    line.char_list()[left..right].map(char => "{char}").join("").trim_end()
  })
}

// In a town with hyphens, no line ends with the start of a name that the next line goes on with.
fn check_names_are_whole(lines: [Text], town: Town) {
  if not town.has_hyphens() { return }
  for at in 1..lines.size {
    end = lines[at - 1].trim_suffix("┃").words().last() else continue
    start = lines[at].words().first() else continue
    expect not town.corners.any(corner => {
      corner.name.size > end.size and "{end}{start}".starts_with(corner.name)
    })
  }
}

// It has the turn's rows as the sheet does, or else as much as fits of those about wet paint.
fn check_steps_panel(lines: [Text], town: Town, turn: Turn) {
  check_names_are_whole(lines, town)
  if lines[0].is_empty() or lines[0].get(2) == ':' {
    expect crew.read_rows(town, lines.join("\n")) == turn.rows.filter(row => row.verb != "Done")
    return
  }

  wet_rows = turn.rows.filter(row => row.verb == "WAIT" or row.verb == "DETOUR")
  if wet_rows.is_empty() {
    expect lines.join("") == "No wet paint is in the way."
    return
  }

  // Each row gets at least a line, and ends in an ellipsis if it's cut short.
  var shown = lines.join("").replace(" ", "")
  for row in wet_rows.first_items(lines.size) {
    whole = (row.verb + row.text).replace(" ", "")
    (part, rest) = if shown.starts_with(whole) {
      shown.cut_text(whole)
    } else {
      shown.cut_text("…")
    }

    expect whole.starts_with(part)
    shown = copy rest else panic("{lines} leaves out {row.text}")
  }

  // If rows are left out, the last line has an ellipsis even when its own row is whole.
  is_more = wet_rows.size > lines.size
  if is_more { expect lines[lines.size - 1].ends_with("…") }
  expect shown.is_empty() or (is_more and shown == "…")
}

// Each line begins with a time and a street. They're the soonest to reopen, in order.
fn check_cones(lines: [Text], worked: Crew) {
  reopenings = worked.reopenings()
  times = reopenings.values().sorted()
  expect lines.count(line => not line.is_empty()) == min(times.size, lines.size)
  for at, line in lines.first_items(times.size) {
    (time, some(rest)) = line.cut(' ') else panic("{line} has no street")
    street = reopenings.keys().first_where(name => rest.trim().starts_with(name.first_bytes(5)))
      else panic("{line} names no street")
    expect worked.town.read_time(time) == times[at] and reopenings[street] == times[at]
    expect is_span_of(word_after(line, "LATE ") else "0s", worked.lateness(street))
    expect line.contains("LATE") == (worked.lateness(street) > 0)
    expect line.contains(" set") == worked.opens_at_set_time(street)
    expect not (line.contains(" set") and line.contains(" due "))
  }
}

// Every row is in sight, unless a notice has wrapped. Then each two of its lines may hide a row.
fn check_list(lines: [Text], worked: Crew, selected: Int, is_wide: Bool) {
  rows = lines[2..lines.find_where(line => line.starts_with("╭")) else panic("there's no panel")]
  footer_size =
    lines.reversed().find_where(line => line.starts_with("╰")) else panic("no panel ends")
  hidden = worked.turns.size - rows.size
  expect 0 <= hidden <= footer_size / 2

  first = (rows[0].words().first()?.to_int() else worked.turns.size) - 1
  expect first <= hidden and first <= selected < first + rows.size
  for at, row in rows { check_list_row(row, worked, first + at, is_wide) }
}

fn check_order_page(lines: [Text], worked: Crew, selected: Int, is_wide: Bool) {
  check_header(lines[0], worked, is_wide)
  check_list(lines, worked, selected, is_wide)
  check_names_are_whole(lines.last_items(4), worked.town)  // A notice may take four lines.

  turn = worked.turns[selected]
  title: Text = if selected < worked.done { "Getting to #{selected + 1} " } else { "Getting back" }
  check_steps_panel(panel(lines, title), worked.town, turn)
  check_cones(panel(lines, "Cones up", side: 1), worked)

  map_title = lines.first_where(line => line.contains("@ truck")) else panic("there's no map")
  expect word_after(map_title, "╭").map(time => worked.town.read_time(time)) == turn.sets_out
}

// Reads "Moved. The truck is back 4m05s sooner."
fn check_notice(line: Str, later_by: Int) {
  if later_by == 0 {
    expect line.ends_with(" is back at the same time.")
  } else {
    expect line.ends_with(if later_by > 0 { " later." } else { " sooner." })
    expect is_span_of(word_after(line, "is back ") else "", later_by.abs())
  }
}

// street_map.tests checks the marks. This checks that the map on the screen is the selected turn's.
fn check_large_map(lines: [Text], running_order: Order, selected: Int, width: Int) {
  shown = panel(lines, "@ truck")
  var frame = tui.Frame.new((width - 2, shown.size))
  street_map.draw(edit frame, running_order, selected)
  expect shown.join("\n").trim_end() == frame.text().trim_end()
}

// However narrow the page is, its rows read as the sheet's do. The last may run off the screen.
fn check_sheet_page(lines: [Text], worked: Crew) {
  town = worked.town
  check_names_are_whole(lines, town)
  page = lines.map(line => line.trim_suffix("┃").trim_end()).join("\n")
  whole = sheet_of(town.job_text())
  expect whole
    .replace(" ", "")
    .replace("\n", "")
    .starts_with(page.replace(" ", "").replace("\n", ""))

  below_heading = page.cut_text("\n\n").1 else panic("the page has only a heading")
  rows = crew.read_rows(town, below_heading.cut_text("CONES UP").0)
  whole_rows = rows.size - 1
  expect rows[..whole_rows] == worked.turns.flat_map(turn => turn.rows)[..whole_rows]
}

type Keys = List<OrderKey> where it.size <= 6
type Columns = Int where 60 <= it <= 130
type Rows = Int where 24 <= it <= 50

fn check_screens(town: Town, first_row: Int, keys: [OrderKey], size: (Int, Int)) {
  if not crew.is_possible(town) { return }
  var foreman = Foreman { town, selected: first_row % (town.passes.size + 1) }
  var worked = crew.follow(town, sheet_of(town.job_text()))
  var screen = Screen(open(town.job_text()), size)
  is_wide = size.0 >= 80
  check_order_page(screen.after("j".repeat(foreman.selected)), worked, foreman.selected, is_wide)
  for pressed in keys {
    lines = screen.after(pressed.key.typed)
    if foreman.press(pressed.key) {
      back_before = worked.now
      worked = crew.follow(foreman.town, sheet_of(foreman.town.job_text()))
      check_notice(lines[lines.size - 1], worked.now - back_before)
    }

    // view.tests says which row an undo selects.
    if pressed is :undo { foreman.selected = screen.state.selected }
    check_order_page(lines, worked, foreman.selected, is_wide)
  }

  check_large_map(screen.after("m"), screen.state.order, foreman.selected, size.0)
  cones_page = screen.after("\t")
  if worked.done > 0 { check_cones(cones_page[2..size.1 - 1], worked) }

  check_sheet_page(screen.after("\t")[2..size.1 - 1], worked)
  check_names_are_whole(screen.after(Key.end.typed), town)
}

test "whatever keys are pressed, the screen agrees with a crew that follows the sheet" (
  seed: u64,
  first_row: u8,
  keys: Keys,
  columns: Columns,
  rows: Rows,
) {
  check_screens(towns.random_town(seed), first_row, keys, (columns, rows))
}

// A quick run gives the test above only a few towns.
test "the same, for each key on a standard screen and a narrow one" {
  keys: List<OrderKey> = [:later, :reverse_pass, :previous, :earlier, :undo, :next]
  check_screens(towns.random_town(u64(each(0..20))), 1, keys, (each(80, 60), 24))
}

test "the same, where there are more waits than lines, and the last that's shown is whole" {
  check_screens(towns.random_town(73), 2, [], (each(76, 100), 25))
}

test "the same, where a refusal takes two lines and the list has to scroll" {
  check_screens(towns.random_town(15), each(0..9), [:reverse_pass], (60, 24))
}

test "the same, where advice to split a pass takes four" {
  check_screens(towns.random_town(947), 6, [:reverse_pass], (60, 24))
}

test "the same, in towns whose corners have hyphens" {
  keys: List<OrderKey> = [:reverse_pass, :next, :reverse_pass, :next, :reverse_pass, :next]
  check_screens(towns.random_town(u64(5 * each(0..12) + 4)), 0, keys, (each(60, 66, 72), 24))
}

test "the same, in towns with deadlines" {
  seed = u64(each(0..20))
  town = towns.random_town(seed).with_deadlines(seed)
  check_screens(town, 1, [:later, :reverse_pass, :earlier, :undo], (each(80, 120), 30))
}

test "the same, in towns with set times" {
  seed = u64(each(0..20))
  town = towns.random_town(seed).with_set_times(seed)
  check_screens(town, 1, [:later, :reverse_pass, :earlier, :undo], (each(80, 120), 30))
}

test "the same, in towns with holds" (seed: u64, first_row: u8, keys: Keys) {
  town = towns.random_town(seed).with_holds(seed)
  check_screens(town, first_row, [OrderKey.later, OrderKey.later] + keys, (80, 30))
}
