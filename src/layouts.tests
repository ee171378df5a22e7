// Lays one job out in any way that README.md allows, and then opens, edits and saves it.
import ./app { App }
import ./job_file
import ./job_file/rewrite
import ./jobs { open }
import ./sheet

// Each corner, tank and street comes as late as it can, so every pass needs a line above it that
// the pass before doesn't.
const street_by_street = """
  start 22:00
  drive 15 mph
  paint 5 mph
  flush 8 min
  refill 20 min
  corner A 0 0
  yard A
  corner B 1100 0
  tank white 30 gal
  street Mill: A - B
  pass mill: white, A B, dry 15 min, 16.5 gal/mi

  corner C 1100 900
  street Hill: B > C
  open hill: by 22:05
  pass hill: white, B C, dry 5 min, 4.2 gal/mi
  hold bend: after mill
  # pass old: white, C B, dry 5 min, 4.2 gal/mi
  corner D 0 900
  street Ring: C - D
  open Ring: at 23:15
  tank yellow 35 gal
  pass ring: yellow, C D, dry 25 min, 33 gal/mi, either way
  street Ring: D - A
  street Cut: A - C
  street Cut: B - D
  bridge A C over B D
  pass bend: yellow, C D A, dry 10 min, 33 gal/mi
  """

// Takes a line out, and puts it back somewhere else. Both numbers wrap around.
type Move { from: u8, to: u8 }

type Layout {
  moves: List<Move>,
  styles: List<Style>,  // The lines take these in turn.
  has_byte_order_mark: Bool,
  lacks_last_ending: Bool,
}

type Style { is_indented: Bool, has_tab: Bool, has_comment: Bool, has_cr: Bool }
type Key = earlier(u8) | later(u8) | reverse_pass(u8) | suggest | undo | save

fn is_pass(line: Str) -> Bool { line.words().first() == "pass" }

// Every corner's name is one capital letter, and no other word is.
fn corners_come_first(lines: [Text]) -> Bool {
  var known = List<Text>()
  for line in lines {
    named = line.words().list().filter(word => word.size == 1 and word[0] is 'A'..='Z')
    if line.starts_with("corner") { known.push(named[0]) }
    needs_them = line.starts_with("street") or line.starts_with("yard")
    if needs_them and not named.all(name => known.has(name)) { return false }
  }

  true
}

fn keeps_the_hold(lines: [Text]) -> Bool {
  lines
      .first_where(line => line.starts_with("pass mill") or line.starts_with("pass bend"))
      ?.starts_with("pass mill")
    == true
}

fn Layout.style_at(self, at: Size) -> Style {
  if @styles.is_empty() {
    return Style { is_indented: false, has_tab: false, has_comment: false, has_cr: false }
  }

  @styles[at % @styles.size]
}

// The file's lines, without their endings.
fn Layout.lines(self) -> List<Text> {
  var lines: List<Text> = street_by_street.lines().map(line => copy line)
  for step in @moves {
    var moved = copy lines
    line = moved.remove(step.from % lines.size)
    moved.insert(step.to % lines.size, line)
    if corners_come_first(moved) and keeps_the_hold(moved) { lines = moved }
  }

  for at, edit line in lines {
    style = @style_at(at)
    if style.has_tab and line.cut(' ') is (keyword, some(rest)) { line = "{keyword}\t{rest}" }
    if style.is_indented { line.insert(0, "  ") }
    if style.has_comment { line.add(" # note {at}: a, b") }
  }

  lines
}

fn Layout.text(self, lines: [Text]) -> Text {
  var text = if @has_byte_order_mark { "\u{feff}" } else { "" }
  for at, line in lines {
    text.add(line)
    if at < lines.size - 1 or not @lacks_last_ending {
      text.add(if @style_at(at).has_cr { "\r\n" } else { "\n" })
    }
  }

  text
}

fn App.sheet(self) -> Text { sheet.text(@order) }

// The original lines, with the screen's passes in the places that passes had.
fn lines_in_order(original: [Text], state: App) -> List<Text> {
  night = state.order.job
  var passes = night.passes.reversed()
  original.map(line => {
    if not is_pass(line) { return line }
    pass = passes.pop() else panic("a pass was lost")
    own = original.first_where(other => is_pass(other) and other.contains("{pass.name}:"))
      else panic("{pass.name} has no line")
    old_course = own.split(',').list()[1]
    own.replace("{old_course},", " {night.network.names_along(pass.hops).join(" ")},")
  })
}

test "wherever the passes stand, the job is the same as with them at the end" (layout: Layout) {
  lines = layout.lines()
  passes_last = lines.filter(line => not is_pass(line)) + lines.filter(line => is_pass(line))
  night = job_file.parse(layout.text(lines))
  expect night == job_file.parse(passes_last.join("\n"))
  expect night.passes.map(pass => "{pass.name}:")
    == lines.filter(line => is_pass(line)).map(line => "{line.words().list()[1]}")
}

test "in any layout, any order is saved by moving only the passes, and opens the same" (
  layout: Layout,
  keys: List<Key>,
) {
  lines = layout.lines()
  var state = open(layout.text(lines))
  for key in keys + [Key.save] {
    if key is :earlier(row) | :later(row) | :reverse_pass(row) {
      state.selected = row % state.pass_count()
    }

    match key {
      :earlier(_) => state.move_earlier()
      :later(_) => state.move_later()
      :reverse_pass(_) => state.reverse_selected()
      :suggest => state.suggest()
      :undo => state.undo()
      :save => {
        saved = rewrite.with_order(state.saved_text, state.order.job)
        expect saved == layout.text(lines_in_order(lines, state))

        reopened = open(saved)
        expect reopened.order.job == state.order.job and reopened.sheet() == state.sheet()
        state.mark_saved(saved)
      }
    }
  }
}
