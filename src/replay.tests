// Writes job files for a small town, and has a model crew follow each printed sheet. The model is
// written from SPEC.md and NOTES.md, and sees nothing of the program but the sheet's text.
//
//     6 - 7 - 8      Lengths are in twelfths of a mile: one across, and two up.
//     3 - 4 - 5      A twelfth takes 10 s to drive, and 50 s to paint.
//     0 - 1 - 2
import ./job_file
import ./plan
import ./sheet

const blocks = [
  (0, 1),
  (1, 2),
  (3, 4),
  (4, 5),
  (6, 7),
  (7, 8),
  (0, 3),
  (3, 6),
  (1, 4),
  (4, 7),
  (2, 5),
  (5, 8),
]

const drive_pace = 10
const paint_pace = 50
const tank_gallons = 16
const flush_seconds = 60
const refill_seconds = 120

type Corner = Int where 0 <= it <= 8
type Minutes = Int where 0 <= it <= 15
type Link = two_way | upward | downward
type Town { links: [Link; 12], yard: Corner }

// The makings of a pass. Each of `turns` picks the next block.
type Sketch { first: Corner, turns: [u8?; 4], is_yellow: Bool, is_double: Bool, minutes: Minutes }
type Pass { corners: List<Int>, color: Text, gallons_per_twelfth: Int, minutes: Int }

fn twelfths(from: Int, to: Int) -> Int {
  if (from - to).abs() == 1 { 1 } else { 2 }
}

fn street(from: Int, to: Int) -> Text {
  if twelfths(from, to) == 1 { "Row{from / 3}" } else { "Column{from % 3}" }
}

fn Town.exits(self, corner: Int) -> List<Int> {
  var found = List<Int>()
  for at, (low, high) in blocks {
    if low == corner and @links[at] is not :downward { found.push(high) }
    if high == corner and @links[at] is not :upward { found.push(low) }
  }

  found
}

fn Town.pass_from(self, sketch: Sketch) -> Pass? {
  var corners: List<Int> = [sketch.first]
  for turn in sketch.turns {
    choice = turn else continue
    open = @exits(corners[corners.size - 1])
      .filter(next => not corners.has(next) or (next == sketch.first and corners.size == 4))
    if not open.is_empty() { corners.push(open[choice % open.size]) }
  }

  if corners.size < 2 { return none }
  Pass {
    corners,
    color: if sketch.is_yellow { "yellow" } else { "white" },
    gallons_per_twelfth: if sketch.is_double { 2 } else { 1 },
    minutes: sketch.minutes,
  }
}

fn Town.job_text(self, passes: [Pass]) -> Text {
  var text = "start 0:00\ndrive 30 mph\npaint 6 mph\nflush 1 min\nrefill 2 min\n"
  for color in ["white", "yellow"] { text.add("tank {color} {tank_gallons} gal\n") }
  for corner in 0..9 {
    text.add("corner {corner} {corner % 3 * 440} {corner / 3 * 880}\n")
  }

  text.add("yard {@yard}\n")
  for at, (low, high) in blocks {
    text.add("street {street(low, high)}: {low} {["-", ">", "<"][Int(@links[at])]} {high}\n")
  }

  for at, pass in passes {
    course = pass.corners.map(corner => "{corner}").join(" ")
    text.add("pass p{at}: {pass.color}, {course}, dry {pass.minutes} min, ")
    text.add("{12 * pass.gallons_per_twelfth} gal/mi\n")
  }

  text
}

// Paint on a block, or in a corner if `from` and `to` are the same.
type Paint { from: Int, to: Int, dry_at: Int }

type Crew {
  town: Town,
  corner: Int,
  now: Int = 0,
  painted: List<Paint> = [],
  used: Map<Text, Int> = Map(),
  gun: Text? = none,
}

fn Crew.dry_at(self, from: Int, to: Int) -> Int {
  here = @painted.filter(
    paint => (paint.from, paint.to) == (from, to) or (paint.to, paint.from) == (from, to)
  )
  here.map(paint => paint.dry_at).max() else 0
}

// The first second from `ready` on when these corners can be followed without a stop.
fn Crew.first_chance(self, corners: [Int], pace: Int, ready: Int) -> Int {
  var start = ready, elapsed = 0
  for at in 1..corners.size {
    start = max(start, @dry_at(corners[at - 1], corners[at]) - elapsed)
    elapsed += pace * twelfths(corners[at - 1], corners[at])
    start = max(start, @dry_at(corners[at], corners[at]) - elapsed)
  }

  start
}

// Tries every way that visits no corner twice.
fn Crew.soonest(self, way: [Int], to: Int, now: Int) -> Int? {
  here = way[way.size - 1]
  if here == to { return now }
  @town.exits(here)
    .filter_map(next => {
      if way.has(next) { return none }
      leaves = @first_chance([here, next], drive_pace, now)
      @soonest(way + [next], to, leaves + drive_pace * twelfths(here, next))
    })
    .min()
}

fn Pass.gallons(self) -> Int {
  List.filled_by(@corners.size - 1, at => twelfths(@corners[at], @corners[at + 1])).sum()
    * @gallons_per_twelfth
}

fn Crew.left_for(self, pass: Pass) -> Int { tank_gallons - (@used.get(pass.color) else 0) }

// With no flush, refill or wait that isn't needed.
fn Crew.soonest_start(self, pass: Pass) -> Int? {
  var now = @now, corner = @corner
  if @gun is some(color) and color != pass.color { now += flush_seconds }
  if @left_for(pass) < pass.gallons() {
    now = (try @soonest([corner], @town.yard, now)) + refill_seconds
    corner = @town.yard
  }

  @first_chance(pass.corners, paint_pace, try @soonest([corner], pass.corners[0], now))
}

fn Crew.move_to(edit self, next: Int, pace: Int) {
  expect @town.exits(@corner).has(next)
  expect @dry_at(@corner, next) <= @now
  @now += pace * twelfths(@corner, next)
  expect @dry_at(next, next) <= @now
  @corner = next
}

fn Crew.paint(edit self, pass: Pass) {
  expect @corner == pass.corners[0]
  expect @gun is none or @gun == pass.color
  expect @left_for(pass) >= pass.gallons()
  @gun = pass.color
  @used.get_or_insert(pass.color, 0) += pass.gallons()
  for at in 1..pass.corners.size {
    (from, to) = (pass.corners[at - 1], pass.corners[at])
    @move_to(to, paint_pace)
    dry_at = @now + 60 * pass.minutes
    @painted.push(Paint { from, to, dry_at })
    if at < pass.corners.size - 1 { @painted.push(Paint { from: to, to, dry_at }) }
  }
}

fn numbers(text: Str, separator: u8) -> List<Int> {
  text.trim_suffix(",").bytes
    .split(separator)
    .map(digits => digits.to_int() else panic("{text} has no number"))
}

// Reads "01:02", "01:02:03" or "01:02:03+1d".
fn seconds(text: Str) -> Int {
  (time, mark) = text.cut('+')
  days = if mark is some(count) { numbers(count.trim_suffix("d"), ' ')[0] } else { 0 }
  parts = numbers(time, ':')
  ((days * 24 + parts[0]) * 60 + parts[1]) * 60 + (parts.get(2) else 0)
}

fn Crew.follow(edit self, timed_lines: Str, passes: [Pass]) {
  rows = timed_lines.lines().filter(line => line.get(2) == ':').map(line => line.words().list())
  var done = 0, at_turn_start = copy self
  for at, row in rows {
    expect seconds(row[0]) == @now
    match row[1] {
      "Drive" => {
        corners = numbers(row[4], '-')
        expect corners[0] == @corner
        for next in corners[1..] {
          expect street(@corner, next) == row[2]
          @move_to(next, drive_pace)
        }
      }
      "PAINT" => {
        pass = passes[done]
        expect row[3] == "p{done},"
          and row[4] == "{pass.color},"
          and numbers(row[6], '-') == pass.corners
        expect row[7] == "{pass.gallons()}.00" and row[9] == "{@left_for(pass)}.00"
        expect at_turn_start.soonest_start(pass) == @now
        @paint(pass)
        done += 1
        at_turn_start = self
      }
      "WAIT" => {
        expect seconds(rows[at + 1][0]) > @now
        @now = seconds(rows[at + 1][0])
      }
      "FLUSH" => {
        @gun = none
        @now += flush_seconds
      }
      "REFILL" => {
        expect @corner == @town.yard
        @used.clear()
        @now += refill_seconds
      }
      "Done" =>
        expect at_turn_start.soonest([at_turn_start.corner], @town.yard, at_turn_start.now) == @now
      else => expect row[1] == "DETOUR"
    }
  }

  expect done == passes.size and @corner == @town.yard and rows[rows.size - 1][1] == "Done"
}

// Each street that paint touches, and the first whole minute when all of that is dry.
fn Crew.reopenings(self) -> Map<Text, Int> {
  var times = Map<Text, Int>()
  for paint in @painted {
    touched: List<Text> = if paint.from == paint.to {
      ["Row{paint.to / 3}", "Column{paint.to % 3}"]
    } else {
      [street(paint.from, paint.to)]
    }

    for name in touched {
      times[name] = max(times.get(name) else 0, paint.dry_at.round_up(60))
    }
  }

  times
}

fn check(town: Town, sketches: [Sketch]) {
  passes = sketches.filter_map(sketch => town.pass_from(sketch))
  var crew = Crew { town, corner: town.yard }
  is_possible = passes.all(pass => pass.corners.all(corner => {
    crew.soonest([town.yard], corner, 0) is not none
      and crew.soonest([corner], town.yard, 0) is not none
  }))

  night = job_file.parse(town.job_text(passes))
  if not is_possible {
    expect plan.make(night) fails :no_route(_, _)
    return
  }

  text = sheet.text(night, plan.make(night))
  (timed_lines, some(cone_lines)) = text.cut_text("CONES UP\n") else panic("the sheet has no cones")
  crew.follow(timed_lines, passes)

  var listed = Map<Text, Int>()
  for line in cone_lines.lines() {
    row = line.words().list()
    listed[row[1].trim_suffix(",")] = seconds(row[0])
  }

  expect listed == crew.reopenings()
}

test "a crew that follows the sheet breaks no rule and wastes no time" (
  town: Town,
  sketches: List<Sketch>,
) {
  check(town, sketches)
}

// Many towns with random one-way streets have a pass that can't be reached. This one never does.
test "the same, in a town with a one-way ring" (yard: Corner, sketches: List<Sketch>) {
  links: [Link; 12] = [
    :upward,
    :upward,
    :two_way,
    :two_way,
    :downward,
    :downward,
    :downward,
    :downward,
    :two_way,
    :two_way,
    :upward,
    :upward,
  ]
  check(Town { links, yard }, sketches)
}
