// A model crew that follows a printed sheet. It's written from SPEC.md and NOTES.md, and sees
// nothing of the program but the sheet's text.
import ./towns { Pass, Town, decimal, in_seconds, is_span_of }

// Paint on a block, or in a corner if `from` and `to` are the same. Passes are numbered from 1.
pub data Paint { from: Int, to: Int, pass: Int, dry_at: Int }

// `text` is what follows the verb, with its wrapped lines joined again.
pub data Row { time: Int, verb: Text, text: Text }

// Getting to a pass and painting it, or the drive home. `corners` are those that the truck visits,
// from the one that it sets out from.
pub data Turn { sets_out: Int, corners: List<Int>, rows: List<Row> = [], waited: Int = 0 }

pub data Crew {
  town: Town,
  corner: Int,
  now: Int,
  done: Int = 0,
  turns: List<Turn> = [],
  painted: List<Paint> = [],
  used: Map<Text, Int> = Map(),
  gun: Text? = none,
}

pub fn Crew.new(town: Town) -> Crew { Crew { town, corner: town.yard, now: town.start } }

fn Paint.is_on(self, from: Int, to: Int) -> Bool {
  (@from, @to) == (from, to) or (@to, @from) == (from, to)
}

pub fn Crew.dry_at(self, from: Int, to: Int) -> Int {
  @painted.filter(paint => paint.is_on(from, to)).map(paint => paint.dry_at).max() else 0
}

// Whether there's wet paint here as the truck sets out on this turn, counted from 0.
pub fn Crew.was_wet(self, turn: Int, from: Int, to: Int) -> Bool {
  @painted.any(paint => {
    paint.is_on(from, to) and paint.pass <= turn and paint.dry_at > @turns[turn].sets_out
  })
}

// The first second from `ready` on when these corners can be followed without a stop.
fn Crew.first_chance(self, corners: [Int], speed: Int, ready: Int) -> Int {
  var start = ready, elapsed = 0
  for at in 1..corners.size {
    start = max(start, @dry_at(corners[at - 1], corners[at]) - elapsed)
    elapsed += @town.seconds(corners[at - 1], corners[at], speed)
    start = max(start, @dry_at(corners[at], corners[at]) - elapsed)
  }

  start
}

// Tries every way that visits no corner twice.
fn Crew.soonest(self, way: [Int], to: Int, now: Int) -> Int? {
  here = way[way.size - 1]
  if here == to { return now }
  @town.exits(here)
    .filter_map(next => {
      if way.has(next) { return none }
      leaves = @first_chance([here, next], @town.driving, now)
      @soonest(way + [next], to, leaves + @town.seconds(here, next, @town.driving))
    })
    .min()
}

// Whether the truck can get to every pass, and back to the yard.
pub fn is_possible(town: Town) -> Bool {
  crew = Crew(town)
  town.passes.all(pass => pass.corners.all(corner => {
    crew.soonest([town.yard], corner, 0) is not none
      and crew.soonest([corner], town.yard, 0) is not none
  }))
}

fn Crew.left_for(self, pass: Pass) -> Int {
  @town.tanks[pass.color] - (@used.get(pass.color) else 0)
}

// With no flush, refill or wait that isn't needed.
fn Crew.soonest_start(self, pass: Pass) -> Int? {
  var now = @now, corner = @corner
  if @gun is some(color) and color != pass.color { now += in_seconds(@town.flush) }
  if @left_for(pass) < @town.paint_for(pass) {
    now = (try @soonest([corner], @town.yard, now)) + in_seconds(@town.refill)
    corner = @town.yard
  }

  @first_chance(pass.corners, @town.painting, try @soonest([corner], pass.corners[0], now))
}

fn Crew.move_to(edit self, next: Int, speed: Int) {
  expect @town.exits(@corner).has(next)
  expect @dry_at(@corner, next) <= @now
  @now += @town.seconds(@corner, next, speed)
  expect @dry_at(next, next) <= @now
  @corner = next
  @turns[@turns.size - 1].corners.push(next)
}

// Whether a driver who sets off that way is heading along the first block, more nearly than by any
// other word.
fn Crew.is_heading(self, word: Str, corners: [Int]) -> Bool {
  (from, to) = (@town.corners[corners[0]], @town.corners[corners[1]])
  gains = Map<Text, Int>.of_pairs([
    ("east", to.east - from.east),
    ("west", from.east - to.east),
    ("north", to.north - from.north),
    ("south", from.north - to.north),
  ])
  gains.get(word) == gains.values().max()
}

// A course such as "A-B" or "1-1 to 1-2" counts as one word, which `corners_in` reads.
fn Crew.words_of(self, text: Str) -> List<Text> {
  text.replace(@town.joiner(), "~").words().map(word => copy word)
}

fn Crew.corners_in(self, course: Str) -> List<Int> {
  course.split('~').map(name => @town.corner_named(name))
}

// Reads "Main St east A-B-C".
fn Crew.drive(edit self, text: Str) {
  words = @words_of(text)
  corners = @corners_in(words[words.size - 1])
  expect corners[0] == @corner and @is_heading(words[words.size - 2], corners)
  for next in corners[1..] {
    expect @town.street_between(@corner, next) == words[..words.size - 2].join(" ")
    @move_to(next, @town.driving)
  }
}

fn Crew.paint(edit self, pass: Pass, text: Str) {
  @done += 1
  need = @town.paint_for(pass)
  course = pass.corners.map(corner => @town.name(corner)).join(@town.joiner())
  expect text.starts_with("#{@done} {pass.name}, {pass.color}, ")
  expect @is_heading(@words_of(text).last_items(6)[0], pass.corners)
  expect text.ends_with(" {course}, {decimal(need)} of {decimal(@left_for(pass))} gal")

  expect @corner == pass.corners[0]
  expect @gun is none or @gun == pass.color
  expect @left_for(pass) >= need
  @gun = pass.color
  @used.get_or_insert(pass.color, 0) += need
  for at in 1..pass.corners.size {
    (from, to) = (pass.corners[at - 1], pass.corners[at])
    @move_to(to, @town.painting)
    paint = Paint { from, to, pass: @done, dry_at: @now + in_seconds(pass.drying) }
    @painted.push(paint)
    if at < pass.corners.size - 1 { @painted.push(Paint { ..paint, from: to }) }
  }
}

// Stays put, at a row that begins "5m at C".
fn Crew.stop(edit self, seconds: Int, text: Str) {
  [span, "at", corner, ..] = text.words().list() else panic("{text} isn't a stop")
  expect is_span_of(span, seconds) and corner[..corner.size - 1] == @town.name(@corner)
  @now += seconds
}

// Reads "would cross #1 on Top B-C at 00:40:00, dry 00:50:30", or "… #1 in corner B at …", and
// returns how much too soon that would be.
fn Crew.too_soon_by(self, text: Str) -> Int {
  reason = text.cut_text("would cross #").1 else panic("{text} gives no reason")
  words = @words_of(reason)
  [place, "at", reached, "dry", dry] = words.last_items(5) else panic("{text} gives no times")
  ends = @corners_in(place)
  (from, to) = (ends[0], ends[ends.size - 1])
  street = @town.street_between(from, to)
  expect words[1..words.size - 5].join(" ")
    == if street is some(name) { "on {name}" } else { "in corner" }

  (reached_at, dry_at) = (@town.read_time(reached.trim_suffix(",")), @town.read_time(dry))
  expect @now <= reached_at < dry_at and dry_at == @dry_at(from, to)
  expect @painted.any(paint => {
    paint.is_on(from, to) and paint.dry_at == dry_at and "{paint.pass}" == words[0]
  })

  dry_at - reached_at
}

pub fn read_rows(town: Town, timed_lines: Str) -> List<Row> {
  var rows = List<Row>()
  for line in timed_lines.lines() {
    words = line.words().list()
    if line.get(2) == ':' {
      rows.push(Row { time: town.read_time(words[0]), verb: words[1], text: words[2..].join(" ") })
    } else if line.starts_with(" ") {
      edit text = rows[rows.size - 1].text
      is_mid_course = text.ends_with("-") and not town.has_hyphens()
      text.add(if is_mid_course { line.trim() } else { " {line.trim()}" })
    }
  }

  rows
}

fn Crew.follow_rows(edit self, rows: [Row]) {
  var at_turn_start = copy self
  for at, row in rows {
    if @turns.size == @done { @turns.push(Turn { sets_out: @now, corners: [@corner] }) }
    @turns[@done].rows.push(row)
    expect row.time == @now
    match row.verb {
      "Drive" => @drive(row.text)
      "PAINT" => {
        pass = @town.passes[@done]
        expect at_turn_start.soonest_start(pass) == @now
        @paint(pass, row.text)
        at_turn_start = self
      }
      "WAIT" => {
        seconds = rows[at + 1].time - @now
        expect seconds == @too_soon_by(row.text)
        @turns[@done].waited += seconds
        @stop(seconds, row.text)
      }
      "FLUSH" => {
        @gun = row.text.cut_text(", and change to ").1 else panic("{row.text} names no color")
        @stop(in_seconds(@town.flush), row.text)
      }
      "REFILL" => {
        expect @corner == @town.yard
        @used.clear()
        @stop(in_seconds(@town.refill), row.text)
      }
      "Done" =>
        expect at_turn_start.soonest([at_turn_start.corner], @town.yard, at_turn_start.now) == @now
      else => expect row.verb == "DETOUR" and @too_soon_by(row.text) > 0
    }
  }

  expect @done == @town.passes.size and @corner == @town.yard and rows.last()?.verb == "Done"
}

fn Crew.touches(self, paint: Paint, street: Str) -> Bool {
  @town.blocks.any(block => {
    is_across = paint.from == paint.to and (paint.to == block.from or paint.to == block.to)
    block.street == street and (is_across or paint.is_on(block.from, block.to))
  })
}

// Each street that paint touches, and the first whole minute when all of that is dry and any set
// time has come. The crew may have painted it all some seconds behind time.
pub fn Crew.reopenings(self, behind: Int = 0) -> Map<Text, Int> {
  var times = Map<Text, Int>()
  for block in @town.blocks {
    on_it = @painted.filter(paint => @touches(paint, block.street))
    if on_it.map(paint => paint.dry_at + behind).max() is some(last) {
      is_early = @town.set_streets.has(block.street) and last < @town.deadlines[block.street]
      times[block.street] = if is_early { @town.deadlines[block.street] } else { last.round_up(60) }
    }
  }

  times
}

// Reads "#1" or "#1 across B".
pub fn Crew.is_last_to_dry(self, street: Str, line: Str) -> Bool {
  on_it = @painted.filter(paint => @touches(paint, street))
  on_it.any(paint => {
    across: Text = if paint.from == paint.to { " across {@town.name(paint.to)}" } else { "" }
    line == "#{paint.pass}{across}" and on_it.all(other => other.dry_at <= paint.dry_at)
  })
}

// In seconds. A street without cones or without a deadline is never late.
pub fn Crew.lateness(self, street: Str) -> Int {
  shown = @reopenings().get(street) else return 0
  due = @town.deadlines.get(street) else return 0
  if shown > due { shown - due } else { 0 }
}

pub fn Crew.total_lateness(self) -> Int { @town.deadlines.keys().sum(street => @lateness(street)) }

pub fn Crew.opens_at_set_time(self, street: Str) -> Bool {
  @town.set_streets.has(street) and @reopenings().get(street) == @town.deadlines[street]
}

// Reads "", "due 23:30" or "due 23:30, LATE 49m".
pub fn Crew.check_marks(self, street: Str, marks: Str) {
  (due, late) = marks.cut_text(", LATE ")
  if @town.deadlines.get(street) is some(deadline) {
    expect due.strip_prefix("due ").map(time => @town.read_time(time)) == deadline
  } else {
    expect marks.is_empty()
  }

  expect (late is not none) == (@lateness(street) > 0)
  expect is_span_of(late else "0s", @lateness(street))
}

// `dry` is given only with a set time.
type ConeRow { street: Text, time: Int, dry: Int? = none }

// Reads "00:41  Middle, once #1 across B is dry, due 00:45", or
// "00:50  Top, at its set time, dry 00:20".
fn Crew.read_cone_row(self, line: Str) -> ConeRow {
  (shown, some(rest)) = line.cut_text("  ") else panic("{line} has no street")
  time = @town.read_time(shown)
  if rest.cut_text(", at its set time") is (street, some(ending)) {
    expect @opens_at_set_time(street)
    return ConeRow {
      street,
      time,
      dry: ending.strip_prefix(", dry ").map(dry => @town.read_time(dry)),
    }
  }

  (street, some(reason)) = rest.cut_text(", once ") else panic("{line} gives no reason")
  (last, some(marks)) = reason.cut_text(" is dry") else panic("{line} names no line")
  expect @is_last_to_dry(street, last) and not @opens_at_set_time(street)
  @check_marks(street, marks.trim_prefix(", "))
  ConeRow { street, time }
}

const set_time_rule = """
  later by as much.
  A set time doesn't move. Make its dry time later instead, and lift those
  cones at whichever of the two is later.
  """

// However far behind it is, a crew that does as the sheet says opens no street early or late.
fn Crew.check_cones(self, heading: Str, cone_lines: Str) {
  rows = cone_lines.lines().map(line => @read_cone_row(line))
  expect rows.size == @reopenings().size and rows.map(row => row.time).is_sorted()
  for minutes in [0, 20, 100_000] {
    behind = 60 * minutes
    lifted = Map.of(rows, row => {
      (
        row.street,
        if row.dry is some(dry) { max(row.time, dry + behind) } else { row.time + behind },
      )
    })

    expect lifted == @reopenings(behind)
  }

  has_set_time = rows.any(row => row.dry is not none)
  expect heading.ends_with(if has_set_time { set_time_rule } else { "later by as much." })
}

// Reads a line that ends "14m30s waiting, 1 flush, 2 refills".
pub fn Crew.check_totals(self, line: Str) {
  words = line.words().list()
  [span, "waiting,", flushes, _, refills, _] =
    words.last_items(6) else panic("{line} has no totals")
  rows = @turns.flat_map(turn => turn.rows)
  expect is_span_of(span, @turns.sum(turn => turn.waited))
  expect flushes.to_int() == rows.count(row => row.verb == "FLUSH")
  expect refills.to_int() == rows.count(row => row.verb == "REFILL")
}

// Works the whole night, and fails the test if the sheet breaks a rule or wastes any time.
pub fn follow(town: Town, sheet: Str) -> Crew {
  (timed_lines, some(cone_lines)) = sheet.cut_text("CONES UP\n") else panic("it has no cones")
  expect timed_lines.lines()[5..].all(line => line.size <= 78)  // The heading isn't wrapped.
  var crew = Crew(town)
  crew.follow_rows(read_rows(town, timed_lines))
  crew.check_totals(timed_lines.lines()[1])
  crew.check_cones(sheet.cut_text("\n\n").0, cone_lines)
  crew
}
