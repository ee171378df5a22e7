// A night's work as the tests' models see it. This shares nothing with the program, and reaches it
// only as the text of a job file.
import random { Rng }

pub type Link = two_way | forward | backward

pub data Corner { name: Text, east: Int, north: Int }
pub data Block { from: Int, to: Int, street: Text, link: Link }

// In a Pass and a Town, each amount is in hundredths of the unit that the job file gives it in.
pub data Pass {
  name: Text,
  corners: List<Int>,
  color: Text,
  rate: Int,
  drying: Int,
  is_either_way: Bool = false,
}

pub data Town {
  corners: List<Corner>,
  blocks: List<Block>,
  yard: Int,
  start: Int,  // Seconds after midnight.
  driving: Int,
  painting: Int,
  flush: Int,
  refill: Int,
  tanks: Map<Text, Int>,
  passes: List<Pass> = [],
  deadlines: Map<Text, Int> = Map(),  // Seconds since the midnight before the start.
  set_streets: Set<Text> = Set(),     // Those whose deadline says "at".
  holds: List<(Text, Text)> = [],     // The first pass has to come after the second.
}

pub fn decimal(hundredths: Int) -> Text { "{hundredths / 100}.{(hundredths % 100).zero_pad(2)}" }

pub fn rounded_up(dividend: Int, divisor: Int) -> Int { (dividend + divisor - 1) / divisor }

pub fn in_seconds(hundredths_of_minutes: Int) -> Int { rounded_up(hundredths_of_minutes * 3, 5) }

pub fn Town.name(self, corner: Int) -> Text { @corners[corner].name }

pub fn Town.has_hyphens(self) -> Bool { @corners.any(corner => corner.name.contains("-")) }

// What stands between two corners wherever the crew or the foreman reads them.
pub fn Town.joiner(self) -> Str {
  if @has_hyphens() { " to " } else { "-" }
}

pub fn Town.corner_named(self, name: Str) -> Int {
  @corners.find_where(corner => corner.name == name) else panic("there's no corner {name}")
}

fn Town.offset(self, from: Int, to: Int) -> (Int, Int) {
  (@corners[to].east - @corners[from].east, @corners[to].north - @corners[from].north)
}

pub fn Town.feet(self, from: Int, to: Int) -> Int {
  (east, north) = @offset(from, to)
  F64(east * east + north * north).sqrt().ceil().to_int() else panic("the town is too large")
}

// A hundredth of a mile an hour is 11 feet in 750 seconds.
pub fn Town.seconds(self, from: Int, to: Int, speed: Int) -> Int {
  rounded_up(@feet(from, to) * 750, speed * 11)
}

pub fn Town.paint_for(self, pass: Pass) -> Int {
  lengths =
    List.filled_by(pass.corners.size - 1, at => @feet(pass.corners[at], pass.corners[at + 1]))
  rounded_up(lengths.sum() * pass.rate, 5280)
}

pub fn Town.street_between(self, from: Int, to: Int) -> Text? {
  @blocks.first_where(
    block => (block.from, block.to) == (from, to) or (block.to, block.from) == (from, to)
  )?.street
}

pub fn Town.exits(self, corner: Int) -> List<Int> {
  var found = List<Int>()
  for block in @blocks {
    if block.from == corner and block.link is not :backward { found.push(block.to) }
    if block.to == corner and block.link is not :forward { found.push(block.from) }
  }

  found
}

pub fn Town.can_paint(self, corners: [Int]) -> Bool {
  every at in 1..corners.size {
    @exits(corners[at - 1]).has(corners[at]) and not corners[1..at].has(corners[at])
  }
}

// Each of `turns` picks the next block. A pass may come back to its first corner, but to no other.
pub fn Town.walk(self, first: Int, turns: [Int]) -> List<Int> {
  var corners: List<Int> = [first]
  for turn in turns {
    may_return = corners.size >= 3 and not corners[1..].has(first)
    open = @exits(corners[corners.size - 1])
      .filter(next => not corners.has(next) or (next == first and may_return))
    if not open.is_empty() { corners.push(open[turn % open.size]) }
  }

  corners
}

// Solves for how far along each block their two lines meet, as fractions of `whole`.
pub fn Town.do_cross(self, one: Block, other: Block) -> Bool {
  step = @offset(one.from, one.to)
  other_step = @offset(other.from, other.to)
  gap = @offset(one.from, other.from)
  whole = step.0 * other_step.1 - step.1 * other_step.0
  [other_step, step].all(way => 0 < (gap.0 * way.1 - gap.1 * way.0) * whole.sign() < whole.abs())
}

// Each two blocks that cross, as the line that marks their bridge. It may name them any way round.
pub fn Town.bridge_lines(self) -> List<Text> {
  var lines = List<Text>()
  for at, one in @blocks {
    for other in @blocks[..at] {
      if not @do_cross(one, other) { continue }
      var ends = [[one.from, one.to], [other.from, other.to]]
      if lines.size % 2 == 1 { ends.reverse() }
      if lines.size % 3 == 1 { ends[0].reverse() }
      if lines.size % 5 == 1 { ends[1].reverse() }
      named = ends.map(pair => "{@name(pair[0])} {@name(pair[1])}")
      lines.push("bridge {named[0]} over {named[1]}\n")
    }
  }

  lines
}

// The tab, each space in Unicode, and those that have no width.
const spaces = "\t \u{a0}\u{1680}\u{2000}\u{2001}\u{2002}\u{2003}\u{2004}\u{2005}\u{2006}\u{2007}"
  + "\u{2008}\u{2009}\u{200a}\u{202f}\u{205f}\u{3000}\u{180e}\u{200b}\u{200c}\u{200d}\u{2060}\u{feff}"

const apostrophes = "'‘’ʼ"

fn one_of(edit rng: Rng, choices: Str) -> Char {
  chars = choices.char_list()
  chars[rng.below(chars.size)]
}

// The name with any capitals and apostrophes, and with spaces of any kind anywhere or nowhere.
fn retyped(edit rng: Rng, name: Str) -> Text {
  var typed = ""
  for char in name.chars {
    if char == '\'' {
      typed.push_char(one_of(edit rng, apostrophes))
    } else if char != ' ' or rng.below(2) == 0 {
      typed.add(if rng.below(2) == 0 { "{char}".upper_ascii() } else { "{char}".lower_ascii() })
    }

    while rng.below(6) == 0 { typed.push_char(one_of(edit rng, spaces)) }
  }

  if rng.below(6) == 0 { "{one_of(edit rng, spaces)}{typed}" } else { typed }
}

// A street is named as on its first line, and its later lines may type that in other ways.
fn Town.street_as_typed(self, edit rng: Rng, at: Size) -> Text {
  street = @blocks[at].street
  is_named = @blocks[..at].any(earlier => earlier.street == street)
  if is_named and rng.below(4) > 0 { retyped(edit rng, street) } else { street }
}

pub fn Town.job_text(self) -> Text {
  var rng = random.new(u64(@start + @driving + @yard))
  var text = """
    start {@start / 3600}:{(@start / 60 % 60).zero_pad(2)}
    drive {decimal(@driving)} mph
    paint {decimal(@painting)} mph
    flush {decimal(@flush)} min
    refill {decimal(@refill)} min

    """

  text.add(@bridge_lines().join(""))
  for street, due in @deadlines {
    time = "{due / 3600 % 24}:{(due / 60 % 60).zero_pad(2)}"
    word = if @set_streets.has(street) { "at" } else { "by" }
    text.add("open {retyped(edit rng, street)}: {word} {time}\n")
  }

  for (held, leader) in @holds { text.add("hold {held}: after {leader}\n") }
  for color, capacity in @tanks { text.add("tank {color} {decimal(capacity)} gal\n") }
  for corner in @corners {
    text.add("corner {corner.name} {corner.east} {corner.north}\n")
  }

  text.add("yard {@name(@yard)}\n")
  for at, block in @blocks {
    link = ["-", ">", "<"][Int(block.link)]
    street = @street_as_typed(edit rng, at)
    text.add("street {street}: {@name(block.from)} {link} {@name(block.to)}\n")
  }

  for pass in @passes {
    course = pass.corners.map(corner => @name(corner)).join(" ")
    text.add("pass {pass.name}: {pass.color}, {course}, dry {decimal(pass.drying)} min, ")
    text.add("{decimal(pass.rate)} gal/mi{if pass.is_either_way { ", either way" } else { "" }}\n")
  }

  text
}

// Reads "01:02", "01:02:03" or "01:02:03+1d" as seconds since the midnight before the start.
pub fn Town.read_time(self, text: Str) -> Int {
  (clock, mark) = text.cut('+')
  parts = clock.split(':').map(digits => digits.to_int() else panic("{text} isn't a time"))
  expect parts[0] < 24 and parts[1..].all(part => part < 60)
  of_day = parts[0] * 3600 + parts[1] * 60 + (parts.get(2) else 0)
  days = mark else return if of_day < @start { of_day + 86_400 } else { of_day }
  time = of_day + 86_400 * (days.strip_suffix("d")?.to_int() else panic("{text} isn't a time"))
  expect time >= @start + 86_400
  time
}

// Whether a span such as "4m05s" says this long. From an hour on, it's rounded up to a minute.
pub fn is_span_of(text: Str, seconds: Int) -> Bool {
  var total = 0, number = 0
  for byte in text.bytes {
    if byte.to_digit(10) is some(digit) {
      number = number * 10 + digit
    } else {
      total += number * [1, 60, 3600]["smh".find(byte) else return false]
      number = 0
    }
  }

  total == if seconds < 3600 { seconds } else { 60 * rounded_up(seconds, 60) }
}

// A small town of round numbers, where many things happen at the very same second.
//
//     6 - 7 - 8      Lengths are in twelfths of a mile: one across, and two up.
//     3 - 4 - 5      A twelfth takes 10 s to drive, and 50 s to paint.
//     0 - 1 - 2
pub data Grid { links: [Link; 12], yard: GridCorner }

pub type GridCorner = Int where 0 <= it <= 8
pub type Minutes = Int where 0 <= it <= 15

// The makings of a pass.
pub data Sketch {
  first: GridCorner,
  turns: [u8?; 4],
  is_yellow: Bool,
  is_double: Bool,
  minutes: Minutes,
}

const across = [(0, 1), (1, 2), (3, 4), (4, 5), (6, 7), (7, 8)]
const upward = [(0, 3), (3, 6), (1, 4), (4, 7), (2, 5), (5, 8)]

pub fn Grid.town(self, sketches: [Sketch]) -> Town {
  var town = Town {
    corners: List.filled_by(9, at => Corner {
      name: "{at}",
      east: at % 3 * 440,
      north: at / 3 * 880,
    }),
    blocks: List.filled_by(12, at => {
      (from, to) = if at < 6 { across[at] } else { upward[at - 6] }
      street = if at < 6 { "Row{from / 3}" } else { "Column{from % 3}" }
      Block { from, to, street, link: @links[at] }
    }),
    yard: @yard,
    start: 0,
    driving: 3000,
    painting: 600,
    flush: 100,
    refill: 200,
    tanks: Map.of_pairs([("white", 1600), ("yellow", 1600)]),
  }

  for sketch in sketches {
    corners = town.walk(sketch.first, sketch.turns.filter_map(turn => turn.map(n => Int(n))))
    if corners.size < 2 { continue }
    town.passes.push(Pass {
      name: "p{town.passes.size}",
      corners,
      color: if sketch.is_yellow { "yellow" } else { "white" },
      rate: if sketch.is_double { 2400 } else { 1200 },
      drying: 100 * sketch.minutes,
    })
  }

  town
}

// Many grids with random one-way streets have a pass that can't be reached. This one never does.
pub const one_way_ring: [Link; 12] = [
  :forward,
  :forward,
  :two_way,
  :two_way,
  :backward,
  :backward,
  :backward,
  :backward,
  :two_way,
  :two_way,
  :forward,
  :forward,
]

const corner_names = [
  "A", "Mill", "GasworksGate", "WaterworksBridge", "CathedralSquare", "RoundhouseSiding", "Kiln",
  "Q",
]

// Prose wouldn't wrap between these, and would wrap inside some.
const numbered_names = [
  "1", "12", "4125007731", "30017742Gate", "5thAndWaterworks", "2ndAve/KilnLane", "8thAndCathedral",
  "112",
]

// Joined by hyphens, some of these would read as others. Prose would wrap inside most.
const hyphenated_names = [
  "1", "2ndAve/KilnLane", "Gasworks-Gate", "1-1", "Elm-and-Cathedral", "Main-1st", "1-1-1",
  "Old-Round-House",
]

const street_names = ["Elm St", "Old Turner's Road North", "1st Ave", "Canal"]
const colors = ["white", "yellow", "blue"]

// No three are in a line, so a block can join any two of them.
fn random_corners(edit rng: Rng, names: [Str]) -> List<Corner> {
  (count, reach) = (rng.between(3, names.size), [40, 900, 6000][rng.below(3)])
  var corners = List<Corner>()
  while corners.size < count {
    (east, north) = (rng.between(-reach, reach), rng.between(-reach, reach))
    offsets = corners.map(corner => (corner.east - east, corner.north - north))
    is_clear = every at, one in offsets {
      one != (0, 0) and offsets[..at].all(other => one.0 * other.1 != one.1 * other.0)
    }

    if is_clear {
      corners.push(Corner { name: names[corners.size], east, north })
    }
  }

  corners
}

// A ring through all the corners, and some shortcuts. Now and then the ring has a block that runs
// against the rest, which can cut a corner off.
fn Town.add_random_blocks(edit self, edit rng: Rng) {
  count = @corners.size
  for at in 0..count + rng.below(6) {
    (from, to) = if at < count {
      (at, (at + 1) % count)
    } else {
      (rng.below(count), rng.below(count))
    }

    if from == to or @street_between(from, to) is not none { continue }
    link: Link = match rng.below(20) {
      0 => :backward
      1..=6 => :forward
      else => :two_way
    }

    @blocks.push(Block { from, to, street: street_names[rng.below(street_names.size)], link })
  }
}

fn Town.add_random_pass(edit self, edit rng: Rng) {
  turns = List.filled_by(rng.between(1, 7), _ => rng.below(60))
  corners = @walk(rng.below(@corners.size), turns)
  if corners.size < 2 { return }
  @passes.push(Pass {
    name: "Line {@passes.size + 1}{if rng.below(3) == 0 { " by the long wall" } else { "" }}",
    corners,
    color: colors[rng.below(colors.size)],
    rate: rng.between(1, 5000),
    drying: match rng.below(20) {
      0..=2 => 0
      3 => rng.below(300_000)
      else => rng.below(4000)
    },
  })
}

// Enough for the color's first few passes, give or take a hundredth of a gallon.
fn Town.random_tank(self, edit rng: Rng, color: Str) -> Int {
  needs = @passes.filter(pass => pass.color == color).map(pass => @paint_for(pass))
  max(needs.first_items(rng.between(1, 3)).sum() + rng.between(-1, 1), needs.max() else 1)
}

// A town with slanted blocks, long names and no round numbers. Many work past midnight, and some
// for days.
pub fn random_town(seed: u64) -> Town {
  var rng = random.new(seed)
  plain_names = if seed % 2 == 0 { numbered_names } else { corner_names }
  corners = random_corners(edit rng, if seed % 5 == 4 { hyphenated_names } else { plain_names })
  var town = Town {
    yard: rng.below(corners.size),
    corners,
    blocks: [],
    start: 60 * if rng.below(2) == 0 { rng.below(1440) } else { rng.between(1380, 1439) },
    driving: rng.between(300, 4500),
    painting: rng.between(50, 1200),
    flush: rng.below(1000),
    refill: rng.below(7000),
    tanks: Map(),
  }

  town.add_random_blocks(edit rng)
  for _ in 0..rng.below(9) { town.add_random_pass(edit rng) }
  for color in colors { town.tanks[color] = town.random_tank(edit rng, color) }
  town
}

// Gives some streets deadlines, most of them in the night's first hours.
pub fn Town.with_deadlines(self, seed: u64) -> Town {
  var town = copy self, rng = random.new(seed)
  for street in Set.of(@blocks.map(block => block.street)) {
    minutes = [1440, rng.between(1, 1440), rng.between(1, 240), rng.between(1, 60)][rng.below(4)]
    if rng.below(4) > 0 { town.deadlines[street] = @start + 60 * minutes }
  }

  town
}

// The same, and about half of them are set times.
pub fn Town.with_set_times(self, seed: u64) -> Town {
  var town = @with_deadlines(seed), rng = random.new(~seed)
  town.set_streets = Set.of(town.deadlines.keys().filter(_ => rng.below(2) == 0))
  town
}

// Holds some passes after earlier ones.
pub fn Town.with_holds(self, seed: u64) -> Town {
  var town = copy self, rng = random.new(seed)
  for at, pass in @passes {
    for leader in @passes[..at] {
      if rng.below(@passes.size + 1) == 0 { town.holds.push((pass.name, leader.name)) }
    }
  }

  town
}

pub fn Town.keeps_holds(self, passes: [Pass]) -> Bool {
  var painted = Set<Text>()
  for pass in passes {
    if @holds.any(((held, leader)) => held == pass.name and not painted.has(leader)) {
      return false
    }

    painted.add(pass.name)
  }

  true
}

// Thirty passes on a hundred corners. Most inner streets are one-way.
pub fn random_city(seed: u64) -> Town {
  var town = random_town(seed), rng = random.new(seed)
  town.corners = List.filled_by(100, at => {
    Corner {
      name: "c{at}",
      east: at % 10 * 500 + rng.below(200),
      north: at / 10 * 700 + rng.below(200),
    }
  })

  town.blocks = List.filled_by(180, at => {
    (line, along) = (at % 90 / 9, at % 9)
    link: Link = if line is 0 | 9 {
      :two_way
    } else {
      [Link.forward, Link.backward, Link.two_way][line % 3]
    }

    if at < 90 {
      Block { from: 10 * line + along, to: 10 * line + along + 1, street: "Row {line}", link }
    } else {
      Block { from: 10 * along + line, to: 10 * along + line + 10, street: "Column {line}", link }
    }
  })

  town.passes.clear()
  while town.passes.size < 30 { town.add_random_pass(edit rng) }
  for color in colors { town.tanks[color] = town.random_tank(edit rng, color) }
  town
}
