// Reads a job file a line at a time. look_up.stet finds the names that may be given further down.
import unicode
import ../clock { Time }
import ../job { Color, Delay, Gallons, GallonsPerMile, Hold, Mph }
import ../streets { Block, Corner, CornerId, Hop, Network, StreetId }
import ./mistakes { expected, mistake }
import ./syntax { parse_coordinate, parse_minutes, parse_positive, split_keyword, split_name }

// A pass as its line gives it. Saving can put it on any pass's line, so its tank, corners and
// blocks aren't looked up until the whole file has been read.
pub data WrittenPass {
  line_number: Int,
  name: Text,
  color: Color,
  corners: List<Text>,
  drying_time: Delay,
  rate: GallonsPerMile,
  is_either_way: Bool,
} where corners.size >= 2

// A bridge's line may be above its blocks, so they aren't looked up until the end either.
pub data WrittenBridge { line_number: Int, over: [Text; 2], under: [Text; 2] }

// Nor are a deadline's street and a hold's passes.
pub data WrittenDeadline { line_number: Int, street: Text, time_of_day: Time, is_set: Bool }
pub data WrittenHold { line_number: Int, hold: Hold }

// What the lines so far have said.
pub type Draft {
  pub readonly title: Text? = none,
  pub readonly start: Time? = none,
  pub readonly yard: CornerId? = none,
  pub readonly driving_speed: Mph? = none,
  pub readonly painting_speed: Mph? = none,
  pub readonly flush_time: Delay? = none,
  pub readonly refill_time: Delay? = none,
  pub readonly tanks: Map<Color, Gallons> = Map(),
  pub readonly network: Network = Network {},
  street_ids: Map<Text, StreetId> = Map(),  // By `street_key`.
  pub readonly passes: List<WrittenPass> = [],
  pub readonly bridges: List<WrittenBridge> = [],
  pub readonly deadlines: List<WrittenDeadline> = [],
  pub readonly holds: List<WrittenHold> = [],
}
  claim @network.is_measured() and @network.has_no_twins()
  claim every _, street in @street_ids { street < @network.streets.size }

pub fn Draft.new() -> Draft { Draft {} }

fn set_once<T>(edit setting: T?, take value: T) {
  if setting is not none { fail mistake("an earlier line already gives that") }
  setting = value
}

fn Draft.corner_above(self, name: Str) -> CornerId {
  @network.find_corner(name) else fail mistake("there's no corner {name} above this line")
}

fn Draft.add_tank(edit self, text: Str) {
  (color, capacity) = split_keyword(text)
  if @tanks.has(color) { fail mistake("there's already a {color} tank") }
  if capacity.words().count() != 2 { fail expected("tank white 30 gal") }
  @tanks[color] = Gallons.units(parse_positive(capacity, "gal"))
}

fn Draft.add_corner(edit self, text: Str) {
  [name, east, north] = text.words().list() else fail expected("corner A 0 900")
  corner = Corner { name, east: parse_coordinate(east), north: parse_coordinate(north) }
  for other in @network.corners {
    if other.name == name { fail mistake("there's already a corner {name}") }

    // A line through one of them would be wet in the other too, and no route would know it.
    if other.east == corner.east and other.north == corner.north {
      fail mistake("{name} is in the same place as {other.name}")
    }
  }

  @network.corners.push(corner)
  if name.has('-') { @network.has_hyphens = true }
}

// Names that differ only in capitals, spaces or the curl of an apostrophe are one street's, and
// share its cone time.
fn street_key(name: Str) -> Text {
  var plain = ""
  for char in name.chars {
    match char {
      '‘' | '’' | 'ʼ' => plain.push('\'')
      // These have no width, and `is_space` leaves them out.
      '\u{180e}' | '\u{200b}'..='\u{200d}' | '\u{2060}' | '\u{feff}' => {}
      else => if not char.is_space() { plain.push_char(char) }
    }
  }

  unicode.name_key(plain)
}

pub fn Draft.find_street(self, name: Str) -> StreetId? { @street_ids.get(street_key(name)) }

fn Draft.add_street_name(edit self, name: Str) -> StreetId {
  street = @network.streets.size
  @network.streets.push(name)
  @street_ids[street_key(name)] = street
  street
}

// A street that's in several pieces has a line for each.
fn Draft.add_street(edit self, text: Str) {
  wrong = expected("street Main St: A - B > C")
  (name, course) = split_name(text) else fail wrong
  parts = course.words().list()
  if parts.size < 3 or parts.size % 2 == 0 { fail wrong }

  street = @find_street(name) else @add_street_name(name)
  for at in 1..parts.size by 2 {
    (left, link, right) = (parts[at - 1], parts[at], parts[at + 1])
    if link is not "-" | ">" | "<" { fail wrong }
    (from, to) = (@corner_above(left), @corner_above(right))
    if from == to { fail mistake("a block can't join {left} to itself") }
    if @network.hop_between(from, to) is not none {
      fail mistake("there's already a block between {left} and {right}")
    }

    hop = Hop { from, to, street, feet: @network.corners[from].feet_to(@network.corners[to]) }
    forward = if link == "<" { hop.reversed() } else { hop }
    @network.blocks.push(Block { forward, is_one_way: link != "-" })
  }
}

fn Draft.add_pass(edit self, text: Str, line_number: Int) {
  wrong = expected("pass Main center: yellow, A B C, dry 20 min, 16.5 gal/mi")
  (name, details) = split_name(text) else fail wrong
  var fields = details.split(',').map(part => part.trim())
  is_either_way = fields.size == 5 and split_keyword(fields[4]) is ("either", "way")
  if is_either_way { fields.truncate(4) }
  [color, course, drying, rate] = fields else fail wrong
  ("dry", minutes) = split_keyword(drying) else fail wrong
  if @passes.any(pass => pass.name == name) { fail mistake("there's already a pass named {name}") }

  corners: List<Text> = course.words().map(word => copy word)
  if corners.size < 2 { fail mistake("a pass needs at least two corners") }
  @passes.push(WrittenPass {
    line_number,
    name,
    color,
    corners,
    drying_time: parse_minutes(minutes),
    rate: GallonsPerMile.units(parse_positive(rate, "gal/mi")),
    is_either_way,
  })
}

fn Draft.add_bridge(edit self, text: Str, line_number: Int) {
  [from, to, "over", under_from, under_to] =
    text.words().list() else fail expected("bridge A B over C D")
  @bridges.push(WrittenBridge { line_number, over: [from, to], under: [under_from, under_to] })
}

fn Draft.add_deadline(edit self, text: Str, line_number: Int) {
  wrong = expected("open Main St: by 23:30")
  (street, details) = split_name(text) else fail wrong
  (word, time) = split_keyword(details)
  if word is not "by" | "at" { fail wrong }
  time_of_day = clock.parse(time) else fail expected("open Main St: {word} 23:30")
  @deadlines.push(WrittenDeadline { line_number, street, time_of_day, is_set: word == "at" })
}

fn Draft.add_hold(edit self, text: Str, line_number: Int) {
  wrong = expected("hold Main edge: after Main center")
  (pass, details) = split_name(text) else fail wrong
  ("after", after) = split_keyword(details) else fail wrong
  if after.is_empty() { fail wrong }
  if after == pass { fail mistake("{pass} can't be held after itself") }
  @holds.push(WrittenHold { line_number, hold: Hold { pass, after } })
}

pub fn Draft.add_line(edit self, line: Str, line_number: Int) {
  (keyword, rest) = split_keyword(line)

  // Names end up on the terminal and the printer.
  if "{keyword}{rest}".char_list().any(char => char.is_unsafe_to_print()) {
    fail mistake("it has a control character")
  }

  match keyword {
    "" => {}
    "title" => set_once(edit @title, copy rest)
    "start" => set_once(edit @start, clock.parse(rest) else fail expected("start 22:00"))
    "yard" => set_once(edit @yard, @corner_above(rest))
    "drive" => set_once(edit @driving_speed, Mph.units(parse_positive(rest, "mph")))
    "paint" => set_once(edit @painting_speed, Mph.units(parse_positive(rest, "mph")))
    "flush" => set_once(edit @flush_time, parse_minutes(rest))
    "refill" => set_once(edit @refill_time, parse_minutes(rest))
    "tank" => @add_tank(rest)
    "corner" => @add_corner(rest)
    "street" => @add_street(rest)
    "bridge" => @add_bridge(rest, line_number)
    "pass" => @add_pass(rest, line_number)
    "open" => @add_deadline(rest, line_number)
    "hold" => @add_hold(rest, line_number)
    else => fail mistake("a line can't begin with \"{keyword}\"")
  }
}
