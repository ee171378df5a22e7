// Where there's paint, when it's dry, and how long it holds the truck up.
import ./clock { Seconds, Time }
import ./job { Delay, Mph, feet_per_mile }
import ./streets { Hop, Spot }

// The truck is on the hop's block from `start`, and reaches its far corner at `end`.
pub data Leg { hop: Hop, start: Time, end: Time }

// `pass` is the position in the running order of the pass that painted it.
pub data Line { pass: Size, dry_at: Time }

// The truck would reach `spot` while `line` is still wet there.
pub data Conflict { spot: Spot, line: Line, reached_at: Time }

pub type WetPaint { lines: Map<Spot, Line> = Map() }

// Rounds the time up to a whole second.
pub fn Leg.new(hop: Hop, speed: Mph, start: Time) -> Leg {
  Leg { hop, start, end: start + (hop.feet * 3600 * 100).ceil_div(speed.units * feet_per_mile) }
}

pub fn Leg.later_by(self, delay: Seconds) -> Leg {
  Leg { hop: @hop, start: @start + delay, end: @end + delay }
}

// Times the hops with no stop between them.
pub fn nonstop(hops: [Hop], speed: Mph, start: Time) -> List<Leg> {
  var legs = List<Leg>(), now = start
  for hop in hops {
    leg = Leg(hop, speed, now)
    legs.push(leg)
    now = leg.end
  }

  legs
}

pub fn Conflict.delay(self) -> Seconds { @line.dry_at - @reached_at }

fn worse(first: Conflict?, second: Conflict?) -> Conflict? {
  one = first else return second
  other = second else return first
  if other.delay() > one.delay() { other } else { one }
}

pub fn WetPaint.new() -> WetPaint { WetPaint {} }

fn WetPaint.mark(edit self, spot: Spot, line: Line) {
  if @lines.get(spot) is some(earlier) and earlier.dry_at > line.dry_at { return }
  @lines[spot] = line
}

// A block starts to dry when the truck leaves it. The line runs through each corner between two
// legs, and stops short of the corners at its ends.
pub fn WetPaint.add(edit self, pass: Size, legs: [Leg], drying_time: Delay) {
  for at, leg in legs {
    line = Line { pass, dry_at: leg.end + drying_time }
    @mark(leg.hop.block(), line)
    if at < legs.size - 1 { @mark(:corner(leg.hop.to), line) }
  }
}

pub fn WetPaint.conflict_at(self, spot: Spot, time: Time) -> Conflict? {
  line = try @lines.get(spot)
  if time < line.dry_at { Conflict { spot, line, reached_at: time } } else { none }
}

// Of the lines in a leg's way, the one that holds it up longest.
pub fn WetPaint.conflict_on(self, leg: Leg) -> Conflict? {
  worse(@conflict_at(leg.hop.block(), leg.start), @conflict_at(:corner(leg.hop.to), leg.end))
}

// Starting later by this conflict's delay clears all the legs.
pub fn WetPaint.worst_conflict(self, legs: [Leg]) -> Conflict? {
  var worst: Conflict? = none
  for leg in legs { worst = worse(worst, @conflict_on(leg)) }
  worst
}
