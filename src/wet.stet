// Where there's paint, when it's dry, and how long it holds the truck up.
import ./clock { Seconds, Time }
import ./job { Delay, Mph, feet_per_mile }
import ./rules
import ./streets { Hop, Spot }

// The truck is on the hop's block from `start`, and reaches its far corner at `end`.
pub data Leg { hop: Hop, start: Time, end: Time }

// `pass` is the position in the running order of the pass that painted it.
pub data Line { pass: Size, dry_at: Time }

// The truck would reach `spot` while `line` is still wet there.
pub data Conflict { spot: Spot, line: Line, reached_at: Time }

pub type WetPaint { lines: Map<Spot, Line> = Map() }

// Rounds the time up to a whole second.
pub fn Leg.new(hop: Hop, speed: Mph, start: Time) -> Leg {
  claim result.hop == hop and result.start == start and result.end >= start
  claim rules.takes_its_time(result, speed)

  Leg { hop, start, end: start + (hop.feet * 3600 * 100).ceil_div(speed.units * feet_per_mile) }
}

pub fn Leg.later_by(self, delay: Seconds) -> Leg {
  Leg { hop: @hop, start: @start + delay, end: @end + delay }
}

// Times the hops with no stop between them.
pub fn nonstop(hops: [Hop], speed: Mph, start: Time) -> List<Leg> {
  claim result.size == hops.size and every at, leg in result { leg.hop == hops[at] }
  claim every leg in result { rules.takes_its_time(leg, speed) }
  claim if result.last() is some(last) { rules.is_nonstop(result, start, last.end) }

  var legs = List<Leg>(), now = start
  for done, hop in hops {
    invariant if done == 0 { now == start } else { rules.is_nonstop(legs, start, now) }

    leg = Leg(hop, speed, now)
    legs.push(leg)
    now = leg.end
  }

  legs
}

pub fn Conflict.delay(self) -> Seconds { @line.dry_at - @reached_at }

pub spec fn delay_for(conflict: Conflict?) -> Int {
  if conflict is some(found) { found.line.dry_at - found.reached_at } else { 0 }
}

fn worse(first: Conflict?, second: Conflict?) -> Conflict? {
  one = first else return second
  other = second else return first
  if other.delay() > one.delay() { other } else { one }
}

pub fn WetPaint.new() -> WetPaint { WetPaint {} }

pub spec fn WetPaint.is_wet_until(self, spot: Spot, time: Int) -> Bool {
  @lines.get(spot) is some(line) and line.dry_at >= time
}

// All the paint from these legs is on record.
pub spec fn WetPaint.knows(self, legs: [Leg], drying_time: Int) -> Bool {
  every at, leg in legs {
    @is_wet_until(leg.hop.block(), leg.end + drying_time)
      and (if at < legs.size - 1 { @is_wet_until(:corner(leg.hop.to), leg.end + drying_time) })
  }
}

// If the leg is put off by `delay`, it meets nothing that's on record as wet.
pub spec fn WetPaint.is_clear(self, leg: Leg, delay: Int) -> Bool {
  not @is_wet_until(leg.hop.block(), leg.start + delay + 1)
    and not @is_wet_until(:corner(leg.hop.to), leg.end + delay + 1)
}

pub spec fn WetPaint.has_all_of(self, other: WetPaint) -> Bool {
  every spot, line in other.lines { @is_wet_until(spot, line.dry_at) }
}

// One of these legs paints the spot, and is dry there at that second.
pub spec fn leaves_wet(legs: [Leg], drying_time: Int, spot: Spot, dry_at: Int) -> Bool {
  any at, leg in legs {
    leg.end + drying_time == dry_at
      and (spot == leg.hop.block() or (at < legs.size - 1 and spot == :corner(leg.hop.to)))
  }
}

pub spec fn WetPaint.dry_at(self, spot: Spot) -> Time? { @lines.get(spot)?.dry_at }

fn WetPaint.mark(edit self, spot: Spot, line: Line) {
  claim @is_wet_until(spot, line.dry_at) and @has_all_of(old self)

  if @lines.get(spot) is some(earlier) and earlier.dry_at > line.dry_at { return }
  @lines[spot] = line
}

// A block starts to dry when the truck leaves it. The line runs through each corner between two
// legs, and stops short of the corners at its ends.
pub fn WetPaint.add(edit self, pass: Size, legs: [Leg], drying_time: Delay) {
  claim @knows(legs, drying_time) and @has_all_of(old self)
  claim every spot: Spot {
    if @dry_at(spot) is some(time) {
      (old self).dry_at(spot) == time or leaves_wet(legs, drying_time, spot, time)
    }
  }

  for at, leg in legs {
    invariant every done in 0..at {
      @is_wet_until(legs[done].hop.block(), legs[done].end + drying_time)
        and (if done < legs.size - 1 {
          @is_wet_until(:corner(legs[done].hop.to), legs[done].end + drying_time)
        })
    }

    line = Line { pass, dry_at: leg.end + drying_time }
    @mark(leg.hop.block(), line)
    if at < legs.size - 1 { @mark(:corner(leg.hop.to), line) }
  }
}

pub fn WetPaint.conflict_at(self, spot: Spot, time: Time) -> Conflict? {
  line = try @lines.get(spot)
  if time < line.dry_at { Conflict { spot, line, reached_at: time } } else { none }
}

// Of the lines in a leg's way, the one that holds it up longest.
pub fn WetPaint.conflict_on(self, leg: Leg) -> Conflict? {
  claim delay_for(result) >= 0 and @is_clear(leg, delay_for(result))

  worse(@conflict_at(leg.hop.block(), leg.start), @conflict_at(:corner(leg.hop.to), leg.end))
}

// Starting later by this conflict's delay clears all the legs.
pub fn WetPaint.worst_conflict(self, legs: [Leg]) -> Conflict? {
  claim delay_for(result) >= 0 and every leg in legs { @is_clear(leg, delay_for(result)) }

  var worst: Conflict? = none
  for leg in legs { worst = worse(worst, @conflict_on(leg)) }

  worst
}
