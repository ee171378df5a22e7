// A night's work: the streets, the truck, and the passes in the foreman's order.
import ./clock { Seconds, Time }
import ./rules
import ./streets { CornerId, Hop, Network, StreetId }

pub const feet_per_mile = 5280

pub type Color = Text
pub type Gallons = Decimal(2)

// These ranges are far beyond any truck. They only keep the arithmetic from overflowing.
pub type Mph = Decimal(2) where 0 < it <= 1_000_000
pub type GallonsPerMile = Decimal(2) where 0 < it <= 1_000_000
pub type Delay = Seconds where 0 <= it <= 60_000_000

pub type WholeMinute = Time where it % 60 == 0

// When a street has to be open again. If it's a set time, the street can't open sooner either.
pub data Deadline { due: WholeMinute, is_set: Bool }

pub data Truck {
  driving_speed: Mph,
  painting_speed: Mph,
  flush_time: Delay,
  refill_time: Delay,
  tanks: Map<Color, Gallons>,  // What each tank holds when it's full.
}

// One line, painted without stopping.
pub data Pass {
  name: Text,
  color: Color,
  hops: List<Hop>,
  drying_time: Delay,
  rate: GallonsPerMile,
  is_either_way: Bool = false,  // Whether a suggestion may reverse it.
} where hops.size > 0

// Keeps one pass somewhere after another. Both are given by name.
pub data Hold { pass: Text, after: Text }

pub data Job {
  title: Text,
  start: Time,
  yard: CornerId,
  network: Network,
  truck: Truck,
  passes: List<Pass>,
  deadlines: Map<StreetId, Deadline> = Map(),
  holds: List<Hold> = [],
}

// Why a pass can't be painted, wherever it comes in the order.
pub type Fault = has_gap | wrong_way(Hop) | crosses_itself | no_tank | outlasts_tank(Gallons)

pub fn Pass.first_corner(self) -> CornerId { @hops[0].from }
pub fn Pass.last_corner(self) -> CornerId { @hops[@hops.size - 1].to }
pub fn Pass.feet(self) -> Int { @hops.sum(hop => Int(hop.feet)) }

// The hundredths of a gallon that the whole pass takes.
pub spec fn Pass.need(self) -> Int {
  (@hops.sum(hop => Int(hop.feet)) * @rate.units).ceil_div(5280)
}

// Rounded up, so that a tank never holds less than the plan says.
pub fn Pass.paint(self) -> Gallons {
  claim result.units == @need()

  // It never runs out before the last foot.
  claim result.units * 5280 >= @hops.sum(hop => Int(hop.feet)) * @rate.units

  hundredths = @feet().mul_div(@rate.units, feet_per_mile, :ceiling)
    else panic("a pass is shorter than 90 billion miles")
  Gallons.units(hundredths)
}

// The same line in the same paint, run from its other end.
pub spec fn Pass.is_reverse_of(self, other: Pass) -> Bool {
  (@name, @color, @drying_time, @rate) == (other.name, other.color, other.drying_time, other.rate)
    and @is_either_way == other.is_either_way
    and @hops.size == other.hops.size
    and every at, hop in @hops { hop.is_reverse_of(other.hops[@hops.size - 1 - at]) }
}

pub fn Pass.reversed(self) -> Pass {
  claim result.is_reverse_of(self)

  Pass { ..self, hops: @hops.reversed().map(hop => hop.reversed()) }
}

pub spec fn Hold.is_kept_by(self, passes: [Pass]) -> Bool {
  every at, held in passes {
    every other, leader in passes {
      if held.name == @pass and leader.name == @after { other < at }
    }
  }
}

pub fn Hold.is_broken_by(self, passes: [Pass]) -> Bool {
  claim result == not @is_kept_by(passes)

  held = passes.find_where(pass => pass.name == @pass) else return false
  passes[held..].any(pass => pass.name == @after)
}

pub fn Job.set_time(self, street: StreetId) -> WholeMinute? {
  deadline = try @deadlines.get(street)
  if deadline.is_set { deadline.due } else { none }
}

pub spec fn Job.can_paint(self, pass: Pass) -> Bool {
  @network.is_walk(pass.hops, pass.first_corner(), pass.last_corner())
    and rules.keeps_off_itself(pass.hops)
    and @truck.tanks.get(pass.color) is some(full)
    and pass.need() <= full.units
}

pub fn Job.fault_in(self, pass: Pass) -> Fault? {
  claim (result is none) == @can_paint(pass)

  for at, hop in pass.hops {
    if at > 0 and pass.hops[at - 1].to != hop.from { return :has_gap }
    if not @network.allows(hop) { return :wrong_way(hop) }
    if pass.hops[..at].any(earlier => earlier.to == hop.to or earlier.block() == hop.block()) {
      return :crosses_itself
    }
  }

  capacity = @truck.tanks.get(pass.color) else return :no_tank
  if pass.paint() > capacity { :outlasts_tank(capacity) } else { none }
}
