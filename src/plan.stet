// Turns the foreman's order into timed steps, from the yard and back to it.
import ./clock { Seconds, Time }
import ./job { Color, Fault, Gallons, Hold, Job, Pass }
import ./route { Trip }
import ./rules
import ./streets { CornerId, Hop, Spot }
import ./wet { Conflict, Leg, WetPaint }

// `tank` is what the pass's tank holds as it begins.
pub data Stripe { pass: Pass, legs: List<Leg>, tank: Gallons }

pub type Action =
  | drive(Leg)
  | paint(Stripe)
  | wait(Conflict)
  | detour(Conflict)  // Takes no time. It says why the drives that follow go another way.
  | flush(Color)
  | refill

// `turn` is the position of the pass that this step paints or leads up to. The drive home is one
// more turn, after the last pass. `corner` is where the truck is at `start`.
pub data Step { action: Action, turn: Size, corner: CornerId, start: Time, end: Time }

pub type Plan { pub readonly steps: List<Step>, pub readonly end: Time }
  claim are_in_turn(@steps)

pub spec fn are_in_turn(steps: [Step]) -> Bool {
  every later, step in steps {
    every at in 0..later { steps[at].turn <= step.turn }
  }
}

pub type Refusal = bad_pass(Pass, Fault) | no_route(CornerId, CornerId) | broken_hold(Hold)

// The night so far, and the state that it leaves the truck in.
type Shift {
  job: read Job,
  steps: List<Step>,
  turn: Size,
  now: Time,
  corner: CornerId,
  paint: WetPaint,
  gun: Color?,  // It's none while the gun is clean.
  tanks: Map<Color, Gallons>,
}
  claim rules.is_safe(@job, @steps)
  // The other fields agree with the steps.
  claim rules.leaves_truck_at(@job, @steps, @corner, @now)
  claim knows_every_line(@paint, @steps)
  claim @gun == rules.color_in_gun(@steps)
  claim are_levels_right(@job, @steps, @tanks)
  claim @turn == rules.passes_painted(@steps).size
  claim are_in_turn(@steps) and every step in @steps { step.turn <= @turn }

spec fn knows_every_line(paint: WetPaint, steps: [Step]) -> Bool {
  every step in steps {
    if step.action is :paint(stripe) { paint.knows(stripe.legs, stripe.pass.drying_time) }
  }
}

spec fn are_levels_right(night: Job, steps: [Step], tanks: Map<Color, Gallons>) -> Bool {
  every color, capacity in night.truck.tanks {
    tanks.get(color) is some(left)
      and left.units == capacity.units - rules.used_since_refill(steps, color)
  }
}

spec fn Shift.is_ready_for(self, pass: Pass) -> Bool {
  rules.keeps_off_itself(pass.hops)
    and @job.truck.tanks.has(pass.color)
    and @tanks.get(pass.color) is some(left)
    and pass.need() <= left.units
    and (@gun is none or @gun == pass.color)
}

// The truck may have driven or waited since `before`, but has done nothing else.
spec fn Shift.has_only_moved(self, before: Shift) -> Bool {
  identical(@job, before.job)
    and identical(@paint, before.paint)
    and identical(@tanks, before.tanks)
    and @gun == before.gun
    and rules.passes_painted(@steps) == rules.passes_painted(before.steps)
}

fn Shift.new(night: Job) -> Shift {
  Shift {
    job: night,
    steps: [],
    turn: 0,
    now: night.start,
    corner: night.yard,
    paint: WetPaint(),
    gun: none,
    tanks: night.truck.tanks,
  }
}

fn Shift.next(self, take action: Action, duration: Seconds) -> Step {
  Step { action, turn: @turn, corner: @corner, start: @now, end: @now + duration }
}

// Every step goes through here, and whoever adds one has to prove that it's safe.
fn Shift.record(edit self, take step: Step) {
  proved require step.corner == @corner and step.start == @now and step.turn == @turn
  proved require rules.moves_legally(@job.network, step) and rules.is_done_in_full(@job, step)
  proved require rules.keeps_to_speed(@job, step)
  proved require every leg in rules.legs_of(step) { @paint.is_clear(leg, 0) }
  proved require if step.action is :paint(stripe) {
    @is_ready_for(stripe.pass) and @tanks.get(stripe.pass.color) == stripe.tank
  }

  prove rules.crosses_nothing_wet(@steps, step)
  prove rules.may_follow(@job, @steps, step)
  match step.action {
    :drive(leg) => @corner = leg.hop.to
    :paint(stripe) => {
      @paint.add(@turn, stripe.legs, stripe.pass.drying_time)
      @tanks[stripe.pass.color] -= stripe.pass.paint()
      @gun = stripe.pass.color
      @corner = stripe.pass.last_corner()
      @turn += 1
    }
    :flush(_) => @gun = none
    :refill => @tanks = @job.truck.tanks
    :wait(_) | :detour(_) => {}
  }

  @now = step.end
  @steps.push(step)
}

fn Shift.wait_out(edit self, conflict: Conflict?) -> Seconds {
  proved require wet.delay_for(conflict) >= 0
  claim result == wet.delay_for(conflict) and @now == old @now + result
  claim @corner == old @corner and @has_only_moved(old self)

  found = conflict else return 0
  @record(@next(:wait(found), found.delay()))
  found.delay()
}

// The waits are worked out here, so a route can be slow but can't lead over wet paint.
fn Shift.drive(edit self, hop: Hop) {
  proved require hop.from == @corner and @job.network.is_legal(hop)
  claim @corner == hop.to and @has_only_moved(old self)

  leg = Leg(hop, @job.truck.driving_speed, @now)
  delay = @wait_out(@paint.conflict_on(leg))
  @record(@next(:drive(leg.later_by(delay)), leg.end - leg.start))
}

fn Shift.drive_to(edit self, to: CornerId) {
  claim if succeeds {
    @corner == to and @has_only_moved(old self)
  } else {
    fails Refusal.no_route(_, _)
  }

  trip = Trip { from: @corner, to, start: @now, speed: @job.truck.driving_speed }
  way = route.find(@job.network, @paint, trip) else fail Refusal.no_route(@corner, to)
  if way.avoided is some(conflict) { @record(@next(:detour(conflict), 0)) }
  for at, hop in way.hops {
    invariant @corner == if at == 0 { trip.from } else { way.hops[at - 1].to }

    @drive(hop)
  }
}

// A stop would leave a blot in the line, so any wait comes before the pass begins.
fn Shift.stripe(edit self, pass: Pass) {
  proved require @job.network.is_walk(pass.hops, @corner, pass.last_corner())
    and @is_ready_for(pass)
  claim identical(@job, old @job)
  claim rules.passes_painted(@steps) == rules.passes_painted(old @steps) + [pass]

  legs = wet.nonstop(pass.hops, @job.truck.painting_speed, @now)
  duration = legs[legs.size - 1].end - @now
  delay = @wait_out(@paint.worst_conflict(legs))
  stripe = Stripe { pass, legs: legs.map(leg => leg.later_by(delay)), tank: @tanks[pass.color] }
  @record(@next(:paint(stripe), duration))
}

fn Shift.take_turn(edit self, pass: Pass) {
  claim if fails Refusal.bad_pass(bad, _) { bad == pass and not (old @job).can_paint(pass) }
  claim if succeeds {
    identical(@job, old @job)
      and @job.can_paint(pass)
      and rules.passes_painted(@steps) == rules.passes_painted(old @steps) + [pass]
  }

  if @job.fault_in(pass) is some(fault) { fail Refusal.bad_pass(pass, fault) }

  // Flushing first is never slower, since the lines in the truck's way dry meanwhile.
  if @gun is some(color) and color != pass.color {
    @record(@next(:flush(pass.color), @job.truck.flush_time))
  }

  if @tanks[pass.color] < pass.paint() {
    @drive_to(@job.yard)
    @record(@next(:refill, @job.truck.refill_time))
  }

  @drive_to(pass.first_corner())
  @stripe(pass)
}

pub fn make(night: Job) -> Plan {
  claim if fails Refusal.bad_pass(pass, _) { night.passes.has(pass) and not night.can_paint(pass) }
  claim if succeeds {
    every pass in night.passes { night.can_paint(pass) }
  }

  claim if succeeds { rules.is_safe(night, result.steps) }
  claim if succeeds { rules.passes_painted(result.steps) == night.passes }
  claim if succeeds {
    rules.leaves_truck_at(night, result.steps, night.yard, result.end)
  }

  var shift = Shift(night)
  for pass in night.passes { shift.take_turn(pass) }

  shift.drive_to(night.yard)
  Plan { steps: shift.steps, end: shift.now }
}

pub fn Plan.turn(self, turn: Size) -> [Step] {
  claim result == @steps.filter(step => step.turn == turn)

  first = @steps.partition_point(step => step.turn < turn)
  @steps[first..@steps.partition_point(step => step.turn <= turn)]
}

// The lines that are on the road as a turn begins.
pub fn Plan.paint_before(self, turn: Size) -> WetPaint {
  claim every step in @steps {
    if step.turn < turn and step.action is :paint(stripe) {
      result.knows(stripe.legs, stripe.pass.drying_time)
    }
  }

  // There's nothing else.
  claim every spot: Spot {
    if result.dry_at(spot) is some(time) {
      any step in @steps {
        step.turn < turn
          and step.action is :paint(stripe)
          and wet.leaves_wet(stripe.legs, stripe.pass.drying_time, spot, time)
      }
    }
  }

  var paint = WetPaint()
  for step in @steps {
    if step.turn < turn and step.action is :paint(stripe) {
      paint.add(step.turn, stripe.legs, stripe.pass.drying_time)
    }
  }

  paint
}

pub fn time_waiting(steps: [Step]) -> Seconds {
  steps.sum(step => if step.action is :wait(_) { step.end - step.start } else { 0 })
}
