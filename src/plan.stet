// Turns the foreman's order into timed steps, from the yard and back to it.
import ./clock { Seconds, Time }
import ./job { Color, Fault, Gallons, Job, Pass }
import ./route { Trip }
import ./streets { CornerId, Hop }
import ./wet { Conflict, Leg, WetPaint }

// `tank` is what the pass's tank holds as it begins.
pub data Stripe { pass: Pass, legs: List<Leg>, tank: Gallons }

pub type Action =
  | drive(Leg)
  | paint(Stripe)
  | wait(Conflict)
  | detour(Conflict)  // Takes no time. It says why the drives that follow go another way.
  | flush(Color)
  | refill

// `turn` is the position of the pass that this step paints or leads up to. The drive home is one
// more turn, after the last pass. `corner` is where the truck is at `start`.
pub data Step { action: Action, turn: Size, corner: CornerId, start: Time, end: Time }

pub data Plan { steps: List<Step>, end: Time }

pub type Refusal = bad_pass(Pass, Fault) | no_route(CornerId, CornerId)

// The night so far, and the state that it leaves the truck in.
type Shift {
  job: read Job,
  steps: List<Step>,
  turn: Size,
  now: Time,
  corner: CornerId,
  paint: WetPaint,
  gun: Color?,  // It's none while the gun is clean.
  tanks: Map<Color, Gallons>,
}

fn Shift.new(night: Job) -> Shift {
  Shift {
    job: night,
    steps: [],
    turn: 0,
    now: night.start,
    corner: night.yard,
    paint: WetPaint(),
    gun: none,
    tanks: night.truck.tanks,
  }
}

// Every step goes through here.
fn Shift.record(edit self, take action: Action, duration: Seconds) {
  step = Step { action, turn: @turn, corner: @corner, start: @now, end: @now + duration }
  match step.action {
    :drive(leg) => @corner = leg.hop.to
    :paint(stripe) => {
      @paint.add(@turn, stripe.legs, stripe.pass.drying_time)
      @tanks[stripe.pass.color] = stripe.tank - stripe.pass.paint()
      @gun = stripe.pass.color
      @corner = stripe.pass.last_corner()
      @turn += 1
    }
    :flush(_) => @gun = none
    :refill => @tanks = @job.truck.tanks
    :wait(_) | :detour(_) => {}
  }

  @now = step.end
  @steps.push(step)
}

fn Shift.wait_out(edit self, conflict: Conflict?) -> Seconds {
  found = conflict else return 0
  @record(:wait(found), found.delay())
  found.delay()
}

// The waits are worked out here, so a route can be slow but can't lead over wet paint.
fn Shift.drive(edit self, hop: Hop) {
  leg = Leg(hop, @job.truck.driving_speed, @now)
  delay = @wait_out(@paint.conflict_on(leg))
  @record(:drive(leg.later_by(delay)), leg.end - leg.start)
}

fn Shift.drive_to(edit self, to: CornerId) {
  trip = Trip { from: @corner, to, start: @now, speed: @job.truck.driving_speed }
  way = route.find(@job.network, @paint, trip) else fail Refusal.no_route(@corner, to)
  if way.avoided is some(conflict) { @record(:detour(conflict), 0) }
  for hop in way.hops { @drive(hop) }
}

// A stop would leave a blot in the line, so any wait comes before the pass begins.
fn Shift.stripe(edit self, pass: Pass) {
  legs = wet.nonstop(pass.hops, @job.truck.painting_speed, @now)
  duration = legs[legs.size - 1].end - @now
  delay = @wait_out(@paint.worst_conflict(legs))
  stripe = Stripe { pass, legs: legs.map(leg => leg.later_by(delay)), tank: @tanks[pass.color] }
  @record(:paint(stripe), duration)
}

fn Shift.take_turn(edit self, pass: Pass) {
  if @job.fault_in(pass) is some(fault) { fail Refusal.bad_pass(pass, fault) }

  // Flushing first is never slower, since the lines in the truck's way dry meanwhile.
  if @gun is some(color) and color != pass.color {
    @record(:flush(pass.color), @job.truck.flush_time)
  }

  if @tanks[pass.color] < pass.paint() {
    @drive_to(@job.yard)
    @record(:refill, @job.truck.refill_time)
  }

  @drive_to(pass.first_corner())
  @stripe(pass)
}

pub fn make(night: Job) -> Plan {
  var shift = Shift(night)
  for pass in night.passes { shift.take_turn(pass) }
  shift.drive_to(night.yard)
  Plan { steps: shift.steps, end: shift.now }
}

pub fn Plan.turn(self, turn: Size) -> [Step] {
  first = @steps.partition_point(step => step.turn < turn)
  @steps[first..@steps.partition_point(step => step.turn <= turn)]
}

// The lines that are on the road as a turn begins.
pub fn Plan.paint_before(self, turn: Size) -> WetPaint {
  var paint = WetPaint()
  for step in @steps {
    if step.turn < turn and step.action is :paint(stripe) {
      paint.add(step.turn, stripe.legs, stripe.pass.drying_time)
    }
  }

  paint
}

pub fn time_waiting(steps: [Step]) -> Seconds {
  steps.sum(step => if step.action is :wait(_) { step.end - step.start } else { 0 })
}
