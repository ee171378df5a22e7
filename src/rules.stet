// What makes a plan safe, in terms of its steps alone. Only claims use this, and it shares none of
// the planner's records of wet paint, the tanks or the gun.
import ./job { Color, Job, Mph, Pass }
import ./plan { Step, Stripe }
import ./streets { CornerId, Hop, Network }
import ./wet { Leg }

// The blocks that the truck covers in a step, painting or not.
pub spec fn legs_of(step: Step) -> [Leg] {
  match step.action {
    :drive(leg) => [leg]
    :paint(stripe) => stripe.legs
    :wait(_) | :detour(_) | :flush(_) | :refill => []
  }
}

pub spec fn corner_after(step: Step) -> CornerId {
  if legs_of(step).last() is some(leg) { leg.hop.to } else { step.corner }
}

// The legs fill the time from `start` to `end`, with no stop between them.
pub spec fn is_nonstop(legs: [Leg], start: Int, end: Int) -> Bool {
  legs.size > 0
    and legs[0].start == start
    and legs[legs.size - 1].end == end
    and (every leg in legs { start <= leg.start <= leg.end <= end })
    and (every at in 1..legs.size { legs[at - 1].end == legs[at].start })
}

// The truck doesn't jump in place or time, and never goes the wrong way.
pub spec fn moves_legally(network: Network, step: Step) -> Bool {
  legs = legs_of(step)
  if legs.size == 0 { return step.start <= step.end }
  is_nonstop(legs, step.start, step.end)
    and legs[0].hop.from == step.corner
    and (every at in 1..legs.size { legs[at - 1].hop.to == legs[at].hop.from })
    and (every leg in legs { network.is_legal(leg.hop) })
}

// The leg lasts the fewest whole seconds in which that speed covers its length. A speed's units are
// hundredths of a mile an hour.
pub spec fn takes_its_time(leg: Leg, speed: Mph) -> Bool {
  seconds = leg.end - leg.start
  feet_in_100_hours = speed.units * 5280
  (seconds - 1) * feet_in_100_hours < leg.hop.feet * 100 * 3600 <= seconds * feet_in_100_hours
}

pub spec fn keeps_to_speed(night: Job, step: Step) -> Bool {
  match step.action {
    :drive(leg) => takes_its_time(leg, night.truck.driving_speed)
    :paint(stripe) => every leg in stripe.legs { takes_its_time(leg, night.truck.painting_speed) }
    :wait(_) | :detour(_) | :flush(_) | :refill => true
  }
}

pub spec fn is_same_block(one: Hop, other: Hop) -> Bool {
  (one.from == other.from and one.to == other.to) or (one.from == other.to and one.to == other.from)
}

// The leg enters none of the stripe's blocks, and reaches no corner that the stripe runs through,
// until the paint there has had its drying time.
pub spec fn keeps_off(leg: Leg, stripe: Stripe) -> Bool {
  every at, painted in stripe.legs {
    dry_at = painted.end + stripe.pass.drying_time
    (if is_same_block(leg.hop, painted.hop) { leg.start >= dry_at })
      and (if at < stripe.legs.size - 1 and leg.hop.to == painted.hop.to { leg.end >= dry_at })
  }
}

pub spec fn crosses_nothing_wet(earlier: [Step], step: Step) -> Bool {
  every before in earlier {
    if before.action is :paint(stripe) {
      every leg in legs_of(step) { keeps_off(leg, stripe) }
    }
  }
}

// A pass doesn't come back to a block or a corner that it has just painted.
pub spec fn keeps_off_itself(hops: [Hop]) -> Bool {
  every later in 0..hops.size {
    every at in 0..later {
      hops[at].to != hops[later].to and not is_same_block(hops[at], hops[later])
    }
  }
}

// In hundredths of a gallon.
pub spec fn used_since_refill(steps: [Step], color: Color) -> Int {
  last = steps.last() else return 0
  if last.action is :refill { return 0 }
  before = used_since_refill(steps[..steps.size - 1], color)
  if last.action is :paint(stripe) and stripe.pass.color == color {
    before + stripe.pass.need()
  } else {
    before
  }
}

// The last color that was sprayed, unless the gun has been flushed since.
pub spec fn color_in_gun(steps: [Step]) -> Color? {
  last = steps.last() else return none
  if last.action is :flush(_) { return none }
  if last.action is :paint(stripe) {
    stripe.pass.color
  } else {
    color_in_gun(steps[..steps.size - 1])
  }
}

// The tank holds enough for the whole pass, and the gun has no other color in it.
pub spec fn is_ready_for(night: Job, earlier: [Step], pass: Pass) -> Bool {
  night.truck.tanks.get(pass.color) is some(capacity)
    and used_since_refill(earlier, pass.color) + pass.need() <= capacity.units
    and (color_in_gun(earlier) is none or color_in_gun(earlier) == pass.color)
}

// A stripe covers its whole pass, a stop gets its full time, and refills are at the yard.
pub spec fn is_done_in_full(night: Job, step: Step) -> Bool {
  match step.action {
    :paint(stripe) => stripe.legs.size == stripe.pass.hops.size
      and every at, leg in stripe.legs { leg.hop == stripe.pass.hops[at] }
    :flush(_) => step.end - step.start == night.truck.flush_time
    :refill => step.end - step.start == night.truck.refill_time and step.corner == night.yard
    :drive(_) | :wait(_) | :detour(_) => true
  }
}

pub spec fn leaves_truck_at(night: Job, steps: [Step], corner: CornerId, time: Int) -> Bool {
  last = steps.last() else return corner == night.yard and time == night.start
  corner == corner_after(last) and time == last.end
}

// The pass's number and the tank's level, which the sheet and the screen show, are the true ones.
pub spec fn is_labeled_right(night: Job, earlier: [Step], step: Step) -> Bool {
  step.turn == passes_painted(earlier).size
    and if step.action is :paint(stripe) {
      night.truck.tanks.get(stripe.pass.color) is some(capacity)
        and stripe.tank.units == capacity.units - used_since_refill(earlier, stripe.pass.color)
    }
}

pub spec fn may_follow(night: Job, earlier: [Step], step: Step) -> Bool {
  leaves_truck_at(night, earlier, step.corner, step.start)
    and moves_legally(night.network, step)
    and keeps_to_speed(night, step)
    and crosses_nothing_wet(earlier, step)
    and is_done_in_full(night, step)
    and is_labeled_right(night, earlier, step)
    and (if step.action is :paint(stripe) {
      is_ready_for(night, earlier, stripe.pass) and keeps_off_itself(stripe.pass.hops)
    })
}

// Each step may follow all the steps before it.
pub spec fn is_safe(night: Job, steps: [Step]) -> Bool {
  last = steps.last() else return true
  is_safe(night, steps[..steps.size - 1]) and may_follow(night, steps[..steps.size - 1], last)
}

pub spec fn passes_painted(steps: [Step]) -> [Pass] {
  last = steps.last() else return []
  before = passes_painted(steps[..steps.size - 1])
  if last.action is :paint(stripe) { before + [stripe.pass] } else { before }
}
