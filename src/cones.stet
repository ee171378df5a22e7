// When each street can reopen.
import ./clock { Seconds, Time }
import ./job { Job, WholeMinute }
import ./plan { Step, Stripe }
import ./streets { CornerId, Network, StreetId }
import ./wet { Line }

// `line` is the last to dry. If that only crosses the street, `across_corner` is where. `cone_time`
// is to the second, and is rounded up to a minute wherever it's shown.
pub data Reopening { street: StreetId, cone_time: Time, line: Line, across_corner: CornerId? }

pub spec fn is_on(network: Network, street: Int, corner: CornerId) -> Bool {
  any block in network.blocks {
    block.forward.street == street and (block.forward.from == corner or block.forward.to == corner)
  }
}

// The stripe's leg runs along the street, or goes on through one of its corners.
pub spec fn touches(network: Network, stripe: Stripe, at: Int, street: Int) -> Bool {
  leg = stripe.legs.get(at) else return false
  leg.hop.street == street or (at < stripe.legs.size - 1 and is_on(network, street, leg.hop.to))
}

pub spec fn is_leg_dry_by(
  network: Network,
  stripe: Stripe,
  at: Int,
  street: Int,
  time: Time?,
) -> Bool {
  leg = stripe.legs.get(at) else return true
  not touches(network, stripe, at, street)
    or (time is some(limit) and leg.end + stripe.pass.drying_time <= limit)
}

// All the night's paint along or across the street is dry by `time`. If that's none, there isn't
// any.
pub spec fn is_dry_by(network: Network, steps: [Step], street: Int, time: Time?) -> Bool {
  every step in steps {
    if step.action is :paint(stripe) {
      every at in 0..stripe.legs.size { is_leg_dry_by(network, stripe, at, street, time) }
    }
  }
}

// No street is listed too early, and only one that no paint touches is left out.
pub spec fn is_safe(network: Network, steps: [Step], reopenings: [Reopening]) -> Bool {
  (every found in reopenings { is_dry_by(network, steps, found.street, found.line.dry_at) })
    and (every found in reopenings { found.line.dry_at <= found.cone_time })
    and every street in 0..network.streets.size {
      is_dry_by(network, steps, street, none)
        or any listed in reopenings { listed.street == street }
    }
}

// The pass that's named does touch the street, and dries there at that very second.
pub spec fn is_prompt(network: Network, steps: [Step], found: Reopening) -> Bool {
  any step in steps {
    step.action is :paint(stripe) and step.turn == found.line.pass and any at, leg in stripe.legs {
      touches(network, stripe, at, found.street)
        and leg.end + stripe.pass.drying_time == found.line.dry_at
    }
  }
}

// The cones come up as the last line dries, unless the street has a set time that's later.
pub spec fn waits_only_for_set_time(night: Job, found: Reopening) -> Bool {
  if night.deadlines.get(found.street) is some(deadline)
      and deadline.is_set
      and found.line.dry_at <= deadline.due {
    found.cone_time == deadline.due
  } else {
    found.cone_time == found.line.dry_at
  }
}

// Nobody lifts the cones before the officer comes. `waits_only_for_set_time` implies this today,
// but it restates the code's rule, so a mistake in that rule would be in both. This would catch it.
pub spec fn is_never_early(night: Job, found: Reopening) -> Bool {
  every street, deadline in night.deadlines {
    if street == found.street and deadline.is_set { deadline.due <= found.cone_time }
  }
}

// The screen relies on this, since it gives the last time in the list as "All open".
pub spec fn are_in_order(reopenings: [Reopening]) -> Bool {
  every later, found in reopenings {
    every at in 0..later { reopenings[at].cone_time <= found.cone_time }
  }
}

fn corners_on(network: Network, street: StreetId) -> Set<CornerId> {
  claim every block in network.blocks {
    if block.forward.street == street {
      result.has(block.forward.from) and result.has(block.forward.to)
    }
  }

  claim every corner in result { is_on(network, street, corner) }

  var corners = Set<CornerId>()
  for block in network.blocks {
    if block.forward.street == street {
      corners.add(block.forward.from)
      corners.add(block.forward.to)
    }
  }

  corners
}

// When the paint alone would let the street reopen.
fn once_dry(network: Network, steps: [Step], street: StreetId) -> Reopening? {
  claim is_dry_by(network, steps, street, result?.line.dry_at)
  claim if result is some(answer) {
    answer.street == street
      and answer.cone_time == answer.line.dry_at
      and is_prompt(network, steps, answer)
  }

  corners = corners_on(network, street)
  var last: Reopening? = none
  for step in steps {
    :paint(stripe) = step.action else continue
    for at, leg in stripe.legs {
      is_along = leg.hop.street == street
      is_across = at < stripe.legs.size - 1 and corners.has(leg.hop.to)
      if not (is_along or is_across) { continue }

      line = Line { pass: step.turn, dry_at: leg.end + stripe.pass.drying_time }
      if last is some(found) and found.line.dry_at >= line.dry_at { continue }
      across_corner: CornerId? = if is_along { none } else { leg.hop.to }
      last = Reopening { street, cone_time: line.dry_at, line, across_corner }
    }
  }

  last
}

// Returns none if no paint touches the street, so that it needs no cones.
pub fn reopening(night: Job, steps: [Step], street: StreetId) -> Reopening? {
  claim is_dry_by(night.network, steps, street, result?.line.dry_at)
  claim if result is some(answer) {
    answer.street == street
      and is_prompt(night.network, steps, answer)
      and waits_only_for_set_time(night, answer)
  }

  // A set time can keep the cones out longer, but never lifts them from wet paint.
  var found = try once_dry(night.network, steps, street)
  if night.set_time(street) is some(time) { found.cone_time = max(found.cone_time, time) }
  found
}

// Every street that paint touches, soonest first.
pub fn schedule(night: Job, steps: [Step]) -> List<Reopening> {
  claim is_safe(night.network, steps, result)
  claim are_in_order(result)
  claim every found in result { is_prompt(night.network, steps, found) }
  claim every found in result { waits_only_for_set_time(night, found) }

  var reopenings = List<Reopening>()
  for street in 0..night.network.streets.size {
    if reopening(night, steps, street) is some(found) { reopenings.push(found) }
  }

  reopenings.sort_by(found => found.cone_time)
  reopenings
}

// How far the street's cone time, which is rounded up to a minute, is past its deadline.
pub fn Reopening.lateness(self, night: Job) -> Seconds {
  claim result >= 0 and result % 60 == 0
  claim (result > 0) == (night.deadlines.get(@street)?.due is some(due) and @cone_time > due)
  claim if result > 0 and night.deadlines.get(@street)?.due is some(due) {
    due + result - 60 < @cone_time <= due + result
  }

  due = night.deadlines.get(@street)?.due else return 0
  max(@cone_time.round_up(60) - due, 0)
}

// How a street's cone time compares with its deadline.
pub type Standing =
  | no_deadline
  | set  // The paint is dry by the set time, and the cones come up at that minute.
  | due(WholeMinute)
  | late(due: WholeMinute, lateness: Seconds)  // It misses a `by` time or a set time.

pub fn Reopening.standing(self, night: Job) -> Standing {
  deadline = night.deadlines.get(@street) else return :no_deadline
  lateness = @lateness(night)
  if lateness > 0 { return :late(deadline.due, lateness) }
  if deadline.is_set { :set } else { :due(deadline.due) }
}
