// The phrases that the screen and the crew's sheet share.
import ./clock { Time }
import ./cones { Reopening, Standing }
import ./job { Hold, Job, Pass }
import ./plan { Plan, Refusal }
import ./streets { CornerId, Hop, Network, Spot }
import ./wet { Conflict }

// The way that the truck sets off, along the first block. The rest may double back.
pub fn heading(network: Network, hops: [Hop]) -> Str {
  (from, to) = (network.corners[hops[0].from], network.corners[hops[0].to])
  (east, north) = (to.east - from.east, to.north - from.north)
  if east.abs() > north.abs() {
    return if east > 0 { "east" } else { "west" }
  }

  if north > 0 { "north" } else { "south" }
}

fn joined(network: Network, hops: [Hop]) -> Text {
  network.names_along(hops).join(if network.has_hyphens { " to " } else { "-" })
}

// Such as "east E-F-G", or "east 1-1 to 1-2".
pub fn course(network: Network, hops: [Hop]) -> Text {
  "{heading(network, hops)} {joined(network, hops)}"
}

// Such as "Main St E-F".
pub fn block(network: Network, from: CornerId, to: CornerId) -> Text {
  hop = network.hop_between(from, to) else panic("only the network's own blocks are ever named")
  "{network.streets[hop.street]} {joined(network, [hop])}"
}

fn place(network: Network, spot: Spot) -> Text {
  match spot {
    :block(from, to) => "on {block(network, from, to)}"
    :corner(corner) => "in corner {network.corners[corner].name}"
  }
}

// Such as "would cross #1 on Main St G-H at 22:09:01, dry 22:34:01".
pub fn wet_paint_ahead(night: Job, conflict: Conflict) -> Text {
  reached = clock.to_the_second(conflict.reached_at, night.start)
  dry = clock.to_the_second(conflict.line.dry_at, night.start)
  "would cross #{conflict.line.pass + 1} {place(night.network, conflict.spot)} at {reached}, dry {dry}"
}

// Which line keeps a street closed the longest.
pub fn last_line(network: Network, reopening: Reopening) -> Text {
  corner = reopening.across_corner else return "#{reopening.line.pass + 1}"
  "#{reopening.line.pass + 1} across {network.corners[corner].name}"
}

// "set", "due 23:30" or "LATE 49m". It's empty if the street has no deadline.
pub fn standing_in_brief(standing: Standing, start: Time) -> Text {
  match standing {
    :no_deadline => ""
    :set => "set"
    :due(due) => "due {clock.to_the_minute(due, start)}"
    :late(_, lateness) => "LATE {clock.span(lateness)}"
  }
}

// The same, but a late street has its deadline too, as in "due 23:30, LATE 49m".
pub fn standing_in_full(standing: Standing, start: Time) -> Text {
  brief = standing_in_brief(standing, start)
  :late(due, _) = standing else return brief
  "{standing_in_brief(:due(due), start)}, {brief}"
}

pub fn totals(planned: Plan) -> Text {
  flushes = planned.steps.count(step => step.action is :flush(_)).with_noun("flush", "flushes")
  refills = planned.steps.count(step => step.action is :refill).with_noun("refill", "refills")
  "{clock.span(plan.time_waiting(planned.steps))} waiting, {flushes}, {refills}"
}

// A line stops short of its pass's last corner, so a split at a junction would leave that open.
const where_to_split = "Neither half paints the corner at the split, "
  + "so use one that no other street meets. Add one in mid-block if need be."

fn fault(network: Network, pass: Pass, reason: job.Fault) -> Text {
  match reason {
    :has_gap => "skips a block"
    :wrong_way(hop) => "would go the wrong way on {block(network, hop.from, hop.to)}"
    :crosses_itself => "would run into its own line, so split it in two. {where_to_split}"
    :no_tank => "needs a {pass.color} tank"
    :outlasts_tank(capacity) =>
      "needs {pass.paint()} gal and the tank holds {capacity}, so split it up. {where_to_split}"
  }
}

pub fn hold(rule: Hold) -> Text { "{rule.pass} is held after {rule.after}" }

pub fn refusal(network: Network, reason: Refusal) -> Text {
  match reason {
    :bad_pass(pass, why) => "{pass.name} {fault(network, pass, why)}"
    :no_route(from, to) =>
      "no legal route leads from {network.corners[from].name} to {network.corners[to].name}"
    :broken_hold(rule) => hold(rule)
  }
}
