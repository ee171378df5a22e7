// Once the whole file is read, finds what its passes, bridges, deadlines and holds name.
import ../clock { Time }
import ../job { Deadline, Hold, Pass }
import ../streets { Hop, Network, StreetId }
import ../words
import ./draft { Draft, WrittenBridge, WrittenHold, WrittenPass }
import ./mistakes { mistake, on_line }

fn hops_along(network: Network, corners: [Text]) -> List<Hop> {
  ids = corners.map(corner => {
    network.find_corner(corner) else fail mistake("there's no corner {corner}")
  })

  var hops = List<Hop>()
  for at in 1..ids.size {
    hop = network.hop_between(ids[at - 1], ids[at])
      else fail mistake("no block joins {corners[at - 1]} and {corners[at]}")
    hops.push(hop)
  }

  hops
}

pub fn passes(draft: Draft) -> List<Pass> {
  draft.passes.map(written => on_line(written.line_number, () => {
    WrittenPass { name, color, corners, drying_time, rate, is_either_way, .. } = written
    if not draft.tanks.has(color) { fail mistake("there's no {color} tank") }
    Pass { name, color, hops: hops_along(draft.network, corners), drying_time, rate, is_either_way }
  }))
}

fn mark_bridge(edit network: Network, written: WrittenBridge) {
  (over, under) = (hops_along(network, written.over)[0], hops_along(network, written.under)[0])
  if not network.do_cross(over, under) {
    top = words.block(network, over.from, over.to)
    fail mistake("{top} doesn't cross {words.block(network, under.from, under.to)}")
  }

  if network.has_bridge(over, under) { fail mistake("an earlier line already marks that bridge") }
  network.bridges.add((over.block(), under.block()))
}

pub fn network_with_bridges(draft: Draft) -> Network {
  claim if succeeds {
    identical(result, Network { ..draft.network, bridges: result.bridges })
  }

  var network = copy draft.network
  for written in draft.bridges {
    on_line(written.line_number, () => mark_bridge(edit network, written))
  }

  network
}

pub fn deadlines(draft: Draft, start: Time) -> Map<StreetId, Deadline> {
  var found = Map<StreetId, Deadline>()
  for written in draft.deadlines {
    on_line(written.line_number, () => {
      street =
        draft.find_street(written.street) else fail mistake("there's no street {written.street}")
      if found.has(street) {
        fail mistake("{draft.network.streets[street]} already has a deadline")
      }

      due = clock.first_after(start, written.time_of_day)
      found[street] = Deadline { due, is_set: written.is_set }
    })
  }

  found
}

pub fn holds(draft: Draft, order: [Pass]) -> List<Hold> {
  names = Set.of(order.map(pass => pass.name))
  var found = Set<Hold>()
  for WrittenHold { line_number, hold } in draft.holds {
    on_line(line_number, () => {
      for name in [hold.pass, hold.after] {
        if not names.has(name) { fail mistake("there's no pass {name}") }
      }

      is_new = found.add(hold)
      if not is_new { fail mistake("an earlier line already gives that hold") }
    })
  }

  // Every hold has to be sound before the order is blamed.
  for WrittenHold { line_number, hold } in draft.holds {
    on_line(line_number, () => {
      if hold.is_broken_by(order) { fail mistake("{words.hold(hold)}, but comes before it") }
    })
  }

  found.keys()
}
