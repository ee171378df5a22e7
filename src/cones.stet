// When each street can reopen.
import ./plan { Step }
import ./streets { CornerId, Network, StreetId }
import ./wet { Line }

// `line` is the last to dry. If that only crosses the street, `crossing` is where.
pub data Reopening { street: StreetId, line: Line, crossing: CornerId? }

fn corners_on(network: Network, street: StreetId) -> Set<CornerId> {
  var corners = Set<CornerId>()
  for block in network.blocks {
    if block.forward.street == street {
      corners.add(block.forward.from)
      corners.add(block.forward.to)
    }
  }

  corners
}

// Returns none if no paint touches the street, so that it needs no cones.
pub fn reopening(network: Network, steps: [Step], street: StreetId) -> Reopening? {
  corners = corners_on(network, street)
  var last: Reopening? = none
  for step in steps {
    :paint(stripe) = step.action else continue
    for at, leg in stripe.legs {
      is_along = leg.hop.street == street
      is_across = at < stripe.legs.size - 1 and corners.has(leg.hop.to)
      if not (is_along or is_across) { continue }

      line = Line { pass: step.turn, dry_at: leg.end + stripe.pass.drying_time }
      if last is some(found) and found.line.dry_at >= line.dry_at { continue }
      last = Reopening { street, line, crossing: if is_along { none } else { leg.hop.to } }
    }
  }

  last
}

// Every street that paint touches, soonest first.
pub fn schedule(network: Network, steps: [Step]) -> List<Reopening> {
  var reopenings = List<Reopening>()
  for street in 0..network.streets.size {
    if reopening(network, steps, street) is some(found) { reopenings.push(found) }
  }

  reopenings.sort_by(found => found.line.dry_at)
  reopenings
}
