// Finds the truck's way from one corner to another.
import ./clock { Time }
import ./job { Mph }
import ./streets { CornerId, Hop, Network }
import ./wet { Conflict, Leg, WetPaint }

pub data Trip { from: CornerId, to: CornerId, start: Time, speed: Mph }

// If this is a detour, `avoided` is the wet line that's on the direct way.
pub data Route { hops: List<Hop>, avoided: Conflict? = none }

// When the truck gets to the end of a hop, if it first waits for any paint in its way.
fn arrival_by(hop: Hop, paint: WetPaint, speed: Mph, ready_at: Time) -> Time {
  leg = Leg(hop, speed, ready_at)
  leg.end + (paint.conflict_on(leg)?.delay() else 0)
}

// Returns the last hop of the best way to each corner, as far as the search had to go.
//
// This is Dijkstra's algorithm on arrival times. It's exact because the truck can wait and paint
// only gets drier, so reaching a corner sooner never hurts.
fn search(network: Network, paint: WetPaint, trip: Trip) -> Map<CornerId, Hop> {
  claim every corner, hop in result { hop.to == corner and network.is_legal(hop) }

  exits = network.exits()
  var arrivals = Map<CornerId, Time>(), last_hops = Map<CornerId, Hop>()
  var queue = Heap<(Time, CornerId)>()
  arrivals[trip.from] = trip.start
  queue.push((trip.start, trip.from), (a, b) => a < b)

  while queue.pop((a, b) => a < b) is some((now, corner)) and corner != trip.to {
    if now > arrivals[corner] { continue }
    for hop in exits[corner] {
      arrival = arrival_by(hop, paint, trip.speed, now)
      if arrivals.get(hop.to) is some(best) and best <= arrival { continue }
      arrivals[hop.to] = arrival
      last_hops[hop.to] = hop
      queue.push((arrival, hop.to), (a, b) => a < b)
    }
  }

  last_hops
}

fn soonest(network: Network, paint: WetPaint, trip: Trip) -> List<Hop>? {
  claim if result is some(way) { network.is_walk(way, trip.from, trip.to) }

  last_hops = search(network, paint, trip)
  var hops = List<Hop>(), corner = trip.to
  while corner != trip.from {
    invariant network.is_walk(hops, corner, trip.to)

    hop = try last_hops.get(corner)
    hops.insert(0, hop)
    corner = hop.from
  }

  hops
}

fn Trip.arrival(self, hops: [Hop], paint: WetPaint) -> Time {
  var now = @start
  for hop in hops { now = arrival_by(hop, paint, @speed, now) }
  now
}

// Returns the way that arrives soonest, counting waits, or none if no street leads there.
pub fn find(network: Network, paint: WetPaint, trip: Trip) -> Route? {
  claim if result is some(way) { network.is_walk(way.hops, trip.from, trip.to) }

  direct = try soonest(network, WetPaint(), trip)
  avoided = paint.worst_conflict(wet.nonstop(direct, trip.speed, trip.start))
  if avoided is not none
      and soonest(network, paint, trip) is some(around)
      and trip.arrival(around, paint) < trip.arrival(direct, paint) {
    return Route { hops: around, avoided }
  }

  Route { hops: direct }
}
