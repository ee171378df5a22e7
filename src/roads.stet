// The streets as a search for a better order drives them. It needs no routes, only how soon the
// truck can arrive, and it asks that millions of times.
import ./clock { Seconds, Time }
import ./job { Job }
import ./streets { CornerId, Spot }
import ./wet { Leg }

// A search is limited by this count and not by the clock, so that its answer is always the same.
// A unit takes up to about a nanosecond, in a town that's too large for the processor's cache.
pub type Work = Int

const work_per_exit = 8
const work_per_queued_corner = 110

const unreachable = Int.max_value()

// A corner's own id, or a number after all of those for a block.
pub type SpotId = Size

type Exit { to: CornerId, block: SpotId, seconds: Seconds }

// `soonest` is when the truck would get to its goal, if it met no more paint.
type Lead { soonest: Time, left: Seconds, corner: CornerId }

pub type Roads {
  blocks: Map<Spot, SpotId>,
  exits: List<List<Exit>>,
  entrances: List<List<Exit>>,      // The exits, if every one-way sign were turned around.
  seconds_to: List<List<Seconds>>,  // By goal and then by corner. Each is empty until it's needed.
  arrivals: List<Time>,             // This and the next two are scratch space.
  visited: List<CornerId> = [],
  queue: Heap<Lead> = Heap(),
  pub work: Work = 0,
}

pub fn Roads.new(night: Job) -> Roads {
  count = night.network.corners.size
  var blocks = Map<Spot, SpotId>()
  for at, block in night.network.blocks { blocks[block.forward.block()] = count + at }

  var exits = List.filled(count, List<Exit>()), entrances = List.filled(count, List<Exit>())
  for hops in night.network.exits() {
    for hop in hops {
      (block, seconds) = (blocks[hop.block()], Leg(hop, night.truck.driving_speed, 0).end)
      exits[hop.from].push(Exit { to: hop.to, block, seconds })
      entrances[hop.to].push(Exit { to: hop.from, block, seconds })
    }
  }

  Roads {
    blocks,
    exits,
    entrances,
    seconds_to: List.filled(count, List<Seconds>()),
    arrivals: List.filled(count, unreachable),
  }
}

pub fn Roads.spot_count(self) -> Size { @exits.size + @blocks.size }

pub fn Roads.id_of(self, block: Spot) -> SpotId { @blocks[block] }

// Dijkstra's algorithm, backward from the goal.
fn Roads.measure(edit self, goal: CornerId) {
  var seconds = List.filled(@exits.size, unreachable), queue = Heap<(Seconds, CornerId)>()
  seconds[goal] = 0
  queue.push((0, goal), (a, b) => a.0 < b.0)
  while queue.pop((a, b) => a.0 < b.0) is some((left, corner)) {
    @work += work_per_queued_corner + work_per_exit * @entrances[corner].size
    if left > seconds[corner] { continue }
    for entrance in @entrances[corner] {
      if left + entrance.seconds >= seconds[entrance.to] { continue }
      seconds[entrance.to] = left + entrance.seconds
      queue.push((left + entrance.seconds, entrance.to), (a, b) => a.0 < b.0)
    }
  }

  @work += work_per_exit * seconds.size
  @seconds_to[goal] = seconds
}

// How long the drive takes with no paint in the way. In a job that opens, the truck can get from
// the yard or any pass to any other.
pub inline fn Roads.dry_drive(edit self, from: CornerId, to: CornerId) -> Seconds {
  if @seconds_to[to].is_empty() { @measure(to) }
  @seconds_to[to][from]
}

fn Exit.arrival(self, ready_at: Time, dry_at: [Time]) -> Time {
  max(max(ready_at, dry_at[@block]) + @seconds, dry_at[@to])
}

// When the truck arrives by one of the ways that would be quickest with no paint.
fn Roads.direct_arrival(
  edit self,
  from: CornerId,
  to: CornerId,
  start: Time,
  dry_at: [Time],
) -> Time {
  left = @seconds_to[to]
  var corner = from, now = start
  while corner != to {
    var next = corner, soonest = unreachable
    for exit in @exits[corner] {
      if left[exit.to] == left[corner] - exit.seconds and exit.arrival(now, dry_at) < soonest {
        (next, soonest) = (exit.to, exit.arrival(now, dry_at))
      }
    }

    if next == corner { panic("some way leads to every pass, and back to the yard") }
    @work += work_per_exit * @exits[corner].size
    (corner, now) = (next, soonest)
  }

  now
}

fn is_more_promising(one: Lead, other: Lead) -> Bool {
  one.soonest < other.soonest or (one.soonest == other.soonest and one.left < other.left)
}

// The first time from `needed_at` on that the truck can be at `to`, going around or waiting for
// wet paint. `dry_at` has a time for each spot.
//
// This is A*, and gives up on any way that can't beat the direct one.
pub fn Roads.arrival(
  edit self,
  from: CornerId,
  to: CornerId,
  start: Time,
  needed_at: Time,
  dry_at: [Time],
) -> Time {
  least = @dry_drive(from, to)
  var best = @direct_arrival(from, to, start, dry_at)
  left = @seconds_to[to]
  @queue.push(Lead { soonest: start + least, left: least, corner: from }, is_more_promising)
  while @queue.pop(is_more_promising) is some(lead) and max(lead.soonest, needed_at) < best {
    @work += work_per_queued_corner + work_per_exit * @exits[lead.corner].size
    now = lead.soonest - lead.left
    if now > @arrivals[lead.corner] { continue }
    for exit in @exits[lead.corner] {
      arrival = exit.arrival(now, dry_at)
      if arrival >= @arrivals[exit.to] or left[exit.to] >= best - arrival { continue }
      if exit.to == to { best = arrival }
      @arrivals[exit.to] = arrival
      @visited.push(exit.to)
      next = Lead { soonest: arrival + left[exit.to], left: left[exit.to], corner: exit.to }
      @queue.push(next, is_more_promising)
    }
  }

  for corner in @visited { @arrivals[corner] = unreachable }
  @visited.clear()
  @queue.clear()
  max(best, needed_at)
}
