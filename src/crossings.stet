// Where blocks may touch. The planner knows paint only by its block or corner, so it would drive
// through a line that met its route anywhere else.
part proofs/crossings

import ./streets { Corner, Hop, Network }

// A point on each of two blocks: `one` parts in `whole` of the way along the first, and `other`
// parts along the second. Corners are at whole feet, so blocks that touch at all do so at such
// points.
pub spec data Points { one: Int, other: Int, whole: Int }

// Along one axis, the point on the way from a to b is level with the one on the way from c to d.
spec fn Points.are_level(self, a: Int, b: Int, c: Int, d: Int) -> Bool {
  a * @whole + (b - a) * @one == c * @whole + (d - c) * @other
}

spec fn Points.coincide(self, a: Corner, b: Corner, c: Corner, d: Corner) -> Bool {
  @whole > 0
    and 0 <= @one <= @whole
    and 0 <= @other <= @whole
    and @are_level(a.east, b.east, c.east, d.east)
    and @are_level(a.north, b.north, c.north, d.north)
}

spec fn Points.are_one_corner(self, one: Hop, other: Hop) -> Bool {
  (@one == 0 and @other == 0 and one.from == other.from)
    or (@one == 0 and @other == @whole and one.from == other.to)
    or (@one == @whole and @other == 0 and one.to == other.from)
    or (@one == @whole and @other == @whole and one.to == other.to)
}

spec fn touch_only_at_a_corner(corners: [Corner], one: Hop, other: Hop) -> Bool {
  (some(a), some(b)) = (corners.get(one.from), corners.get(one.to)) else return false
  (some(c), some(d)) = (corners.get(other.from), corners.get(other.to)) else return false
  every points: Points {
    if points.coincide(a, b, c, d) { points.are_one_corner(one, other) }
  }
}

// Two blocks touch only at a corner that both list, or at a marked bridge.
pub spec fn are_all_known(network: Network) -> Bool {
  every later, one in network.blocks {
    every at in 0..later {
      other = network.blocks[at]
      network.has_bridge(one.forward, other.forward)
        or touch_only_at_a_corner(network.corners, one.forward, other.forward)
    }
  }
}

pub spec fn skips_no_corner(network: Network) -> Bool {
  every block in network.blocks {
    network.corners.get(block.forward.from) is some(from)
      and network.corners.get(block.forward.to) is some(to)
      and every corner in network.corners { not corner.is_between(from, to) }
  }
}

// A block, and how far west and east it reaches.
type Extent { hop: Hop, west: Int, east: Int }

fn extent_of(network: Network, hop: Hop) -> Extent {
  (from, to) = (network.corners[hop.from].east, network.corners[hop.to].east)
  Extent { hop, west: min(from, to), east: max(from, to) }
}

fn needs_bridge(network: Network, one: Hop, other: Hop) -> Bool {
  network.do_cross(one, other) and not network.has_bridge(one, other)
}

// Finds two blocks that cross where no bridge is marked. It sweeps from west to east, since trying
// every two would slow the opening of a large job.
pub fn find_unmarked(network: Network) -> (Hop, Hop)? {
  proved require network.is_measured() and network.has_no_twins() and skips_no_corner(network)
  claim if result is some((one, other)) {
    network.do_cross(one, other) and not network.has_bridge(one, other)
  } else {
    are_all_known(network)
  }

  var extents = network.blocks.map(block => extent_of(network, block.forward))
  spec unsorted = extents
  extents.sort_by(extent => extent.west)
  for at, one in extents {
    invariant every done in 0..at {
      every later in done + 1..extents.size { are_cleared(network, extents[done], extents[later]) }
    }

    for next in at + 1..extents.size {
      invariant every later in at + 1..next { are_cleared(network, one, extents[later]) }

      other = extents[next]
      if other.west > one.east { break }
      if needs_bridge(network, one.hop, other.hop) { return (one.hop, other.hop) }
    }
  }

  proof sweep_misses_nothing(network, unsorted, extents)
  none
}
