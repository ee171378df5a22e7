// Why blocks that skip no corner and don't cross can touch only at a corner that both list.
part of crossings

// Orders corners from west to east, and then from south to north. So it follows any straight line.
spec fn rank(corner: Corner) -> Int { corner.east * 200_000_001 + corner.north }

spec fn is_inside(value: Int, one: Int, other: Int) -> Bool {
  one < value < other or other < value < one
}

// Two steps that are in line, one down the ranks and one up, go opposite ways.
proof fn steps_oppose(back_east: Int, back_north: Int, ahead_east: Int, ahead_north: Int) {
  require back_east < 0 or (back_east == 0 and back_north < 0)
  require ahead_east > 0 or (ahead_east == 0 and ahead_north > 0)
  require back_east * ahead_north == back_north * ahead_east
  claim back_east * ahead_east + back_north * ahead_north < 0
}

proof fn lies_between(corner: Corner, from: Corner, to: Corner) {
  claim if corner.side_of(from, to) == 0 and is_inside(rank(corner), rank(from), rank(to)) {
    corner.is_between(from, to)
  }

  back = (from.east - corner.east, from.north - corner.north)
  ahead = (to.east - corner.east, to.north - corner.north)
  if corner.side_of(from, to) == 0 {
    if rank(from) < rank(corner) < rank(to) { steps_oppose(back.0, back.1, ahead.0, ahead.1) }
    if rank(to) < rank(corner) < rank(from) { steps_oppose(ahead.0, ahead.1, back.0, back.1) }
  }
}

// What it takes for two stretches of one axis to share a point.
proof fn stretches_overlap(points: Points, a: Int, b: Int, c: Int, d: Int) {
  require points.whole > 0 and 0 <= points.one <= points.whole and 0 <= points.other <= points.whole
  require points.are_level(a, b, c, d)
  claim min(c, d) <= max(a, b) and min(a, b) <= max(c, d)
  claim if points.one == 0 and points.other == 0 { a == c }
  claim if points.one == 0 and points.other == points.whole { a == d }
  claim if points.one == points.whole and points.other == points.whole { b == d }
  claim if 0 < points.other < points.whole and c != d {
    min(c, d) < max(a, b)
      and min(a, b) < max(c, d)
      and (if points.one == 0 { is_inside(a, c, d) })
      and (if points.one == points.whole { is_inside(b, c, d) })
  }
}

// The way from a to b reaches the line through c and d, so it isn't all on one side of that.
proof fn reaches_line(points: Points, a: Corner, b: Corner, c: Corner, d: Corner) {
  require points.coincide(a, b, c, d)

  spec (start, end) = (a.side_of(c, d), b.side_of(c, d))
  claim if points.one == 0 { start == 0 }
  claim if points.one == points.whole { end == 0 }
  claim if 0 < points.one < points.whole { is_inside(0, start, end) or start == end == 0 }

  prove start * (points.whole - points.one) + end * points.one == 0
}

// Every way in which the block from a to b can touch the one from c to d.
proof fn ways_to_touch(points: Points, a: Corner, b: Corner, c: Corner, d: Corner) {
  require points.coincide(a, b, c, d) and rank(a) != rank(b) and rank(c) != rank(d)
  claim min(c.east, d.east) <= max(a.east, b.east) and min(a.east, b.east) <= max(c.east, d.east)
  claim a.is_between(c, d)
    or b.is_between(c, d)
    or c.is_between(a, b)
    or d.is_between(a, b)
    or (is_inside(0, a.side_of(c, d), b.side_of(c, d))
      and is_inside(0, c.side_of(a, b), d.side_of(a, b)))
    or (rank(a) == rank(c) and rank(b) == rank(d))
    or (rank(a) == rank(d) and rank(b) == rank(c))
    or (points.one == 0 and points.other == 0 and rank(a) == rank(c))
    or (points.one == 0 and points.other == points.whole and rank(a) == rank(d))
    or (points.one == points.whole and points.other == 0 and rank(b) == rank(c))
    or (points.one == points.whole and points.other == points.whole and rank(b) == rank(d))

  swapped = Points { one: points.other, other: points.one, whole: points.whole }

  // The first is why the sweep may pass over blocks that are wholly east of another.
  stretches_overlap(points, a.east, b.east, c.east, d.east)
  stretches_overlap(points, rank(a), rank(b), rank(c), rank(d))
  stretches_overlap(swapped, rank(c), rank(d), rank(a), rank(b))
  reaches_line(points, a, b, c, d)
  reaches_line(swapped, c, d, a, b)
  lies_between(a, c, d)
  lies_between(b, c, d)
  lies_between(c, a, b)
  lies_between(d, a, b)
}

// The sweep had no need to try these two, or has found that they need no bridge line.
spec fn are_cleared(network: Network, one: Extent, other: Extent) -> Bool {
  other.west > one.east or one.west > other.east or not needs_bridge(network, one.hop, other.hop)
}

proof fn cleared_blocks_keep_apart(network: Network, later: Int, at: Int) {
  require network.is_measured() and network.has_no_twins() and skips_no_corner(network)
  require 0 <= at < later < network.blocks.size

  spec (one, other) = (network.blocks[later].forward, network.blocks[at].forward)

  require are_cleared(network, extent_of(network, one), extent_of(network, other))

  claim network.has_bridge(one, other) or touch_only_at_a_corner(network.corners, one, other)

  (a, b) = (network.corners[one.from], network.corners[one.to])
  (c, d) = (network.corners[other.from], network.corners[other.to])
  if not network.has_bridge(one, other) {
    prove every points: Points {
      if points.coincide(a, b, c, d) { points.are_one_corner(one, other) }
    } by {
      ways_to_touch(points, a, b, c, d)
    }
  }
}

proof fn sweep_misses_nothing(network: Network, unsorted: [Extent], extents: [Extent]) {
  require network.is_measured() and network.has_no_twins() and skips_no_corner(network)
  require unsorted.size == network.blocks.size
    and every at, block in network.blocks { unsorted[at] == extent_of(network, block.forward) }
  require is_permutation(extents, unsorted)
  require every done in 0..extents.size {
    every later in done + 1..extents.size { are_cleared(network, extents[done], extents[later]) }
  }

  claim are_all_known(network)

  prove every later, one in network.blocks {
    every at in 0..later {
      other = network.blocks[at]
      network.has_bridge(one.forward, other.forward)
        or touch_only_at_a_corner(network.corners, one.forward, other.forward)
    }
  } by {
    prove are_cleared(network, unsorted[later], unsorted[at])
    cleared_blocks_keep_apart(network, later, at)
  }
}
