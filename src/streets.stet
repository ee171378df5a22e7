// The street network, and which way each block may be driven.
import ./rules

pub type CornerId = Size  // A position in `Network.corners`.
pub type StreetId = Size  // A position in `Network.streets`.

// Feet from any fixed point. The range is some 19,000 miles, and keeps a distance's square in an
// Int.
pub type Coordinate = Int where -100_000_000 <= it <= 100_000_000

pub data Corner { name: Text, east: Coordinate, north: Coordinate }

// One block, taken in one direction.
pub data Hop { from: CornerId, to: CornerId, street: StreetId, feet: Size }

pub data Block { forward: Hop, is_one_way: Bool }

// A piece of pavement. A block is known by its two corners, the lower first.
pub type Spot = block(CornerId, CornerId) | corner(CornerId)

pub data Network {
  corners: List<Corner> = [],
  streets: List<Text> = [],
  blocks: List<Block> = [],
  bridges: Set<(Spot, Spot)> = Set(),  // Pairs of blocks that cross, one over the other.
  has_hyphens: Bool = false,  // Whether any corner's name has one. Every row of the sheet asks.
}

// It's the fewest whole feet that reach from one corner to the other.
pub spec fn is_distance(feet: Int, one: Corner, other: Corner) -> Bool {
  (east, north) = (one.east - other.east, one.north - other.north)
  square = east * east + north * north
  square <= feet * feet and (feet == 0 or (feet - 1) * (feet - 1) < square)
}

// Each block is on a street that has a name, joins two corners, and is as long as they are apart.
pub spec fn Network.is_measured(self) -> Bool {
  every block in @blocks {
    hop = block.forward
    hop.street < @streets.size
      and hop.from != hop.to
      and hop.from < @corners.size
      and hop.to < @corners.size
      and is_distance(hop.feet, @corners[hop.from], @corners[hop.to])
  }
}

// A twin of a block would be a way around its one-way sign, and a twin of a corner would be a way
// through its wet paint.
pub spec fn Network.has_no_twins(self) -> Bool {
  (every later, block in @blocks {
    every at in 0..later { not rules.is_same_block(@blocks[at].forward, block.forward) }
  })
    and every later, corner in @corners {
      every at in 0..later {
        @corners[at].east != corner.east or @corners[at].north != corner.north
      }
    }
}

// The straight distance, rounded up so that paint is never underestimated.
pub fn Corner.feet_to(self, other: Corner) -> Size {
  claim is_distance(result, self, other)

  square = (other.east - @east).pow(2) + (other.north - @north).pow(2)
  root = square.isqrt()
  if root * root == square { root } else { root + 1 }
}

// Whether it's on the straight line between the two, and isn't one of them.
pub fn Corner.is_between(self, one: Corner, other: Corner) -> Bool {
  back = (one.east - @east, one.north - @north)
  ahead = (other.east - @east, other.north - @north)
  back.0 * ahead.1 == back.1 * ahead.0 and back.0 * ahead.0 + back.1 * ahead.1 < 0
}

// It's positive to the left of the line from one corner to the other, and negative to its right.
pub fn Corner.side_of(self, from: Corner, to: Corner) -> Int {
  (to.east - from.east) * (@north - from.north) - (to.north - from.north) * (@east - from.east)
}

// Whether the hop's corners are on opposite sides of the line through the other's.
fn Network.straddles(self, hop: Hop, other: Hop) -> Bool {
  start = @corners[hop.from].side_of(@corners[other.from], @corners[other.to])
  end = @corners[hop.to].side_of(@corners[other.from], @corners[other.to])
  start < 0 < end or end < 0 < start
}

// Whether each goes through the other and on beyond it.
pub fn Network.do_cross(self, one: Hop, other: Hop) -> Bool {
  @straddles(one, other) and @straddles(other, one)
}

pub spec fn Hop.is_on(self, spot: Spot) -> Bool {
  spot is :block(low, high) and ((low, high) == (@from, @to) or (low, high) == (@to, @from))
}

pub fn Network.has_bridge(self, one: Hop, other: Hop) -> Bool {
  // A bridge excuses its own two blocks, and no others.
  claim if result {
    any pair in @bridges {
      (one.is_on(pair.0) and other.is_on(pair.1)) or (other.is_on(pair.0) and one.is_on(pair.1))
    }
  }

  @bridges.has((one.block(), other.block())) or @bridges.has((other.block(), one.block()))
}

pub fn Hop.reversed(self) -> Hop { Hop { ..self, from: @to, to: @from } }

pub fn Hop.block(self) -> Spot { :block(min(@from, @to), max(@from, @to)) }

pub fn Network.find_corner(self, name: Str) -> CornerId? {
  @corners.find_where(corner => corner.name == name)
}

pub fn Network.names_along(self, hops: [Hop]) -> List<Text> {
  var names: List<Text> = [@corners[hops[0].from].name]
  for hop in hops { names.push(@corners[hop.to].name) }
  names
}

// Finds the block between two corners, whether or not it may be driven that way.
pub fn Network.hop_between(self, from: CornerId, to: CornerId) -> Hop? {
  for block in @blocks {
    if block.forward.from == from and block.forward.to == to { return block.forward }
    if block.forward.from == to and block.forward.to == from { return block.forward.reversed() }
  }

  none
}

// The same stretch of the same street, from its other end.
pub spec fn Hop.is_reverse_of(self, other: Hop) -> Bool {
  @from == other.to and @to == other.from and @street == other.street and @feet == other.feet
}

// The hop has a block's own corners, street and length, and if that's one-way, the hop follows it.
pub spec fn Network.is_legal(self, hop: Hop) -> Bool {
  any block in @blocks {
    hop == block.forward or (hop.is_reverse_of(block.forward) and not block.is_one_way)
  }
}

// Each hop is legal, and begins where the one before it ends.
pub spec fn Network.is_walk(self, hops: [Hop], from: CornerId, to: CornerId) -> Bool {
  (every hop in hops { @is_legal(hop) })
    and (every at in 1..hops.size { hops[at - 1].to == hops[at].from })
    and (if hops.size == 0 {
      from == to
    } else {
      hops[0].from == from and hops[hops.size - 1].to == to
    })
}

pub fn Network.allows(self, hop: Hop) -> Bool {
  claim result == @is_legal(hop)

  @blocks.any(block => {
    hop == block.forward or (not block.is_one_way and hop == block.forward.reversed())
  })
}

// For each corner, the hops that may be driven from it.
pub fn Network.exits(self) -> List<List<Hop>> {
  claim every corner, hops in result {
    every hop in hops { hop.from == corner and @is_legal(hop) }
  }

  var exits = List.filled(@corners.size, List<Hop>())
  for block in @blocks {
    exits[block.forward.from].push(block.forward)
    if not block.is_one_way { exits[block.forward.to].push(block.forward.reversed()) }
  }

  exits
}
