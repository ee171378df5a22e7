const a_to_b = Hop { from: 0, to: 1, street: 0, feet: 100 }
const b_to_c = Hop { from: 1, to: 2, street: 0, feet: 100 }

fn corner_at(east: Coordinate, north: Coordinate) -> Corner { Corner { name: "", east, north } }

// A - B > C
fn half_one_way() -> Network {
  Network {
    corners: [corner_at(0, 0), corner_at(100, 0), corner_at(200, 0)],
    streets: ["Main St"],
    blocks: [
      Block { forward: a_to_b, is_one_way: false },
      Block { forward: b_to_c, is_one_way: true },
    ],
  }
}

test "a distance is rounded up to a whole foot" {
  expect corner_at(0, 0).feet_to(corner_at(-300, 400)) == 500
  expect corner_at(0, 0).feet_to(corner_at(100, 100)) == 142
  expect corner_at(-100_000_000, -100_000_000).feet_to(corner_at(100_000_000, 100_000_000))
    == 282_842_713
}

test "a one-way block is found in both directions, but allowed in only one" {
  network = half_one_way()
  expect network.hop_between(2, 1) == b_to_c.reversed()
  expect network.hop_between(0, 2) is none
  expect network.allows(a_to_b) and network.allows(a_to_b.reversed()) and network.allows(b_to_c)
  expect not network.allows(b_to_c.reversed())
}

test "a corner's exits leave out the wrong way" {
  expect half_one_way().exits() == [[a_to_b], [a_to_b.reversed(), b_to_c], []]
}
