fn hop(from: CornerId, to: CornerId) -> Hop { Hop { from, to, street: 0, feet: 1000 } }

// A triangle 0 - 1 - 2 - 0, with a one-way spur 3 > 0.
fn triangle(capacity: Gallons) -> Job {
  blocks = [(0, 1), (1, 2), (2, 0), (3, 0)].map(((from, to)) => {
    streets.Block { forward: hop(from, to), is_one_way: from == 3 }
  })

  tanks = Map<Color, Gallons>.of_pairs([("white", capacity)])
  truck = Truck { driving_speed: 20, painting_speed: 5, flush_time: 0, refill_time: 0, tanks }
  Job { title: "", start: 0, yard: 0, network: Network { blocks }, truck, passes: [] }
}

fn pass_along(corners: [CornerId]) -> Pass {
  hops = List.filled_by(corners.size - 1, at => hop(corners[at], corners[at + 1]))
  Pass { name: "line", color: "white", hops, drying_time: 60, rate: 16 }
}

test "paint is rounded up to a hundredth of a gallon" {
  expect pass_along([0, 1]).paint() == 3.04  // It's 3.0303.
}

test "a reversed pass visits the same corners backward" {
  expect pass_along([3, 0, 1, 2]).reversed() == pass_along([2, 1, 0, 3])
}

test "a pass can't go the wrong way" {
  expect triangle(50).fault_in(pass_along([3, 0, 1])) is none
  expect triangle(50).fault_in(pass_along([1, 0, 3])) == :wrong_way(hop(0, 3))
}

test "a pass may end where it began, but can't run into its own line" {
  expect triangle(50).fault_in(pass_along([0, 1, 2, 0])) is none
  expect triangle(50).fault_in(pass_along([3, 0, 1, 2, 0])) == :crosses_itself
  expect triangle(50).fault_in(pass_along([0, 1, 0])) == :crosses_itself
}

test "a pass can't skip a block" {
  expect triangle(50).fault_in(Pass { ..pass_along([0, 1]), hops: [hop(3, 0), hop(1, 2)] })
    == :has_gap
}

test "a pass has to fit in a full tank of its color" {
  expect triangle(3.04).fault_in(pass_along([0, 1])) is none
  expect triangle(3.03).fault_in(pass_along([0, 1])) == :outlasts_tank(3.03)
  expect triangle(50).fault_in(Pass { ..pass_along([0, 1]), color: "blue" }) == :no_tank
}

test "a pass of any length, at the highest rate, is refused for its paint" {
  // Each block is as long as a job file allows.
  hops = List.filled_by(500, at => Hop { ..hop(at, at + 1), feet: 282_842_713 })
  network = Network { blocks: hops.map(forward => streets.Block { forward, is_one_way: false }) }
  pass = Pass { ..pass_along([0, 1]), hops, rate: 1_000_000 }
  expect Job { ..triangle(50), network }.fault_in(pass) == :outlasts_tank(50)
}
