import ./job_file
import ./samples

fn corner(name: Str) -> CornerId { "ABCDEF".find(name[0]) else panic("no such corner") }

// A line along these corners, all of which is dry at the given time.
fn line_along(names: [Str], dry_at: job.Delay) -> WetPaint {
  legs = List.filled_by(names.size - 1, at => {
    Leg {
      hop: Hop { from: corner(names[at]), to: corner(names[at + 1]), street: 0, feet: 1 },
      start: 0,
      end: 0,
    }
  })

  var paint = WetPaint()
  paint.add(0, legs, dry_at)
  paint
}

// Returns the corners visited after the first, and the spot that the route avoids.
fn way(from: Str, to: Str, paint: WetPaint) -> (Text, streets.Spot?)? {
  network = samples.six_corners_job([]).network
  found = try find(network, paint, Trip { from: corner(from), to: corner(to), start: 0, speed: 30 })
  (found.hops.map(hop => network.corners[hop.to].name).join(""), found.avoided?.spot)
}

test "with no paint, it takes the shortest legal way" {
  expect way("A", "A", WetPaint()) == ("", none)
  expect way("E", "F", WetPaint()) == ("F", none)
  expect way("F", "E", WetPaint()) == ("CBE", none)
}

test "it goes around a wet block only if that's sooner than waiting" {
  expect way("A", "B", line_along(["A", "B"], 240)) == ("B", none)
  expect way("A", "B", line_along(["A", "B"], 241)) == ("DEB", :block(0, 1))
}

test "it goes around a corner that a line runs through" {
  // This line is on no block of the network, so only its corner is in the way.
  expect way("D", "F", line_along(["A", "E", "C"], 9999)) == ("ABCF", :corner(4))
}

test "with no way around, it keeps to the direct way" {
  expect way("F", "B", line_along(["B", "C"], 9999)) == ("CB", none)
}

test "a corner that no street leads to has no route" {
  network = job_file.parse("{samples.six_corners}\ncorner G 1 1\nstreet Lane: G > A").network
  expect find(network, WetPaint(), Trip { from: 0, to: 6, start: 0, speed: 30 }) is none
}
