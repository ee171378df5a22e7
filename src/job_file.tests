import ./job { Pass }
import ./job_file/mistakes { Mistake }
import ./samples { old_town, six_corners }
import ./streets { Block, Hop }

test "the example is read" {
  night = parse(old_town)
  expect night.title == "Old Town" and night.start == 22 * 3600 and night.yard == 12
  expect night.truck.driving_speed == 15 and night.truck.painting_speed == 5
  expect night.truck.flush_time == 480 and night.truck.refill_time == 1200
  expect night.truck.tanks["yellow"] == 35
  expect night.network.blocks.size == 18 and night.passes.size == 9

  // Elm St is written A < B.
  expect night.network.blocks[0]
    == Block { forward: Hop { from: 1, to: 0, street: 0, feet: 1100 }, is_one_way: true }

  first = night.passes[0]
  expect first.name == "Main center" and first.color == "yellow" and first.drying_time == 1500
  expect first.hops.map(hop => hop.to) == [5, 6, 7] and first.paint() == 20.63
}

test "tabs, comments, CR LF and a byte-order mark change nothing" {
  expect parse("\u{feff}" + six_corners.replace(" ", "\t").replace("\n", " # note\r\n"))
    == parse(six_corners)
}

test "a drying time is rounded up to a whole second" {
  expect samples.six_corners_job(["a: white, A B, dry 0.01 min, 1 gal/mi"]).passes[0].drying_time
    == 1
}

test "a street may be given in pieces" {
  network = parse("{six_corners}\ncorner G 0 -10\nstreet West: D - G").network
  expect network.streets.size == 5 and network.blocks.last()?.forward.street == 2
}

test "a mistake is reported with its line" {
  (line, message) = each(
    ("stripe A B", `a line can't begin with "stripe"`),
    ("start 9pm", `expected something like "start 22:00"`),
    ("start 21:00", "an earlier line already gives that"),
    ("drive 20 kph", `expected something like "10 mph"`),
    ("drive 0 mph", "it has to be more than 0 mph"),
    ("flush -1 min", "-1 should be a number from 0 to 1000000, with two decimals at most"),
    ("tank red 1.001 gal", "1.001 should be a number from 0 to 1000000, with two decimals at most"),
    ("tank white 5 gal", "there's already a white tank"),
    ("tank 5 gal", `expected something like "tank white 30 gal"`),
    ("corner A 1 1", "there's already a corner A"),
    ("corner G 0 0", "G is in the same place as D"),
    ("corner G 1.5 0", "1.5 should be a whole number of feet"),
    ("corner G 100000001 0", "100000001 feet is too far away"),
    ("street Lane: A - Z", "there's no corner Z above this line"),
    ("yard Z", "there's no corner Z above this line"),
    ("street Lane: A - A", "a block can't join A to itself"),
    ("street Lane: B > A", "there's already a block between B and A"),
    ("street Lane: A E F", `expected something like "street Main St: A - B > C"`),
    ("pass a: red, A B, dry 1 min, 1 gal/mi", "there's no red tank"),
    ("pass a: white, A Z, dry 1 min, 1 gal/mi", "there's no corner Z"),
    ("pass a: white, A C, dry 1 min, 1 gal/mi", "no block joins A and C"),
    ("pass a: white, A, dry 1 min, 1 gal/mi", "a pass needs at least two corners"),
    ("title \x1b[2J", "it has a control character"),
  )
  expect parse("{six_corners}\n{line}") fails Mistake { message, line_number: 21 }
}

test "a street and the yard need their corners above them" {
  expect parse("{each("yard A", "street Lane: A - E")}\n{six_corners}") fails Mistake {
    message: "there's no corner A above this line",
    line_number: 1,
  }
}

test "a miswritten line is reported before a pass that needs it, but not before a miswritten pass" {
  text = "pass a: red, A B, dry 1 min, 1 gal/mi\n{six_corners}\ntank red 5"
  expect parse(text) fails Mistake { line_number: 22, .. }
  expect parse(text.replace("dry 1 min", "dry soon")) fails Mistake { line_number: 1, .. }
}

test "a street can't skip a corner that it runs through, but may bridge a block" {
  expect parse("{six_corners}\nstreet Lane: A - C") fails Mistake {
    message: "Lane has to list B, which is between A and C",
    line_number: none,
  }

  expect parse("{six_corners}\nstreet Bridge: A - F\nbridge A F over B E").network.blocks.size == 8
}

// Each street meets the grid of hundreds only at whole sixths of its length.
test "a street in any direction can't skip a corner, and may pass beside or stop short of one" {
  (east, north) = each((6, 0), (0, 6), (6, 6), (-6, 6), (6, -3), (-2, -6))
  (x, y) = (each(-7..=7), each(-7..=7))
  if (x, y) == (0, 0) or (x, y) == (east, north) { return }

  text = """
    {six_corners}
    corner P -9000 -9000
    corner Q {100 * east - 9000} {100 * north - 9000}
    corner R {100 * x - 9000} {100 * y - 9000}
    street Lane: P - Q
    """
  is_on_it = any sixths in 1..6 { (east * sixths, north * sixths) == (6 * x, 6 * y) }
  if is_on_it {
    expect parse(text) fails Mistake { message: "Lane has to list R, which is between P and Q", .. }
  } else {
    expect parse(text).network.blocks.size == 8
  }
}

test "a pass's line may end with the mark \"either way\", and with nothing else" {
  pass = "a: white, A B, dry 1 min, 1 gal/mi"
  plain = samples.six_corners_job([pass]).passes[0]
  marked = samples.six_corners_job([pass + each(", either way", ",either  way  # a, b")]).passes[0]
  expect not plain.is_either_way and marked == Pass { ..plain, is_either_way: true }
  for ending in [",", ", either", ", one way", " either way", ", either way, either way"] {
    expect samples.six_corners_job([pass + ending]) fails Mistake { line_number: 21, .. }
  }
}

test "two passes can't share a name" {
  pass = "a: white, A B, dry 1 min, 1 gal/mi"
  expect samples.six_corners_job([pass, pass]) fails Mistake {
    message: "there's already a pass named a",
    line_number: 22,
  }
}

test "nothing about the truck is guessed" {
  expect parse(six_corners.replace("flush 5 min", "")) fails Mistake {
    message: `it needs a line such as "flush 8 min"`,
    line_number: none,
  }
}

test "a damaged file is read or refused, and never panics" (at: u16, removed: u8, added: Text) {
  cut = at % old_town.size
  _ = parse(
    old_town.first_bytes(cut) + added + old_town.last_bytes(max(old_town.size - cut - removed, 0))
  ) catch _ {
    return
  }
}
