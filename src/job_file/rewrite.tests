import ../job_file { parse }
import ../samples { old_town, six_corners }

test "saving an order that hasn't changed changes no byte" {
  expect with_order(old_town, parse(old_town)) == old_town
}

test "saving keeps comments, spacing and line endings" {
  one = "pass one, left:\twhite,  A  B , dry 1 min, 1 gal/mi  # first: a, b"
  two = "  pass two: white,B\tC, dry 1 min, 1 gal/mi"
  text = "{six_corners}\n{one}\r\n# pass between: them\n{two}"
  var night = parse(text)
  night.passes = [night.passes[1], night.passes[0].reversed()]
  expect with_order(text, night)
    == "{six_corners}\n{two}\r\n# pass between: them\n{one.replace(" A  B ", "B A")}"
}

test "a byte-order mark stays at the top when the pass on the first line moves" {
  one = "pass one: white, A B, dry 1 min, 1 gal/mi"
  two = "pass two: white, B C, dry 1 min, 1 gal/mi"
  text = "\u{feff}{one}\n{six_corners}\n{two}"
  var night = parse(text)
  night.passes.swap(0, 1)
  expect with_order(text, night) == "\u{feff}{two}\n{six_corners}\n{one}"
}

test "a line ending with two CRs stays where it is" {
  one = "pass one: white, A B, dry 1 min, 1 gal/mi"
  two = "pass two: white, B C, dry 1 min, 1 gal/mi"
  text = "{six_corners}\n{one}\r\r\n{two}"
  var night = parse(text)
  night.passes.swap(0, 1)
  expect with_order(text, night) == "{six_corners}\n{two}\r\r\n{one}"
}

test "any order is read back as it was saved" (edits: List<(u8, u8)>) {
  var night = parse(old_town)
  for (first, second) in edits {
    night.passes.swap(first % 9, second % 9)
    night.passes[first % 9] = night.passes[first % 9].reversed()
  }

  saved = with_order(old_town, night)
  expect parse(saved) == night
  expect with_order(saved, parse(old_town)) == old_town
}
