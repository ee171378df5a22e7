import ./job_file
import ./samples

fn drawn(running_order: Order, turn: Size, size: (Int, Int)) -> Text {
  var frame = Frame.new(size)
  draw(edit frame, running_order, turn)
  frame.text().lines().map(line => line.trim_end()).join("\n")
}

test "the map shows the wet line, the way around it and the next pass" {
  running_order = Order(samples.six_corners_job([
    "top: white, A B, dry 30 min, 1 gal/mi",
    "west: white, D A, dry 30 min, 1 gal/mi",
  ]))
  expect drawn(running_order, 1, (19, 5)).lines() == [
    " A≈≈≈≈≈≈@B───────C",
    " ┃       ║       │",
    " ▲       ▽       │",
    " ┃       ║       │",
    " D═══◁═══E───→───F",
  ]
}

test "names that don't fit are left out" {
  expect drawn(Order(job_file.parse(samples.old_town)), 0, (19, 5)).lines()[4].starts_with("@+═▷═I")
}

test "any turn can be drawn at any size" (columns: u8, rows: u8, turn: u8) {
  _ = drawn(Order(job_file.parse(samples.old_town)), turn % 10, (columns, rows))
}

test "a slanted block covers the same cells in both directions" (across: i8, down: i8) {
  far = (Int(across), Int(down))
  expect cells_between((0, 0), far) == cells_between(far, (0, 0)).reversed()
}

expect scale([5, 5], 10) == [5, 5] and scale([-10, 0, 30], 8) == [0, 2, 8]
