import ./crew { Crew }
import ./jobs { order_of }
import ./samples
import ./sheet
import ./towns { Grid, GridCorner, Sketch, Town }

fn drawn(running_order: Order, turn: Size, size: (Int, Int)) -> Text {
  var frame = Frame.new(size)
  draw(edit frame, running_order, turn)
  frame.text().lines().map(line => line.trim_end()).join("\n")
}

test "the map shows the wet line, the way around it and the next pass" {
  running_order = Order(samples.six_corners_job([
    "top: white, A B, dry 30 min, 1 gal/mi",
    "west: white, D A, dry 30 min, 1 gal/mi",
  ]))
  expect drawn(running_order, 1, (19, 5)).lines() == [
    " A≈≈≈≈≈≈@B───────C",
    " ┃       ║       │",
    " ▲       ▽       │",
    " ┃       ║       │",
    " D═══◁═══E───→───F",
  ]
}

test "names that don't fit are left out" {
  expect drawn(order_of(samples.old_town), 0, (19, 5)).lines()[4].starts_with("@+═▷═I")
}

test "a name isn't cut short at the map's edge" {
  text = "{samples.six_corners}\ncorner Annex 10550 9000\nstreet East: C - Annex"
  expect drawn(order_of(text), 0, (19, 5)).lines()[0].trim() == "+"
}

test "any turn can be drawn at any size" (columns: u8, rows: u8, turn: u8) {
  _ = drawn(order_of(samples.old_town), turn % 10, (columns, rows))
}

test "a slanted block covers the same cells in both directions" (across: i8, down: i8) {
  far = (Int(across), Int(down))
  expect cells_between((0, 0), far) == cells_between(far, (0, 0)).reversed()
}

expect scale([5, 5], 10) == [5, 5] and scale([-10, 0, 30], 8) == [0, 2, 8]

fn cells_of(frame: Frame) -> Map<Cell, (Char, Style)> {
  var cells = Map<Cell, (Char, Style)>()
  for row, runs in frame.runs() {
    for column, cell in runs.flat_map(run => run.text.char_list().map(char => (char, run.style))) {
      cells[(column, row)] = cell
    }
  }

  cells
}

fn is_label(char: Char) -> Bool {
  char is 'A'..='Z' | 'a'..='z' | '0'..='9' | '/' | '-' | '+' | '@'
}

// Takes the map's word for where things are, and the crew's for what's wet.
fn check_marks(frame: Frame, places: [Cell], worked: Crew, turn: Size) {
  cells = cells_of(frame)
  visited = worked.turns[turn].corners
  var on_wet_blocks = Set<Cell>()
  for block in worked.town.blocks {
    if not worked.was_wet(turn, block.from, block.to) { continue }
    is_taken = any at in 1..visited.size {
      [visited[at - 1], visited[at]].sorted() == [block.from, block.to].sorted()
    }

    // A block that the truck will take is marked at least at its ends.
    along = cells_between(places[block.from], places[block.to])
    for at, cell in along {
      on_wet_blocks.add(cell)
      if is_taken and 0 < at < along.size - 1 { continue }
      expect cells[cell].0 == '≈' or is_label(cells[cell].0)
    }
  }

  for cell, (char, _) in cells { expect char != '≈' or on_wet_blocks.has(cell) }

  truck = (places[visited[0]].0 - 1, places[visited[0]].1)
  expect cells[truck].0 == '@'
  for place in places {
    is_wet = any corner, other in places { other == place and worked.was_wet(turn, corner, corner) }
    expect place == truck or cells[place].1.underline == is_wet
  }
}

// Each corner shows its whole name or none of it, unless the truck's mark covers it.
fn check_names(frame: Frame, places: [Cell], town: Town) {
  cells = cells_of(frame)
  for corner, (column, row) in places {
    if cells[(column, row)].0 is '+' | '@' { continue }
    for offset, char in town.name(corner).char_list() {
      expect cells.get((column + offset, row))?.0 == char
    }
  }
}

type Columns = Int where 20 <= it <= 70
type Rows = Int where 1 <= it <= 16

fn check_every_turn(town: Town, size: (Int, Int)) {
  if not crew.is_possible(town) { return }
  running_order = order_of(town.job_text())
  worked = crew.follow(town, sheet.text(running_order))
  for turn in 0..=town.passes.size {
    var frame = Frame.new(size)
    draw(edit frame, running_order, turn)
    places = place_corners(running_order.job.network, frame)
    check_marks(frame, places, worked, turn)
    check_names(frame, places, town)
  }
}

test "the map marks just what's wet for a crew that follows the sheet" (
  seed: u64,
  columns: Columns,
  rows: Rows,
) {
  check_every_turn(towns.random_town(seed), (columns, rows))
}

test "the same, where lines dry at the very second that the truck sets out" (
  yard: GridCorner,
  sketches: List<Sketch>,
) {
  check_every_turn(Grid { links: towns.one_way_ring, yard }.town(sketches), (19, 7))
}

test "a mark stays until the very second that its paint is dry" {
  // The truck sets out for home as it ends the second block, 50 s after the first and the corner.
  drying = each(0, 1, 83, 84)  // These are 0, 1, 50 and 51 s.
  var town = Grid { links: towns.one_way_ring, yard: 0 }.town([])
  town.passes.push(towns.Pass { name: "p", corners: [0, 1, 2], color: "white", rate: 1, drying })
  check_every_turn(town, (19, 7))
}

test "a wet corner isn't hidden by a dry one that shares its cell" {
  // On one row, B and E are both in the middle. The line runs through B, and E is drawn after it.
  var frame = Frame.new((19, 1))
  draw(edit frame, Order(samples.six_corners_job(["top: white, A B C, dry 30 min, 1 gal/mi"])), 1)
  expect cells_of(frame)[(9, 0)] == ('+', Style { ..styles.warning, underline: true })
  check_every_turn(towns.random_town(28543), (33, 1))
}
