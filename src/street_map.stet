// Draws the streets as the truck sets out for a pass: what's wet, its route and the new line.
import extra/tui { Frame, Style }
import ./clock { Time }
import ./order { Order }
import ./streets { Hop, Network }
import ./styles

pub const legend = "@ truck  ≈ wet  ═ drive  ━ paint"

// A column and a row.
type Cell = (Int, Int)

type Direction = right | left | down | up

// `arrows` is in the order of Direction.
data Pen { level: Str, upright: Str, slanted: Str, arrows: [Str; 4] }

const street_pen = Pen { level: "─", upright: "│", slanted: "·", arrows: ["→", "←", "↓", "↑"] }
const drive_pen = Pen { level: "═", upright: "║", slanted: "∘", arrows: ["▷", "◁", "▽", "△"] }
const paint_pen = Pen { level: "━", upright: "┃", slanted: "•", arrows: ["►", "◄", "▼", "▲"] }

// Spreads the values over 0..=last.
fn scale(values: [Int], last: Int) -> List<Int> {
  (some(low), some(high)) = (values.min(), values.max()) else return []
  if low == high { return values.map(_ => last / 2) }
  values.map(value => ((value - low) * last + (high - low) / 2) / (high - low))
}

// Stretches the network to fill the frame, with room for the names at its sides.
fn place_corners(network: Network, frame: Frame) -> List<Cell> {
  east_edge = network.corners.map(corner => corner.east).max()
  margin = network.corners
      .filter_map(corner => if corner.east == east_edge {
        tui.display_width(corner.name)
      } else {
        none
      })
      .max()
    else 0
  columns =
    scale(network.corners.map(corner => Int(corner.east)), max(frame.columns - margin - 2, 0))
  rows = scale(network.corners.map(corner => -corner.north), max(frame.rows - 1, 0))
  List.filled_by(columns.size, at => (columns[at] + 1, rows[at]))
}

// The cells on a straight line, without its ends.
fn cells_between(from: Cell, to: Cell) -> List<Cell> {
  (across, down) = (to.0 - from.0, to.1 - from.1)
  length = max(across.abs(), down.abs())
  var cells = List<Cell>()
  for at in 1..length {
    column = from.0 + (2 * across * at + length).floor_div(2 * length)
    row = from.1 + (2 * down * at + length).floor_div(2 * length)
    cells.push((column, row))
  }

  cells
}

fn direction(from: Cell, to: Cell) -> Direction {
  // A cell is about twice as tall as it's wide.
  if (to.0 - from.0).abs() > 2 * (to.1 - from.1).abs() {
    return if to.0 > from.0 { :right } else { :left }
  }

  if to.1 > from.1 { :down } else { :up }
}

fn draw_hop(
  edit frame: Frame,
  places: [Cell],
  hop: Hop,
  pen: Pen,
  style: Style,
  has_arrow: Bool = true,
) {
  (from, to) = (places[hop.from], places[hop.to])
  stroke = if from.1 == to.1 {
    pen.level
  } else if from.0 == to.0 {
    pen.upright
  } else {
    pen.slanted
  }

  cells = cells_between(from, to)
  for at, (column, row) in cells {
    is_arrow = has_arrow and at == cells.size / 2
    frame.put(
      column,
      row,
      if is_arrow { pen.arrows[Int(direction(from, to))] } else { stroke },
      style,
    )
  }
}

// If the truck takes this block once it's dry, the middle is left clear to show that.
fn draw_wet_block(edit frame: Frame, places: [Cell], hop: Hop, is_taken: Bool) {
  cells = cells_between(places[hop.from], places[hop.to])
  for at, (column, row) in cells {
    if not is_taken or cells.size < 3 or 3 * min(at, cells.size - 1 - at) < cells.size - 1 {
      frame.put(column, row, "≈", styles.warning)
    }
  }
}

// A name that would run into another corner, or off the edge, is left out. A cell that several
// corners share is marked if any of them is wet.
fn draw_corners(edit frame: Frame, network: Network, places: [Cell], is_wet: fn(Size) -> Bool) {
  var occupants = Map<Cell, Int>(), wet_cells = Set<Cell>()
  for corner, place in places {
    occupants.increment(place)
    if is_wet(corner) { wet_cells.add(place) }
  }

  for corner, (column, row) in places {
    style = if wet_cells.has((column, row)) {
      Style { ..styles.warning, underline: true }
    } else {
      Style {}
    }

    name = network.corners[corner].name
    width = tui.display_width(name)
    has_room = occupants[(column, row)] == 1
      and column + width <= frame.columns
      and every offset in 1..=width { not occupants.has((column + offset, row)) }
    frame.put(column, row, if has_room { name } else { "+" }, style)
  }
}

// When the truck sets out on this turn, and from where.
pub fn setting_out(running_order: Order, turn: Size) -> (Time, streets.CornerId) {
  // Only the drive home can have no steps, when the last pass ends at the yard.
  first = running_order.plan.turn(turn).first()
    else return (running_order.plan.end, running_order.job.yard)
  (first.start, first.corner)
}

pub fn draw(edit frame: Frame, running_order: Order, turn: Size) {
  network = running_order.job.network
  places = place_corners(network, frame)
  for block in network.blocks {
    draw_hop(edit frame, places, block.forward, street_pen, styles.quiet, block.is_one_way)
  }

  var taken = Set<streets.Spot>()
  for step in running_order.plan.turn(turn) {
    (pen, style, hops): (Pen, Style, List<Hop>) = match step.action {
      :drive(leg) => (drive_pen, styles.driving, [leg.hop])
      :paint(stripe) => (paint_pen, styles.paint(stripe.pass.color), stripe.pass.hops)
      :wait(_) | :detour(_) | :flush(_) | :refill => continue
    }

    for hop in hops {
      draw_hop(edit frame, places, hop, pen, style)
      taken.add(hop.block())
    }
  }

  (now, truck) = setting_out(running_order, turn)
  paint = running_order.plan.paint_before(turn)
  for block in network.blocks {
    if paint.conflict_at(block.forward.block(), now) is not none {
      draw_wet_block(edit frame, places, block.forward, taken.has(block.forward.block()))
    }
  }

  draw_corners(
    edit frame,
    network,
    places,
    corner => paint.conflict_at(:corner(corner), now) is not none,
  )
  frame.put(places[truck].0 - 1, places[truck].1, "@", Style { ..styles.driving, bold: true })
}
