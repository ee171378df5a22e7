// The crew's timed sheet.
import extra/tui
import ./clock { Time }
import ./cones { Reopening }
import ./job { Job }
import ./order { Order }
import ./plan { Step, Stripe }
import ./streets { Hop }
import ./words

const page_width = 78

pub table Verb | word: Str {
  drive        | "Drive"
  paint        | "PAINT"
  wait         | "WAIT"
  detour       | "DETOUR"
  flush        | "FLUSH"
  refill       | "REFILL"
}

// On the sheet, each part begins a new line.
pub data Row { start: Time, verb: Verb, parts: List<Text> }

// Breaks only after a space, or after a hyphen if no corner's name has one, since a part of a name
// could be another corner's.
fn wrap(night: Job, text: Str, width: Int) -> List<Text> {
  var lines = List<Text>(), line = "", marked = text.replace(" ", " \n")
  if not night.network.has_hyphens { marked = marked.replace("-", "-\n") }
  for piece in marked.split('\n') {
    longer = line + piece
    if tui.display_width(longer.trim_end()) > width {
      if not line.is_blank() { lines.push(line.trim_end()) }
      line = piece.trim_start()
    } else {
      line = longer
    }
  }

  if not line.is_blank() { lines.push(line.trim_end()) }
  lines
}

// A widget that wraps text may break inside a name, so where names have hyphens, this wraps it
// first.
pub fn with_names_whole(night: Job, text: Str, width: Int) -> Text {
  if night.network.has_hyphens { wrap(night, text, width).join("\n") } else { text }
}

// Later lines are indented, so that a time in the text can't be taken for a step's.
pub fn Row.lines(self, night: Job, width: Size) -> List<Text> {
  margin = "{clock.to_the_second(@start, night.start)}  {@verb.word.pad_end(6)}  "
  var lines = List<Text>()
  for at, content in @parts.flat_map(part => wrap(night, part, width - margin.size)) {
    lines.push("{if at == 0 { margin } else { " ".repeat(margin.size) }}{content}")
  }

  lines
}

fn drive_text(night: Job, hops: [Hop]) -> Text {
  "{night.network.streets[hops[0].street]} {words.course(night.network, hops)}"
}

fn paint_text(night: Job, turn: Size, stripe: Stripe) -> Text {
  pass = stripe.pass
  course = words.course(night.network, pass.hops)
  "#{turn + 1} {pass.name}, {pass.color}, {course}, {pass.paint()} of {stripe.tank} gal"
}

fn row_for(night: Job, step: Step) -> Row {
  here = night.network.corners[step.corner].name
  span = clock.span(step.end - step.start)
  (verb, parts): (Verb, List<Text>) = match step.action {
    :drive(leg) => (:drive, [drive_text(night, [leg.hop])])
    :paint(stripe) => (:paint, [paint_text(night, step.turn, stripe)])
    :wait(conflict) => (:wait, ["{span} at {here}:", "{words.wet_paint_ahead(night, conflict)}"])
    :detour(conflict) => (:detour, [words.wet_paint_ahead(night, conflict)])
    :flush(color) => (:flush, ["{span} at {here}, and change to {color}"])
    :refill => (:refill, ["{span} at {here}, and fill every tank"])
  }

  Row { start: step.start, verb, parts }
}

// Blocks that are driven one after another along a street share a row.
pub fn rows(night: Job, steps: [Step]) -> List<Row> {
  var found = List<Row>(), driven = List<Hop>()
  for step in steps {
    if step.action is :drive(leg) and driven.last()?.street == leg.hop.street {
      driven.push(leg.hop)
      found[found.size - 1].parts = [drive_text(night, driven)]
    } else {
      found.push(row_for(night, step))
      driven = if step.action is :drive(leg) { [leg.hop] } else { [] }
    }
  }

  found
}

fn heading(running_order: Order) -> Text {
  night = running_order.job
  driving = night.truck.driving_speed.text().without_trailing_zeros()
  painting = night.truck.painting_speed.text().without_trailing_zeros()
  yard = night.network.corners[night.yard].name
  var lines = """
    {night.title}: crew sheet
    {night.passes.size.with_noun("pass", "passes")}, {words.totals(running_order.plan)}
    Leave {yard} with full tanks and a clean gun. Drive at {driving} mph, paint at {painting} mph.
    Never run ahead of these times. If you fall behind, don't catch up: make every
    later time, and the cones, later by as much.

    """

  if running_order.reopenings.any(reopening => reopening.standing(night) is :set) {
    lines.add("""
      A set time doesn't move. Make its dry time later instead, and lift those
      cones at whichever of the two is later.

      """)
  }

  lines
}

// A blank line comes before each pass's steps, and before the drive home.
fn timed_rows(running_order: Order, width: Size) -> Text {
  (night, planned) = (running_order.job, running_order.plan)
  var lines = ""
  for turn in 0..=night.passes.size {
    lines.add("\n")
    for row in rows(night, planned.turn(turn)) {
      for line in row.lines(night, width) { lines.add("{line}\n") }
    }
  }

  yard = night.network.corners[night.yard].name
  lines.add("{clock.to_the_second(planned.end, night.start)}  Done    at {yard}\n")
  lines
}

fn cone_row(night: Job, reopening: Reopening) -> Text {
  standing = reopening.standing(night)
  once_dry = "once {words.last_line(night.network, reopening)} is dry"
  reason = match standing {
    :no_deadline => once_dry
    :due(_) | :late(_, _) => "{once_dry}, {words.standing_in_full(standing, night.start)}"
    :set => "at its set time, dry {clock.to_the_minute(reopening.line.dry_at, night.start)}"
  }

  time = clock.to_the_minute(reopening.cone_time, night.start)
  "{time}  {night.network.streets[reopening.street]}, {reason}\n"
}

pub fn text(running_order: Order, width: Size = page_width) -> Text {
  var page = heading(running_order)
  page.add(timed_rows(running_order, min(width, page_width)))
  page.add("\nCONES UP\n")
  for reopening in running_order.reopenings { page.add(cone_row(running_order.job, reopening)) }
  page
}
