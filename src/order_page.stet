// The main page: the list of passes, and what it takes to get to the one that's selected.
import extra/term_ui as ui
import extra/tui { Style }
import ./app { App }
import ./clock
import ./cones_page
import ./job { Job }
import ./order { Order }
import ./plan { Step }
import ./sheet
import ./street_map
import ./styles
import ./words

table Column | title: Str  | width: ui.Length | align: ui.Align {
  number     | "#"         | :fixed(3)        | :right
  pass       | "Pass"      | :fill            | :left
  color      | "Color"     | :fixed(6)        | :left
  heading    | "Way"       | :fixed(5)        | :left
  drying     | "Dry"       | :fixed(5)        | :right
  start      | "Start"     | :fixed(8)        | :left
  stops      | "Stops"     | :fixed(12)       | :left
  wet_paint  | "Wet paint" | :fixed(18)       | :left
}

const title_rows = 1

// The map and the cones take a third of the page, so this leaves about a fifth for the steps.
const list_percent_at_most = 47

// That's room for the selected pass and one on each side of it.
const rows_above_large_map = 3

table verb_style(verb: sheet.Verb) -> Style {
  :drive            => styles.driving
  :paint            => styles.strong
  :wait or :detour  => styles.warning
  :flush or :refill => styles.stop
}

// On a wide screen, the columns share the spare room instead of leaving it all to the names. A
// column of times grows to fit them, since a part of one could be misread.
fn Column.width_in(self, running_order: Order, screen_width: Size) -> ui.Length {
  :fixed(least) = @width else return @width
  var cells = least * max(screen_width, 100) / 100
  if self is :drying | :start | :wet_paint {
    for row in 0..=running_order.job.passes.size {
      cells = max(cells, cell(running_order, row, self).0.size)
    }
  }

  :fixed(cells)
}

// The drive home has a row too.
fn row_count(state: App) -> Size { state.pass_count() + 1 }

fn list_height(state: App, page_height: Size) -> Size {
  if state.is_map_large { return title_rows + rows_above_large_map }
  min(title_rows + row_count(state), page_height * list_percent_at_most / 100)
}

// The list would go by its height as last drawn, which depends on whether a search's notice has
// appeared yet. So this takes Page Up and Page Down, and goes by its height with no notice.
fn handle_page_keys(edit state: App, full_height: Size) {
  // It goes by a row less than the list shows, so that one row stays in sight.
  rows_shown = list_height(state, full_height) - title_rows
  step = max(rows_shown - 1, 1)
  ui.intercept_keys(event => {
    match event {
      :key(:page_up, :plain) => state.selected = max(state.selected - step, 0)
      :key(:page_down, :plain) => state.selected = min(state.selected + step, state.pass_count())
      else => return false
    }

    true
  })
}

// `full_height` is the page's when there's no notice.
pub fn show(edit state: App, full_height: Size) {
  if not state.is_confirming_quit { handle_page_keys(edit state, full_height) }
  ui.with_size((width, height) => {
    pass_list(edit state, width, list_height(state, height))
    if state.is_map_large { return map_panel(state.order, state.selected) }

    steps_panel(state.order, state.selected)
    ui.row(height: :fixed(height / 3), children: () => {
      map_panel(state.order, state.selected)
      cones_page.panel(state.order, state.selected)
    })
  })

  if ui.is_pressed(:char('k')) and state.selected > 0 { state.selected -= 1 }
  if ui.is_pressed(:char('j')) and state.selected < state.pass_count() { state.selected += 1 }
  if ui.is_pressed(:char('K')) { state.move_earlier() }
  if ui.is_pressed(:char('J')) { state.move_later() }
  if ui.is_pressed(:char('r')) { state.reverse_selected() }
  if ui.is_pressed(:char('m')) { state.is_map_large = not state.is_map_large }
}

fn pass_list(edit state: App, width: Size, height: Size) {
  shown = Column.all.filter(column => width >= 80 or column is not :drying | :stops)
  columns = shown.map(column => {
    ui.TableColumn {
      title: column.title,
      width: column.width_in(state.order, width),
      align: column.align,
    }
  })

  (count, selected) = (row_count(state), state.selected)
  state.selected = ui.table_list(
    "passes",
    columns,
    count,
    selected,
    height: :fixed(height),
    cell: (row, at) => {
      column = shown[at]
      (text, style) = cell(state.order, row, column)
      ui.label(text, style: if row == selected { Style {} } else { style }, align: column.align)
    },
  )
}

fn cell(running_order: Order, row: Size, column: Column) -> (Text, Style) {
  night = running_order.job
  steps = running_order.plan.turn(row)
  pass = night.passes.get(row) else {
    return match column {
      :pass => ("Back to {night.network.corners[night.yard].name}", styles.quiet)
      :wet_paint => (wet_paint_summary(steps), styles.warning)
      else => ("", Style {})
    }
  }

  match column {
    :number => ("{row + 1}", styles.quiet)
    :pass => (pass.name, Style {})
    :color => (pass.color, styles.paint(pass.color))
    :heading => (words.heading(night.network, pass.hops), Style {})
    :drying => (clock.span(pass.drying_time), Style {})
    :start => (clock.to_the_second(steps[steps.size - 1].start, night.start), Style {})
    :stops => (stops_summary(steps), styles.stop)
    :wet_paint => (wet_paint_summary(steps), styles.warning)
  }
}

fn stops_summary(steps: [Step]) -> Text {
  var parts = List<Text>()
  if steps.any(step => step.action is :flush(_)) { parts.push("flush") }
  if steps.any(step => step.action is :refill) { parts.push("refill") }
  parts.join("+")
}

fn wet_paint_summary(steps: [Step]) -> Text {
  var parts = List<Text>()
  if steps.any(step => step.action is :detour(_)) { parts.push("detour") }
  waiting = plan.time_waiting(steps)
  if waiting > 0 { parts.push("wait {clock.span(waiting)}") }
  parts.join("+")
}

fn steps_panel(running_order: Order, turn: Size) {
  night = running_order.job
  rows = sheet.rows(night, running_order.plan.turn(turn))
  title: Text = if turn < night.passes.size { "Getting to #{turn + 1}" } else { "Getting back" }
  ui.panel(title, height: :fill, children: () => ui.with_size((width, height) => {
    if rows.sum(row => row.lines(night, width).size) <= height {
      for row in rows {
        for line in row.lines(night, width) { ui.label(line, style: verb_style(row.verb)) }
      }
    } else {
      wet_rows_only(night, rows, width)
    }
  }))
}

fn wet_rows_only(night: Job, rows: [sheet.Row], width: Size) {
  wet_rows = rows.filter(row => row.verb is :wait | :detour)
  if wet_rows.is_empty() { ui.label("No wet paint is in the way.", style: styles.good) }
  for row in wet_rows {
    text = "{row.verb.word} {row.parts.join(" ")}"
    ui.text(sheet.with_names_whole(night, text, width), style: styles.warning)
  }
}

fn map_panel(running_order: Order, turn: Size) {
  now = clock.to_the_second(street_map.setting_out(running_order, turn).0, running_order.job.start)
  ui.panel("{now}  {street_map.legend}", width: :fill, children: () => {
    ui.canvas((edit frame) => street_map.draw(edit frame, running_order, turn))
  })
}
