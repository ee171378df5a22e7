// What the screen shows, and what each key does.
import extra/term_ui as ui
import extra/tui { Run, Style }
import ./app { App, Request }
import ./clock
import ./cones_page
import ./order_page
import ./sheet
import ./styles
import ./words

const header_rows = 1
const hint_rows = 1  // A notice takes the hints' place, and may need more.
const header_gap = 2
const least_width_for_totals = 80

// This runs again after every key, so it changes the state only inside a handler.
pub fn show(edit state: App, perform: fn(edit App, Request)) {
  // A search holds the screen up, so it waits for a frame that says so.
  if state.is_searching and ui.after("search", 1ms) { state.suggest() }

  ui.intercept_keys(_ => {
    // A key that's typed sooner than that is still meant for the suggested order.
    if state.is_searching { state.suggest() }

    // A notice lasts until the next key.
    state.notice = none
    false
  })

  ui.with_size((width, height) => {
    header(state, width)
    match state.page {
      :order => order_page.show(edit state, max(height - header_rows - hint_rows, 0))
      :cones => cones_page.show(state.order, edit state.selected_street)
      :sheet => sheet_page(state)
    }

    footer(state)
  })

  if ui.is_pressed(:tab) { state.page = state.page.next() }
  if ui.is_pressed(:char('o')) { state.is_searching = true }

  // This listens even with nothing to undo, since the key may be what ends a search.
  if ui.is_pressed(:char('u')) and can_undo(state) { state.undo() }
  if ui.is_pressed(:char('s')) { perform(edit state, :save_order) }
  if ui.is_pressed(:char('w')) { perform(edit state, :write_sheet) }
  if ui.is_pressed(:char('q')) {
    if state.is_saved() { ui.quit() } else { state.is_confirming_quit = true }
  }

  if state.is_confirming_quit { quit_dialog(edit state, perform) }
}

// An edit is undone only on a page where it could have been made.
fn can_undo(state: App) -> Bool { state.page is :order or state.can_undo_suggestion() }

fn quit_dialog(edit state: App, perform: fn(edit App, Request)) {
  ui.dialog("quit", "The order isn't saved", () => {
    if ui.is_pressed(:char('s'), help: "save and quit") {
      state.is_confirming_quit = false
      perform(edit state, :save_order)
      if state.is_saved() { ui.quit() }
    }

    if ui.is_pressed(:char('d'), help: "discard") { ui.quit() }
    if ui.is_pressed(:escape, help: "go back") { state.is_confirming_quit = false }
    ui.key_help()
  })
}

fn header(state: App, width: Size) {
  (night, planned) = (state.order.job, state.order.plan)
  title = "{if state.is_saved() { "" } else { "*" }}{night.title}"
  back = clock.to_the_minute(planned.end, night.start)
  var figures: List<(Text, Style)> = [("Back {back}", styles.strong)]
  if state.order.reopenings.last() is some(last) {
    figures.push(("All open {clock.to_the_minute(last.cone_time, night.start)}", styles.strong))
  }

  lateness = state.order.lateness()
  if lateness > 0 {
    figures.push(("Late {clock.span(lateness)}", styles.warning))
  }

  // A long title is cut short to make room for the totals, unless a street is late.
  totals = words.totals(planned)
  taken =
    tui.display_width(title) + figures.sum(((text, _)) => header_gap + tui.display_width(text))
  all_fits = taken + header_gap + tui.display_width(totals) <= width
  if width >= least_width_for_totals and (lateness == 0 or all_fits) {
    figures.push((totals, Style {}))
  }

  ui.row(height: :fixed(header_rows), gap: header_gap, children: () => {
    ui.label(title, style: styles.strong, width: :fill)
    for (text, style) in figures { ui.label(text, style: style) }
  })
}

fn sheet_page(state: App) {
  ui.separator()
  ui.with_size((width, _) => {
    // The last column is for the scroll bar.
    (night, room) = (state.order.job, max(width - 1, 0))
    text = sheet.text(state.order, width: room)
    lines = text.lines()
    ui.scroll_list("sheet", lines.size, at => {
      ui.text(sheet.with_names_whole(night, lines[at], room))
    })
  })
}

fn key_hints(state: App) -> List<(Str, Str)> {
  var hints: List<(Str, Str)> = if state.page is :order {
    [("J K", "move"), ("r", "reverse")]
  } else {
    [("↑↓", "scroll")]
  }

  hints.push(("o", "better"))
  if can_undo(state) { hints.push(("u", "undo")) }
  if state.page is :order { hints.push(("m", "map")) }
  hints.extend([("Tab", state.page.next().name), ("s", "save"), ("w", "write"), ("q", "quit")])
  hints
}

fn footer(state: App) {
  if state.is_searching {
    return ui.text("Searching for a better order…", style: styles.strong)
  }

  match state.notice {
    some(:info(text)) => ui.text(text, style: styles.good)
    some(:warning(text)) => ui.text(text, style: styles.warning)
    none => {
      runs = key_hints(state).flat_map(((key, action)) => [
        Run { text: "  ", style: styles.quiet },
        Run { text: key, style: styles.strong },
        Run { text: " {action}", style: styles.quiet },
      ])

      ui.styled_text(runs[1..], wraps: false)
    }
  }
}
