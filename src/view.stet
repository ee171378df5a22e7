// What the screen shows, and what each key does.
import extra/term_ui as ui
import extra/tui { Run, Style }
import ./app { App }
import ./clock
import ./order_page
import ./styles
import ./words

const key_hints = [
  ("↑↓", "select"),
  ("J K", "move"),
  ("r", "reverse"),
  ("u", "undo"),
  ("q", "quit"),
]

// This runs again after every key, so it changes the state only inside a handler.
pub fn show(edit state: App) {
  // A notice lasts until the next key.
  ui.intercept_keys(_ => {
    state.notice = none
    false
  })

  header(state)
  order_page.show(edit state)
  footer(state)

  if ui.is_pressed(:char('q')) { ui.quit() }
}

fn header(state: App) {
  (night, planned) = (state.order.job, state.order.plan)
  back = clock.to_the_minute(planned.end, night.start)
  ui.row(gap: 2, () => {
    ui.label(night.title, style: styles.strong, width: :fill)
    ui.label("Back {back}", style: styles.strong)
    if state.order.reopenings.last() is some(last) {
      ui.label(
        "All open {clock.to_the_minute(last.line.dry_at, night.start)}",
        style: styles.strong,
      )
    }

    ui.label(words.totals(planned))
  })
}

fn footer(state: App) {
  match state.notice {
    some(:info(text)) => ui.text(text, style: styles.good)
    some(:warning(text)) => ui.text(text, style: styles.warning)
    none => {
      runs = key_hints.flat_map(((key, action)) => {
        [Run { text: key, style: styles.strong }, Run { text: " {action}  ", style: styles.quiet }]
      })

      ui.styled_text(runs, wraps: false)
    }
  }
}
