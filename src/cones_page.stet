// When each street reopens: a page with a bar for each, and a small panel for the main page.
import extra/term_ui as ui
import extra/tui
import ./clock
import ./cones { Reopening }
import ./job { Job }
import ./order { Order }
import ./styles
import ./words

const columns = [
  ui.TableColumn { title: "Cones up", width: :fixed(9) },
  ui.TableColumn { title: "Street" },
  ui.TableColumn { title: "Last to dry" },
  ui.TableColumn { title: "Since the start" },
]

fn deadline_style(night: Job, reopening: Reopening) -> tui.Style {
  if reopening.lateness(night) > 0 { styles.warning } else { styles.good }
}

pub fn show(running_order: Order, edit selected: Size) {
  (night, reopenings) = (running_order.job, running_order.reopenings)
  last = reopenings.last()
    else return ui.panel("", height: :fill, children: () => ui.label("No street needs cones."))

  // The deadlines get all the room that they need, since a part of one could be misread.
  deadlines = reopenings.map(reopening => words.deadline_marks(night, reopening).join(", "))
  var shown = copy columns[..]
  if deadlines.map(text => text.size).max() is some(widest) and widest > 0 {
    shown.push(ui.TableColumn { title: "Deadline", width: :fixed(widest) })
  }

  selected = ui.table_list("cones", shown, reopenings.size, selected, (row, column) => {
    reopening = reopenings[row]
    match column {
      0 => ui.label(clock.to_the_minute(reopening.cone_time, night.start))
      1 => ui.label(night.network.streets[reopening.street])
      2 => ui.label(words.last_line(night.network, reopening))
      3 => ui.progress_bar(
        reopening.cone_time - night.start,
        last.cone_time - night.start,
        styles.stop,
      )
      else => ui.label(
        deadlines[row],
        style: if row == selected { tui.Style {} } else { deadline_style(night, reopening) },
      )
    }
  })
}

// The streets where the selected pass is the last to dry stand out.
pub fn panel(running_order: Order, selected_pass: Size) {
  night = running_order.job
  ui.panel("Cones up", width: :percent(38), children: () => {
    for reopening in running_order.reopenings {
      time = clock.to_the_minute(reopening.cone_time, night.start)
      style = if reopening.line.pass == selected_pass { styles.stop } else { tui.Style {} }
      text = "{time} {night.network.streets[reopening.street]} #{reopening.line.pass + 1}"

      // There's room for one mark, and a long name gives way to it.
      ui.row(gap: 1, () => {
        ui.label(text, style: style, width: :fill)
        if words.deadline_marks(night, reopening).last() is some(mark) {
          ui.label(mark, style: deadline_style(night, reopening))
        }
      })
    }
  })
}
