// When each street reopens: a page with a bar for each, and a small panel for the main page.
import extra/term_ui as ui
import extra/tui
import ./clock
import ./cones { Standing }
import ./order { Order }
import ./styles
import ./words

table Column | title: Str {
  time       | "Cones up"
  street     | "Street"
  last_line  | "Last to dry"
  bar        | "Since the start"
  deadline   | "Deadline"
}

// The deadlines get all the room that they need, since a part of one could be misread.
fn Column.layout(self, widest_deadline: Size) -> ui.TableColumn {
  match self {
    :time => ui.TableColumn { title: @title, width: :fixed(9) }
    :street | :last_line | :bar => ui.TableColumn { title: @title }
    :deadline => ui.TableColumn { title: @title, width: :fixed(widest_deadline) }
  }
}

fn standing_style(standing: Standing) -> tui.Style {
  if standing is :late(_, _) { styles.warning } else { styles.good }
}

pub fn show(running_order: Order, edit selected: Size) {
  (night, reopenings) = (running_order.job, running_order.reopenings)
  last = reopenings.last()
    else return ui.panel("", height: :fill, children: () => ui.label("No street needs cones."))

  standings = reopenings.map(reopening => reopening.standing(night))
  deadlines = standings.map(standing => words.standing_in_full(standing, night.start))
  widest_deadline = deadlines.map(text => text.size).max() else 0
  shown = Column.all.filter(column => column is not :deadline or widest_deadline > 0)
  columns = shown.map(column => column.layout(widest_deadline))

  selected = ui.table_list("cones", columns, reopenings.size, selected, (row, at) => {
    reopening = reopenings[row]
    match shown[at] {
      :time => ui.label(clock.to_the_minute(reopening.cone_time, night.start))
      :street => ui.label(night.network.streets[reopening.street])
      :last_line => ui.label(words.last_line(night.network, reopening))
      :bar => ui.progress_bar(
        reopening.cone_time - night.start,
        last.cone_time - night.start,
        styles.stop,
      )
      :deadline => ui.label(
        deadlines[row],
        style: if row == selected { tui.Style {} } else { standing_style(standings[row]) },
      )
    }
  })
}

// The streets where the selected pass is the last to dry stand out.
pub fn panel(running_order: Order, selected_pass: Size) {
  night = running_order.job
  ui.panel("Cones up", width: :percent(38), children: () => {
    for reopening in running_order.reopenings {
      time = clock.to_the_minute(reopening.cone_time, night.start)
      style = if reopening.line.pass == selected_pass { styles.stop } else { tui.Style {} }
      text = "{time} {night.network.streets[reopening.street]} #{reopening.line.pass + 1}"
      standing = reopening.standing(night)

      // A long name gives way to the street's standing.
      ui.row(gap: 1, () => {
        ui.label(text, style: style, width: :fill)
        if standing is not :no_deadline {
          ui.label(words.standing_in_brief(standing, night.start), style: standing_style(standing))
        }
      })
    }
  })
}
