import ./jobs { open }
import ./samples { short_job }

fn forward(positions: [Size]) -> Suggestion {
  Suggestion { places: positions.map(from => Place { from }), is_cut_short: false }
}

fn App.names(self) -> List<Text> { @order.job.passes.map(pass => pass.name) }

test "a better order is taken, and the notice says what it changed" {
  var state = open(samples.main_st_due)
  state.consider(forward([2, 1, 4, 0, 3]))
  expect state.names()
    == ["Main north edge", "2nd center", "3rd center", "Main center", "Canal lane"]
  expect state.notice == :info(
    "Reordered. Lateness 49m → 16m, All open 00:11 → 23:46, Back 23:53 → 23:37.\n"
      + "Main St is still late, by 16m."
  )
}

test "an order that's no better changes nothing" {
  var state = open(short_job)
  state.consider(forward([1, 4, 0, 3, 2]))
  before = copy state
  state.consider(forward(each([0, 1, 2, 3, 4], [2, 0, 4, 3, 1])))
  expect state == App { ..before, notice: :info("Found no better order.") }
}

test "a search that was cut short says so last, whatever it found" {
  (found, ending) = each(
    (forward([0, 1, 2, 3, 4]), "Found no better order.\nMain St is still late, by 49m."),
    (forward([2, 1, 4, 0, 3]), "→ 23:37.\nMain St is still late, by 16m."),
  )
  var state = open(samples.main_st_due)
  state.consider(Suggestion { ..found, is_cut_short: true })
  expect state.notice is some(:info(text))
    and text.ends_with("{ending} The job is too large to search in full.")
}

test "one undo takes a suggestion back, and the selection stays on its pass both ways" {
  var state = open(short_job.replace("gal/mi\n", "gal/mi, either way\n"))
  state.selected = each(0..=5)
  before = copy state
  var suggestion = forward([1, 4, 0, 3, 2])
  suggestion.places[1].is_reversed = true
  state.consider(suggestion)
  expect state.order.job.passes[1] == before.order.job.passes[4].reversed()
  expect state.names().get(state.selected) == before.names().get(before.selected)

  state.undo()
  expect state == App { ..before, notice: state.notice } and state.is_saved()
}
