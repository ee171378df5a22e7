import ./jobs { open }
import ./samples { short_job }

fn forward(positions: [Size]) -> List<Place> { positions.map(from => Place { from }) }

fn App.names(self) -> List<Text> { @order.job.passes.map(pass => pass.name) }

test "a better order is taken, and the notice says what it changed" {
  var state = open(samples.main_st_due)
  state.consider(forward([2, 1, 4, 0, 3]))
  expect state.names()
    == ["Main north edge", "2nd center", "3rd center", "Main center", "Canal lane"]
  expect state.notice == :info(
    "Reordered. Lateness 49m → 16m, All open 00:11 → 23:46, Back 23:53 → 23:37.\n"
      + "Main St is still late, by 16m."
  )
}

test "an order that's no better changes nothing" {
  var state = open(short_job)
  state.consider(forward([1, 4, 0, 3, 2]))
  before = copy state
  state.consider(forward(each([0, 1, 2, 3, 4], [2, 0, 4, 3, 1])))
  expect state == App { ..before, notice: :info("Found no better order.") }
}

test "one undo takes a suggestion back, and the selection stays on its pass both ways" {
  var state = open(short_job.replace("gal/mi\n", "gal/mi, either way\n"))
  state.selected = each(0..=5)
  before = copy state
  var places = forward([1, 4, 0, 3, 2])
  places[1].is_reversed = true
  state.consider(places)
  expect state.order.job.passes[1] == before.order.job.passes[4].reversed()
  expect state.names().get(state.selected) == before.names().get(before.selected)

  state.undo()
  expect state == App { ..before, notice: state.notice } and state.is_saved()
}

test "an order that only gets the truck back sooner is better, and the notice has the seconds" {
  before = Score { lateness: 0, all_open: 3600, back: 1790 }
  expect changes(before, Score { ..before, back: 1789 }, 0)
    == "Lateness still none, All open still 01:00, Back 00:29:50 → 00:29:49"
}
