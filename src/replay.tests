// Writes job files for generated towns, and has the model crew follow each printed sheet.
import random
import ./crew
import ./job_file
import ./jobs { order_of, sheet_of }
import ./plan
import ./samples
import ./towns { Grid, GridCorner, Sketch, Town }
import ./words

fn check(town: Town) {
  if crew.is_possible(town) {
    _ = crew.follow(town, sheet_of(town.job_text()))
  } else {
    expect plan.make(job_file.parse(town.job_text())) fails :no_route(_, _)
  }
}

test "a crew that follows the sheet breaks no rule and wastes no time" (
  grid: Grid,
  sketches: List<Sketch>,
) {
  check(grid.town(sketches))
}

test "the same, in a town with a one-way ring" (yard: GridCorner, sketches: List<Sketch>) {
  check(Grid { links: towns.one_way_ring, yard }.town(sketches))
}

test "the same, in towns with no round numbers" (seed: u64) { check(towns.random_town(seed)) }

test "a deadline a minute before, at or after a cone time marks just the late streets" (seed: u64) {
  town = towns.random_town(seed)
  if not crew.is_possible(town) { return }
  var strict = town.with_deadlines(seed)
  for street, shown in crew.follow(town, sheet_of(town.job_text())).reopenings() {
    due = shown + 60 * (Int(seed % 3) - 1)
    if town.start < due <= town.start + 86_400 { strict.deadlines[street] = due }
  }

  check(strict)
  expect order_of(strict.job_text()).plan == order_of(town.job_text()).plan
}

test "a set time moves just its own street's cones, and never onto wet paint" (seed: u64) {
  town = towns.random_town(seed)
  if not crew.is_possible(town) { return }

  // Some are a minute before, at or after the minute that the street is dry.
  var timed = town.with_set_times(seed), rng = random.new(seed)
  for street, shown in crew.follow(town, sheet_of(town.job_text())).reopenings() {
    due = shown + 60 * rng.between(-1, 1)
    if rng.below(2) == 0 and town.start < due <= town.start + 86_400 {
      timed.deadlines[street] = due
      timed.set_streets.add(street)
    }
  }

  check(timed)
  expect order_of(timed.job_text()).plan == order_of(town.job_text()).plan
}

test "a pass that has to be split, for any reason, is refused with where to split it" (
  seed: u64,
  turns: [u8; 6],
) {
  var town = towns.random_town(seed), corners: List<Int> = [town.yard]
  for turn in turns[..=Int(seed % 6)] {
    exits = town.exits(corners[corners.size - 1])
    if not exits.is_empty() { corners.push(exits[turn % exits.size]) }
  }

  pass = towns.Pass { name: "Edge", corners, color: "white", rate: 1650, drying: 0 }
  goes_back = corners.size >= 3 and corners[2] == corners[0]
  fits = town.paint_for(pass) <= town.tanks["white"]
  if corners.size < 2 or (fits and town.can_paint(corners) and not goes_back) { return }

  town.passes = [pass]
  night = job_file.parse(town.job_text())
  _ = plan.make(night) catch refusal {
    expect words.refusal(night.network, refusal).ends_with(". {samples.where_to_split}")
    return
  }

  panic("the pass isn't refused")
}

// Otherwise the tests above could pass without trying them.
test "those towns meet every kind of row, midnight, later days, wrapping, bridges and dead ends" {
  var sheets = "", refused = 0, past_midnight = 0, with_bridges = 0
  for seed in 0..100 {
    town = towns.random_town(u64(seed))
    check(town)
    if not crew.is_possible(town) {
      refused += 1
      continue
    }

    opened = order_of(town.job_text())
    if opened.plan.end > 86_400 { past_midnight += 1 }
    if not opened.job.network.bridges.is_empty() { with_bridges += 1 }
    sheets.add(sheet_of(town.job_text()))
  }

  expect 0 < refused < 25 and past_midnight > 25 and with_bridges > 25
  for sign in [
    "WAIT", "DETOUR", "FLUSH", "REFILL", "in corner", "across", "+1d", "+2d", "-\n", " to\n",
  ] {
    expect sheets.count(sign) >= 3
  }
}
