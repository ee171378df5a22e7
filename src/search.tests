// The search against a slow model, which has each order written as a job file and planned in full.
import random
import ./crew
import ./job_file/rewrite
import ./jobs { order_of, sheet_of }
import ./samples { short_job }
import ./towns { Pass, Town }
import ./clock

fn suggested(text: Str, limit: Work = work_limit) -> Order {
  var running_order = order_of(text)
  running_order.apply(:rearrange(suggest(running_order, limit).places))
  running_order
}

// The names in order, and then All open and when the truck is done.
fn outline(running_order: Order) -> Text {
  (night, score) = (running_order.job, running_order.score())
  names = night.passes.map(pass => pass.name).join(", ")
  "{names}; {clock.to_the_minute(score.all_open, night.start)} {clock.to_the_second(score.back, night.start)}"
}

test "the short job's best order" {
  expect outline(suggested(short_job))
    == "2nd center, 3rd center, Main center, Canal lane, Main north edge; 23:37 23:23:22"
}

test "being less late comes before opening the last street sooner" {
  expect outline(suggested(samples.main_st_due))
    .starts_with("Main north edge, 2nd center, 3rd center, Main center, Canal lane; 23:46 ")
  expect outline(suggested(samples.three_due))
    .starts_with("Canal lane, Main north edge, 2nd center, 3rd center, Main center; 23:41 ")
}

test "if a set time is All open in every order, the truck's return decides" {
  found = suggested("{short_job}open Canal St: at 02:00\n")
  expect outline(found)
    == "Canal lane, Main north edge, 2nd center, 3rd center, Main center; 02:00 23:20:46"
  expect suggest(found).places == List.filled_by(5, from => Place { from })
}

test "a set time on a street that no paint touches changes no suggestion" {
  expect outline(suggested("{short_job}open Elm St: at 03:00\n")) == outline(suggested(short_job))
}

test "a suggestion keeps a hold" {
  found = outline(suggested(samples.second_held))
  expect found.cut_text("Main center").1?.contains("2nd center") == true
  expect found.ends_with("; 23:50 23:36:22")
}

test "a marked pass isn't reversed against a one-way street" {
  found = suggested(short_job.replace("gal/mi\n", "gal/mi, either way\n"))
  expect outline(found).ends_with("; 23:30 23:16:28")
  expect rewrite.with_order(short_job.replace("gal/mi\n", "gal/mi, either way\n"), found.job)
    .contains("Canal lane: white, I J K L,")
}

fn after_midnight(hours: Int, minutes: Int) -> Int { 3600 * (24 + hours) + 60 * minutes }

test "the example's streets open over an hour sooner, with no pass reversed" {
  (before, after) = (order_of(samples.old_town), suggested(samples.old_town))
  expect before.score().all_open == after_midnight(1, 25)
  expect after.score().all_open <= after_midnight(0, 20)
  expect after.job.passes.all(pass => before.job.passes.has(pass))
}

test "a grid's thirty passes end nearly four hours sooner, and a fresh search agrees" {
  set_time_limit(120s)
  text = samples.five_by_five()
  expect order_of(text).score().all_open == after_midnight(6, 7)

  found = suggested(text)
  expect found.score().all_open <= after_midnight(2, 15) and suggested(text) == found
}

test "a job with too many passes to search still has each color painted together" {
  passes = List.filled_by(300, at => {
    "p{at}: {["white, A B", "yellow, B A", "white, B A"][at % 3]}, dry 0 min, 0.1 gal/mi"
  })

  found = suggested(samples.six_corners_text(passes.map(pass => pass[..])), 50_000_000)
  expect found.plan.steps.count(step => step.action is :flush(_)) <= 2
}

// Minutes late, All open and Back, as a crew that follows the sheet finds them.
fn model_score(town: Town, passes: [Pass]) -> (Int, Int, Int) {
  reordered = Town { ..town, passes }
  worked = crew.follow(reordered, sheet_of(reordered.job_text()))
  (worked.total_lateness(), worked.reopenings().values().max() else 0, worked.now)
}

fn directions(town: Town, pass: Pass) -> List<Pass> {
  backward = Pass { ..pass, corners: pass.corners.reversed() }
  if pass.is_either_way and town.can_paint(backward.corners) { [pass, backward] } else { [pass] }
}

fn all_orders(town: Town, passes: [Pass]) -> List<List<Pass>> {
  last = passes.last() else return [[]]
  var orders = List<List<Pass>>()
  for shorter in all_orders(town, passes[..passes.size - 1]) {
    for at in 0..=shorter.size {
      for pass in directions(town, last) { orders.push(shorter[..at] + [pass] + shorter[at..]) }
    }
  }

  orders
}

// Those that are one move or one reversal away.
fn nearby_orders(town: Town, passes: [Pass]) -> List<List<Pass>> {
  var orders = List<List<Pass>>()
  for from, pass in passes {
    rest = passes[..from] + passes[from + 1..]
    for to in 0..=rest.size {
      for moved in if to == from { directions(town, pass) } else { [pass] } {
        orders.push(rest[..to] + [moved] + rest[to..])
      }
    }
  }

  orders
}

// The suggested order, which has to be an allowed one.
fn suggested_passes(town: Town, limit: Work = work_limit) -> List<Pass> {
  places = suggest(order_of(town.job_text()), limit).places
  expect places.map(place => place.from).sorted() == List.filled_by(town.passes.size, at => at)

  passes = places.map(place => directions(town, town.passes[place.from])[Int(place.is_reversed)])
  expect town.keeps_holds(passes)
  passes
}

// The same, and the crew has to find it better than the town's if it's another.
fn model_suggestion(town: Town, limit: Work = work_limit) -> List<Pass> {
  passes = suggested_passes(town, limit)
  expect passes == town.passes or model_score(town, passes) < model_score(town, town.passes)
  passes
}

// For where the crew would be too slow.
fn planned_score(town: Town, passes: [Pass]) -> Score {
  order_of(Town { ..town, passes }.job_text()).score()
}

// At most this many passes, with or without deadlines, holds and marks.
fn limited_town(seed: u64, count: Size) -> Town {
  var town = towns.random_town(seed), rng = random.new(seed)
  town.passes.truncate(count)
  for edit pass in town.passes { pass.is_either_way = rng.below(3) == 0 }
  if rng.below(3) > 0 { town = town.with_deadlines(seed) }
  if rng.below(2) > 0 { town.with_holds(seed) } else { town }
}

// The town as it is, and with set times.
fn either_town(town: Town, seed: u64) -> Town { each(town, town.with_set_times(seed)) }

test "with a few passes, the model finds no better order" (seed: u64) {
  town = either_town(limited_town(seed, 4), seed)
  if not crew.is_possible(town) { return }
  score = model_score(town, model_suggestion(town))
  for other in all_orders(town, town.passes) {
    if town.keeps_holds(other) { expect score <= model_score(town, other) }
  }
}

test "with six, the planner finds none" {
  set_time_limit(120s)
  has_set_times = each(false, true)
  var tried = 0
  for seed in 0..40 {
    var town = limited_town(u64(seed), 6)
    if has_set_times { town = town.with_set_times(u64(seed)) }
    if town.passes.size < 6 or not crew.is_possible(town) { continue }
    found = suggested(town.job_text())
    for other in all_orders(town, town.passes) {
      if not town.keeps_holds(other) { continue }
      expect found.score() <= planned_score(town, other)
    }

    tried += 1
  }

  expect tried >= 8
}

test "with more, no move or reversal of one pass betters the suggestion" (seed: u64) {
  town = either_town(limited_town(seed, 8), seed)
  if not crew.is_possible(town) { return }
  passes = model_suggestion(town)
  score = model_score(town, passes)
  for other in nearby_orders(town, passes) {
    if town.keeps_holds(other) { expect score <= model_score(town, other) }
  }
}

test "nor does one with thirty passes on a hundred corners, as the planner finds" {
  set_time_limit(120s)
  var town = either_town(towns.random_city(1).with_deadlines(1).with_holds(1), 1)
  for at, edit pass in town.passes { pass.is_either_way = at % 2 == 0 }

  passes = suggested_passes(town)
  score = planned_score(town, passes)
  for other in nearby_orders(town, passes) {
    if town.keeps_holds(other) { expect score <= planned_score(town, other) }
  }
}

test "wherever the work runs out, the suggestion is allowed and no worse" (seed: u64, spare: u16) {
  town = limited_town(seed, 8)
  if not crew.is_possible(town) { return }
  passes = model_suggestion(town, work_to_plan(order_of(town.job_text())) + spare)
  expect passes.size == town.passes.size
}

test "a search says whether it was cut short" {
  job = order_of(short_job)
  expect suggest(job, work_to_plan(job) + each(-1, 1000)).is_cut_short
  expect not suggest(job).is_cut_short
}
