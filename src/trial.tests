// One trial scores many orders in turn, and has to agree with the planner on each.
import random
import ./crew
import ./job_file
import ./order { Order }
import ./towns { Grid, GridCorner, Sketch, Town }

const no_limit = Int.max_value()

fn check(town: Town, seed: u64) {
  if not crew.is_possible(town) { return }
  timed = each(town.with_deadlines(seed), town.with_set_times(seed))
  night = job_file.parse(timed.job_text())
  var trial = Trial(night), rng = random.new(seed)
  var places = List.filled_by(night.passes.size, from => Place { from })
  for _ in 0..12 {
    passes = places.map(place => {
      if place.is_reversed { night.passes[place.from].reversed() } else { night.passes[place.from] }
    })

    // A bar that's too low leaves the trial partway through an order.
    score = Order(Job { ..night, passes }).score()
    low = [score, Score { ..score, all_open: score.all_open - 60 * rng.below(30) }][rng.below(2)]
    if rng.below(2) == 0 { expect trial.score_below(places, low, no_limit) is none }
    if rng.below(4) > 0 {
      expect trial.score_below(places, Score { ..score, back: score.back + 1 }, no_limit) == score
    }

    if places.is_empty() { return }
    rng.shuffle(edit places[rng.below(places.size)..])
    edit place = places[rng.below(places.size)]
    place.is_reversed = night.fault_in(night.passes[place.from].reversed()) is none
  }
}

test "a trial's scores are the planner's, in towns with no round numbers" (seed: u64) {
  check(towns.random_town(seed), seed)
}

test "the same, in a grid where ties are common" (grid: Grid, sketches: List<Sketch>, seed: u64) {
  check(grid.town(sketches), seed)
}

test "the same, with a one-way ring" (yard: GridCorner, sketches: List<Sketch>, seed: u64) {
  check(Grid { links: towns.one_way_ring, yard }.town(sketches), seed)
}
