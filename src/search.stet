// Looks for a better running order. The answer depends only on the job and its order.
import random { Rng }
import ./job { Job }
import ./order { Order, Place, Score }
import ./roads { Work }
import ./trial { Trial }

// At most about five seconds' worth, so that a machine that's half as fast still takes only ten.
const work_limit: Work = 5_000_000_000

const work_per_order = 50
const work_per_item = 3

// Up to this many passes, every order is tried.
const few_passes = 6

// `is_cut_short` says that the work ran out before the last of the orders that had to be tried.
pub data Suggestion { places: List<Place>, is_cut_short: Bool }

type Search {
  trial: Trial,
  limit: Work,
  holds: List<(Size, Size)>,  // The old positions of a held pass, and of the one that it follows.
  may_reverse: List<Bool>,
  best: List<Place>,
  best_score: Score,
  positions: List<Size>,  // Scratch space.
}

fn Search.new(running_order: Order, limit: Work) -> Search {
  night = running_order.job
  count = night.passes.size
  var positions = Map<Text, Size>()
  for at, pass in night.passes { positions[pass.name] = at }

  Search {
    trial: Trial(night),
    limit,
    holds: night.holds.map(hold => (positions[hold.pass], positions[hold.after])),
    may_reverse: night.passes.map(pass => {
      pass.is_either_way and night.fault_in(pass.reversed()) is none
    }),
    best: List.filled_by(count, from => Place { from }),
    best_score: running_order.score(),
    positions: List.filled(count, 0),
  }
}

fn Search.is_spent(self) -> Bool { @trial.work() > @limit }

fn Search.keeps_holds(edit self, places: [Place]) -> Bool {
  @trial.count_work(work_per_order + work_per_item * (places.size + @holds.size))
  for at, place in places { @positions[place.from] = at }
  @holds.all(((held, leader)) => @positions[leader] < @positions[held])
}

// Returns the order's score if it's allowed and better than `bar`, and remembers the best so far.
fn Search.try_order(edit self, places: [Place], bar: Score) -> Score? {
  if not @keeps_holds(places) { return none }
  score = try @trial.score_below(places, bar, @limit)
  if score < @best_score { (@best, @best_score) = (places, score) }
  score
}

fn Search.improves(edit self, places: [Place]) -> Bool {
  @try_order(places, @best_score) is not none
}

fn move_pass(edit places: List<Place>, from: Size, to: Size) {
  places.insert(to, places.remove(from))
}

fn turn_around(edit place: Place) { place.is_reversed = not place.is_reversed }

// Goes on until no move of one pass, and no reversal of one, betters the best order.
fn Search.settle(edit self) {
  var places = copy @best
  loop {
    score_before = @best_score
    for from in 0..places.size {
      for to in 0..places.size {
        if @is_spent() { return }
        if to != from {
          move_pass(edit places, from, to)
        } else if @may_reverse[places[from].from] {
          turn_around(edit places[from])
        }

        if not @improves(places) { places.copy_from(@best) }
      }
    }

    if @best_score == score_before { return }
  }
}

// Builds an order by always taking the pass that could begin soonest, among those of the lowest
// rank that aren't held. In a huge job, there's little time for anything cleverer.
fn Search.build(edit self, ranks: [Int]) {
  var places = List<Place>(), waiting = List.filled_by(ranks.size, from => from)
  var holds_on = List.filled(ranks.size, 0)
  for (held, _) in @holds { holds_on[held] += 1 }

  // With thousands of passes, there's only time to choose among the next few hundred.
  reach = max(@limit / (8 * @trial.work_to_compare_all()), 1)

  @trial.start_over()
  while not waiting.is_empty() {
    var next: Place? = none, least = (Int.max_value(), Int.max_value())
    for from in waiting.first_items(reach) {
      if @is_spent() { return }
      if holds_on[from] > 0 or ranks[from] > least.0 { continue }
      for way in 0..=Int(@may_reverse[from]) {
        place = Place { from, is_reversed: way == 1 }
        key = (ranks[from], @trial.soonest_start(place))
        if key < least { (next, least) = (place, key) }
      }
    }

    chosen = next else panic("the first pass that's waiting is held by none of the others")
    @trial.add(chosen)
    places.push(chosen)
    waiting.retain(from => from != chosen.from)
    for (held, leader) in @holds { holds_on[held] -= Int(leader == chosen.from) }
    @trial.count_work(work_per_item * (waiting.size + @holds.size))
  }

  _ = @improves(places)
}

// Moves a stretch of passes, exchanges two passes, or takes a stretch in the opposite order.
fn Search.vary(self, edit places: List<Place>, edit rng: Rng) {
  (one, other) = (rng.below(places.size), rng.below(places.size))
  edit stretch = places[min(one, other)..=max(one, other)]
  match rng.below(4) {
    0 => stretch.swap(0, stretch.size - 1)
    1 => {
      stretch.reverse()
      for edit place in stretch {
        if @may_reverse[place.from] { turn_around(edit place) }
      }
    }
    else => {
      // Most often it's one pass that moves, and it may turn around as it does.
      length = if rng.below(2) == 0 { 1 } else { rng.between(1, stretch.size) }
      stretch.rotate_left(if one < other { length } else { stretch.size - length })
      if @may_reverse[places[other].from] and rng.below(2) == 0 { turn_around(edit places[other]) }
    }
  }
}

// Wanders from the best order by small changes, taking any that scores better than it did up to
// `patience` tries ago. That lets it leave an order that no single change improves. This is known
// as step counting hill climbing.
fn Search.wander(edit self, patience: Size, edit rng: Rng, limit: Work) {
  var current = copy @best, score = @best_score, varied = copy @best
  var bar = Score { lateness: Int.max_value(), all_open: 0, back: 0 }
  var tries = 0, last_gain = 0
  while tries - last_gain <= 3 * patience + 4 * current.size.pow(2) and @trial.work() < limit {
    varied.copy_from(current)
    @vary(edit varied, edit rng)
    if @try_order(varied, max(bar, Score { ..score, back: score.back + 1 })) is some(found) {
      if found != score { last_gain = tries }
      swap(edit current, edit varied)
      score = found
    }

    tries += 1
    if tries % patience == 0 { bar = score }
  }
}

// More patience finds better orders and takes longer.
fn Search.explore(edit self, limit: Work) {
  deadlines = List.filled_by(@best.size, from => @trial.deadline_for(Place { from }))
  @build(deadlines.map(_ => 0))
  if deadlines.any(due => due is not none) {
    @build(deadlines.map(due => due else Int.max_value()))
  }

  var rng = random.new(0), patience = 1
  while patience <= 8 * @best.size.pow(2) and @trial.work() < limit {
    @wander(patience, edit rng, limit)
    patience += patience.ceil_div(2)
  }
}

// Tries every way to arrange the passes that follow the first `fixed`.
fn Search.try_all(edit self, edit places: List<Place>, fixed: Size) {
  if fixed == places.size { _ = @improves(places) }
  for next in fixed..places.size {
    if @is_spent() { return }
    move_pass(edit places, next, fixed)
    @try_all(edit places, fixed + 1)
    if @may_reverse[places[fixed].from] {
      turn_around(edit places[fixed])
      @try_all(edit places, fixed + 1)
      turn_around(edit places[fixed])
    }

    move_pass(edit places, fixed, next)
  }
}

// Roughly what the planner will need for the answer. It looks at the whole town for each trip,
// for each block of a pass, and for each street's cones.
fn work_to_plan(running_order: Order) -> Work {
  Job { network, passes, .. } = running_order.job
  steps = running_order.plan.steps
  trips = passes.size + steps.count(step => step.action is :refill) + 1
  hops = passes.sum(pass => pass.hops.size)
  150 * trips * (network.corners.size + network.blocks.size)
    + 3 * hops * network.blocks.size
    + 5 * network.streets.size * (network.blocks.size + hops + steps.size)
    + 5 * passes.size * (passes.size + running_order.job.holds.size)
}

// Returns the order as it is if there's none better.
pub fn suggest(running_order: Order, limit: Work = work_limit) -> Suggestion {
  var as_it_is = List.filled_by(running_order.job.passes.size, from => Place { from })
  to_spare = limit - work_to_plan(running_order)
  if to_spare <= 0 { return Suggestion { places: as_it_is, is_cut_short: true } }

  // A job of this size has to settle. It fits in the processor's cache, so its work is quicker.
  is_small = as_it_is.size <= 30 and running_order.job.network.corners.size <= 100
  var search = Search(running_order, if is_small { 2 * to_spare } else { to_spare })
  if as_it_is.size > few_passes { search.explore(to_spare / 2) }

  // Even if every order is to be tried, a good one lets most of the rest be dropped early.
  search.settle()
  if as_it_is.size <= few_passes { search.try_all(edit as_it_is, 0) }
  Suggestion { places: search.best, is_cut_short: search.is_spent() }
}
