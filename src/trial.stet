// Scores an order as the planner would, hundreds of times faster. It makes no steps, keeps what it
// can of the last order that it tried, and stops as soon as an order can't be good enough.
//
// Nothing here is trusted: an order is planned in full before it's shown.
import ./clock { Seconds, Time }
import ./job { Deadline, Job, Pass }
import ./order { Place, Score }
import ./roads { Roads, SpotId, Work }
import ./streets { CornerId, StreetId }
import ./wet

const work_per_turn = 25
const work_per_spot = 3

// A spot or a deadline, and how long after a pass begins something happens there.
type Offset { id: Size, seconds: Seconds }

// A pass in one direction.
type Run {
  first: CornerId,
  last: CornerId,
  tank: Size,
  need: Int,  // In hundredths of a gallon.
  seconds: Seconds,
  dry_after: Seconds,     // When the last of it is dry.
  enters: List<Offset>,   // When it needs each spot to be dry.
  dries: List<Offset>,    // When each spot that it paints is dry again.
  reopens: List<Offset>,  // When it's dry on each street that has a deadline.
}

// What comes before a pass, and when that begins.
type Turn { run: Size, flush: Seconds, has_refill: Bool, start: Time }

// A pass that's on the road. `overwritten` is how long that list was before it.
type Painted { run: Size, start: Time, overwritten: Size }

pub type Trial {
  job: read Job,
  roads: Roads,
  runs: List<Run>,  // Each pass forward and then backward.
  capacities: List<Int>,
  deadlines: List<Time>,
  last_set_time: Time,  // No order has All open before this.
  painted: List<Painted> = [],
  dry_at: List<Time>,                      // For each spot.
  overwritten: List<(SpotId, Time)> = [],  // What `dry_at` had before, to take passes back.
  turns: List<Turn> = [],                  // This and the next two are scratch space.
  levels: List<Int>,
  reopens_at: List<Time>,
}

// The deadlines of the streets at each corner.
fn deadlines_by_corner(night: Job, ids: Map<StreetId, Size>) -> List<List<Size>> {
  var found = List.filled(night.network.corners.size, List<Size>())
  for block in night.network.blocks {
    id = ids.get(block.forward.street) else continue
    for corner in [block.forward.from, block.forward.to] { found[corner].push_unique(id) }
  }

  found
}

fn Run.new(
  night: Job,
  pass: Pass,
  roads: Roads,
  ids: Map<StreetId, Size>,
  at_corner: [List<Size>],
) -> Run {
  legs = wet.nonstop(pass.hops, night.truck.painting_speed, 0)
  var enters = List<Offset>(), dries = List<Offset>(), reopens = Map<Size, Seconds>()
  for at, leg in legs {
    (block, dry_after) = (roads.id_of(leg.hop.block()), leg.end + pass.drying_time)
    enters.push(Offset { id: block, seconds: leg.start })
    enters.push(Offset { id: leg.hop.to, seconds: leg.end })
    dries.push(Offset { id: block, seconds: dry_after })
    if ids.get(leg.hop.street) is some(id) { reopens[id] = dry_after }
    if at < legs.size - 1 {
      dries.push(Offset { id: leg.hop.to, seconds: dry_after })
      for id in at_corner[leg.hop.to] { reopens[id] = dry_after }
    }
  }

  seconds = legs[legs.size - 1].end
  Run {
    first: pass.first_corner(),
    last: pass.last_corner(),
    tank: night.truck.tanks.keys().find(pass.color) else panic("every pass has a tank"),
    need: pass.paint().units,
    seconds,
    dry_after: seconds + pass.drying_time,
    enters,
    dries,
    reopens: reopens.map((id, dry_after) => Offset { id, seconds: dry_after }),
  }
}

// The first time from `ready_at` on that it could begin, and meet no wet paint.
fn Run.first_chance(self, ready_at: Time, dry_at: [Time]) -> Time {
  var start = ready_at
  for Offset { id, seconds } in @enters { start = max(start, dry_at[id] - seconds) }
  start
}

// The latest among the streets that paint touches, which are the same in any order, or else 0.
fn last_set_time(runs: [Run], deadlines: [Deadline]) -> Time {
  var latest = 0
  for run in runs {
    for Offset { id, .. } in run.reopens {
      if deadlines[id].is_set { latest = max(latest, deadlines[id].due) }
    }
  }

  latest
}

pub fn Trial.new(night: Job) -> Trial {
  roads = Roads(night)
  var ids = Map<StreetId, Size>()
  for id, street in night.deadlines.keys() { ids[street] = id }

  at_corner = deadlines_by_corner(night, ids)
  runs = night.passes.flat_map(pass => {
    [Run(night, pass, roads, ids, at_corner), Run(night, pass.reversed(), roads, ids, at_corner)]
  })

  capacities = night.truck.tanks.values().map(capacity => capacity.units)
  deadlines = night.deadlines.values()
  Trial {
    job: night,
    dry_at: List.filled(roads.spot_count(), 0),
    last_set_time: last_set_time(runs, deadlines),
    roads,
    runs,
    levels: capacities,
    capacities,
    deadlines: deadlines.map(deadline => deadline.due),
    reopens_at: List.filled(ids.size, 0),
  }
}

pub fn Trial.work(self) -> Work { @roads.work }

pub fn Trial.count_work(edit self, work: Work) { @roads.work += work }

fn run_of(place: Place) -> Size { 2 * place.from + Int(place.is_reversed) }

// Where and when the truck is free after this many of the turns.
fn Trial.after(self, count: Size) -> (CornerId, Time) {
  if count == 0 { return (@job.yard, @job.start) }
  turn = @turns[count - 1]
  (@runs[turn.run].last, turn.start + @runs[turn.run].seconds)
}

fn Trial.refill(edit self) {
  @levels.copy_from(@capacities)
  @count_work(@levels.size)
}

// The turn that would come next, timed as if no paint were wet. Flushes and refills don't depend on
// the time.
inline fn Trial.next_turn(edit self, id: Size) -> Turn {
  (corner, free_at) = @after(@turns.size)
  Run { first, tank, need, .. } = @runs[id]
  is_new_color = @turns.last() is some(last) and @runs[last.run].tank != tank
  flush = if is_new_color { @job.truck.flush_time } else { 0 }
  has_refill = @levels[tank] < need
  var start = free_at + flush
  if has_refill {
    start += @roads.dry_drive(corner, @job.yard) + @job.truck.refill_time
  }

  start += @roads.dry_drive(if has_refill { @job.yard } else { corner }, first)
  @count_work(work_per_turn)
  Turn { run: id, flush, has_refill, start }
}

inline fn Trial.sketch_turn(edit self, id: Size) {
  turn = @next_turn(id)
  if turn.has_refill { @refill() }
  @levels[@runs[id].tank] -= @runs[id].need
  @turns.push(turn)
}

// The score if the turns began when they say, and nothing were in the way of the drive home.
fn Trial.sketched_score(edit self) -> Score {
  var last_dry = 0, lateness = 0, work = work_per_spot * @deadlines.size
  @reopens_at.fill(0)
  for turn in @turns {
    run = @runs[turn.run]
    last_dry = max(last_dry, turn.start + run.dry_after)
    for Offset { id, seconds } in run.reopens {
      @reopens_at[id] = max(@reopens_at[id], turn.start + seconds)
    }

    work += work_per_turn + work_per_spot * run.reopens.size
  }

  for id, due in @deadlines {
    if @reopens_at[id] > due { lateness += @reopens_at[id].round_up(60) - due }
  }

  @count_work(work)
  (corner, free_at) = @after(@turns.size)
  Score {
    lateness,
    all_open: max(last_dry.round_up(60), @last_set_time),
    back: free_at + @roads.dry_drive(corner, @job.yard),
  }
}

// Leaves just this many passes on the road.
fn Trial.rewind(edit self, count: Size) {
  kept = @painted.get(count)?.overwritten else return
  for (spot, time) in reverse @overwritten[kept..] { @dry_at[spot] = time }
  @overwritten.truncate(kept)
  @painted.truncate(count)
}

// Puts the next turn's pass on the road as soon as it can be, and returns when that begins.
fn Trial.paint_next(edit self) -> Time {
  turn = @turns[@painted.size]
  run = @runs[turn.run]
  var (corner, now) = @after(@painted.size)
  now += turn.flush
  if turn.has_refill {
    now = @roads.arrival(corner, @job.yard, now, now, @dry_at) + @job.truck.refill_time
    corner = @job.yard
  }

  start = @roads.arrival(corner, run.first, now, run.first_chance(now, @dry_at), @dry_at)
  @painted.push(Painted { run: turn.run, start, overwritten: @overwritten.size })
  for Offset { id, seconds } in run.dries {
    @overwritten.push((id, @dry_at[id]))
    @dry_at[id] = start + seconds
  }

  @roads.work += 2 * work_per_turn + work_per_spot * (run.enters.size + 2 * run.dries.size)
  start
}

// The order's score, if that's better than `bar` and is found before the work passes `limit`.
//
// Wet paint only ever delays the truck, so a sketch's score is never worse than the true one.
pub fn Trial.score_below(edit self, places: [Place], bar: Score, limit: Work) -> Score? {
  @turns.clear()
  @refill()
  var kept = 0
  for at, place in places {
    if @work() > limit { return none }
    @sketch_turn(run_of(place))
    if kept == at and @painted.get(at) is some(same) and same.run == run_of(place) {
      @turns[at].start = same.start
      kept += 1
    }
  }

  var score = @sketched_score()
  if score >= bar { return none }
  @rewind(kept)
  for at in kept..places.size {
    if @work() > limit { return none }
    delay = @paint_next() - @turns[at].start
    if delay == 0 { continue }
    for edit turn in @turns[at..] { turn.start += delay }
    score = @sketched_score()
    if score >= bar { return none }
  }

  (corner, now) = @after(places.size)
  score.back = @roads.arrival(corner, @job.yard, now, now, @dry_at)
  if score < bar { score } else { none }
}

// Begins an order that's built a pass at a time.
pub fn Trial.start_over(edit self) {
  @turns.clear()
  @refill()
  @rewind(0)
}

// When the pass could begin if it came next, and no paint were in the way of the drive there.
pub fn Trial.soonest_start(edit self, place: Place) -> Time {
  arrival = @next_turn(run_of(place)).start
  @count_work(work_per_spot * @runs[run_of(place)].enters.size)
  @runs[run_of(place)].first_chance(arrival, @dry_at)
}

// What `soonest_start` takes for every pass in both directions.
pub fn Trial.work_to_compare_all(self) -> Work {
  @runs.sum(run => work_per_turn + work_per_spot * run.enters.size)
}

pub fn Trial.add(edit self, place: Place) {
  @sketch_turn(run_of(place))
  start = @paint_next()
  @turns[@turns.size - 1].start = start
}

// The earliest deadline among the streets that a pass closes.
pub fn Trial.deadline_for(self, place: Place) -> Time? {
  @runs[run_of(place)].reopens.map(street => @deadlines[street.id]).min()
}
