// The running order as the foreman edits it, always with the plan that goes with it.
import ./clock { Seconds, Time }
import ./cones { Reopening }
import ./job { Job, Pass }
import ./plan { Plan, Refusal }
import ./rules

// A pass in a new order: its position in the old one, and whether it's now run the other way.
pub data Place { from: Size, is_reversed: Bool = false }

pub type Edit = swap_with_next(Size) | reverse_pass(Size) | rearrange(List<Place>)

// Every pass has exactly one place, and only those that may go either way are reversed.
pub spec fn are_allowed(places: [Place], passes: [Pass]) -> Bool {
  places.size == passes.size
    and (every from in 0..passes.size {
      any place in places { place.from == from }
    })
    and (every later, place in places {
      every at in 0..later { places[at].from != place.from }
    })
    and every place in places {
      place.from < passes.size and (if place.is_reversed { passes[place.from].is_either_way })
    }
}

fn check_places(places: [Place], passes: [Pass]) {
  claim are_allowed(places, passes)

  if places.size != passes.size { panic("a new order has as many passes as the old") }
  for at, place in places {
    pass = passes[place.from]
    if position_in(places, place.from) != at { panic("a new order has {pass.name} just once") }
    if place.is_reversed and not pass.is_either_way { panic("{pass.name} has one direction") }
  }

  for from, pass in passes {
    if not places.any(place => place.from == from) { panic("a new order has {pass.name}") }
  }
}

// Where the pass at this position goes.
pub fn position_in(places: [Place], from: Size) -> Size {
  claim result < places.size and places[result].from == from

  places.find_where(place => place.from == from) else panic("a new order has every pass")
}

// The edit that takes this one back.
pub fn Edit.opposite(self) -> Edit {
  :rearrange(places) = self else return self
  :rearrange(List.filled_by(places.size, from => {
    at = position_in(places, from)
    Place { from: at, is_reversed: places[at].is_reversed }
  }))
}

// The edit has been made to `before`, and nothing else has.
pub spec fn Edit.leads(self, before: [Pass], after: [Pass]) -> Bool {
  if after.size != before.size { return false }
  match self {
    :swap_with_next(first) => first + 1 < before.size
      and after[first] == before[first + 1]
      and after[first + 1] == before[first]
      and every at, pass in before { at == first or at == first + 1 or after[at] == pass }
    :reverse_pass(reversed) => reversed < before.size
      and after[reversed].is_reverse_of(before[reversed])
      and every at, pass in before { at == reversed or after[at] == pass }
    :rearrange(places) => are_allowed(places, before) and every at, place in places {
      if place.is_reversed {
        after[at].is_reverse_of(before[place.from])
      } else {
        after[at] == before[place.from]
      }
    }
  }
}

pub proof fn opposite_undoes(change: Edit, before: [Pass], between: [Pass], after: [Pass]) {
  require change.leads(before, between) and change.opposite().leads(between, after)
  claim after == before
}

pub type Order {
  pub readonly job: Job,
  pub readonly plan: Plan,
  pub readonly reopenings: List<Reopening>,
}
  // Whatever edits are made, the plan that's shown is a safe one for the order that's shown.
  claim rules.is_safe(@job, @plan.steps)
  claim rules.passes_painted(@plan.steps) == @job.passes
  claim rules.leaves_truck_at(@job, @plan.steps, @job.yard, @plan.end)
  claim cones.is_safe(@job.network, @plan.steps, @reopenings)
  claim every found in @reopenings { cones.is_prompt(@job.network, @plan.steps, found) }
  claim every found in @reopenings { cones.waits_only_for_set_time(@job, found) }
  claim every found in @reopenings { cones.is_never_early(@job, found) }
  claim cones.are_in_order(@reopenings)
  claim every pass in @job.passes { @job.can_paint(pass) }
  claim every hold in @job.holds { hold.is_kept_by(@job.passes) }

pub fn Order.new(take night: Job) -> Order {
  claim if succeeds { identical(result.job, old night) }
  claim if fails Refusal.bad_pass(pass, _) {
    (old night).passes.has(pass) and not (old night).can_paint(pass)
  }

  claim if fails Refusal.broken_hold(hold) {
    (old night).holds.has(hold) and not hold.is_kept_by((old night).passes)
  }

  if night.holds.first_where(hold => hold.is_broken_by(night.passes)) is some(broken) {
    fail Refusal.broken_hold(broken)
  }

  planned = plan.make(night)
  reopenings = cones.schedule(night, planned.steps)
  Order { job: night, plan: planned, reopenings }
}

pub fn Order.lateness(self) -> Seconds { @reopenings.sum(found => found.lateness(@job)) }

// How good an order is. Less is better, and each field only settles a tie in those before it.
// `all_open` is a whole minute, and is 0 if no street needs cones.
pub data Score { lateness: Seconds, all_open: Time, back: Time }

Score is Ordered

pub spec fn Score.beats(self, other: Score) -> Bool {
  if @lateness != other.lateness { return @lateness < other.lateness }
  if @all_open != other.all_open { @all_open < other.all_open } else { @back < other.back }
}

pub fn Order.score(self) -> Score {
  claim result.lateness == @lateness() and result.back == @plan.end
  claim result.all_open % 60 == 0
    and every found in @reopenings { found.cone_time <= result.all_open }
  claim @reopenings.is_empty()
    or any found in @reopenings { found.cone_time > result.all_open - 60 }

  latest = @reopenings.last()?.cone_time else 0
  Score { lateness: @lateness(), all_open: latest.round_up(60), back: @plan.end }
}

// An edit that breaks a hold or can't be planned is refused, and changes nothing.
pub fn Order.apply(edit self, change: Edit) {
  claim if fails { identical(self, old self) }
  claim if fails Refusal.bad_pass(pass, _) {
    not @job.can_paint(pass) and match change {
      :swap_with_next(_) => false
      :reverse_pass(reversed) => pass.is_reverse_of(@job.passes[reversed])
      :rearrange(_) => any listed in @job.passes { pass.is_reverse_of(listed) }
    }
  }

  // A hold refuses a move only if that exchanges its own two passes.
  claim if fails Refusal.broken_hold(hold) {
    @job.holds.has(hold) and match change {
      :swap_with_next(at) =>
        @job.passes[at].name == hold.after and @job.passes[at + 1].name == hold.pass
      :reverse_pass(_) => false
      :rearrange(_) => true
    }
  }

  claim identical(@job, Job { ..old @job, passes: @job.passes })
  claim if succeeds { change.leads(old @job.passes, @job.passes) }

  var night = @job
  match change {
    :swap_with_next(at) => night.passes.swap(at, at + 1)
    :reverse_pass(at) => night.passes[at] = night.passes[at].reversed()
    :rearrange(places) => {
      check_places(places, @job.passes)
      night.passes = places.map(place => {
        if place.is_reversed { @job.passes[place.from].reversed() } else { @job.passes[place.from] }
      })
    }
  }

  self = Order(night)
}
