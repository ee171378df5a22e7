// The running order as the foreman edits it, always with the plan that goes with it.
import ./clock { Seconds }
import ./cones { Reopening }
import ./job { Job, Pass }
import ./plan { Plan, Refusal }
import ./rules

// Each edit is its own undo.
pub type Edit = swap_with_next(Size) | reverse_pass(Size)

// The edit has been made to `before`, and nothing else has.
pub spec fn Edit.leads(self, before: [Pass], after: [Pass]) -> Bool {
  if after.size != before.size { return false }
  match self {
    :swap_with_next(first) => first + 1 < before.size
      and after[first] == before[first + 1]
      and after[first + 1] == before[first]
      and every at, pass in before { at == first or at == first + 1 or after[at] == pass }
    :reverse_pass(reversed) => reversed < before.size
      and after[reversed].is_reverse_of(before[reversed])
      and every at, pass in before { at == reversed or after[at] == pass }
  }
}

pub proof fn edit_undoes_itself(change: Edit, before: [Pass], between: [Pass], after: [Pass]) {
  require change.leads(before, between) and change.leads(between, after)
  claim after == before
}

pub type Order {
  pub readonly job: Job,
  pub readonly plan: Plan,
  pub readonly reopenings: List<Reopening>,
}
  // Whatever edits are made, the plan that's shown is a safe one for the order that's shown.
  claim rules.is_safe(@job, @plan.steps)
  claim rules.passes_painted(@plan.steps) == @job.passes
  claim rules.leaves_truck_at(@job, @plan.steps, @job.yard, @plan.end)
  claim cones.is_safe(@job.network, @plan.steps, @reopenings)
    and cones.ends_with_latest(@reopenings)
  claim every found in @reopenings { cones.is_prompt(@job.network, @plan.steps, found) }
  claim every pass in @job.passes { @job.can_paint(pass) }
  claim every hold in @job.holds { hold.is_kept_by(@job.passes) }

pub fn Order.new(take night: Job) -> Order {
  claim if succeeds { identical(result.job, old night) }
  claim if fails Refusal.bad_pass(pass, _) {
    (old night).passes.has(pass) and not (old night).can_paint(pass)
  }

  claim if fails Refusal.broken_hold(hold) {
    (old night).holds.has(hold) and not hold.is_kept_by((old night).passes)
  }

  if night.holds.first_where(hold => hold.is_broken_by(night.passes)) is some(broken) {
    fail Refusal.broken_hold(broken)
  }

  planned = plan.make(night)
  reopenings = cones.schedule(night.network, planned.steps)
  Order { job: night, plan: planned, reopenings }
}

pub fn Order.lateness(self) -> Seconds { @reopenings.sum(found => found.lateness(@job)) }

// An edit that breaks a hold or can't be planned is refused, and changes nothing.
pub fn Order.apply(edit self, change: Edit) {
  claim if fails { identical(self, old self) }
  claim if fails Refusal.bad_pass(pass, _) {
    change is :reverse_pass(reversed)
      and pass.is_reverse_of(@job.passes[reversed])
      and not @job.can_paint(pass)
  }

  // A hold refuses only a move that exchanges its own two passes.
  claim if fails Refusal.broken_hold(hold) {
    @job.holds.has(hold)
      and change is :swap_with_next(first)
      and @job.passes[first].name == hold.after
      and @job.passes[first + 1].name == hold.pass
  }

  claim identical(@job, Job { ..old @job, passes: @job.passes })
  claim if succeeds { change.leads(old @job.passes, @job.passes) }
  claim if change is :swap_with_next(_) { is_permutation(@job.passes, old @job.passes) }
  claim if change is :reverse_pass(reversed) {
    @job.passes.size == (old @job.passes).size
      and every at, pass in old @job.passes { at == reversed or @job.passes[at] == pass }
  }

  var night = @job
  match change {
    :swap_with_next(at) => night.passes.swap(at, at + 1)
    :reverse_pass(at) => night.passes[at] = night.passes[at].reversed()
  }

  self = Order(night)
}
