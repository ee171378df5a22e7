// The running order as the foreman edits it, always with the plan that goes with it.
import ./cones { Reopening }
import ./job { Job }
import ./plan { Plan }
import ./rules

// Each edit is its own undo.
pub type Edit = swap_with_next(Size) | reverse_pass(Size)

pub type Order {
  pub readonly job: Job,
  pub readonly plan: Plan,
  pub readonly reopenings: List<Reopening>,
}
  // Whatever edits are made, the plan that's shown is a safe one for the order that's shown.
  claim rules.is_safe(@job, @plan.steps)
  claim rules.passes_painted(@plan.steps) == @job.passes
  claim rules.leaves_truck_at(@job, @plan.steps, @job.yard, @plan.end)
  claim cones.is_safe(@job.network, @plan.steps, @reopenings)

pub fn Order.new(take night: Job) -> Order {
  claim if succeeds { identical(result.job, old night) }

  planned = plan.make(night)
  reopenings = cones.schedule(night.network, planned.steps)
  Order { job: night, plan: planned, reopenings }
}

// An edit that can't be planned is refused, and changes nothing.
pub fn Order.apply(edit self, change: Edit) {
  claim if fails { identical(self, old self) }
  claim identical(@job, Job { ..old @job, passes: @job.passes })
  claim if change is :swap_with_next(_) { is_permutation(@job.passes, old @job.passes) }
  claim if change is :reverse_pass(reversed) {
    @job.passes.size == (old @job.passes).size
      and every at, pass in old @job.passes { at == reversed or @job.passes[at] == pass }
  }

  var night = @job
  match change {
    :swap_with_next(at) => night.passes.swap(at, at + 1)
    :reverse_pass(at) => night.passes[at] = night.passes[at].reversed()
  }

  self = Order(night)
}
