// The running order as the foreman edits it, always with the plan that goes with it.
import ./cones { Reopening }
import ./job { Job }
import ./plan { Plan }

// Each edit is its own undo.
pub type Edit = swap_with_next(Size) | reverse_pass(Size)

pub type Order {
  pub readonly job: Job,
  pub readonly plan: Plan,
  pub readonly reopenings: List<Reopening>,
}

pub fn Order.new(take night: Job) -> Order {
  planned = plan.make(night)
  reopenings = cones.schedule(night.network, planned.steps)
  Order { job: night, plan: planned, reopenings }
}

// An edit that can't be planned is refused, and changes nothing.
pub fn Order.apply(edit self, change: Edit) {
  var night = @job
  match change {
    :swap_with_next(at) => night.passes.swap(at, at + 1)
    :reverse_pass(at) => night.passes[at] = night.passes[at].reversed()
  }

  self = Order(night)
}
