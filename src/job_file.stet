// Reads a job from the text that the foreman writes. README.md describes the format.
import ./crossings
import ./job { Job, Truck }
import ./job_file/draft { Draft }
import ./job_file/look_up
import ./job_file/mistakes { missing, on_line }
import ./job_file/street_checks

// Only the first mistake is reported, so the order of these steps matters.
pub fn parse(text: Str) -> Job {
  claim if succeeds {
    result.network.is_measured() and result.network.has_no_twins()
  }

  claim if succeeds { crossings.are_all_known(result.network) }

  var draft = Draft()
  for at, line in text.lines() {
    line_number = at + 1
    on_line(line_number, () => draft.add_line(line.replace("\t", " "), line_number))
  }

  passes = look_up.passes(draft)

  // This comes first, since no bridge line is a cure for it.
  street_checks.check_for_skipped_corners(draft.network)
  network = look_up.network_with_bridges(draft)
  street_checks.check_for_unmarked_crossings(network)

  start = draft.start else fail missing("start 22:00")
  deadlines = look_up.deadlines(draft, start)
  holds = look_up.holds(draft, passes)
  Job {
    title: draft.title else "Striping",
    start,
    yard: draft.yard else fail missing("yard A"),
    network,
    truck: Truck {
      driving_speed: draft.driving_speed else fail missing("drive 15 mph"),
      painting_speed: draft.painting_speed else fail missing("paint 5 mph"),
      flush_time: draft.flush_time else fail missing("flush 8 min"),
      refill_time: draft.refill_time else fail missing("refill 20 min"),
      tanks: draft.tanks,
    },
    passes,
    deadlines,
    holds,
  }
}
