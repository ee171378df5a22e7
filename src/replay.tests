// Writes job files for generated towns, and has the model crew follow each printed sheet.
import ./crew
import ./job_file
import ./plan
import ./sheet
import ./towns { Grid, GridCorner, Sketch, Town }

fn check(town: Town) {
  night = job_file.parse(town.job_text())
  if crew.is_possible(town) {
    _ = crew.follow(town, sheet.text(night, plan.make(night)))
  } else {
    expect plan.make(night) fails :no_route(_, _)
  }
}

test "a crew that follows the sheet breaks no rule and wastes no time" (
  grid: Grid,
  sketches: List<Sketch>,
) {
  check(grid.town(sketches))
}

test "the same, in a town with a one-way ring" (yard: GridCorner, sketches: List<Sketch>) {
  check(Grid { links: towns.one_way_ring, yard }.town(sketches))
}
