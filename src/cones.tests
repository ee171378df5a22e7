import ./job_file
import ./samples

// Each street with the minute that it reopens, and the corner where a line across it holds it.
fn outline(passes: [Str]) -> Text {
  night = samples.six_corners_job(passes)
  network = night.network
  rows = schedule(night, plan.make(night).steps).map(found => {
    across = if found.across_corner is some(corner) {
      " at {network.corners[corner].name}"
    } else {
      ""
    }

    "{network.streets[found.street]} {found.cone_time / 60}{across}"
  })

  rows.join(", ")
}

test "a street that no paint touches isn't listed" {
  expect outline([]) == ""
  expect outline(["one: white, A B, dry 30 min, 1 gal/mi"]) == "Top 40"
}

test "a cross street waits for the line through its corner" {
  expect outline(["one: white, A B C, dry 30 min, 1 gal/mi"]) == "Middle 40 at B, Top 50"
}

test "the slowest line decides, even if it wasn't painted last" {
  expect outline([
    "slow: white, A B, dry 90 min, 1 gal/mi",
    "fast: white, B C, dry 1 min, 1 gal/mi",
  ]) == "Top 100"
}

test "a dry street stays closed for a line that will cross it later" {
  expect outline(["one: white, E B, dry 1 min, 1 gal/mi", "two: white, C B A, dry 5 min, 1 gal/mi"])
    == "Middle 31 at B, Top 41"
}

test "a pass that turns a corner closes both streets" {
  expect outline(["one: white, A D E, dry 5 min, 1 gal/mi"]) == "West 15, Bottom 25"
}

test "a street in two pieces has one cone time, even if its name is typed another way" {
  typed = each("West  End", "West \tEnd", "west end")
  night = job_file.parse(
    samples.six_corners_text([
      "fast: white, A D, dry 1 min, 1 gal/mi",
      "slow: white, D G, dry 30 min, 1 gal/mi",
    ]).replace("West:", "West End:") + "\ncorner G 0 -5280\nstreet {typed}: D - G"
  )
  expect schedule(night, plan.make(night).steps)
      .map(found => "{night.network.streets[found.street]} {found.cone_time / 60}")
    == ["West End 50"]
}
