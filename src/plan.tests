import ./job_file
import ./samples { six_corners, six_corners_job }

// Each step with the minute that it ends. A drive is shown as the corner that it leads to.
fn outline(passes: [Str]) -> Text {
  night = six_corners_job(passes)
  make(night).steps
    .map(step => {
      what: Text = match step.action {
        :drive(leg) => night.network.corners[leg.hop.to].name
        :paint(stripe) => stripe.pass.name
        :wait(_) => "wait"
        :detour(_) => "detour"
        :flush(_) => "flush"
        :refill => "refill"
      }

      "{what} {step.end / 60}"
    })
    .join(", ")
}

test "with no passes, the truck stays in the yard" { expect outline([]) == "" }

test "the truck goes home around its own line" {
  expect outline(["top: white, A B, dry 30 min, 10 gal/mi"])
    == "top 10, detour 10, E 12, D 14, A 16"
}

test "it waits if the line will be dry sooner than that" {
  expect outline(["top: white, A B, dry 3 min, 10 gal/mi"]) == "top 10, wait 13, A 15"
}

test "it waits when the only other way out is the wrong way" {
  expect outline(["east: white, C F, dry 30 min, 10 gal/mi"])
    == "B 2, C 4, east 14, wait 44, C 46, B 48, A 50"
}

test "a pass starts late enough to reach a crossing line just as that dries" {
  // B is dry at minute 70, and is ten minutes into the second pass.
  expect outline([
    "top: white, C B A, dry 56 min, 1 gal/mi",
    "middle: white, E B, dry 0 min, 1 gal/mi",
  ]) == "B 2, C 4, top 24, detour 24, D 26, E 28, wait 60, middle 70, detour 70, E 72, D 74, A 76"
}

test "the gun is flushed only when the color changes" {
  expect outline([
    "one: white, A B, dry 0 min, 1 gal/mi",
    "two: white, B E, dry 0 min, 1 gal/mi",
    "three: yellow, E D A, dry 0 min, 1 gal/mi",
  ]) == "one 10, two 20, flush 25, three 45"
}

test "a pass may use the last drop, but not a drop more" {
  first = "one: white, A B, dry 0 min, 20 gal/mi"
  expect outline([first, "two: white, B A, dry 0 min, 10 gal/mi"]) == "one 10, two 20"
  expect outline([first, "two: white, B A, dry 0 min, 10.01 gal/mi"])
    == "one 10, A 12, refill 27, B 29, two 39"
}

test "a refill fills every tank" {
  expect outline([
    "one: white, A B, dry 0 min, 20 gal/mi",
    "two: yellow, B A, dry 0 min, 20 gal/mi",
    "three: yellow, A B, dry 0 min, 20 gal/mi",
    "four: white, B A, dry 0 min, 30 gal/mi",
  ]) == "one 10, flush 15, two 25, refill 40, three 50, flush 55, four 65"
}

test "a pass that no tank can finish is refused" {
  expect outline(["long: white, A B C, dry 0 min, 16 gal/mi"]) fails Refusal.bad_pass(
    _,
    :outlasts_tank(_),
  )
}

test "a pass that would strand the truck is refused" {
  text = "{six_corners}\ncorner G 1 1\nstreet Lane: A > G\npass in: white, A G, dry 1 min, 1 gal/mi"
  expect make(job_file.parse(text)) fails Refusal.no_route(6, 0)
}

test "a turn ends with its pass, and the last is the drive home" {
  planned = make(six_corners_job(["east: white, C F, dry 30 min, 10 gal/mi"]))
  expect planned.turn(0).size == 3 and planned.turn(0)[2].action is :paint(_)
  expect planned.turn(1).size == 4 and time_waiting(planned.turn(1)) == 1800
  expect planned.end == 3000
}
