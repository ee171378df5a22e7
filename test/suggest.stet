// Asks the built program for a better order in a job that's far too large to search in full: a grid
// of 70 by 70 corners, with three passes along every street.
import io
import ./console

const side = 70

fn grid() -> Text {
  var text = "start 21:00\ndrive 15 mph\npaint 5 mph\nflush 8 min\nrefill 20 min\n"
  text.add("tank white 250 gal\ntank yellow 250 gal\n")
  for at in 0..side * side {
    text.add("corner c{at} {at % side * 400} {at / side * 300}\n")
  }

  for line in 0..2 * side {
    corners = List.filled_by(side, at => {
      if line < side { "c{line * side + at}" } else { "c{at * side + line - side}" }
    })

    course = "{corners.join(" ")}, dry 45 min, 16.5 gal/mi"
    text.add("""
      street {line}: {corners.join(" - ")}
      open {line}: by 6:00
      pass {line} center: yellow, {course}
      pass {line} edge: white, {course}, either way
      pass {line} lane: white, {course}, either way
      hold {line} edge: after {line} center

      """)
  }

  text + "yard c0\n"
}

// Returns the job file as it's then saved. The s is pressed while the search is going on.
fn suggest_and_save(job: Str) -> Text {
  io.save("night.job", job)
  var program = console.start()
  program.wait_for("0 center")
  program.press("o")
  program.wait_for("Searching")
  program.press("s")
  program.wait_for("Saved the order")
  program.press("q")
  program.wait_for_end()
  io.read_text("night.job")
}

fn last_line_after_search(job: Str) -> Text {
  io.save("night.job", job)
  var program = console.start()
  program.wait_for("0 center")
  program.press("o")
  program.wait_for("in full.")
  line = program.last_line()
  program.press("qd")
  program.wait_for_end()
  line
}

fn main() {
  job = grid()
  saved = suggest_and_save(job)
  if saved == job { panic("it found no better order") }
  if suggest_and_save(job) != saved { panic("a fresh run suggested another order") }

  notice = last_line_after_search(job)
  if notice != "135 is still late, by 508h10m. The job is too large to search in full." {
    panic("the notice ends with {notice}")
  }
}
