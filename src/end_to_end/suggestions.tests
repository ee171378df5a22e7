// What o leaves in the job file.
import ../main { exit_code_after, printed_sheet, saved_after }
import ../samples { old_town, short_job }

with main

test "o saves nothing" {
  run_as_written()
  expect exit_code_after("oqd") == 0 and Fs.files["night.job"] == old_town
  expect Stdout.out.contains("This order wasn't saved:")
}

test "an undo that's typed ahead isn't lost, so s saves the foreman's own order" {
  expect saved_after(old_town, each("\t", "\t\t") + each("ous", "ouous")) == old_town
}

test "a suggestion reverses a marked pass, whose line keeps its mark and its comment" {
  lines = short_job.lines()
  marked = "{lines[42]}, either way  # no arrows"
  saved = saved_after(short_job.replace(lines[42], marked), "os")
  passes: List<Text> = [
    lines[39],
    marked.replace("C G K", "K G C"),
    lines[38],
    lines[41],
    lines[40],
  ]
  expect saved == "{lines[..38].join("\n")}\n{passes.join("\n")}\n"

  printed = printed_sheet(saved)
  expect printed.contains("23:18:58  Done")
    and printed.lines().last()?.starts_with("23:33  ") == true
}
