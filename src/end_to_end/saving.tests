// Saving the order with s, and writing the sheet with w.
import sim
import ../files
import ../jobs { open, sheet_of }
import ../keyboard { Key }
import ../main { exit_code, exit_code_after, printed_sheet }
import ../samples { first_reversed, old_town, small_job }

with main

test "s saves the order, and so does s on the way out" {
  run_as_written()
  expect exit_code_after(each("rsq", "rqs", "JsKrsq")) == 0
  expect Fs.files["night.job"] == first_reversed and not Stdout.out.contains("wasn't saved")
}

test "an order that isn't saved is printed, and the file is left alone" {
  run_as_written()
  (keys, code) = each(("rqd", 0), ("r{Key.interrupt}", 130))
  expect exit_code_after(keys) == code and Fs.files["night.job"] == old_town
  expect Stdout.out.contains("This order wasn't saved:\n1. Main center, west H-G-F-E\n")
}

test "if the save fails, the program says so and doesn't quit" {
  run_as_written()
  Fs.free_bytes = 0
  Stdin.after(2s, Key.interrupt.typed)
  expect exit_code_after("rqs") == 130
  expect Stdout.out.contains("Not saved") and Fs.files["night.job"] == old_town
}

test "a job file that someone else has edited isn't overwritten" {
  edited = old_town.replace("dry 25 min", "dry 45 min")
  var state = open(old_town)
  state.reverse_selected()
  Fs.files["night.job"] = copy edited.bytes
  files.perform(files.Paths { job: "night.job", sheet: "sheet.txt" }, edit state, :save_order)
  expect Fs.files["night.job"] == edited and not state.is_saved()
  expect state.notice == :warning("Not saved: the job file has changed since it was opened.")
}

test "after a failing disk and a power cut, the job is whole, and is new if the screen said so" {
  simulate(() => sim.with_crashes(() => {
    var state = open(old_town)
    state.reverse_selected()
    files.perform(files.Paths { job: "night.job", sheet: "sheet.txt" }, edit state, :save_order)
    if state.is_saved() { Log.line("saved") }
  }))

  Disk.restart(Sim.below(9))
  saved = Fs.files["night.job"]
  expect saved == first_reversed or (saved == old_town and not Log.lines.has("saved"))
}

test "w writes the sheet for the order on the screen" {
  run_as_written()
  expect exit_code_after("rwqd") == 0
  expect Fs.files["crew-sheet.txt"] == sheet_of(first_reversed)
}

test "the sheet never replaces the job" {
  run_as_written()
  Env.arguments = ["night.job", "--sheet", "./night.job"]
  Stdin.after(2s, "q")
  expect exit_code_after("w") == 0
  expect Fs.files["night.job"] == old_town and Stdout.out.contains("it would replace the job file")
}

test "with --sheet, w writes to that file just what --print gives" {
  run_as_written()
  printed = printed_sheet(small_job)
  Env.arguments = ["night.job", "--sheet", "out.txt"]
  Stdin.after(2s, "q")
  expect exit_code_after("w") == 0 and Stdout.out.contains("Wrote the crew's sheet to out.txt.")
  expect Fs.files["out.txt"] == printed and not Fs.files.has("crew-sheet.txt")
}

test "--print ignores --sheet" {
  Fs.files["night.job"] = copy small_job.bytes
  Env.arguments = ["night.job", "--print", "--sheet", "out.txt"]
  expect exit_code() == 0 and Stdout.out == sheet_of(small_job)
  expect Fs.files.keys() == ["night.job"]
}
