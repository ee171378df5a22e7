// These tests run the real main on a fake terminal. Time is simulated, so waiting takes no time.
import sim
import sockets { FakeSignals }
import system { FakeDisk, FakeEnv, FakeLog, FakeStdin, FakeStdout }
import unix { FakeTerminal }
import ./samples { old_town, six_corners_text }

fn disk_with_job() -> FakeDisk {
  var disk = FakeDisk.new()
  disk.files["night.job"] = copy old_town.bytes
  disk
}

with Env = FakeEnv { vars: Map(), arguments: ["night.job"] },
  Fs, Disk, FileInfo, FileControl = disk_with_job(),
  Log = FakeLog.new(),
  Signals = FakeSignals.new(),
  Stdin = FakeStdin { input: [], stays_open: true },
  Stdout, Console = FakeStdout.new(),
  Terminal = FakeTerminal.new()

test "q quits, and the terminal is put back" {
  // If the q were lost, the program would rightly keep running.
  run_as_written()
  Stdin.after(1s, "q")
  expect main() == 0 and Terminal.mode is :normal
  expect Stdout.out.contains("Old Town")
}

test "Ctrl-C isn't a success" {
  run_as_written()
  Stdin.after(1s, "\x03")
  expect main() == 130
}

test "the terminal is put back after SIGTERM" {
  run_as_written()  // If the signal were lost, the program would rightly keep running.
  Signals.after(1s, :term)
  _ = main()
  expect Terminal.mode is :normal and Signals.exit_signal == :term
}

test "it says so if there's no terminal" {
  Terminal.attached = false
  expect main() == 1 and Log.lines.any(line => line.contains("can't use the terminal"))
}

test "--print needs no terminal" {
  Terminal.attached = false
  Env.arguments = ["night.job", "--print"]
  expect main() == 0 and Stdout.out.starts_with("Old Town: crew sheet\n")
}

test "a job that can't be planned is refused, with the reason" {
  (pass, message) = each(
    ("a: white, A C, dry 1 min, 1 gal/mi", "line 21 of the job: no block joins A and C"),
    ("a: white, F E, dry 1 min, 1 gal/mi", "a would go the wrong way on Bottom F-E"),
    (
      "a: white, A B A, dry 1 min, 1 gal/mi",
      "a would run into its own wet line, so split it in two",
    ),
    (
      "a: white, A B, dry 1 min, 31 gal/mi",
      "a needs 31.00 gal and the tank holds 30.00, so split it up",
    ),
  )
  Fs.files["night.job"] = six_corners_text([pass]).into_bytes()
  expect main() == 1 and Log.lines == ["wetpaint: {message}"]
}

test "a missing job is reported" {
  Env.arguments = ["other.job"]
  expect main() == 1 and Log.lines == [`wetpaint: "other.job": no such file or folder`]
}

fn exit_code_after(keys: Str) -> u8 {
  Stdin.after(1s, keys)
  main()
}

const first_reversed: Text = old_town.replace("yellow, E F G H", "yellow, H G F E")

test "s saves the order, and so does s on the way out" {
  run_as_written()
  expect exit_code_after(each("rsq", "rqs", "JsKrsq")) == 0
  expect Fs.files["night.job"] == first_reversed and not Stdout.out.contains("wasn't saved")
}

test "an order that isn't saved is printed, and the file is left alone" {
  run_as_written()
  (keys, code) = each(("rqd", 0), ("r\x03", 130))
  expect exit_code_after(keys) == code and Fs.files["night.job"] == old_town
  expect Stdout.out.contains("This order wasn't saved:\n1. Main center, west H-G-F-E\n")
}

test "if the save fails, the program says so and doesn't quit" {
  run_as_written()
  Fs.free_bytes = 0
  Stdin.after(2s, "\x03")
  expect exit_code_after("rqs") == 130
  expect Stdout.out.contains("Not saved") and Fs.files["night.job"] == old_town
}

test "a job file that someone else has edited isn't overwritten" {
  edited = old_town.replace("dry 25 min", "dry 45 min")
  var state = App(load(old_town), old_town)
  state.reverse_selected()
  Fs.files["night.job"] = copy edited.bytes
  files.perform(files.Paths { job: "night.job", sheet: "sheet.txt" }, edit state, :save_order)
  expect Fs.files["night.job"] == edited and not state.is_saved()
  expect state.notice == :warning("Not saved: the job file has changed since it was opened.")
}

test "after a failing disk and a power cut, the job is whole, and is new if the screen said so" {
  simulate(() => sim.with_crashes(() => {
    var state = App(load(old_town), old_town)
    state.reverse_selected()
    files.perform(files.Paths { job: "night.job", sheet: "sheet.txt" }, edit state, :save_order)
    if state.is_saved() { Log.line("saved") }
  }))

  Disk.restart(Sim.below(9))
  saved = Fs.files["night.job"]
  expect saved == first_reversed or (saved == old_town and not Log.lines.has("saved"))
}

test "w writes the sheet for the order on the screen" {
  run_as_written()
  expect exit_code_after("rwqd") == 0
  expected = load(first_reversed)
  expect Fs.files["crew-sheet.txt"] == sheet.text(expected.job, expected.plan)
}

test "the sheet never replaces the job" {
  run_as_written()
  Env.arguments = ["night.job", "--sheet", "./night.job"]
  Stdin.after(2s, "q")
  expect exit_code_after("w") == 0
  expect Fs.files["night.job"] == old_town and Stdout.out.contains("it would replace the job file")
}
