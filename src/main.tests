// These tests run the real main on a fake terminal. Time is simulated, so waiting takes no time.
import sockets { FakeSignals }
import system { FakeDisk, FakeEnv, FakeLog, FakeStdin, FakeStdout }
import unix { FakeTerminal }
import ./samples { old_town, six_corners_text }

fn disk_with_job() -> FakeDisk {
  var disk = FakeDisk.new()
  disk.files["night.job"] = copy old_town.bytes
  disk
}

with Env = FakeEnv { vars: Map(), arguments: ["night.job"] },
  Fs, Disk, FileInfo, FileControl = disk_with_job(),
  Log = FakeLog.new(),
  Signals = FakeSignals.new(),
  Stdin = FakeStdin { input: [], stays_open: true },
  Stdout, Console = FakeStdout.new(),
  Terminal = FakeTerminal.new()

test "q quits, and the terminal is put back" {
  // If the q were lost, the program would rightly keep running.
  run_as_written()
  Stdin.after(1s, "q")
  expect main() == 0 and Terminal.mode is :normal
  expect Stdout.out.contains("Old Town")
}

test "Ctrl-C isn't a success" {
  run_as_written()
  Stdin.after(1s, "\x03")
  expect main() == 130
}

test "the terminal is put back after SIGTERM" {
  run_as_written()  // If the signal were lost, the program would rightly keep running.
  Signals.after(1s, :term)
  _ = main()
  expect Terminal.mode is :normal and Signals.exit_signal == :term
}

test "it says so if there's no terminal" {
  Terminal.attached = false
  expect main() == 1 and Log.lines.any(line => line.contains("can't use the terminal"))
}

test "--print needs no terminal" {
  Terminal.attached = false
  Env.arguments = ["night.job", "--print"]
  expect main() == 0 and Stdout.out.starts_with("Old Town: crew sheet\n")
}

test "a job that can't be planned is refused, with the reason" {
  (pass, message) = each(
    ("a: white, A C, dry 1 min, 1 gal/mi", "line 21 of the job: no block joins A and C"),
    ("a: white, F E, dry 1 min, 1 gal/mi", "a would go the wrong way on Bottom F-E"),
    (
      "a: white, A B A, dry 1 min, 1 gal/mi",
      "a would run into its own wet line, so split it in two",
    ),
    (
      "a: white, A B, dry 1 min, 31 gal/mi",
      "a needs 31.00 gal and the tank holds 30.00, so split it up",
    ),
  )
  Fs.files["night.job"] = six_corners_text([pass]).into_bytes()
  expect main() == 1 and Log.lines == ["wetpaint: {message}"]
}

test "a missing job is reported" {
  Env.arguments = ["other.job"]
  expect main() == 1 and Log.lines == [`wetpaint: "other.job": no such file or folder`]
}
