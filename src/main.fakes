// The machine on which main.tests and the tests in end_to_end/ run the real main, and the ways that
// they run it. Time is simulated, so waiting takes no time.
import sockets { FakeSignals }
import system { FakeDisk, FakeEnv, FakeLog, FakeStdin, FakeStdout }
import unix { FakeTerminal }
import ./samples { old_town }

fn disk_with_job() -> FakeDisk {
  var disk = FakeDisk.new()
  disk.files["night.job"] = copy old_town.bytes
  disk
}

with Env = FakeEnv { vars: Map(), arguments: ["night.job"] },
  Fs, Disk, FileInfo, FileControl = disk_with_job(),
  Log = FakeLog.new(),
  Signals = FakeSignals.new(),
  Stdin = FakeStdin { input: [], stays_open: true },
  Stdout, Console = FakeStdout.new(),
  Terminal = FakeTerminal.new()

pub fn exit_code() -> u8 { main() }

pub fn exit_code_after(keys: Str) -> u8 {
  Stdin.after(1s, keys)
  main()
}

// Presses the keys, which have to leave nothing unsaved, and returns what the file then holds.
pub fn saved_after(take text: Text, keys: Str) -> Text {
  run_as_written()
  Fs.files["night.job"] = text.into_bytes()
  Stdin.after(2s, "qd")
  expect exit_code_after(keys) == 0
  expect not Stdout.out.contains("wasn't saved")
  Fs.files["night.job"].utf8_lossy()
}

pub fn printed_sheet(take text: Text) -> Text {
  Fs.files["night.job"] = text.into_bytes()
  Env.arguments = ["night.job", "--print"]
  Stdout.out.clear()
  expect main() == 0
  Stdout.out.utf8_lossy()
}

pub fn cone_rows(text: Str) -> List<Text> {
  printed = printed_sheet(text)
  rows = printed.cut_text("CONES UP\n").1 else panic("the sheet has no cones")
  rows.lines().map(row => copy row)
}

// What the program says of a job that it won't open, with --print or without.
pub fn refusal_of(text: Str) -> Text {
  Fs.files["night.job"] = copy text.bytes
  Env.arguments = if each(true, false) { ["night.job", "--print"] } else { ["night.job"] }
  Terminal.attached = false  // Or else a job that did open would wait for a key.
  Stdout.out.clear()
  expect main() == 1 and Log.lines.size == 1 and Stdout.out.is_empty()
  Log.lines[0].trim_prefix("wetpaint: ")
}
