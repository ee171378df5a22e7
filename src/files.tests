// Saves on a disk that fails at any call, while the foreman goes on editing.
import sim
import system { FakeDisk, FakeLog }
import tasks
import ./job { Job }
import ./job_file
import ./jobs
import ./samples

const original = samples.six_corners_text([
  "top: white, A B C, dry 30 min, 1 gal/mi",
  "west: white, A D, dry 5 min, 1 gal/mi",
  "middle: yellow, B E, dry 5 min, 1 gal/mi",
])

const paths = Paths { job: "night.job", sheet: "sheet.txt" }

with Fs, Disk, FileInfo, FileControl = FakeDisk.new(), Log = FakeLog.new()

fn open() -> App {
  Fs.files["night.job"] = copy original.bytes
  jobs.open(original)
}

fn on_disk() -> Text { Fs.files["night.job"].utf8_lossy() }

// The folder's sync is the second, and comes after the new file has taken the old one's place.
fn fail_at_the_very_end(edit state: App) {
  before = on_disk()
  Fs.syncs_before_failure = 1
  perform(paths, edit state, :save_order)
  Fs.syncs_before_failure = none
  expect state.notice is some(:warning(_)) and on_disk() != before
}

test "after a save fails with the new file in place, a further edit can be saved" {
  var state = open()
  state.reverse_selected()
  fail_at_the_very_end(edit state)
  state.move_later()
  perform(paths, edit state, :save_order)
  expect state.notice == :info("Saved the order in night.job.")
  expect state.is_saved() and job_file.parse(on_disk()) == state.order.job
}

test "after such a failure, undoing the edit doesn't make the order count as saved" {
  var state = open()
  state.reverse_selected()
  fail_at_the_very_end(edit state)
  state.undo()
  expect not state.is_saved()
  perform(paths, edit state, :save_order)
  expect state.is_saved() and on_disk() == original
}

test "after such a failure, someone else's change still isn't overwritten" {
  var state = open()
  state.reverse_selected()
  fail_at_the_very_end(edit state)
  theirs = on_disk() + "\n# Mind the school."
  Fs.files["night.job"] = copy theirs.bytes
  state.move_later()
  perform(paths, edit state, :save_order)
  expect on_disk() == theirs and not state.is_saved()
}

test "once a save has worked, a failed save's text would be someone else's change" {
  var state = open()
  state.reverse_selected()
  fail_at_the_very_end(edit state)
  theirs = on_disk()
  state.move_later()
  perform(paths, edit state, :save_order)
  Fs.files["night.job"] = copy theirs.bytes
  perform(paths, edit state, :save_order)
  expect on_disk() == theirs and not state.is_saved()
}

test "an order that the screen calls not saved doesn't count as saved" {
  var state = open()
  state.move_later()
  perform(paths, edit state, :save_order)

  // An editor that has had the job open all along writes the old order back.
  Fs.files["night.job"] = copy original.bytes
  perform(paths, edit state, :save_order)
  expect state.notice == :warning("Not saved: the job file has changed since it was opened.")
  expect not state.is_saved()
}

test "a save doesn't freeze the screen behind another run that's stuck in its own save" {
  run_as_written()
  var state = open()
  state.move_later()
  _ = tasks.all(
    () => {
      _ = tasks.sleep(1s)
      began = Clock.monotonic()
      perform(paths, edit state, :save_order)
      expect Clock.monotonic() - began < 10s
      expect state.notice is some(:warning(_)) and not state.is_saved()
    },
    () => io.update("night.job", _ => {
      _ = tasks.sleep(1h)
      copy original.bytes
    }),
  )

  perform(paths, edit state, :save_order)
  expect state.is_saved() and job_file.parse(on_disk()) == state.order.job
}

type Row = Int where 0 <= it <= 2
type CallCount = Int where 0 <= it <= 40  // A save makes fewer than 30 calls.

type Event =
  | move_later(Row)
  | reverse_pass(Row)
  | undo
  | save
  | save_failing_after(CallCount)
  | save_failing_at_the_end

fn make_happen(edit state: App, event: Event) {
  if event is :move_later(row) | :reverse_pass(row) { state.selected = row }
  if event is :save_failing_after(calls) { Fs.failing_calls = [calls] }
  if event is :save_failing_at_the_end { Fs.syncs_before_failure = 1 }
  match event {
    :move_later(_) => state.move_later()
    :reverse_pass(_) => state.reverse_selected()
    :undo => state.undo()
    :save | :save_failing_after(_) | :save_failing_at_the_end =>
      perform(paths, edit state, :save_order)
  }

  Fs.failing_calls = []
  Fs.syncs_before_failure = none
}

// The file always holds an order that the foreman saved, and it's the screen's unless the screen
// says otherwise. A save on a sound disk always works, and outlasts a power cut.
fn check_saves(events: [Event]) {
  var state = open()
  var offered: List<Job> = [state.order.job]
  for event in events + [Event.save] {
    make_happen(edit state, event)
    if event is not :move_later(_) | :reverse_pass(_) | :undo { offered.push(state.order.job) }
    held = job_file.parse(on_disk())
    expect offered.has(held)
    expect held == state.order.job or not state.is_saved()
    if event is :save { expect state.is_saved() }
  }

  Disk.restart(Sim.below(9))
  expect job_file.parse(on_disk()) == state.order.job
}

test "whatever saves have failed, the next one works" (events: List<Event>) { check_saves(events) }

test "a save may fail at any call, and so may the next" {
  failing = Event.save_failing_after(each(0..=40))
  second = each(Event.save_failing_after(0), Event.save_failing_at_the_end, failing)
  check_saves([:reverse_pass(0), failing, :move_later(0), second, :undo, :undo])
}

type Meddling = changes_a_pass | removes_the_file | puts_back_the_original
type SharedEvent = foreman(Event) | someone_else(Meddling)

// Nobody knows of a change until the next save, so what the screen says is judged from then on.
test "whoever else changes the file, an order counts as saved only if the last save worked" (
  events: List<SharedEvent>,
) {
  theirs = original.replace("dry 30 min", "dry 45 min")
  var state = open()
  var last_saved: Job? = state.order.job
  for event in events {
    match event {
      :someone_else(:changes_a_pass) => Fs.files["night.job"] = copy theirs.bytes
      :someone_else(:puts_back_the_original) => Fs.files["night.job"] = copy original.bytes
      :someone_else(:removes_the_file) => _ = Fs.files.swap_remove("night.job")
      :foreman(own) => {
        before = Fs.files.get("night.job").map(contents => contents.utf8_lossy())
        make_happen(edit state, own)
        if own is not :move_later(_) | :reverse_pass(_) | :undo {
          last_saved = if state.notice is some(:info(_)) { job_file.parse(on_disk()) } else { none }
          expect last_saved is none or last_saved == state.order.job
        }

        if before is none { expect not Fs.files.has("night.job") }
        if before == theirs { expect on_disk() == theirs }
      }
    }

    expect state.is_saved() == (last_saved == state.order.job)
  }
}
