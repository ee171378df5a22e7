// Keys do the same however fast they're typed.
import ../keyboard { Key }
import ../main { exit_code }
import ../samples

with main

// What the foreman is left with: the job file, and the order on the screen if that isn't saved.
type Outcome { file: Text, unsaved: Text?, exit_code: u8 }

// Types the keys this far apart, and then Ctrl-C. The job is quick to search, and a suggestion's
// notice takes two lines.
fn outcome_of(keys: [Key], gap: Duration) -> Outcome {
  Fs.files["night.job"] = copy samples.main_st_due.bytes
  Stdin.input.clear()
  Stdin.scheduled.clear()
  Stdout.out.clear()
  for at, key in keys + [Key.interrupt] { Stdin.after(1s + gap * at, key.typed) }

  exit_code = exit_code()
  printed = Stdout.out.utf8_lossy()
  unsaved = printed.cut_text("This order wasn't saved:").1.map(order => copy order)
  Outcome { file: Fs.files["night.job"].utf8_lossy(), unsaved, exit_code }
}

fn check_typing(keys: [Key], gap: Duration, rows: Int) {
  run_as_written()
  Terminal.rows = rows
  expect outcome_of(keys, gap) == outcome_of(keys, 1s)
}

type Keys = List<Key> where it.size <= 10

test "the order that's shown and saved doesn't depend on how fast the keys are typed" (
  keys: Keys,
  pace: u8,
  rows: u8,
) {
  check_typing(keys, [0ms, 1ms, 30ms][pace % 3], 6 + rows % 20)
}

// The list doesn't fit this screen, and the r shows which pass is selected.
test "the same, for each key straight after o, on each page" {
  tabs = List.filled(each(0..3), Key.tab)
  check_typing(
    [Key.next, Key.next] + tabs + [Key.suggest, each(Key.all), Key.reverse_pass],
    0ms,
    13,
  )
}

test "the same, where a search's notice cuts the list short" {
  check_typing([:next, :next, :map, :suggest, :page_down, :reverse_pass], 0ms, 6)
}

test "the same, for each key straight after q or Esc, with an order that isn't saved" {
  asked = [Key.later, Key.quit] + List.filled(each(0, 1), Key.escape)
  check_typing(asked + [each(Key.all), Key.reverse_pass, Key.save], 0ms, 24)
}
