// Starting and stopping. The tests in end_to_end/ run main too, with a file for each subject.
import ./keyboard { Key }

with main

test "q quits, and the terminal is put back" {
  // If the q were lost, the program would rightly keep running.
  run_as_written()
  Stdin.after(1s, "q")
  expect main() == 0 and Terminal.mode is :normal
  expect Stdout.out.contains("Old Town")
}

test "Ctrl-C isn't a success" {
  run_as_written()
  Stdin.after(1s, Key.interrupt.typed)
  expect main() == 130
}

test "the terminal is put back after SIGTERM" {
  run_as_written()  // If the signal were lost, the program would rightly keep running.
  Signals.after(1s, :term)
  _ = main()
  expect Terminal.mode is :normal and Signals.exit_signal == :term
}

test "it says so if there's no terminal" {
  Terminal.attached = false
  expect main() == 1 and Log.lines.any(line => line.contains("can't use the terminal"))
}

test "--print needs no terminal" {
  Terminal.attached = false
  Env.arguments = ["night.job", "--print"]
  expect main() == 0 and Stdout.out.starts_with("Old Town: crew sheet\n")
}

test "a missing job is reported" {
  Env.arguments = ["other.job"]
  expect main() == 1 and Log.lines == [`wetpaint: "other.job": no such file or folder`]
}
