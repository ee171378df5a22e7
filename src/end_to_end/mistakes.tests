// Which mistake is reported when a job has several.
import ../main { refusal_of }
import ../samples { small_job }

with main

test "a miswritten line comes first, and then a pass, a bridge, a deadline and a hold" {
  mistakes = [
    ("hold West: after North", "there's no pass North"),
    ("open Oak St: by 23:00", "there's no street Oak St"),
    ("bridge A B over B C", "Main St A-B doesn't cross Main St B-C"),
    ("pass Bad: blue, A B, dry 1 min, 1 gal/mi", "there's no blue tank"),
    ("stripe A B", `a line can't begin with "stripe"`),
  ]

  last = each(0..mistakes.size)
  lines = mistakes[..=last].map(((line, _)) => line)
  expect refusal_of(small_job + lines.join("\n"))
    == "line {14 + last} of the job: {mistakes[last].1}"
}
