// Lines such as "hold Main edge: after Main center".
import ../main { printed_sheet, refusal_of }
import ../samples { short_job }

with main

test "a wrong hold, or one that the order breaks, is refused with its line number" {
  miswritten = `44 of the job: expected something like "hold Main edge: after Main center"`
  sound = "hold 2nd center: after Main center"
  (lines, message) = each(
    (
      "hold Main center: after 2nd center",
      "44 of the job: Main center is held after 2nd center, but comes before it",
    ),
    (
      "{sound}\nhold Main center: after 3rd center\nhold Main center: after 2nd center",
      "45 of the job: Main center is held after 3rd center, but comes before it",
    ),
    ("hold Canal lane: after Canal lane", "44 of the job: Canal lane can't be held after itself"),
    ("hold Canal lane: after Elm lane", "44 of the job: there's no pass Elm lane"),
    ("hold canal lane: after Main center", "44 of the job: there's no pass canal lane"),
    ("hold Canal lane: after Main  center", "44 of the job: there's no pass Main  center"),
    ("hold Canal lane: after Maincenter", "44 of the job: there's no pass Maincenter"),
    ("{sound}\n{sound}", "45 of the job: an earlier line already gives that hold"),
    ("hold Canal lane: before Main center", miswritten),
    ("hold Canal lane after Main center", miswritten),
    ("hold Canal lane: after", miswritten),
    ("hold : after Main center", miswritten),
  )
  expect refusal_of(short_job + lines) == "line {message}"
}

test "a hold that's kept changes nothing on the sheet" {
  expect printed_sheet(samples.second_held) == printed_sheet(short_job)
}
