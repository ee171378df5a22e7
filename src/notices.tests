test "an order that only gets the truck back sooner is better, and the notice has the seconds" {
  before = Score { lateness: 0, all_open: 3600, back: 1790 }
  expect changes(before, Score { ..before, back: 1789 }, 0)
    == "Lateness still none, All open still 01:00, Back 00:29:50 → 00:29:49"
}
