fn mile(from: Size, to: Size) -> Hop { Hop { from, to, street: 0, feet: 5280 } }

// A line 0 - 1 - 2. Its first block and corner 1 are dry at 1600, and its second block at 2200.
fn one_line() -> WetPaint {
  var paint = WetPaint()
  paint.add(7, nonstop([mile(0, 1), mile(1, 2)], 6, 0), 1000)
  paint
}

// It takes a minute.
fn delay_on(from: Size, to: Size, start: Time) -> Seconds? {
  one_line().conflict_on(Leg(mile(from, to), 60, start))?.delay()
}

test "each leg starts as the last one ends" {
  expect nonstop([mile(0, 1), mile(1, 2)], 7, 5).map(leg => (leg.start, leg.end))
    == [(5, 520), (520, 1035)]
}

test "a block is closed both ways until the second that it's dry" {
  expect delay_on(0, 1, 1599) == 1 and delay_on(1, 0, 1599) == 1
  expect delay_on(0, 1, 1600) is none and delay_on(1, 0, 1600) is none
}

test "a cross street is held up where the line runs through" {
  expect delay_on(9, 1, 1539) == 1 and delay_on(9, 1, 1540) is none
}

test "the corners at a line's ends stay open" {
  expect delay_on(9, 0, 1200) is none and delay_on(9, 2, 1200) is none
}

test "the worst conflict needn't be the first" {
  conflict = one_line().worst_conflict(nonstop([mile(0, 1), mile(1, 2)], 60, 1500))
  expect conflict
    == Conflict { spot: :block(1, 2), line: Line { pass: 7, dry_at: 2200 }, reached_at: 1560 }
}
