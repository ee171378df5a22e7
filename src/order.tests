import ./samples { six_corners_job }

const top = "top: white, A B C, dry 30 min, 1 gal/mi"
const bottom = "bottom: white, D E F, dry 30 min, 1 gal/mi"

test "an edit gives the plan of a job that was written that way" {
  var order = Order(six_corners_job([top, bottom]))
  order.apply(:swap_with_next(0))
  order.apply(:reverse_pass(1))
  expect order == Order(six_corners_job([bottom, top.replace("A B C", "C B A")]))
}

test "making an edit again undoes it" {
  change = each(Edit.swap_with_next(0), Edit.reverse_pass(0))
  before = Order(six_corners_job([top, bottom]))
  var order = copy before
  order.apply(change)
  expect order != before
  order.apply(change)
  expect order == before
}

test "a pass can't be reversed against a one-way street" {
  before = Order(six_corners_job([top, bottom]))
  var order = copy before
  expect order.apply(:reverse_pass(1)) fails :bad_pass(_, :wrong_way(_))
  expect order == before
}

test "a pass that runs through its first corner can't be reversed, since it would end on its line" {
  var order = Order(six_corners_job(["hook: white, B A D E B C, dry 30 min, 1 gal/mi"]))
  expect order.apply(:reverse_pass(0)) fails :bad_pass(_, :crosses_itself)
}

test "less lateness is better, then an earlier All open, and then an earlier return" {
  scores = [(0, 120, 9), (0, 180, 1), (0, 180, 2), (60, 60, 0)].map(
    ((lateness, all_open, back)) => { Score { lateness, all_open, back } }
  )

  expect every at in 1..scores.size { scores[at - 1] < scores[at] }
}
