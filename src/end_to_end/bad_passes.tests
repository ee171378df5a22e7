// Passes that can't be painted as they're written, and the advice on splitting one.
import ../main { cone_rows, exit_code, refusal_of }
import ../samples { six_corners_text, where_to_split }

with main

test "a job that can't be planned is refused, with the reason" {
  (pass, message) = each(
    ("a: white, A C, dry 1 min, 1 gal/mi", "line 21 of the job: no block joins A and C"),
    ("a: white, F E, dry 1 min, 1 gal/mi", "a would go the wrong way on Bottom F-E"),
    (
      "a: white, A B A, dry 1 min, 1 gal/mi",
      "a would run into its own line, so split it in two. {where_to_split}",
    ),
    (
      "a: white, C B E D A B, dry 1 min, 1 gal/mi",
      "a would run into its own line, so split it in two. {where_to_split}",
    ),
    (
      "a: white, A B, dry 1 min, 31 gal/mi",
      "a needs 31.00 gal and the tank holds 30.00, so split it up. {where_to_split}",
    ),
  )
  Fs.files["night.job"] = six_corners_text([pass]).into_bytes()
  expect exit_code() == 1 and Log.lines == ["wetpaint: {message}"]
}

// Oak St meets Main St at B, and the tank doesn't last from A to C. Each course is a pass's.
fn long_line(courses: [Str]) -> Text {
  passes = courses.map(course => "pass Edge {course}: white, {course}, dry 30 min, 16.5 gal/mi")
  """
    {samples.truck.replace("30 gal", "6 gal")}
    corner A 0 0
    corner B 1100 0
    corner C 2200 0
    corner N 1100 500
    yard C
    street Main St: A - B - C
    street Oak St: B - N
    {passes.join("\n")}
    """
}

test "advice to split a pass says where" {
  (text, advice) = each(
    (
      long_line(["A B C"]).replace("Edge A B C", "Edge"),
      "Edge needs 6.88 gal and the tank holds 6.00, so split it up.",
    ),
    (
      samples.square.replace("D A,", "D A B C D A,"),
      "West edge would run into its own line, so split it in two.",
    ),
  )
  expect refusal_of(text) == "{advice} {where_to_split}"
}

test "a split at a junction leaves the cross street without cones, and one in mid-block doesn't" {
  expect cone_rows(long_line(["A B", "B C"])).map(row => copy row[7..])
    == ["Main St, once #2 is dry"]

  mid_block = long_line(["A B X", "X C"])
    .replace("yard", "corner X 1650 0\nyard")
    .replace("B - C", "B - X - C")
  expect cone_rows(mid_block)
    == ["22:35  Oak St, once #1 across B is dry", "22:58  Main St, once #2 is dry"]
}
