// Jobs that several test files share.
import ./job { Job }
import ./job_file

pub const old_town: Str = embed "../examples/old-town.job"

pub const first_reversed: Text = old_town.replace("yellow, E F G H", "yellow, H G F E")

// The example's first five passes. This has 43 lines.
pub const short_job: Text = old_town.lines()[..43].join("\n") + "\n"

pub const main_st_due: Text = "open main  st: by 23:20\n{short_job}"

pub const three_due: Text =
  "{short_job}open Canal St: by 23:20\nopen Main St: by 00:10\nopen Elm St: by 22:05\n"

pub const canal_st_set: Text = "{short_job}open Canal St: at 00:30\n"

pub const one_set_one_late: Text = "open 2nd  ave: at 23:45\n{short_job}open Main St: by 23:20\n"

pub const elm_st_set: Text = "{short_job}open Canal St: at 23:20\nopen Elm St: at 03:00\n"

pub const second_held: Text = "{short_job}hold 2nd center: after Main center\n"

// Each block is a mile, which takes two minutes to drive and ten to paint. This has 20 lines.
//
//     A - B - C
//     |   |   |
//     D - E > F
pub const six_corners = """
  start 0:00
  drive 30 mph
  paint 6 mph
  flush 5 min
  refill 15 min
  tank white 30 gal
  tank yellow 30 gal
  corner A 0 5280
  corner B 5280 5280
  corner C 10560 5280
  corner D 0 0
  corner E 5280 0
  corner F 10560 0
  yard A
  street Top: A - B - C
  street Bottom: D - E > F
  street West: A - D
  street Middle: B - E
  street East: C - F
  # Passes
  """

pub fn six_corners_text(passes: [Str]) -> Text {
  six_corners + passes.map(pass => "\npass {pass}").join("")
}

pub fn six_corners_job(passes: [Str]) -> Job { job_file.parse(six_corners_text(passes)) }

// The first six lines of a small job.
pub const truck = """
  start 22:00
  drive 15 mph
  paint 5 mph
  flush 8 min
  refill 20 min
  tank white 30 gal
  """

// Two passes along one street. This has 13 lines.
pub const small_job: Text = """
  {truck}
  corner A 0 0
  corner B 1100 0
  corner C 2200 0
  yard A
  street Main St: A - B - C
  pass West: white, A B, dry 10 min, 16.5 gal/mi
  pass East: white, B C, dry 60 min, 16.5 gal/mi

  """

//     E <-------- D
//     A --> B --> C
pub const divided_road: Text = """
  {truck}
  corner A 0 0
  corner B 1000 0
  corner C 1500 0
  corner D 1500 60
  corner E 0 60
  yard A
  street Grand Blvd: A > B > C > D > E > A
  pass Lane line: white, A B, dry 10 min, 4.2 gal/mi
  """

//     D - C
//     |   |
//     A - B
pub const square: Text = """
  {truck}
  corner A 0 0
  corner B 600 0
  corner C 600 400
  corner D 0 400
  yard D
  street Court Sq: A - B - C - D - A
  pass West edge: white, D A, dry 30 min, 16.5 gal/mi
  """

// What has to follow any advice to split a pass.
pub const where_to_split: Text = "Neither half paints the corner at the split, "
  + "so use one that no other street meets. Add one in mid-block if need be."

// Main St and Mill Rd cross in the middle, where there's no corner. This has 16 lines.
//
//         N
//         | \
//     W ----- E
//       \ |
//         S
pub const crossroads: Text = """
  {truck}
  corner W 0 900
  corner E 2200 900
  corner N 1100 1800
  corner S 1100 0
  yard W
  street Main St: W - E
  street Mill Rd: N - S
  street Ring Rd: E - N
  street Depot Rd: S - W
  pass Main edge: white, W E, dry 15 min, 16.5 gal/mi
  """

pub const overpass: Text = "{crossroads}\nbridge W E over N S"

pub const junction: Text = crossroads
  .replace("yard", "corner X 1100 900\nyard")
  .replace("W - E", "W - X - E")
  .replace("N - S", "N - X - S")
  .replace("W E,", "W X E,")

// One pass along a street of these corners, each 400 feet east of the last.
pub fn long_street(names: [Text]) -> Job {
  corners = List.filled_by(names.size, at => "corner {names[at]} {400 * at} 0")
  job_file.parse("""
    {truck}
    {corners.join("\n")}
    yard {names[0]}
    street Main St: {names.join(" - ")}
    pass Main edge: white, {names.join(" ")}, dry 15 min, 16.5 gal/mi
    """)
}

// Corners A1 to E5, with three passes along each of its ten streets.
pub fn five_by_five() -> Text {
  (letters, numbers) = (["A", "B", "C", "D", "E"], ["1", "2", "3", "4", "5"])
  var text = "start 21:00\n{old_town.lines()[4..8].join("\n")}\n"
  text.add("tank white 100 gal\ntank yellow 100 gal\n")
  for north, letter in letters {
    for east, number in numbers {
      text.add("corner {letter}{number} {800 * east} {800 * north}\n")
    }
  }

  rows = letters.map(letter => (letter, numbers.map(number => letter + number)))
  columns = numbers.map(number => (number, letters.map(letter => letter + number)))
  for (name, corners) in rows + columns {
    (forth, back) = (corners.join(" "), corners.reversed().join(" "))
    text.add("""
      street {name}: {corners.join(" - ")}
      pass {name} center: yellow, {forth}, dry 10 min, 33 gal/mi
      pass {name} edge: white, {forth}, dry 10 min, 16.5 gal/mi
      pass {name} far edge: white, {back}, dry 10 min, 16.5 gal/mi

      """)
  }

  text + "yard A1\n"
}
