// Jobs that several test files share.
import ./job { Job }
import ./job_file

pub const old_town: Str = embed "../examples/old-town.job"

// Each block is a mile, which takes two minutes to drive and ten to paint. This has 20 lines.
//
//     A - B - C
//     |   |   |
//     D - E > F
pub const six_corners = """
  start 0:00
  drive 30 mph
  paint 6 mph
  flush 5 min
  refill 15 min
  tank white 30 gal
  tank yellow 30 gal
  corner A 0 5280
  corner B 5280 5280
  corner C 10560 5280
  corner D 0 0
  corner E 5280 0
  corner F 10560 0
  yard A
  street Top: A - B - C
  street Bottom: D - E > F
  street West: A - D
  street Middle: B - E
  street East: C - F
  # Passes
  """

pub fn six_corners_text(passes: [Str]) -> Text {
  six_corners + passes.map(pass => "\npass {pass}").join("")
}

pub fn six_corners_job(passes: [Str]) -> Job { job_file.parse(six_corners_text(passes)) }
