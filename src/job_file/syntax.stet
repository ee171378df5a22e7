// The pieces that a job file's lines are made of.
import ../job { Delay }
import ../streets { Coordinate }
import ./mistakes { expected, mistake }

type Amount = Decimal(2)

// Returns a line's first word and the rest, without any comment.
pub fn split_keyword(line: Str) -> (Str, Str) {
  content = line.cut('#').0.trim()
  keyword = content.words().first() else return ("", "")
  (keyword, content.trim_prefix(keyword).trim())
}

// Reads an amount such as "16.5 gal".
fn parse_hundredths(text: Str, unit: Str) -> Int {
  [digits, word] = text.words().list() else fail expected("10 {unit}")
  if word != unit { fail expected("10 {unit}") }
  wrong = mistake("{digits} should be a number from 0 to 1000000, with two decimals at most")
  amount = Amount.read(digits) else fail wrong
  if amount < 0 or amount > 1_000_000 { fail wrong }
  amount.units
}

pub fn parse_positive(text: Str, unit: Str) -> Int {
  hundredths = parse_hundredths(text, unit)
  if hundredths == 0 { fail mistake("it has to be more than 0 {unit}") }
  hundredths
}

// Rounds up to a whole second.
pub fn parse_minutes(text: Str) -> Delay { (parse_hundredths(text, "min") * 60).ceil_div(100) }

pub fn parse_coordinate(digits: Str) -> Coordinate {
  feet = digits.to_int() else fail mistake("{digits} should be a whole number of feet")
  Coordinate.of(feet) else fail mistake("{digits} feet is too far away")
}

// Splits "Main St: A - B" at its colon.
pub fn split_name(text: Str) -> (Str, Str)? {
  (name, some(rest)) = text.cut(':') else return none
  if name.is_blank() { none } else { (name.trim(), rest) }
}
