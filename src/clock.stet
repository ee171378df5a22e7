// Times as the crew reads them.

pub type Seconds = Int

// Seconds since the midnight before the shift starts, so it keeps growing past the next midnight.
pub type Time = Int

const day = 24 * 3600

// Reads a 24-hour time such as "22:30".
pub fn parse(text: Str) -> Time? {
  (hour_digits, some(minute_digits)) = text.cut(':') else return none
  hour = try hour_digits.parse_digits(10)
  minute = try minute_digits.parse_digits(10)
  if hour > 23 or minute > 59 or minute_digits.size != 2 { return none }
  Int(hour) * 3600 + Int(minute) * 60
}

// The first time after the start that the clock shows this time of day.
pub fn first_after(start: Time, time_of_day: Time) -> Time {
  claim start < result <= start + 24 * 3600 and (result - time_of_day) % (24 * 3600) == 0

  start + day - (start - time_of_day).floor_mod(day)
}

fn hour_and_minute(time: Time) -> Text {
  "{(time % day / 3600).zero_pad(2)}:{(time / 60 % 60).zero_pad(2)}"
}

// A time of day means its first coming after the start. Any later one says how many dates on it is.
fn day_mark(time: Time, start: Time) -> Text {
  if time - start < day { "" } else { "+{time / day}d" }
}

pub fn to_the_second(time: Time, start: Time) -> Text {
  "{hour_and_minute(time)}:{(time % 60).zero_pad(2)}{day_mark(time, start)}"
}

// Rounds up, so that nobody acts on it early.
pub fn to_the_minute(time: Time, start: Time) -> Text {
  rounded = time.round_up(60)
  "{hour_and_minute(rounded)}{day_mark(rounded, start)}"
}

pub fn span(seconds: Seconds) -> Text {
  if seconds < 60 { return "{seconds}s" }
  if seconds >= 3600 {
    minutes = seconds.ceil_div(60)
    return "{minutes / 60}h{(minutes % 60).zero_pad(2)}m"
  }

  if seconds % 60 == 0 { "{seconds / 60}m" } else { "{seconds / 60}m{(seconds % 60).zero_pad(2)}s" }
}

expect parse("22:30") == 81_000 and parse("0:05") == 300
expect ["24:00", "22:60", "22", "22:5", "-1:00", "10:30pm"].all(text => parse(text) is none)
expect [0, 60, 120].map(time => first_after(60, time)) == [day, day + 60, 120]
expect to_the_second(day + 3661, 81_000) == "01:01:01"
expect [3600, 3601, day - 1].map(time => to_the_minute(time, 60)) == ["01:00", "01:01", "00:00"]
expect to_the_minute(day + 80_999, 81_000) == "22:30+1d"
expect [0, 59, 60, 65, 3600, 3601].map(span) == ["0s", "59s", "1m", "1m05s", "1h00m", "1h01m"]
