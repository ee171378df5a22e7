// Why a job file is refused.

// `line_number` is none if the mistake is something that the file lacks.
pub data Mistake { message: Text, line_number: Int? = none }

pub fn mistake(message: Str) -> Mistake { Mistake { message } }

pub fn expected(example: Str) -> Mistake { mistake("expected something like \"{example}\"") }

pub fn missing(example: Str) -> Mistake { mistake("it needs a line such as \"{example}\"") }

// Any mistake that's found in `check` is reported as this line's.
pub fn on_line<T>(line_number: Int, check: fn() -> T fails Mistake) -> T {
  check() catch e { fail Mistake { ..e, line_number } }
}
