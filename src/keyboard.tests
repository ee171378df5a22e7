// The program's keys, and what a terminal sends for each. In a string, "{Key.down}" types that key.
pub table Key  | typed: Str {
  suggest      | "o"
  undo         | "u"
  tab          | "\t"
  escape       | "\x1b"
  quit         | "q"
  save         | "s"
  discard      | "d"
  write        | "w"
  map          | "m"
  reverse_pass | "r"
  later        | "J"
  earlier      | "K"
  next         | "j"
  previous     | "k"
  down         | "\x1b[B"
  up           | "\x1b[A"
  page_down    | "\x1b[6~"
  page_up      | "\x1b[5~"
  home         | "\x1b[H"
  end          | "\x1b[F"
  interrupt    | "\x03"
}

pub Key is Shown {
  fn text(self) -> Text { @typed }
}

// This isn't one of the program's keys, and does nothing.
pub const ctrl_page_down = "\x1b[6;5~"

expect "j{Key.down}" == "j\x1b[B"
