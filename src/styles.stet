// The screen's colors. Nothing is shown by color alone.
import extra/tui { Style }

pub const strong = Style { bold: true }
pub const quiet = Style { dim: true }
pub const good = Style { color: :green }
pub const warning = Style { color: :red, bold: true }
pub const stop = Style { color: :magenta }
pub const driving = Style { color: :cyan }

pub table paint(color: Str) -> Style {
  "yellow" => Style { color: :yellow, bold: true }
  "blue"   => Style { color: :blue, bold: true }
  "green"  => Style { color: :green, bold: true }
  "red"    => Style { color: :red, bold: true }
  else     => Style { bold: true }
}
