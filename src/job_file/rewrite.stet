// Puts a new order into a job file's text, for a save.
import ../job { Job }
import ../job_file
import ./syntax { split_keyword, split_name }

const byte_order_mark = "\u{feff}"

// The name of the pass on this line, if it's a pass.
fn pass_name(line: Str) -> Text? {
  spaced = line.replace("\t", " ")
  ("pass", rest) = split_keyword(spaced) else return none
  (try split_name(rest)).0
}

// Gives a pass's line these corners. If it has them already, its spacing is left alone.
fn with_corners(line: Str, corners: Str) -> Text {
  (name, some(details)) = line.cut(':') else panic("a pass that was read has a name")
  var fields = details.split(',').list()
  if fields[1].words().list().join(" ") == corners { return line }
  course = " {corners}"
  fields[1] = course
  "{name}:{fields.join(",")}"
}

// Rewrites the text that a job was read from, to give its passes their new order and directions.
// A pass takes its own line's comment with it, and every other line stays as it was.
pub fn with_order(text: Str, night: Job) -> Text {
  // The mark belongs to the file, and not to a pass on its first line.
  mark = if text.starts_with(byte_order_mark) { byte_order_mark } else { "" }
  old_lines = text.trim_prefix(mark).split('\n').list()

  var pass_lines = Map<Text, Str>()
  for line in old_lines {
    if pass_name(line) is some(name) { pass_lines[name] = line.trim_end_chars("\r") }
  }

  var lines = List<Text>(), placed = 0
  for line in old_lines {
    if pass_name(line) is none {
      lines.push(line)
      continue
    }

    pass = night.passes[placed]
    moved = with_corners(pass_lines[pass.name], night.network.names_along(pass.hops).join(" "))
    ending = line[line.trim_end_chars("\r").size..]
    lines.push(moved + ending)
    placed += 1
  }

  rewritten = mark + lines.join("\n")
  reads_back = (job_file.parse(rewritten) == night) catch _ { false }
  if not reads_back { panic("the rewritten file doesn't hold the same job") }
  rewritten
}
