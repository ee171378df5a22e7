// Types into the built program, PROGRAM, on a terminal of its own, and checks what it draws.
//
// Keep this to starting, a key or two and quitting. Test whole screens with a ui.Session.
import io
import ./console

const old_town: Str = embed "../examples/old-town.job"

fn main() {
  io.save("night.job", old_town)
  var program = console.start()
  program.wait_for("Main center")
  program.press("r")
  program.wait_for("Reversed")
  program.press("w")
  program.wait_for("Wrote the crew's sheet")
  program.press("qs")
  program.wait_for_end()
  if not io.read_text("night.job").contains("yellow, H G F E") { panic("the order wasn't saved") }
  if not io.read_text("crew-sheet.txt").contains("yellow, west H-G-F-E") {
    panic("the sheet is wrong")
  }
}
