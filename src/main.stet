// wetpaint JOB
//
// Lets a striping foreman order the night's passes, and routes the truck around its own wet paint.
import cli
import io
import screen_io { ScreenIo }
import system
import terminal
import extra/term_ui as ui
import ./app { App }
import ./files
import ./job { Job }
import ./job_file
import ./order { Order }
import ./sheet
import ./view
import ./words

// Orders a night's road striping, and routes the truck around its own wet paint.
data Options {
  job: cli.File,     // the streets, the truck and the passes
  sheet: cli.File?,  // where w writes the crew's sheet, in place of crew-sheet.txt
  print: Bool,       // print the crew's sheet, and don't open the screen
}

Options is cli.Cli { job as "JOB" }

// Nothing changes a file but saving the order and writing the sheet.
claim never uses files except [files.read, files.save_order, files.write_sheet]

// How long the program has to finish after a signal such as SIGTERM.
const time_to_stop = 5s

type Failure { message: Text }

fn load(text: Str) -> Order {
  night = job_file.parse(text) catch e {
    place: Text = if e.line_number is some(number) { "line {number} of the job" } else { "the job" }
    fail Failure { message: "{place}: {e.message}" }
  }

  Order(night) catch refusal {
    fail Failure { message: words.refusal(night.network, refusal) }
  }
}

// Takes over the terminal, runs the view until it ends, and then puts the terminal back.
fn run_on_screen(edit state: App, paths: files.Paths) -> ui.Ending {
  (ending, received) = terminal.full_screen(time_to_stop, screen => with ScreenIo = screen.io() {
    // Or else a key that's typed quickly after Esc would be read as Alt and that key, and lost.
    options = ui.Options { uses_alt: false }
    ui.run(edit state, options, (edit draft, edit provider) => with ui.View = edit provider {
      view.show(edit draft, (edit asker, request) => files.perform(paths, edit asker, request))
    })
  }) catch e {
    fail Failure { message: "can't use the terminal: {e}" }
  }

  // If a signal stopped the program, it exits by that signal once main has returned.
  if received is some(signal) { Signals.exit_with_signal(signal) }
  ending
}

// Ctrl-C asks no question, and a save may be refused, so this may be the only copy of the order.
fn print_unsaved(night: Job) {
  Console.print("This order wasn't saved:")
  for at, pass in night.passes {
    Console.print("{at + 1}. {pass.name}, {words.course(night.network, pass.hops)}")
  }
}

fn run(options: Options) -> u8 {
  text = io.read_text(options.job.path()) catch e { fail Failure { message: "{e}" } }
  var state = App(load(text), text)
  if options.print {
    io.write_stdout(sheet.text(state.order)) catch e {
      fail Failure { message: "can't print the sheet: {e}" }
    }

    return 0
  }

  paths = files.Paths {
    job: options.job.path(),
    sheet: options.sheet?.path() else "crew-sheet.txt",
  }

  ending = run_on_screen(edit state, paths)
  if not state.is_saved() { print_unsaved(state.order.job) }

  match ending {
    :quit => 0
    :interrupted => 130  // as a shell reports Ctrl-C
  }
}

fn main() -> u8 {
  options = cli.read<Options>("wetpaint") catch e { return cli.report(e) }
  run(options) catch failure {
    io.report(1, "wetpaint: {system.unquoted_line(failure.message)}")
  }
}
