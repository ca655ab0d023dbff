// controlling-term
//
// Lets a clerk enter and link the counts of a judgment, and works out the controlling term.
import cli
import io
import screen_io { ScreenIo }
import terminal
import unix { Stderr }
import extra/term_ui as ui
import ./app { App }
import ./summary
import ./view

// Works out the controlling term of a judgment from its counts and the links between them. The
// summary is printed to standard output.
data Options is cli.Cli {}

// How long the program has to finish after a signal such as SIGTERM.
const time_to_stop = 5s

// Takes over the terminal, runs the view until it ends, and then puts the terminal back. The screen
// stays out of standard output, so that a file or a printer gets only the summary.
fn run_on_screen(edit app: App) -> ui.Ending {
  (ending, received) = terminal.take_over_output(() => {
    terminal.full_screen(time_to_stop, screen => with ScreenIo = screen.io() {
      ui.run(edit app, (edit draft, edit provider) => with ui.View = edit provider {
        view.show(edit draft)
      })
    })
  })

  // If a signal stopped the program, it exits by that signal once main has returned.
  if received is some(signal) { Signals.exit_with_signal(signal) }
  ending
}

fn main() -> u8 {
  _ = cli.read<Options>("controlling-term") catch e { return cli.report(e) }
  var app = App {}
  ending = run_on_screen(edit app) catch e {
    return io.report(1, "controlling-term: can't use the terminal: {e}")
  }

  finish(app, ending)
}

// Prints the summary if the clerk asked for it, and returns the exit code.
fn finish(app: App, ending: ui.Ending) -> u8 {
  spec is_wanted = app.outcome is some(:print) and ending is not :interrupted
  claim io.write_stdout.calls.size == Int(is_wanted)

  // A summary that's wanted is never lost. All of it goes to one stream or the other.
  claim if is_wanted {
    if result == 0 {
      io.printed() == summary.of(app.judgment)
    } else {
      result == 1 and Stderr.write.calls[0].args.bytes == summary.of(app.judgment)
    }
  }

  // Standard error gets it only if printing has failed, and after the message that says so.
  claim Stderr.write.calls.size == Int(is_wanted and io.printed() is none)
  claim before Stderr.write(_) { io.report called }

  // 130 is how a shell reports Ctrl-C.
  if ending is :interrupted or app.outcome is some(:interrupt) { return 130 }
  if app.outcome is some(:print) {
    text = summary.of(app.judgment)
    io.write_stdout(text) catch e {
      code = io.report(1, "controlling-term: can't print the summary: {e}")
      _ = Stderr.write(text)  // If this fails too, there's nowhere left to say so.
      return code
    }
  }

  0
}
