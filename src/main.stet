// ticker NOTICES
//
// Shows the monthly revenue that a file of billing notices adds up to, and explains each change.
import cli
import io
import screen_io { ScreenIo }
import terminal
import extra/term_ui as ui
import ./app { App }
import ./notice
import ./view

// Explains every change in monthly revenue, from a file of billing notices.
data Options {
  notices: cli.File,
  grace_days: u16 = 7,  // how long an unpaid subscriber still counts
}

Options is cli.Cli { notices as "NOTICES" }

const tick = 1s

// How long the program has to finish after a signal such as SIGTERM.
const time_to_stop = 5s

// Takes over the terminal, runs the view until it ends, and then puts the terminal back.
fn run_on_screen(edit state: App) -> ui.Ending {
  (ending, received) = terminal.full_screen(time_to_stop, screen => with ScreenIo = screen.io() {
    ui.run(edit state, (edit draft, edit provider) => with ui.View = edit provider {
      if ui.every("clock", tick) { draft.set_time(Clock.now()) }
      view.show(edit draft)
    })
  })

  // If a signal stopped the program, it exits by that signal once main has returned.
  if received is some(signal) { Signals.exit_with_signal(signal) }
  ending
}

fn main() -> u8 {
  options = cli.read<Options>("ticker") catch e { return cli.report(e) }
  contents = io.read(options.notices.path()) catch e { return io.report(1, "ticker: {e}") }
  var state = App.new(notice.parse_file(contents), options.grace_days * 24h, Clock.now())
  ending = run_on_screen(edit state) catch e {
    return io.report(1, "ticker: can't use the terminal: {e}")
  }

  match ending {
    :quit => 0
    :interrupted => 130  // as a shell reports Ctrl-C
  }
}
