// ticker NOTICES
//
// Shows the monthly revenue that a file of billing notices adds up to, and explains each change.
import cli
import io
import screen_io { ScreenIo }
import settings
import terminal
import time { YearMonth }
import extra/term_ui as ui
import ./app { App }
import ./book { Book }
import ./exports { OutsideMonths }
import ./feed { Feed }
import ./follow_ups
import ./sample
import ./styles
import ./view

// Explains every change in monthly revenue, from a file of billing notices.
data Options {
  notices: cli.File?,
  grace_days: u16 = 7,  // how long an unpaid subscriber still counts
  sample: u32?,         // print made-up notices for N customers, and exit
  months: Bool,         // print every month's figures as CSV, and exit
  changes: YearMonth?,  // print one month's changes as CSV, and exit
}

Options is cli.Cli { notices as "NOTICES", changes as "--changes YYYY-MM" }

const tick = 1s

// How long the program has to finish after a signal such as SIGTERM.
const time_to_stop = 5s

type State { app: App, feed: Feed }

fn state_folder() -> Path {
  settings.path("XDG_STATE_HOME/ticker")
    else settings.path("HOME/.local/state/ticker")
    else fail settings.invalid("HOME", "it isn't set, so there's nowhere to keep follow-ups")
}

// Another copy of the program may have changed them.
fn refresh_follow_ups(edit state: App, folder: Path) {
  marks = follow_ups.load(folder) catch e {
    state.follow_ups_problem = e.reason
    return
  }

  (state.follow_ups, state.follow_ups_problem) = (Frozen.of(marks), none)
}

// If the file can't be read, the notices from before carry on with the clock.
fn refresh_notices(edit state: State, notices: Path) {
  state.app.notices_problem = none
  changed = state.feed.poll(notices) catch e {
    state.app.notices_problem = "{e}"
    none
  }

  match take changed {
    some(file) => state.app.set_notices(file, Clock.now())
    none => state.app.set_time(Clock.now())
  }
}

// Takes over the terminal, runs the view until it ends, and then puts the terminal back.
fn run_on_screen(edit state: State, notices: Path, folder: Path) -> ui.Ending {
  // Keys pile up while the file is read, and Escape mustn't join the next one to make an Alt key.
  options = ui.Options { theme: styles.theme, uses_alt: false }
  (ending, received) = terminal.full_screen(time_to_stop, screen => with ScreenIo = screen.io() {
    ui.run(edit state, options, (edit draft, edit provider) => with ui.View = edit provider {
      if ui.every("clock", tick) {
        refresh_notices(edit draft, notices)
        refresh_follow_ups(edit draft.app, folder)
      }

      view.show(
        edit draft.app,
        (payment, is_done) => follow_ups.save_mark(folder, payment, is_done),
      )
    })
  })

  // If a signal stopped the program, it exits by that signal once main has returned.
  if received is some(signal) { Signals.exit_with_signal(signal) }
  ending
}

fn watch(notices: Path, grace: Duration) -> u8 {
  folder = state_folder()
  var feed = Feed.new()
  polled = feed.poll(notices) catch e { return io.report(1, "ticker: {e}") }
  file = polled else panic("a new feed always reads its file")
  var state = State { app: App.new(file, grace, Clock.now()), feed }
  refresh_follow_ups(edit state.app, folder)
  ending = run_on_screen(edit state, notices, folder) catch e {
    return io.report(1, "ticker: can't use the terminal: {e}")
  }

  match ending {
    :quit => 0
    :interrupted => 130  // as a shell reports Ctrl-C
  }
}

// `to_csv` is given the book and the time.
fn print_csv(
  notices: Path,
  grace: Duration,
  to_csv: fn(Book, Moment) -> Text fails OutsideMonths,
) -> u8 {
  var feed = Feed.new()
  polled = feed.poll(notices) catch e { return io.report(1, "ticker: {e}") }
  file = take polled else panic("a new feed always reads its file")
  if not file.skipped.is_empty() {
    count = file.skipped.size.with_noun("line", "lines")
    io.print_error("ticker: {count} couldn't be read, so the figures may be incomplete")
  }

  csv = to_csv(Book.new(take file.notices, grace), Clock.now()) catch e {
    return io.report(2, "ticker: --changes needs a month from {e.first} to {e.last}")
  }

  io.with_stdout(add => add(csv))
  0
}

fn print_sample(count: Size) -> u8 {
  now = Clock.now().round_down(1s)
  for number in 0..count {
    for each in sample.customer_notices(number, count, now) { Console.print(each.to_line()) }
  }

  0
}

fn main() -> u8 {
  options = cli.read<Options>("ticker") catch e { return cli.report(e) }
  grace = options.grace_days * 24h
  match (options.notices, options.sample, options.months, options.changes) {
    (some(file), none, false, none) => watch(file.path(), grace)
    (some(file), none, true, none) => print_csv(file.path(), grace, exports.months_csv)
    (some(file), none, false, some(month)) =>
      print_csv(file.path(), grace, (book, now) => exports.changes_csv(book, now, month))
    (none, some(count), false, none) => print_sample(count)
    (_, _, true, some(_)) | (_, some(_), true, _) | (_, some(_), _, some(_)) =>
      cli.report(cli.invalid("ticker", "give only one of --months, --changes and --sample"))
    else => cli.report(cli.invalid("ticker", "give either a file of notices or --sample"))
  }
}
