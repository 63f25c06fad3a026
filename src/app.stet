// The state of the interface, and what the user can do to it. There are no ports here, so the
// caller says what time it is.
import ./book { Book }
import ./cursor
import ./notice { NoticeFile }
import ./report { Figure, Report }

// The whole App is copied for each key, so whatever grows with the file is Frozen.
pub type App {
  pub readonly report: Frozen<Report>,
  pub readonly figure: Figure = :current,  // The number that's selected on the dashboard.
}

pub fn App.new(take file: NoticeFile, grace: Duration, now: Moment) -> App {
  App { report: Frozen.of(Report.new(Frozen.of(Book.new(take file.notices, grace)), now)) }
}

pub fn App.set_time(edit self, now: Moment) {
  @report = Frozen.of(Report.new(@report.book, now))
  if not cursor.is_on_dashboard(@report.value, @figure) { @figure = :current }
}

pub fn App.move(edit self, move: cursor.Move) {
  @figure = cursor.moved(@report.value, @figure, move)
}
