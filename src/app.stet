// The state of the interface, and what the user can do to it. There are no ports here, so the
// caller says what time it is.
import time { YearMonth }
import ./book { Book, Person }
import ./cursor
import ./follow_ups { FailedPayment, FollowUps }
import ./notice { NoticeFile, SkippedLine }
import ./report { Figure, Report, Row }
import ./trend { Summary, summaries }

// While nobody is selected, `position` is where the selected row was when it dropped off. That may
// be past the end of the list.
pub data Listing { rows: Frozen<List<Row>>, position: Size = 0, has_selection: Bool }

pub fn Listing.selected_row(self) -> Row? {
  if @has_selection { @rows[@position] } else { none }
}

// The row that's selected, or else the one that the first move will select.
pub fn Listing.nearest_row(self) -> Size { min(@position, max(@rows.size - 1, 0)) }

// The table of months, newest first. One of them is always selected.
pub data Trend { rows: Frozen<List<Summary>>, position: Size }

// Selects `month` if it's one of the months, and otherwise the one that the dashboard shows.
fn Trend.new(report: Report, month: YearMonth) -> Trend {
  rows = summaries(report.book.value, report.now).reversed()
  position = rows.find_where(row => row.month == month)
    else rows.find_where(row => row.month == report.shown_month)
    else panic("the dashboard shows one of the months")
  Trend { rows: Frozen.of(rows), position }
}

fn Trend.selected_month(self) -> YearMonth { @rows[@position].month }

// The whole App is copied for each key, so whatever grows with the file is Frozen.
pub type App {
  pub readonly report: Frozen<Report>,
  pub readonly skipped: Frozen<List<SkippedLine>>,
  pub notices_problem: Text? = none,  // Why the file couldn't be read just now.
  pub follow_ups: Frozen<FollowUps> = Frozen.of(FollowUps.new()),  // As they are on the disk.
  pub follow_ups_problem: Text? = none,  // Why those couldn't be read just now.
  pub save_problem: Text? = none,  // Why the last mark wasn't saved.
  pub shows_skipped: Bool = false,
  pub readonly figure: Figure = :closing,  // The number that's selected on the dashboard.
  pub readonly listing: Listing? = none,   // The people behind it, while they're open.
  opened_customer: Text? = none,           // Whose history is open, on top of the listing.
  pub readonly trend: Trend? = none,       // It's only worked out while it's open.
}

pub fn App.new(take file: NoticeFile, grace: Duration, now: Moment) -> App {
  book = Frozen.of(Book.new(take file.notices, grace))
  App { report: Frozen.of(Report.new(book, now)), skipped: Frozen.of(take file.skipped) }
}

pub fn App.set_notices(edit self, take file: NoticeFile, now: Moment) {
  book = Frozen.of(Book.new(take file.notices, @report.book.grace))
  @set_report(Report.new(book, now, @report.earlier_month()))
  @skipped = Frozen.of(take file.skipped)
}

// An earlier month stays chosen, while this month moves on with the clock.
pub fn App.set_time(edit self, now: Moment) {
  @set_report(Report.new(@report.book, now, @report.earlier_month()))
}

// Does nothing if it isn't one of the months.
pub fn App.show_month(edit self, month: YearMonth) {
  if @report.months.has(month) { @set_report(Report.new(@report.book, @report.now, month)) }
}

pub fn App.move_by_months(edit self, count: Int) {
  if @report.shown_month.plus_months(count) is some(month) { @show_month(month) }
}

// Keeps the selection on the same person as the list changes around them, so that a key can't act
// on someone else. If their row drops off, nobody is selected until the user moves.
fn App.set_report(edit self, take report: Report) {
  claim @selected_customer() is none or @selected_customer() == (old self).selected_customer()
  claim @opened_customer is none or @opened_customer == old @opened_customer

  selected = @selected_row().map(row => row_key(@report.value, row))
  is_month_lost = @report.earlier_month() is some(month) and not report.months.has(month)
  @report = Frozen.of(report)
  if is_month_lost and @figure.is_of_shown_month() { @listing = none }
  if not cursor.is_on_dashboard(@report.value, @figure) { (@figure, @listing) = (:closing, none) }
  if @opened_person() is none { @opened_customer = none }
  if edit @trend is some(open) { open = Trend.new(@report.value, open.selected_month()) }

  if edit @listing is some(listing) {
    rows = @report.people_behind(@figure)
    found = rows.find_where(row => row_key(@report.value, row) == selected)
    listing = Listing {
      rows: Frozen.of(rows),
      position: found else listing.position,
      has_selection: found is not none,
    }
  }
}

// Unlike a position in the book, this still names the row after the file has been read again.
fn row_key(report: Report, row: Row) -> (Text, Moment?) {
  (report.book.people[row.person].customer, row.changed_at)
}

pub fn App.move(edit self, move: cursor.Move) {
  @figure = cursor.moved(@report.value, @figure, move)
}

pub fn App.open_trend(edit self) { @trend = Trend.new(@report.value, @report.shown_month) }

// Does nothing if the trend has no such row.
pub fn App.select_month(edit self, index: Int) {
  if edit @trend is some(open) and 0 <= index < open.rows.size { open.position = index }
}

pub fn App.show_selected_month(edit self) {
  if @trend.take() is some(closed) { @show_month(closed.selected_month()) }
}

pub fn App.open_figure(edit self, figure: Figure) {
  @figure = figure
  @listing = Listing { rows: Frozen.of(@report.people_behind(figure)), has_selection: false }
  @select_row(0)
}

// Does nothing if there's no such row.
pub fn App.select_row(edit self, index: Int) {
  if edit @listing is some(listing) and 0 <= index < listing.rows.size {
    (listing.position, listing.has_selection) = (index, true)
  }
}

fn App.selected_row(self) -> Row? { (try @listing).selected_row() }

spec fn App.selected_customer(self) -> Text? {
  listing = try @listing
  if not listing.has_selection { return none }
  @report.book.people.get((try listing.rows.get(listing.position)).person)?.customer
}

pub fn App.open_selected_person(edit self) {
  claim @opened_customer == (@selected_customer() else old @opened_customer)

  row = @selected_row() else return
  @opened_customer = @report.book.people[row.person].customer
}

pub fn App.opened_person(self) -> read Person? { @report.book.find(try @opened_customer) }

// Their latest failed payment, unless they've paid since.
pub fn App.failed_payment(self, person: Person) -> FailedPayment? {
  step = try person.history.step_at(@report.now)
  FailedPayment { customer: person.customer, at: try step.account.failed_at }
}

pub fn App.is_followed_up(self, payment: FailedPayment) -> Bool { @follow_ups.done.has(payment) }

pub fn App.follow_ups_to_do(self) -> Size {
  @report.people_behind(:watch(:failures)).count(row => {
    payment = @failed_payment(@report.book.people[row.person]) else panic("that's why it's listed")
    not @is_followed_up(payment)
  })
}

// Only the lists about unpaid bills have a column for follow-ups.
pub fn App.lists_failures(self) -> Bool { @figure is :watch(:failures | :overdue) }

// The failed payment of whoever is open or selected, if its mark is on the screen.
pub fn App.payment_in_view(self) -> FailedPayment? {
  claim if result is some(payment) {
    payment.customer
      == if @opened_person() is none { @selected_customer() } else { @opened_customer }
  }

  if @shows_skipped { return none }
  if @opened_person() is some(person) { return @failed_payment(person) }
  if not @lists_failures() { return none }
  @failed_payment(@report.book.people[(try @selected_row()).person])
}

pub fn App.shows_dashboard(self) -> Bool {
  not @shows_skipped and @opened_customer is none and @listing is none and @trend is none
}

pub fn App.go_back(edit self) {
  if @shows_skipped {
    @shows_skipped = false
  } else if @opened_customer is not none {
    @opened_customer = none
  } else {
    (@listing, @trend) = (none, none)
  }
}
