// Every number on the dashboard at one moment, and the people behind each.
import time { YearMonth }
import ./book { Book }
import ./calendar { closing_time, month_of, opening_time }
import ./cohorts { Cohort, cohorts_at, is_true_grid, remains }
import ./history { ChangeKind, Step }
import ./months { months_at, statement_of }
import ./statement { Statement, net, net_of, the_five_kinds_are_all_the_changes }

// How long a failed payment is still worth chasing when the person isn't a subscriber.
const chasing_time = 30 * 24h

// The groups whose revenue may be about to come or go.
pub table Watch | label: Str {
  trials        | "On trial"
  leaving       | "Leaving"
  overdue       | "In grace period"
  failures      | "Failed payments"
}

// Names a number on the dashboard. This month's `closing` is the revenue now.
pub type Figure =
  | opening
  | changes(ChangeKind)
  | closing
  | watch(Watch)
  | joined(signup: YearMonth)
  | remaining(signup: YearMonth, month: YearMonth)

// The others are about today, whichever month is shown.
pub fn Figure.is_of_shown_month(self) -> Bool { self is :opening | :changes(_) | :closing }

pub data Line { figure: Figure, count: Size, cents: Int }

// One person's part in a figure. `person` is a position in the book. Someone can have several rows
// in a list of changes, and there `changed_at` tells them apart.
pub data Row { person: Size, cents: Int, changed_at: Moment? = none }

spec fn add_up_to(rows: [Row], line: Line) -> Bool {
  rows.size == line.count and rows.sum(row => row.cents) == line.cents
}

pub type Report {
  pub readonly book: Frozen<Book>,
  pub readonly now: Moment,
  pub readonly revenue_now: Int,
  pub readonly net_this_month: Int,
  pub readonly months: List<YearMonth>,
  pub readonly shown_month: YearMonth,  // The one that the statement and its lines are about.
  pub readonly opened: Moment,
  pub readonly closed: Moment,
  pub readonly statement: Statement,
  pub readonly statement_lines: List<Line>,
  pub readonly watch_lines: List<Line>,
  pub readonly cohorts: List<Cohort>,
}
  // The first line and the five below it add up to the last one.
  claim @statement_lines.size == 7
  claim @statement_lines[..6].sum(line => line.cents) == @statement_lines[6].cents

// Shows the chosen month if it's one of the months, and otherwise this one.
pub fn Report.new(book: Frozen<Book>, now: Moment, chosen: YearMonth? = none) -> Report {
  claim result.book == book and result.now == now
  claim result.revenue_now == book.people.sum(person => person.history.revenue_at(now))
  claim result.revenue_now - result.net_this_month
    == book.people.sum(person => person.history.revenue_at(opening_time(month_of(now))))

  claim if months_at(book.value, now) returns expected { result.months == expected }
  claim result.shown_month
    == if chosen is some(month) and result.months.has(month) { month } else { month_of(now) }

  claim result.opened == opening_time(result.shown_month)
  claim result.closed == closing_time(result.shown_month, now)
  claim if result.shown_month == month_of(now) { result.closed == now }
  claim result.statement.is_true_of(book.value, result.opened, result.closed)
  claim result.statement.has_true_totals(book.value, result.opened, result.closed)
  claim are_lines_of(
    result.statement_lines, result.statement, book.value, result.opened, result.closed,
  )
  claim every line in result.watch_lines {
    line.figure is :watch(watch)
      and if watched_rows(book.value, watch, now) returns rows { add_up_to(rows, line) }
  }

  claim is_true_grid(result.cohorts, book.value, now)

  months = months_at(book.value, now)
  shown_month = if chosen is some(month) and months.has(month) { month } else { month_of(now) }
  (opened, closed) = (opening_time(shown_month), closing_time(shown_month, now))
  statement = statement_of(book.value, shown_month, now)
  (opening, revenue_now) = if shown_month == month_of(now) {
    (statement.opening, statement.closing)
  } else {
    (book.revenue_at(opening_time(month_of(now))), book.revenue_at(now))
  }

  Report {
    book,
    now,
    revenue_now,
    net_this_month: revenue_now - opening,
    months,
    shown_month,
    opened,
    closed,
    statement_lines: statement_lines(book.value, statement, opened, closed),
    statement,
    watch_lines: Watch.all.map(watch => watch_line(book.value, watch, now)),
    cohorts: cohorts_at(book.value, now),
  }
}

// Each line has its own part of the statement.
spec fn are_lines_of(
  lines: [Line],
  statement: Statement,
  book: Book,
  opened: Moment,
  closed: Moment,
) -> Bool {
  lines.size == 7
    and lines[0].figure is :opening
    and lines[6].figure is :closing
    and (every index, kind in ChangeKind.all { lines[index + 1].figure == :changes(kind) })
    and every line in lines {
      match line.figure {
        :opening => line.cents == statement.opening
          and line.count == book.people.count(person => person.history.revenue_at(opened) > 0)
        :changes(kind) => line.cents == net_of(statement.changes, kind)
          and line.count == statement.changes.count(change => change.kind == kind)
        :closing => line.cents == statement.closing
          and line.count == book.people.count(person => person.history.revenue_at(closed) > 0)
        :watch(_) | :joined(_) | :remaining(_, _) => false
      }
    }
}

fn statement_lines(book: Book, statement: Statement, opened: Moment, closed: Moment) -> List<Line> {
  claim are_lines_of(result, statement, book, opened, closed)
  claim result[1..6].sum(line => line.cents) == net(statement.changes)

  var lines = List<Line>()
  lines.push(Line { figure: :opening, count: paying_count(book, opened), cents: statement.opening })
  for kind in ChangeKind.all {
    count = statement.changes.count(change => change.kind == kind)
    lines.push(Line { figure: :changes(kind), count, cents: statement.total(kind) })
  }

  lines.push(Line { figure: :closing, count: paying_count(book, closed), cents: statement.closing })
  proof the_five_kinds_are_all_the_changes(statement.changes)
  prove lines[1..6].sum(line => line.cents)
    == lines[1].cents + lines[2].cents + lines[3].cents + lines[4].cents + lines[5].cents
  lines
}

fn paying_count(book: Book, at: Moment) -> Size { book.people.count(person => remains(person, at)) }

fn watch_line(book: Book, watch: Watch, now: Moment) -> Line {
  claim result.figure == :watch(watch)
  claim if watched_rows(book, watch, now) returns rows { add_up_to(rows, result) }

  rows = watched_rows(book, watch, now)
  Line { figure: :watch(watch), count: rows.size, cents: rows.sum(row => row.cents) }
}

pub fn Report.month(self) -> YearMonth { month_of(@now) }

// The month that's shown, unless it's this one.
pub fn Report.earlier_month(self) -> YearMonth? {
  if @shown_month == @month() { none } else { @shown_month }
}

pub fn Report.cohort(self, signup: YearMonth) -> read Cohort? {
  @cohorts.first_where(cohort => cohort.month == signup)
}

// The moment that a row's amount is from, which may be in an earlier month.
pub fn Report.time_of(self, figure: Figure, row: Row) -> Moment {
  match figure {
    :opening => @opened
    :changes(_) => row.changed_at else panic("a change has a time")
    :remaining(_, month) => closing_time(month, @now)
    :closing => @closed
    :watch(_) | :joined(_) => @now
  }
}

pub fn Report.people_behind(self, figure: Figure) -> List<Row> {
  claim if are_lines_of(@statement_lines, @statement, @book.value, @opened, @closed)
      and @statement.is_true_of(@book.value, @opened, @closed) {
    every line in @statement_lines { line.figure != figure or add_up_to(result, line) }
  }

  claim if figure is :watch(watch) {
    if watched_rows(@book.value, watch, @now) returns rows { result == rows }
  }

  claim if figure is :remaining(signup, month)
      and @cohort(signup) is some(cohort)
      and cohort.has_true_counts(@book.value, @now) {
    if cohort.remaining_in(month) is some(count) { result.size == count }
  }

  match figure {
    :opening => paying_rows(@book.value, @opened)
    :changes(kind) => change_rows(@statement, kind)
    :closing => paying_rows(@book.value, @closed)
    :watch(watch) => watched_rows(@book.value, watch, @now)
    :joined(signup) => @cohort_rows(signup, @now)
    :remaining(signup, month) =>
      @cohort_rows(signup, closing_time(month, @now)).filter(row => row.cents > 0)
  }
}

fn paying_rows(book: Book, at: Moment) -> List<Row> {
  claim result.sum(row => row.cents) == book.people.sum(person => person.history.revenue_at(at))
  claim result.size == book.people.count(person => person.history.revenue_at(at) > 0)

  var rows = List<Row>()
  for index, person in book.people {
    if remains(person, at) {
      rows.push(Row { person: index, cents: person.history.revenue_at(at) })
    }
  }

  rows
}

fn change_rows(statement: Statement, kind: ChangeKind) -> List<Row> {
  claim result.sum(row => row.cents) == net_of(statement.changes, kind)
  claim result.size == statement.changes.count(change => change.kind == kind)

  var rows = List<Row>()
  for change in statement.changes {
    if change.kind == kind {
      rows.push(Row { person: change.person, cents: change.cents(), changed_at: change.at })
    }
  }

  rows
}

fn Report.cohort_rows(self, signup: YearMonth, at: Moment) -> List<Row> {
  claim if @cohort(signup) is some(found) {
    result.size == found.members.size
      and result.count(row => row.cents > 0) == found.members.count(member => {
        @book.people.get(member) is some(person) and person.history.revenue_at(at) > 0
      })
  }

  cohort = @cohort(signup) else return []
  cohort.members.map(person => Row { person, cents: @book.people[person].history.revenue_at(at) })
}

// Each row has the monthly price that's at stake. Those who can still be kept come first, starting
// with the nearest deadline.
fn watched_rows(book: Book, watch: Watch, now: Moment) -> List<Row> {
  var rows = List<(Moment, Row)>()
  for index, person in book.people {
    step = person.history.step_at(now) else continue
    if not watch.includes(step, now) { continue }

    term = step.account.term
    deadline = term?.ends_at(book.grace) else now
    rows.push((deadline, Row { person: index, cents: term?.period.plan.monthly_cents() else 0 }))
  }

  rows.sort_by(((deadline, _)) => (deadline <= now, (deadline - now).abs()))
  rows.map(((_, row)) => row)
}

fn Watch.includes(self, step: Step, now: Moment) -> Bool {
  match self {
    :trials => step.status is :trialing | :trial_due
    :leaving => step.status is :leaving
    :overdue => step.status is :overdue
    :failures => step.account.failed_at is some(failed_at)
      and (step.status.is_paying or now < failed_at + chasing_time)
  }
}

pub proof fn the_people_behind_a_line_add_up_to_it(
  book: Frozen<Book>,
  now: Moment,
  chosen: YearMonth?,
  line: Line,
) {
  claim if Report.new(book, now, chosen) returns report {
    if report.statement_lines.has(line) or report.watch_lines.has(line) {
      if report.people_behind(line.figure) returns rows { add_up_to(rows, line) }
    }
  }
}

pub proof fn the_people_behind_a_cell_add_up_to_it(
  book: Frozen<Book>,
  now: Moment,
  chosen: YearMonth?,
  cohort: Cohort,
  month: YearMonth,
) {
  claim if Report.new(book, now, chosen) returns report {
    if report.cohorts.has(cohort) {
      if report.people_behind(:joined(cohort.month)) returns rows {
        rows.size == cohort.members.size
      }
    }
  }

  claim if Report.new(book, now, chosen) returns report {
    if report.cohorts.has(cohort) and cohort.remaining_in(month) is some(count) {
      if report.people_behind(:remaining(cohort.month, month)) returns rows { rows.size == count }
    }
  }
}
