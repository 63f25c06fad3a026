// Every number on the dashboard at one moment, and the people behind each.
import time { YearMonth }
import ./book { Book }
import ./cohorts { Cohort, census_time, cohorts_at, remains }
import ./history { ChangeKind, Step }
import ./statement { Statement, month_of, net, opening_time }

// How long a failed payment is still worth chasing when the person isn't a subscriber.
const chasing_time = 30 * 24h

// The groups whose revenue may be about to come or go.
pub table Watch | label: Str {
  trials        | "On trial"
  leaving       | "Leaving"
  overdue       | "In grace period"
  failures      | "Failed payments"
}

// Names a number on the dashboard.
pub type Figure =
  | opening
  | changes(ChangeKind)
  | current
  | watch(Watch)
  | joined(signup: YearMonth)
  | remaining(signup: YearMonth, month: YearMonth)

pub data Line { figure: Figure, count: Size, cents: Int }

// One person's part in a figure. `person` is a position in the book. Someone can have several rows
// in a list of changes, and there `changed_at` tells them apart.
pub data Row { person: Size, cents: Int, changed_at: Moment? = none }

pub type Report {
  pub readonly book: Frozen<Book>,
  pub readonly now: Moment,
  pub readonly opened: Moment,
  pub readonly statement: Statement,
  pub readonly statement_lines: List<Line>,
  pub readonly watch_lines: List<Line>,
  pub readonly cohorts: List<Cohort>,
}
  // The first line and the five below it add up to the last one.
  claim @statement_lines.size == 7
  claim @statement_lines[..6].sum(line => line.cents) == @statement_lines[6].cents

pub fn Report.new(book: Frozen<Book>, now: Moment) -> Report {
  opened = opening_time(month_of(now))
  statement = Statement.new(book.value, opened, now)
  Report {
    book,
    now,
    opened,
    statement_lines: statement_lines(book.value, statement, opened, now),
    statement,
    watch_lines: Watch.all.map(watch => watch_line(book.value, watch, now)),
    cohorts: cohorts_at(book.value, now),
  }
}

fn statement_lines(book: Book, statement: Statement, opened: Moment, now: Moment) -> List<Line> {
  claim result.size == 7
  claim result[0].figure is :opening and result[0].cents == statement.opening
  claim result[6].figure is :current and result[6].cents == statement.current
  claim result[1..6].sum(line => line.cents) == net(statement.changes)

  var lines = List<Line>()
  lines.push(Line { figure: :opening, count: paying_count(book, opened), cents: statement.opening })
  for kind in ChangeKind.all {
    count = statement.changes.count(change => change.kind == kind)
    lines.push(Line { figure: :changes(kind), count, cents: statement.total(kind) })
  }

  lines.push(Line { figure: :current, count: paying_count(book, now), cents: statement.current })
  lines
}

fn paying_count(book: Book, at: Moment) -> Size { book.people.count(person => remains(person, at)) }

fn watch_line(book: Book, watch: Watch, now: Moment) -> Line {
  rows = watched_rows(book, watch, now)
  Line { figure: :watch(watch), count: rows.size, cents: rows.sum(row => row.cents) }
}

pub fn Report.month(self) -> YearMonth { month_of(@now) }

pub fn Report.cohort(self, signup: YearMonth) -> read Cohort? {
  @cohorts.first_where(cohort => cohort.month == signup)
}

// The moment that a row's amount is from, which may be in an earlier month.
pub fn Report.time_of(self, figure: Figure, row: Row) -> Moment {
  match figure {
    :opening => @opened
    :changes(_) => row.changed_at else panic("a change has a time")
    :remaining(_, month) => census_time(month, @now)
    :current | :watch(_) | :joined(_) => @now
  }
}

pub fn Report.people_behind(self, figure: Figure) -> List<Row> {
  match figure {
    :opening => paying_rows(@book.value, @opened)
    :changes(kind) => change_rows(@statement, kind)
    :current => paying_rows(@book.value, @now)
    :watch(watch) => watched_rows(@book.value, watch, @now)
    :joined(signup) => @cohort_rows(signup, @now)
    :remaining(signup, month) =>
      @cohort_rows(signup, census_time(month, @now)).filter(row => row.cents > 0)
  }
}

fn paying_rows(book: Book, at: Moment) -> List<Row> {
  claim result.sum(row => row.cents) == book.revenue_at(at)
    and result.size == paying_count(book, at)

  var rows = List<Row>()
  for index, person in book.people {
    if remains(person, at) {
      rows.push(Row { person: index, cents: person.history.revenue_at(at) })
    }
  }

  rows
}

fn change_rows(statement: Statement, kind: ChangeKind) -> List<Row> {
  claim result.sum(row => row.cents) == statement.total(kind)
  claim result.size == statement.changes.count(change => change.kind == kind)

  var rows = List<Row>()
  for change in statement.changes {
    if change.kind == kind {
      rows.push(Row { person: change.person, cents: change.cents(), changed_at: change.at })
    }
  }

  rows
}

fn Report.cohort_rows(self, signup: YearMonth, at: Moment) -> List<Row> {
  cohort = @cohort(signup) else return []
  cohort.members.map(person => Row { person, cents: @book.people[person].history.revenue_at(at) })
}

// Each row has the monthly price that's at stake. Those who can still be kept come first, starting
// with the nearest deadline.
fn watched_rows(book: Book, watch: Watch, now: Moment) -> List<Row> {
  var rows = List<(Moment, Row)>()
  for index, person in book.people {
    step = person.history.step_at(now) else continue
    if not watch.includes(step, now) { continue }

    term = step.account.term
    deadline = term?.ends_at(book.grace) else now
    rows.push((deadline, Row { person: index, cents: term?.plan.monthly_cents() else 0 }))
  }

  rows.sort_by(((deadline, _)) => (deadline <= now, (deadline - now).abs()))
  rows.map(((_, row)) => row)
}

fn Watch.includes(self, step: Step, now: Moment) -> Bool {
  match self {
    :trials => step.status is :trialing | :trial_due
    :leaving => step.status is :leaving
    :overdue => step.status is :overdue
    :failures => step.account.failed_at is some(failed_at)
      and (step.status.is_paying or now < failed_at + chasing_time)
  }
}
