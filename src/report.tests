import ./helpers { day, notices_of, paid, trial, week }
import ./model { Model, Share }
import ./notice { Notice }
import ./stories { Bill, Story, When }

fn report_on(today: Int, notices: List<Notice>) -> Report {
  Report.new(Frozen.of(Book.new(notices, week)), day(today))
}

fn book_of(story: Story) -> Frozen<Book> { Frozen.of(Book.new(story.notices(), story.grace())) }

fn Report.names(self, figure: Figure) -> Text {
  @people_behind(figure).map(row => "{@book.people[row.person].name} {row.cents}").join(", ")
}

test "each watched group has its people, with the most urgent first" {
  report = report_on(
    34,
    notices_of("ann", [(0, paid(100, 20)), (20, :failed)])
      + notices_of("bob", [(0, paid(200, 33)), (33, :failed)])
      + notices_of("cy", [(0, paid(300, 30)), (30, :failed)])
      + notices_of("di", [(0, paid(400, 60)), (9, :canceled)])
      + notices_of("ed", [(30, trial(500, 44))])
      + notices_of("flo", [(0, paid(600, 32))])
      + notices_of("gus", [(0, paid(700, 30)), (30, :failed), (31, paid(700, 60))]),
  )
  expect report.names(:watch(:trials)) == "ed 500"
  expect report.names(:watch(:leaving)) == "di 400"
  expect report.names(:watch(:overdue)) == "cy 300, flo 600, bob 200"
  expect report.names(:watch(:failures)) == "cy 300, bob 200, ann 100"
}

test "a failed payment is listed while they're a subscriber, or else for 30 days" {
  notices =
    notices_of("ann", [(0, :failed)]) + notices_of("bob", [(0, paid(900, 365)), (1, :failed)])
  expect report_on(29, notices).names(:watch(:failures)) == "bob 900, ann 0"
  expect report_on(each(30, 300), notices).names(:watch(:failures)) == "bob 900"
}

test "the people behind every number add up to it" (story: Story, when: When) {
  report = Report.new(book_of(story), story.moment(when.tick()))
  for line in report.statement_lines + report.watch_lines {
    rows = report.people_behind(line.figure)
    expect rows.size == line.count and rows.sum(row => row.cents) == line.cents
  }

  for cohort in report.cohorts {
    expect report.people_behind(:joined(cohort.month)).size == cohort.members.size
    for month in cohort.month.through(report.month()) {
      expect report.people_behind(:remaining(cohort.month, month)).size
        == cohort.remaining_in(month)
    }
  }
}

// Each number in the grid, in the order of the model's cells.
fn Report.cells(self) -> List<(Figure, Int)> {
  var cells = List<(Figure, Int)>()
  for cohort in @cohorts {
    cells.push((:joined(cohort.month), cohort.members.size))
    for later, count in cohort.remaining {
      month = cohort.month.plus_months(later) else panic("it's before the year 9999")
      cells.push((:remaining(cohort.month, month), count))
    }
  }

  cells
}

fn Report.shares(self, figure: Figure) -> List<Share> {
  @people_behind(figure).map(row => {
    Share {
      customer: @book.people[row.person].customer,
      cents: row.cents,
      changed_at: row.changed_at,
    }
  })
}

fn by_person(shares: [Share]) -> List<Share> {
  shares.sorted_by(share => (share.customer[..], share.changed_at else day(0)))
}

test "at every tick, each number and its people agree with the model" (story: Story) {
  set_time_limit(120s)
  expect_the_models_numbers(story)
}

test "a year ends when the model's does, whatever is paid during it" (
  story: Story,
  bills: List<Bill>,
) {
  set_time_limit(120s)
  expect_the_models_numbers(story.with_year(bills))
}

test "a refund leaves what the model's does, among payments that overlap and repeat" (
  story: Story,
  bills: List<Bill>,
) {
  set_time_limit(120s)
  expect_the_models_numbers(story.with_year(bills.first_items(3)).crowded())
}

test "grace is the model's, whatever arrives around the end of a period" (story: Story) {
  set_time_limit(120s)
  expect_the_models_numbers(story.hurried())
}

fn expect_the_models_numbers(story: Story) {
  book = book_of(story)
  var business = Model.new(story)
  for tick in 0..=model.last_tick {
    business.advance_to(tick)
    Report.new(book, business.now()).expect_to_match(business, months_ago: 0)
  }
}

fn Report.expect_to_match(self, business: Model, months_ago: Int) {
  (lines, cells) = (business.lines(months_ago), business.cells())
  expect @statement_lines + @watch_lines == lines.map(((figure, shares)) => {
    Line { figure, count: shares.size, cents: shares.sum(share => share.cents) }
  })

  expect @cells() == cells.map(((figure, shares)) => (figure, shares.size))
  for (figure, shares) in lines + cells { expect by_person(@shares(figure)) == by_person(shares) }
}

test "each month has the model's numbers and people, and the rest stay about today" (story: Story) {
  set_time_limit(120s)
  book = book_of(story)
  var business = Model.new(story)
  for tick in 0..=model.last_tick by 23 {
    business.advance_to(tick)
    for months_ago in 0..business.month_count() {
      report = Report.new(book, business.now(), business.month(months_ago).month)
      report.expect_to_match(business, months_ago)
      expect report.months.size == business.month_count()
      expect report.revenue_now == business.this_month().paying.sum(share => share.cents)
      expect report.net_this_month == business.this_month().changes.sum(change => change.cents)
    }
  }
}

test "a month opens with what the last one closed with" (story: Story, when: When) {
  (book, now) = (book_of(story), story.moment(when.tick()))
  first = time.date(now).with_day(1).start_of_day()
  expect Report.new(book, now).statement.opening == Report.new(book, first - 1us).statement.closing
}

test "notices from the distant past and future are no trouble" {
  file = notice.parse_file("""
    \{"customer":"a","at":"0000-01-01T00:00:00Z","type":"paid","cents":5,"per":"month","until":"9999-12-31T23:59:59Z"}
    \{"customer":"b","at":"9999-12-30T00:00:00Z","type":"paid","cents":7,"per":"month","until":"9999-12-31T23:59:59Z"}
    """)
  report = report_on(0, file.notices)
  expect file.notices.size == 2 and report.names(:closing) == "a 5"
  expect report.cohorts.map(cohort => cohort.remaining.size) == [1970 * 12 + 1]
}
