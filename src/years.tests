// A monthly payment can end a year early. Ann first pays $290 on 1 March 2026, for a year.
import time { YearMonth }
import ./book { Book }
import ./helpers { changed, monthly, week, yearly }
import ./notice { Event, Notice }
import ./report { Report, Watch }
import ./wording { clock_time, full_date, signed_dollars }

fn on(month: Int, day: Int, year: Int = 2026) -> Moment {
  (time.Date.of(year, month, day) else panic("it's a real date")).start_of_day()
}

const year_end = on(3, 1, 2027)

fn with_her_year(events: [(Moment, Event)]) -> List<Notice> {
  [Notice { customer: "ann", at: on(3, 1), event: :paid(yearly(29_000), year_end) }]
    + events.map(((at, event)) => Notice { customer: "ann", at, event })
}

// Each change in her revenue after she signed up.
fn changes(notices: List<Notice>) -> List<Text> {
  history = Book.new(notices, week).people[0].history
  var lines = List<Text>()
  for index, step in history.steps {
    kind = history.change_kind(index) else continue
    when = "{full_date(step.at)} {clock_time(step.at)}".trim_suffix(" 00:00:00")
    lines.push("{when} {kind.label} {signed_dollars(step.revenue - history.revenue_before(index))}")
  }

  expect lines[0] == "1 Mar 2026 signup +$24.17"
  copy lines[1..]
}

fn report_at(notices: List<Notice>, now: Moment) -> Report {
  Report.new(Frozen.of(Book.new(notices, week)), now)
}

// She joins this group at `from`, and drops out of it at `to`.
fn expect_watched(notices: List<Notice>, watch: Watch, from: Moment, to: Moment) {
  counts = [from - 1us, from, to - 1us, to].map(
    now => report_at(notices, now).people_behind(:watch(watch)).size
  )
  expect counts == [0, 1, 1, 0]
}

test "someone who moves from a year to a month and cancels leaves after that month" {
  given = with_her_year([(on(5, 1), :paid(monthly(7900), on(6, 1))), (on(5, 10), :canceled)])
  notices = each(given, given.reversed().flat_map(one => [one, one]))
  expect changes(notices) == ["1 May 2026 upgrade +$54.83", "1 Jun 2026 departure -$79.00"]
  expect_watched(notices, :leaving, on(5, 10), on(6, 1))

  report = report_at(notices, on(1, 7, 2027))
  expect report.statement.closing == 0
  expect report.cohort(YearMonth { year: 2026, month: 3 })?.remaining
    == [1, 1, 1, 0, 0, 0, 0, 0, 0, 0, 0]
}

test "the month that ends a year undoes a cancellation, and is followed by grace" {
  notices = with_her_year([
    (on(4, 20), :canceled),
    (on(4, 30), changed(7900)),
    (on(5, 1), :paid(monthly(7900), on(6, 1))),
  ])
  expect changes(notices) == ["30 Apr 2026 upgrade +$54.83", "8 Jun 2026 departure -$79.00"]
  expect_watched(notices, :leaving, on(4, 20), on(5, 1))
  expect_watched(notices, :overdue, on(6, 1), on(6, 8))
}

test "the month that ends a year is renewed like any other" {
  notices = with_her_year([
    (on(5, 1), :paid(monthly(7900), on(6, 1))),
    (on(6, 3), :paid(monthly(7900), on(7, 1))),
  ])
  expect changes(notices) == ["1 May 2026 upgrade +$54.83", "8 Jul 2026 departure -$79.00"]
}

test "nothing but a new payment keeps someone once their year has been ended" {
  (at, event) = each(
    (on(5, 20), changed(7900)),
    (on(5, 20), Event.changed(yearly(94_800))),
    (on(5, 20), Event.paid(yearly(94_800), on(5, 25))),
    (on(7, 1), Event.resumed),
    (on(7, 1), Event.changed(yearly(29_000))),
    (on(7, 1), Event.paid(yearly(0), year_end)),
  )
  given = with_her_year([(on(5, 1), :paid(monthly(7900), on(6, 1))), (at, event)])

  // The year is delivered again, with a name, so it isn't dropped as a duplicate.
  notices = given + [Notice { ..given[0], name: "Ann Lee" }]
  expect changes(notices) == ["1 May 2026 upgrade +$54.83", "8 Jun 2026 departure -$79.00"]
}

test "it's the payment that last extended the period that says whether it can be ended" {
  (event, departure) = each(
    (Event.paid(yearly(29_000), year_end), "8 Jun 2026"),
    (Event.paid(monthly(7900), year_end), "8 Jun 2026"),
    (Event.paid(yearly(29_000), on(4, 1, 2027)), "8 Apr 2027"),
    (Event.paid(monthly(7900), on(4, 1, 2027)), "8 Apr 2027"),
  )
  notices = with_her_year([(on(5, 1), event), (on(5, 2), :paid(monthly(7900), on(6, 1)))])
  expect changes(notices)[1..] == ["{departure} departure -$79.00"]
}

test "a month that's paid at the same instant as a year leaves the year alone" {
  notices = with_her_year([(on(3, 1), :paid(monthly(7900), on(6, 1)))])
  expect changes(each(notices, notices.reversed())) == ["8 Mar 2027 departure -$24.17"]
}

fn with_a_late_charge(until: Moment) -> List<Notice> {
  with_her_year([(on(3, 1) + 12h, :canceled), (on(3, 2), :paid(monthly(2900), until))])
}

test "a month that ends within 31 days of the yearly payment leaves the year alone" {
  notices = with_a_late_charge(on(4, 1))
  expect changes(notices) == ["2 Mar 2026 upgrade +$4.83", "1 Mar 2027 departure -$29.00"]
  expect_watched(notices, :leaving, on(3, 1) + 12h, year_end)
}

test "a month that ends a second later ends the year" {
  expect changes(with_a_late_charge(on(4, 1) + 1s))
    == ["2 Mar 2026 upgrade +$4.83", "8 Apr 2026 00:00:01 departure -$29.00"]
}

test "a yearly charge, a monthly one to the year's end or a change of plan leaves the year alone" {
  (event, price) = each(
    (Event.paid(yearly(79_000), on(6, 1)), "$65.83"),
    (Event.paid(monthly(7900), year_end), "$79.00"),
    (changed(7900), "$79.00"),
  )
  notices = with_her_year([(on(4, 20), :canceled), (on(5, 1), event)])
  expect changes(notices)[1..] == ["1 Mar 2027 departure -{price}"]
  expect_watched(notices, :leaving, on(4, 20), year_end)
}

test "refunding the month that ended a year doesn't bring the year back" {
  notices = with_her_year([(on(5, 1), :paid(monthly(7900), on(6, 1))), (on(5, 10), :refunded)])
  expect changes(notices) == ["1 May 2026 upgrade +$54.83", "10 May 2026 departure -$79.00"]
}

test "a year whose extension was refunded can still be ended early" {
  notices = with_her_year([
    (on(5, 1), :paid(each(yearly(29_000), monthly(2417)), on(3, 1, 2028))),
    (on(5, 2), :refunded),
    (on(5, 3), :paid(monthly(7900), on(6, 1))),
  ])
  expect changes(notices) == ["3 May 2026 upgrade +$54.83", "8 Jun 2026 departure -$79.00"]
}
