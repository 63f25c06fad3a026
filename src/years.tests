// A monthly payment can end a year early. Ann first pays $290 on 1 March 2026, for a year.
import time { YearMonth }
import ./ann
import ./book { Book }
import ./helpers { changed, monthly, week, yearly }
import ./notice { Event, Notice }
import ./report { Report, Watch }
import ./winter { midnight, pays }
import ./wording { clock_time, full_date, signed_dollars }

const year_end = midnight("2027-03-01")

fn year_from_march(events: [(Str, Event)]) -> List<Notice> {
  ann.notices([("2026-03-01", :paid(yearly(29_000), year_end))]) + ann.notices(events)
}

// Each change in her revenue after she signed up.
fn later_changes(notices: List<Notice>) -> List<Text> {
  history = Book.new(notices, week).people[0].history
  var lines = List<Text>()
  for index, step in history.steps {
    kind = history.change_kind(index) else continue
    when = "{full_date(step.at)} {clock_time(step.at)}".trim_suffix(" 00:00:00")
    lines.push("{when} {kind.label} {signed_dollars(step.revenue - history.revenue_before(index))}")
  }

  expect lines[0] == "1 Mar 2026 signup +$24.17"
  copy lines[1..]
}

fn report_at(notices: List<Notice>, now: Moment) -> Report {
  Report.new(Frozen.of(Book.new(notices, week)), now)
}

// She joins this group at `from`, and drops out of it at `to`.
fn expect_watched(notices: List<Notice>, watch: Watch, from: Moment, to: Moment) {
  counts = [from - 1us, from, to - 1us, to].map(
    now => report_at(notices, now).people_behind(:watch(watch)).size
  )
  expect counts == [0, 1, 1, 0]
}

test "someone who moves from a year to a month and cancels leaves after that month" {
  given = year_from_march([("2026-05-01", pays(7900, "2026-06-01")), ("2026-05-10", :canceled)])
  notices = each(given, given.reversed().flat_map(one => [one, one]))
  expect later_changes(notices) == ["1 May 2026 upgrade +$54.83", "1 Jun 2026 departure -$79.00"]
  expect_watched(notices, :leaving, midnight("2026-05-10"), midnight("2026-06-01"))

  report = report_at(notices, midnight("2027-01-07"))
  expect report.statement.closing == 0
  expect report.cohort(YearMonth { year: 2026, month: 3 })?.remaining
    == [1, 1, 1, 0, 0, 0, 0, 0, 0, 0, 0]
}

test "the month that ends a year undoes a cancellation, and is followed by grace" {
  notices = year_from_march([
    ("2026-04-20", :canceled),
    ("2026-04-30", changed(7900)),
    ("2026-05-01", pays(7900, "2026-06-01")),
  ])
  expect later_changes(notices) == ["30 Apr 2026 upgrade +$54.83", "8 Jun 2026 departure -$79.00"]
  expect_watched(notices, :leaving, midnight("2026-04-20"), midnight("2026-05-01"))
  expect_watched(notices, :overdue, midnight("2026-06-01"), midnight("2026-06-08"))
}

test "the month that ends a year is renewed like any other" {
  notices = year_from_march([
    ("2026-05-01", pays(7900, "2026-06-01")),
    ("2026-06-03", pays(7900, "2026-07-01")),
  ])
  expect later_changes(notices) == ["1 May 2026 upgrade +$54.83", "8 Jul 2026 departure -$79.00"]
}

test "nothing but a new payment keeps someone once their year has been ended" {
  (at, event) = each(
    ("2026-05-20", changed(7900)),
    ("2026-05-20", Event.changed(yearly(94_800))),
    ("2026-05-20", Event.paid(yearly(94_800), midnight("2026-05-25"))),
    ("2026-07-01", Event.resumed),
    ("2026-07-01", Event.changed(yearly(29_000))),
    ("2026-07-01", Event.paid(yearly(0), year_end)),
  )
  given = year_from_march([("2026-05-01", pays(7900, "2026-06-01")), (at, event)])

  // The year is delivered again, under another name, so it isn't dropped as a duplicate.
  notices = given + [Notice { ..given[0], name: "Ann Lee" }]
  expect later_changes(notices) == ["1 May 2026 upgrade +$54.83", "8 Jun 2026 departure -$79.00"]
}

test "it's the payment that last extended the period that says whether it can be ended" {
  (event, departure) = each(
    (Event.paid(yearly(29_000), year_end), "8 Jun 2026"),
    (Event.paid(monthly(7900), year_end), "8 Jun 2026"),
    (Event.paid(yearly(29_000), midnight("2027-04-01")), "8 Apr 2027"),
    (pays(7900, "2027-04-01"), "8 Apr 2027"),
  )
  notices = year_from_march([("2026-05-01", event), ("2026-05-02", pays(7900, "2026-06-01"))])
  expect later_changes(notices)[1..] == ["{departure} departure -$79.00"]
}

test "a month that's paid at the same instant as a year leaves the year alone" {
  notices = year_from_march([("2026-03-01", pays(7900, "2026-06-01"))])
  expect later_changes(each(notices, notices.reversed())) == ["8 Mar 2027 departure -$24.17"]
}

fn with_a_late_charge(until: Moment) -> List<Notice> {
  year_from_march([("2026-03-02", :paid(monthly(2900), until))])
    + ann.at_hour(12, "2026-03-01", :canceled)
}

test "a month that ends within 31 days of the yearly payment leaves the year alone" {
  notices = with_a_late_charge(midnight("2026-04-01"))
  expect later_changes(notices) == ["2 Mar 2026 upgrade +$4.83", "1 Mar 2027 departure -$29.00"]
  expect_watched(notices, :leaving, midnight("2026-03-01") + 12h, year_end)
}

test "a month that ends a second later ends the year" {
  expect later_changes(with_a_late_charge(midnight("2026-04-01") + 1s))
    == ["2 Mar 2026 upgrade +$4.83", "8 Apr 2026 00:00:01 departure -$29.00"]
}

test "a yearly charge, a monthly one to the year's end or a change of plan leaves the year alone" {
  (event, price) = each(
    (Event.paid(yearly(79_000), midnight("2026-06-01")), "$65.83"),
    (Event.paid(monthly(7900), year_end), "$79.00"),
    (changed(7900), "$79.00"),
  )
  notices = year_from_march([("2026-04-20", :canceled), ("2026-05-01", event)])
  expect later_changes(notices)[1..] == ["1 Mar 2027 departure -{price}"]
  expect_watched(notices, :leaving, midnight("2026-04-20"), year_end)
}

test "refunding the month that ended a year doesn't bring the year back" {
  notices = year_from_march([("2026-05-01", pays(7900, "2026-06-01")), ("2026-05-10", :refunded)])
  expect later_changes(notices) == ["1 May 2026 upgrade +$54.83", "10 May 2026 departure -$79.00"]
}

test "a year whose extension was refunded can still be ended early" {
  notices = year_from_march([
    ("2026-05-01", :paid(each(yearly(29_000), monthly(2417)), midnight("2028-03-01"))),
    ("2026-05-02", :refunded),
    ("2026-05-03", pays(7900, "2026-06-01")),
  ])
  expect later_changes(notices) == ["3 May 2026 upgrade +$54.83", "8 Jun 2026 departure -$79.00"]
}
