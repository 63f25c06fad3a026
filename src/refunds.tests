// The owner's examples of refunds. Each adds a few notices to the winter's, or has only Ann's.
import time { YearMonth }
import ./ann { december, november }
import ./book { Book }
import ./desks { Desk }
import ./exports { changes_csv, months_csv }
import ./helpers { changed, monthly, week, yearly }
import ./notice { Event, Notice }
import ./winter { midnight, pays, person, today }

const october = YearMonth { year: 2026, month: 10 }
const january = YearMonth { year: 2027, month: 1 }

fn refund(customer: Str, date: Str) -> List<Notice> { person(customer, "", [(date, :refunded)]) }

fn desk_with(added: List<Notice>) -> Desk { Desk.new(added + winter.notices(), today()) }

// The lines of --months, without the header.
fn months_with(added: List<Notice>) -> List<Text> {
  months_csv(Book.new(added + winter.notices(), week), today()).lines()[1..].map(line => copy line)
}

fn changes_with(added: List<Notice>, month: YearMonth) -> Text {
  changes_csv(Book.new(added + winter.notices(), week), today(), month)
}

test "a refunded year is a departure, and earlier months stay as they were" {
  file = notice.parse_file(`{"customer":"c1","at":"2027-01-05T00:00:00Z","type":"refunded"}`)
  expect file.skipped.is_empty()
  expect changes_with(file.notices, january)
    .ends_with("2027-01-05T00:00:00Z,c1,Ann,departure,-24.17\n")
  months = months_with(file.notices)
  expect months[..3] == months_with([])[..3]
  expect months[3..] == ["2027-01,111.17,0.00,0.00,0.00,0.00,-53.17,58.00,2,50.0,52.2"]

  var desk = desk_with(file.notices)
  expect desk.shows("$58.00 a month -$53.17 this month")
  desk.open(:changes(:departure))
  expect desk.shows("Ann Yearly 5 Jan refunded -$24.17 Ed Monthly 3 Jan canceled -$29.00")
  desk.press("\r")
  expect desk.shows("$0.00 a month, refunded and left")
  expect desk.shows("5 Jan 2027 00:00 Payment refunded. Paid period ended departure -$24.17")
}

test "a second refund changes no figure" {
  added = refund("c3", "2026-12-22") + each([], refund("c3", "2026-12-23"))
  expect changes_with(added, december).ends_with("2026-12-22T00:00:00Z,c3,Cy,departure,-29.00\n")
  expect months_with(added)[2..] == [
    "2026-12,161.17,9.00,0.00,20.00,-50.00,-58.00,82.17,3,50.0,33.0",
    "2027-01,82.17,0.00,0.00,0.00,0.00,-29.00,53.17,2,33.3,64.7",
  ]
  expect desk_with(added).shows("$53.17 a month")
}

test "paying again for the same period after a refund is a return" {
  added = person("c1", "Ann", [
    ("2026-10-20", :refunded),
    ("2026-11-02", :paid(yearly(29_000), midnight("2027-10-10"))),
  ])
  expect changes_with(added, october)
    .ends_with("c1,Ann,signup,24.17\n2026-10-20T00:00:00Z,c1,Ann,departure,-24.17\n")
  expect changes_with(added, november).contains("2026-11-02T00:00:00Z,c1,Ann,return,24.17")
  expect months_with(added)[..2] == [
    "2026-10,0.00,33.17,0.00,0.00,0.00,-24.17,9.00,1,,",
    "2026-11,9.00,108.00,53.17,0.00,0.00,-9.00,161.17,4,0.0,322.2",
  ]

  var desk = desk_with(added)
  desk.open(:remaining(october, january))
  expect desk.shows("Ann Yearly paid until 10 Oct 2027 $24.17")
}

test "a refund ends a grace period, and settles no failed payment" {
  var desk = desk_with(refund("c4", "2027-01-06"))
  expect desk.shows("$53.17 a month") and desk.shows("In grace period 0 ")
  desk.open(:changes(:departure))
  expect desk.shows("Di Monthly 6 Jan refunded -$29.00")
  desk.open(:watch(:failures))
  expect desk.shows("Di Monthly refunded and left $29.00 3 Jan to do")
}

test "a refund changes nothing for someone who has left, or has never paid" {
  added = refund("c2", "2026-12-10") + person("c6", "Flo", [
    ("2027-01-01", :trial(monthly(900), midnight("2027-01-15"))),
    ("2027-01-02", :refunded),
  ])
  expect months_with(added) == months_with([])

  var desk = desk_with(added)
  desk.press("[")
  desk.open(:changes(:departure))
  expect desk.shows("Bob Monthly 1 Dec canceled -$29.00")
  desk.open(:watch(:trials))
  expect desk.shows("Flo Monthly on trial until 15 Jan 2027 $9.00")
}

test "a payment that's refunded at the same instant is never revenue" {
  added = person("c6", "Flo", [("2027-01-02", :refunded), ("2027-01-02", pays(900, "2027-02-02"))])
  expect changes_with(added, january) == changes_with([], january)
  expect desk_with(added).state.report.cohorts == desk_with([]).state.report.cohorts
}

test "a refund that's dated in the future waits for its time" {
  var desk = desk_with(refund("c1", "2027-01-09"))
  expect desk.shows("$82.17 a month")
  desk.set_time(midnight("2027-01-09") - 1us)
  expect desk.shows("$82.17 a month")
  desk.set_time(midnight("2027-01-09"))
  expect desk.shows("$58.00 a month")
}

test "after an early renewal is refunded, they leave after the period before it and its grace" {
  var desk = desk_with(person("c3", "Cy", [
    ("2027-01-05", pays(2900, "2027-02-20")),
    ("2027-01-06", :refunded),
  ]))
  desk.open(:closing)
  expect desk.shows("Cy Monthly paid until 20 Jan 2027 $29.00")
  desk.set_time(midnight("2027-01-27"))
  desk.open(:changes(:departure))
  expect desk.shows("Cy Monthly 27 Jan refunded -$29.00")
  desk.press("\r")
  expect desk.shows("27 Jan 2027 00:00 Time to pay ran out departure -$29.00")
  expect desk.shows("20 Jan 2027 00:00 Renewal fell due 6 Jan 2027 00:00 Payment refunded")
}

fn refunded_upgrade() -> List<Notice> {
  ann.her_year() + ann.notices([
    ("2026-12-01", :paid(yearly(79_000), midnight("2027-12-01"))),
    ("2026-12-02", :refunded),
  ])
}

test "refunding an upgrade puts the old price back" {
  expect ann.changes(refunded_upgrade(), december)
    == ["2026-12-01 upgrade 41.66", "2026-12-02 downgrade -41.66"]

  var desk = ann.desk(refunded_upgrade())
  expect desk.shows("$24.17 a month")
  desk.open(:closing)
  expect desk.shows("Ann Yearly paid until 10 Oct 2027 $24.17")
}

test "a refund that puts a free plan back is the cause of a departure" {
  notices = refunded_upgrade() + ann.notices([("2026-11-01", changed(0))])
  expect ann.changes(notices, november) == ["2026-11-01 departure -24.17"]
  expect ann.changes(notices, december)
    == ["2026-12-01 return 65.83", "2026-12-02 departure -65.83"]

  var desk = ann.desk(notices)
  expect desk.shows("$0.00 a month")
  desk.press("[")
  desk.open(:changes(:departure))
  expect desk.shows("Ann Monthly 2 Dec refunded -$65.83")
}

test "a change of plan between a payment and its refund stands" {
  notices = refunded_upgrade() + ann.at_hour(12, "2026-12-01", :changed(yearly(49_000)))
  expect ann.changes(notices, december)
    == ["2026-12-01 upgrade 41.66", "2026-12-01T12:00:00Z downgrade -25.00"]
  expect ann.desk(notices).shows("$40.83 a month")
}

test "a refund isn't the cause when they move to a free plan themselves" {
  (events, row): (List<(Str, Event)>, Str) = each(
    ([("2026-12-02", changed(0))], "2 Dec $65.83 to $0.00"),
    (
      [("2026-11-01", changed(0)), ("2026-12-03", changed(900)), ("2026-12-04", changed(0))],
      "4 Dec $9.00 to $0.00",
    ),
  )
  expect ann.december_departures(refunded_upgrade() + ann.notices(events)).shows(row)
}

fn refunded_double_charge() -> List<Notice> {
  ann.her_month()
    + ann.notices([("2026-11-02", pays(2900, "2026-12-01")), ("2026-11-03", :refunded)])
}

test "after a double charge is refunded, a late renewal is still in time" {
  notices = refunded_double_charge() + ann.at_hour(1, "2026-12-01", pays(2900, "2027-01-01"))
  expect ann.changes(notices, december).is_empty()
}

test "after a double charge is refunded, they leave as they would have without it" {
  (added, change, row) = each(
    (List<Notice>(), "2026-12-08 departure -29.00", "8 Dec payment never came"),
    (ann.notices([("2026-11-20", :canceled)]), "2026-12-01 departure -29.00", "1 Dec canceled"),
  )
  notices = refunded_double_charge() + added
  expect ann.changes(notices, december) == [change]
  expect ann.december_departures(notices).shows(row)
}

fn desk_with_refund_of(cents: Int) -> Desk {
  line = `{"customer":"c1","at":"2027-01-05T00:00:00Z","type":"refunded",` + "\"cents\":{cents}}"
  var desk = ann.desk([])
  desk.state.set_notices(notice.parse_file("{ann.her_year()[0].to_line()}\n{line}"), today())
  desk.press("")
  desk
}

test "a refund with a bad price is skipped, though it needs no price" {
  desk = desk_with_refund_of(-29_000)
  expect desk.shows("$24.17 a month") and desk.shows("The totals leave out 1 line that")
}

test "a refund of part of a payment takes back all of it" {
  var desk = desk_with_refund_of(500)
  desk.open(:changes(:departure))
  expect desk.shows("Ann Yearly 5 Jan refunded -$24.17") and not desk.shows("leave out")
}
