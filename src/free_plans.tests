// The owner's examples of free plans, and of notices for $0.
import ./ann { december, november }
import ./helpers { changed, monthly, yearly }
import ./notice { Notice }
import ./winter { midnight, pays }

test "a notice for $0 doesn't hide a payment at the same instant" {
  notices = ann.notices([
    ("2026-11-02", pays(0, each("2099-01-01", "2027-11-02", "2026-12-02"))),
    ("2026-11-02", :paid(yearly(29_000), midnight("2027-11-02"))),
  ])
  expect ann.changes(notices, november) == ["2026-11-02 signup 24.17"]

  var desk = ann.desk(notices)
  expect desk.shows("$24.17 a month") and desk.shows("Nov 2026 1 1 1 1")
  desk.open(:joined(november))
  expect desk.shows("Ann Yearly paid until 2 Nov 2027 $24.17")
}

test "leaving a free plan after the paid period is only a return once they pay" {
  notices = ann.her_month() + ann.notices([
    ("2026-12-01", each(pays(0, "2027-01-01"), changed(0))),
    ("2026-12-04", changed(7900)),
    ("2026-12-04", :failed),
  ])
  expect ann.changes(notices, december) == ["2026-12-01 departure -29.00"]
  expect ann.changes(notices + ann.notices([("2026-12-06", pays(7900, "2027-01-06"))]), december)
    == ["2026-12-01 departure -29.00", "2026-12-06 return 79.00"]

  var desk = ann.desk(notices)
  desk.set_time(midnight("2026-12-05"))
  expect desk.shows("In grace period 0 ")
  desk.open(:watch(:failures))
  expect desk.shows("Ann Monthly left without paying $79.00 4 Dec to do")
}

fn leaves_free_plan_on(date: Str) -> List<Notice> {
  ann.her_month() + ann.notices([("2026-11-10", changed(0)), (date, changed(7900))])
}

test "leaving a free plan just as the paid period ends is no return" {
  notices = leaves_free_plan_on("2026-12-01")
  expect ann.changes(notices, december).is_empty()

  var desk = ann.desk(notices)
  desk.open(:joined(november))
  desk.press("\r")
  expect desk.shows("1 Dec 2026 00:00 Changed to Monthly $79.00/month. Paid period ended")
}

test "leaving a free plan during the paid period is a return, and is followed by grace" {
  notices = leaves_free_plan_on("2026-11-20")
  expect ann.changes(notices, november)[1..]
    == ["2026-11-10 departure -29.00", "2026-11-20 return 79.00"]
  expect ann.changes(notices, december) == ["2026-12-08 departure -79.00"]
}

fn trial_with_invoice(on: Str) -> List<Notice> {
  ann.notices([
    ("2026-12-22", :trial(monthly(2900), midnight("2027-01-05"))),
    (on, pays(0, "2027-02-05")),
  ])
}

test "a trial keeps its price and its grace after an invoice for $0" {
  var desk = ann.desk(ann.notices([
    ("2026-12-22", :trial(monthly(2900), midnight("2027-01-05"))),
    ("2026-12-22", pays(0, "2027-01-05")),
  ]))
  expect desk.shows("$0.00 a month") and desk.shows("On trial 1 $29.00")
  desk.open(:watch(:trials))
  expect desk.shows("Ann Monthly first payment due by 12 Jan 2027 $29.00")
  desk.set_time(midnight("2027-01-12") - 1us)
  expect desk.shows("1 in all: $29.00")
  desk.set_time(midnight("2027-01-12"))
  expect desk.shows("0 in all: $0.00")
}

test "an invoice for $0 during a trial settles a failed payment" {
  desk = ann.desk(trial_with_invoice("2027-01-04") + ann.notices([("2027-01-03", :failed)]))
  expect desk.shows("On trial 1 $29.00") and desk.shows("Failed payments 0 ")
}

test "a trial becomes free by a change of plan, or by an invoice for $0 once it has ended" {
  notices = each(
    trial_with_invoice("2026-12-22") + ann.notices([("2026-12-23", changed(0))]),
    trial_with_invoice("2027-01-05"),
  )
  expect ann.desk(notices).shows("On trial 0 $0.00")
}

test "a free plan and a priced one at the same instant end a grace period" {
  notices = ann.her_month()
    + ann.notices([("2026-12-03", pays(0, "2027-01-03")), ("2026-12-03", changed(7900))])
  expect ann.changes(notices, december) == ["2026-12-03 departure -29.00"]

  var desk = ann.december_departures(notices)
  expect desk.shows("3 Dec payment never came -$29.00")
  desk.press("\r")
  expect desk.shows("$0.00 a month, left without paying")
}
