// The owner's examples of trials that meet a paid period, a cancellation or a notice for $0.
import ./ann { december }
import ./helpers { monthly }
import ./notice { Event, Notice }
import ./plan { Cents }
import ./winter { midnight, pays }

fn tries(cents: Cents, until: Str) -> Event { :trial(monthly(cents), midnight(until)) }

test "a trial that starts in the grace period is a departure" {
  notices = ann.her_month() + ann.notices([("2026-12-03", tries(7900, "2027-01-20"))])
  expect ann.changes(notices, december) == ["2026-12-03 departure -29.00"]
  expect ann.december_departures(notices).shows("3 Dec went back on trial -$29.00")

  var desk = ann.desk(notices)
  desk.open(:watch(:trials))
  expect desk.shows("Ann Monthly on trial until 20 Jan 2027 $79.00")
}

fn trial_during_her_month() -> List<Notice> {
  ann.her_month() + ann.notices([("2026-11-30", tries(2900, "2027-01-30"))])
}

test "a trial that starts during a paid period is lost whole" {
  notices = trial_during_her_month()
  expect ann.changes(notices, december) == ["2026-12-08 departure -29.00"]
  expect ann.december_departures(notices).shows("8 Dec payment never came -$29.00")
  expect ann.desk(notices).shows("On trial 0 $0.00")
}

test "a notice for $0 that comes with a lost trial is a move to a free plan" {
  notices = trial_during_her_month() + ann.notices([("2026-11-30", pays(0, "2027-01-30"))])
  var desk = ann.desk(notices)
  expect desk.shows("On trial 0 $0.00")
  desk.press("[[")
  desk.open(:changes(:departure))
  expect desk.shows("30 Nov $29.00 to $0.00 -$29.00")
  expect ann.changes(notices, december).is_empty()
}

test "a canceled trial keeps its price after an invoice for $0" {
  var desk = ann.desk(ann.notices([
    ("2027-01-01", tries(2900, "2027-01-15")),
    ("2027-01-02", :canceled),
    ("2027-01-03", pays(0, "2027-01-15")),
  ]))
  desk.open(:watch(:trials))
  expect desk.shows("Ann Monthly trial canceled, ends 15 Jan 2027 $29.00")
}
