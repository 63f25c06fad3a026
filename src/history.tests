import ./helpers { changed, day, notices_of, paid, trial, week, yearly }
import ./notice { Event }

// Each change in revenue, as its day, its name and the revenue after it.
fn changes_from(events: [(Int, Event)], grace: Duration = week) -> Text {
  history = History.new(notices_of("ann", events), grace)
  var lines = List<Text>()
  for index, step in history.steps {
    kind = history.change_kind(index) else continue
    lines.push("{(step.at - day(0)) / 24h} {kind.label} {step.revenue}")
  }

  lines.join(", ")
}

test "a history has all five kinds of change" {
  expect changes_from([
    (0, trial(900, 14)),
    (14, paid(900, 44)),
    (20, changed(2900)),
    (44, paid(1900, 74)),
    (50, :canceled),
    (100, paid(900, 130)),
  ])
    == "14 signup 900, 20 upgrade 2900, 44 downgrade 1900, 74 departure 0, "
      + "100 return 900, 137 departure 0"
}

test "moving to a discounted yearly plan is a downgrade in monthly revenue" {
  expect changes_from([(0, paid(1000, 30)), (30, :paid(yearly(9900), day(395)))])
    == "0 signup 1000, 30 downgrade 825, 402 departure 0"
}

test "a payment at the very end of the grace period is in time, and a later one is a return" {
  expect changes_from([(0, paid(900, 30)), (37, paid(900, 60))]) == "0 signup 900, 67 departure 0"
  expect changes_from([(0, paid(900, 30)), (38, paid(900, 60))])
    == "0 signup 900, 37 departure 0, 38 return 900, 67 departure 0"
}

test "with no grace, a renewal on the dot is still in time" {
  expect changes_from([(0, paid(900, 30)), (30, :failed), (30, paid(900, 60))], grace: 0s)
    == "0 signup 900, 60 departure 0"
}

test "a trial that's never paid for changes nothing" {
  expect changes_from([(0, trial(900, 14)), (14, :failed)]) == ""
}

test "a free plan isn't revenue" {
  expect changes_from([(0, paid(0, 30)), (5, paid(900, 30)), (9, changed(0))])
    == "5 signup 900, 9 departure 0"
}

test "a notice does nothing before its time" {
  history = History.new(notices_of("ann", [(10, paid(900, 40))]), week)
  expect history.revenue_at(day(10) - 1us) == 0 and history.step_at(day(9)) is none
  expect history.revenue_at(day(10)) == 900 and history.signup_time() == day(10)
}

test "someone from a free plan who pays for a month has just that month" {
  expect changes_from([(0, paid(0, 9000)), (10, paid(2900, 40)), (15, :canceled)])
    == "10 signup 2900, 40 departure 0"
  expect changes_from([(0, paid(0, 9000)), (10, paid(2900, 40))])
    == "10 signup 2900, 47 departure 0"
}

test "someone who leaves a free plan isn't revenue until they pay" {
  expect changes_from([(0, paid(0, 9000)), (10, changed(2900)), (11, :failed)]) == ""
  expect changes_from([(0, paid(900, 30)), (30, paid(0, 9000)), (50, changed(2900))])
    == "0 signup 900, 30 departure 0"
}
