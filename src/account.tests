import ./helpers { changed, day, paid, trial, week, yearly }

fn account_after(events: [(Int, Event)]) -> Account {
  var ledger = Ledger {}
  for (number, event) in events { ledger.apply(event, day(number)) }
  ledger.account
}

fn Account.on(self, now: Moment) -> (Status, Int) { (@status(now, week), @revenue(now, week)) }

test "someone who cancels stays until the last instant of the paid period" {
  account = account_after([(0, paid(900, 30)), (5, :canceled)])
  expect account.on(day(30) - 1us) == (:leaving, 900)
  expect account.on(day(30)) == (:canceled, 0)
}

test "a yearly plan that's canceled counts for the rest of its year" {
  account = account_after([(0, :paid(yearly(12_000), day(365))), (1, :canceled)])
  expect account.on(day(364)) == (:leaving, 1000)
}

test "an unpaid renewal gets one grace period, however often it's retried" {
  account = account_after([(0, paid(900, 30)), (30, :failed), (36, :failed)])
  expect account.failed_at == day(36)
  expect account.on(day(37) - 1us) == (:overdue, 900)
  expect account.on(day(37)) == (:lapsed, 0)
}

test "a payment settles a failure" {
  account = account_after([(0, paid(900, 30)), (30, :failed), (33, paid(900, 60))])
  expect account.failed_at is none and account.on(day(40)) == (:active, 900)
}

test "canceling in the grace period ends it" {
  expect account_after([(0, paid(900, 30)), (32, :canceled)]).on(day(32)) == (:canceled, 0)
}

test "a trial runs out with the clock, and is never revenue" {
  account = account_after([(0, trial(900, 14))])
  expect account.on(day(13)) == (:trialing, 0)
  expect account.on(day(14)) == (:trial_due, 0)
  expect account.on(day(21)) == (:trial_expired, 0)
}

test "a payment ends a trial, even one that would have lasted longer" {
  account = account_after([(0, trial(900, 90)), (1, paid(900, 31))])
  expect account.on(day(1)) == (:active, 900) and account.on(day(38)) == (:lapsed, 0)
}

test "a trial doesn't replace a period that's paid for" {
  expect account_after([(0, paid(900, 30)), (1, trial(2900, 15))]).on(day(20)) == (:active, 900)
}

test "resuming undoes a cancellation, but only while the period lasts" {
  (resumed_on, expected) = each((29, Status.overdue), (30, Status.canceled))
  account = account_after([(0, paid(900, 30)), (5, :canceled), (resumed_on, :resumed)])
  expect account.status(day(31), week) == expected
}

test "a renewal undoes a cancellation, and a charge inside the period doesn't" {
  (until, expected) = each((60, Status.active), (30, Status.leaving), (20, Status.leaving))
  account = account_after([(0, paid(900, 30)), (5, :canceled), (6, paid(2900, until))])
  expect account.on(day(29)) == (expected, 2900)
}

test "someone who moves to a free plan owes nothing, so they're never overdue" {
  (number, event) = each((10, changed(0)), (29, paid(0, 60)), (30, paid(0, 9000)))
  account = account_after([(0, paid(900, 30)), (number, event)])
  expect account.on(each(day(30), day(100))) == (:free, 0)
}

test "someone on a free plan can have a trial" {
  expect account_after([(0, paid(0, 9000)), (1, trial(900, 15))]).on(day(2)) == (:trialing, 0)
}

test "only a payment makes a stranger or a former subscriber count" {
  event = each(changed(2900), Event.resumed, Event.canceled, Event.failed, trial(900, 60))
  expect account_after([(40, event)]).revenue(day(40), week) == 0
  expect account_after([(0, paid(900, 30)), (40, event)]).revenue(day(40), week) == 0
}

test "a refund ends the period at once, and only a payment brings them back" {
  event = each(changed(2900), paid(0, 60), Event.resumed, Event.failed, Event.refunded)
  events: List<(Int, Event)> = [
    (0, paid(900, 30)),
    (5, each(Event.failed, Event.canceled)),
    (10, :refunded),
  ]
  expect account_after(events).on(day(10)) == (:refunded, 0)
  expect account_after(events + [(11, event), (12, changed(900))]).on(day(12)) == (:refunded, 0)
}

test "a refunded renewal or upgrade leaves the earlier time at its own price, with its grace" {
  (until, standing) = each((25, Status.lapsed), (30, Status.lapsed), (60, Status.refunded))
  (payment, event) = (paid(2900, until), each(Event.refunded, Event.resumed))
  account = account_after([(0, paid(900, 30)), (20, payment), (21, :refunded), (22, event)])
  expect account.on(day(30) - 1us) == (:active, 900)
  expect account.on(day(37) - 1us) == (:overdue, 900) and account.on(day(37)) == (standing, 0)
}

test "a refund leaves no grace if the earlier time has just run out" {
  account = account_after([(0, paid(900, 30)), (20, paid(900, 60)), (30, :refunded)])
  expect account.on(day(30)) == (:refunded, 0)
}

test "a second refund doesn't take the grace that the first one left" {
  account =
    account_after([(0, paid(900, 30)), (20, paid(900, 60)), (21, :refunded), (32, :refunded)])
  expect account.on(day(32)) == (:overdue, 900)
}

test "a refund passes over a payment of nothing" {
  account = account_after([(0, paid(900, 30)), (1, paid(0, 60)), (2, changed(900)), (3, :refunded)])
  expect account.on(day(3)) == (:refunded, 0)
}

test "any payment after a refund is followed by grace" {
  until = each(30, 50, 60)
  account = account_after([
    (0, paid(900, 30)),
    (20, paid(900, 60)),
    (21, :refunded),
    (22, paid(900, until)),
  ])
  expect account.on(day(until) - 1us) == (:active, 900)
    and account.on(day(until)) == (:overdue, 900)
}

test "a cancellation that a refunded renewal undid stands again, unless they've resumed" {
  (event, expected, end) =
    each((Event.failed, Status.leaving, 30), (Event.resumed, Status.active, 37))
  account = account_after([
    (0, paid(900, 30)),
    (5, :canceled),
    (20, paid(900, 60)),
    (21, event),
    (22, :refunded),
  ])
  expect account.on(day(29)) == (expected, 900)
  expect account.revenue(day(end) - 1us, week) == 900 and account.on(day(end)) == (:refunded, 0)
}

test "a refund neither ends a trial nor brings one back" {
  later = account_after([(0, paid(900, 30)), (32, trial(900, 40)), (33, :refunded)])
  expect later.on(day(33)) == (:trialing, 0) and later.on(day(40)) == (:trial_due, 0)

  ended: List<(Int, Event)> = [(0, trial(900, 14)), (1, paid(900, 31)), (2, :refunded)]
  expect account_after(ended).on(day(2)) == (:refunded, 0)
  expect account_after(ended + [(3, trial(900, 14))]).on(day(3)) == (:trialing, 0)
}

test "a refund is only why they left if it cost them time or grace" {
  (event, refunded_on, expected) = each(
    (Event.canceled, 29, Status.refunded),
    (Event.canceled, 30, Status.canceled),
    (Event.failed, 37, Status.refunded),
    (Event.failed, 38, Status.lapsed),
    (changed(0), 10, Status.free),
  )
  account = account_after([(0, paid(900, 30)), (5, event), (refunded_on, :refunded)])
  expect account.on(day(refunded_on)) == (expected, 0)
}

test "someone who cancels, and is refunded a charge that bought no time, leaves by canceling" {
  account = account_after([(0, paid(900, 30)), (4, paid(900, 30)), (5, :canceled), (6, :refunded)])
  expect account.on(day(29)) == (:leaving, 900) and account.on(day(30)) == (:canceled, 0)
}

test "someone who left a free plan too late had no grace for a refund to take" {
  events: List<(Int, Event)> = [(0, paid(900, 30)), (10, changed(0)), (31, changed(900))]
  expect account_after(events + each([], [(32, Event.refunded)])).on(day(32)) == (:lapsed, 0)
}

test "someone who leaves a free plan after their trial still has time to pay" {
  account = account_after([(0, trial(900, 14)), (1, changed(0)), (15, changed(900))])
  expect account.on(day(15)) == (:trial_due, 0)
}
