// What every promise starts from: the notices are in order, and the history agrees with replaying
// them. Nothing here runs.
part of history

// No deadline is missed: at any moment, the step in force agrees with replaying the notices.
pub spec fn is_history_of(history: History, notices: [Notice], grace: Duration) -> Bool {
  is_sorted_by_time(notices) and every now: Moment {
    is_current(in_force(history.steps, now), replayed(notices, now).account, now, grace)
  }
}

// The ledger that results from applying each notice up to `now`.
pub spec fn replayed(notices: [Notice], now: Moment) -> Ledger {
  last = notices.last() else return Ledger {}
  before = replayed(notices[..notices.size - 1], now)
  if last.at <= now { applied(before, last) } else { before }
}

fn applied(ledger: Ledger, next: Notice) -> Ledger {
  var changed = ledger
  changed.apply(next.event, next.at)
  changed
}

// The last step that has happened by `now`.
pub spec fn in_force(steps: [Step], now: Moment) -> Step? {
  last = steps.last() else return none
  if last.at <= now { last } else { in_force(steps[..steps.size - 1], now) }
}

// True if the step, though it was worked out for an earlier time, is still right at `now`.
pub spec fn is_current(step: Step?, account: Account, now: Moment, grace: Duration) -> Bool {
  if step is some(known) {
    known.account == account
      and known.status == account.status(now, grace)
      and known.revenue == account.revenue(now, grace)
  } else {
    account.term is none
  }
}

pub spec fn is_sorted_by_time(notices: [Notice]) -> Bool {
  every later in 0..notices.size {
    every earlier in 0..later { notices[earlier].at <= notices[later].at }
  }
}

pub spec fn is_in_billing_order(notices: [Notice]) -> Bool {
  every later in 0..notices.size {
    every earlier in 0..later { may_precede(notices[earlier], notices[later]) }
  }
}

// Within an instant, cancellations and then refunds come last. A notice for $0 goes before any
// payment. Of two payments the longer goes last, and then the dearer.
pub spec fn may_precede(first: Notice, second: Notice) -> Bool {
  if first.at != second.at { return first.at < second.at }
  match (first.event, second.event) {
    (:refunded, next) => next is :refunded
    (:canceled, next) => next is :canceled | :refunded
    (:paid(plan, _), :paid(next_plan, _)) if plan.cents == 0 or next_plan.cents == 0 =>
      plan.cents == 0
    (:paid(plan, until), :paid(next_plan, next_until)) => (
      until,
      plan.monthly_cents(),
      plan.cents,
      plan.interval.months,
    ) <= (next_until, next_plan.monthly_cents(), next_plan.cents, next_plan.interval.months)
    else => true
  }
}

// Two lists with the same notices up to `now` lead to the same ledger then.
pub proof fn later_notices_change_nothing(one: [Notice], other: [Notice], now: Moment) {
  require notice.is_sorted_without_repeats(one), notice.is_sorted_without_repeats(other)
  require every each in one { each.at > now or other.has(each) },
    every each in other { each.at > now or one.has(each) }

  claim replayed(one, now) == replayed(other, now)
  decreases one.size + other.size

  if one.last() is some(last) and last.at > now {
    later_notices_change_nothing(one[..one.size - 1], other, now)
  } else if other.last() is some(last) and last.at > now {
    later_notices_change_nothing(one, other[..other.size - 1], now)
  } else if one.size > 0 and other.size > 0 {
    prove one[one.size - 1] == other[other.size - 1]
    later_notices_change_nothing(one[..one.size - 1], other[..other.size - 1], now)
  }
}
