// What a history promises, in terms of the notices that it was built from. Nothing here runs.
part of history

pub spec fn is_sorted_by_time(notices: [Notice]) -> Bool {
  every later in 0..notices.size {
    every earlier in 0..later { notices[earlier].at <= notices[later].at }
  }
}

// No deadline is missed: at any moment, the step in force agrees with replaying the notices.
pub spec fn is_history_of(history: History, notices: [Notice], grace: Duration) -> Bool {
  is_sorted_by_time(notices) and every now: Moment {
    is_current(in_force(history.steps, now), replayed(notices, now), now, grace)
  }
}

// True of a payment from when it's made until the end of its period, and for `extra` after that.
pub spec fn pays_for(payment: Notice, now: Moment, extra: Duration) -> Bool {
  payment.event is :paid(_, until) and payment.at <= now < until + extra
}

// They're shown as a subscriber, and count for their plan's whole monthly price.
pub spec fn is_active(history: History, now: Moment) -> Bool {
  history.step_at(now) is some(step)
    and step.status.is_paying
    and step.account.term is some(term)
    and history.revenue_at(now) == term.plan.monthly_cents()
}

// They aren't shown as a subscriber, and count for nothing.
pub spec fn is_gone(history: History, now: Moment) -> Bool {
  history.revenue_at(now) == 0
    and not (history.step_at(now) is some(step) and step.status.is_paying)
}

// Whatever else arrives, such as a cancellation, someone stays active for all that they've paid
// for.
pub proof fn a_paid_period_is_honored(
  history: History,
  notices: [Notice],
  grace: Duration,
  payment: Notice,
  now: Moment,
) {
  require is_history_of(history, notices, grace), notices.has(payment), pays_for(payment, now, 0s)

  claim is_active(history, now)

  no_payment_is_forgotten(notices, now)
}

// Nobody is revenue before they've paid, or after the grace that follows their paid period.
pub proof fn revenue_needs_a_payment(
  history: History,
  notices: [Notice],
  grace: Duration,
  now: Moment,
) {
  require is_history_of(history, notices, grace), grace >= 0s

  claim is_gone(history, now) or any payment in notices { pays_for(payment, now, grace) }

  no_payment_is_invented(notices, now)
}

// Someone whose last word was to cancel gets no grace.
pub proof fn canceling_ends_with_the_paid_period(notices: [Notice], grace: Duration, now: Moment) {
  require is_sorted_by_time(notices)
  require notices.last() is some(last) and last.event is :canceled and last.at <= now

  claim if History.new(notices, grace) returns history {
    history.revenue_at(now) == 0 or any payment in notices {
      payment.event is :paid(_, until) and payment.at <= now < until
    }
  }

  no_payment_is_invented(notices, now)
}

// The account that results from applying each notice up to `now`.
pub spec fn replayed(notices: [Notice], now: Moment) -> Account {
  last = notices.last() else return Account {}
  before = replayed(notices[..notices.size - 1], now)
  if last.at <= now { applied(before, last) } else { before }
}

fn applied(account: Account, next: Notice) -> Account {
  var changed = account
  changed.apply(next.event, next.at)
  changed
}

// The last step that has happened by `now`.
pub spec fn in_force(steps: [Step], now: Moment) -> Step? {
  last = steps.last() else return none
  if last.at <= now { last } else { in_force(steps[..steps.size - 1], now) }
}

// True if the step, though it was worked out for an earlier time, is still right at `now`.
pub spec fn is_current(step: Step?, account: Account, now: Moment, grace: Duration) -> Bool {
  if step is some(known) {
    known.account == account
      and known.status == account.status(now, grace)
      and known.revenue == account.revenue(now, grace)
  } else {
    account.term is none
  }
}

proof fn no_payment_is_forgotten(notices: [Notice], now: Moment) {
  claim every payment in notices {
    if payment.event is :paid(_, until) and payment.at <= now < until {
      replayed(notices, now).term is some(term) and term.is_paid and term.until >= until
    }
  }

  if notices.size > 0 { no_payment_is_forgotten(notices[..notices.size - 1], now) }
}

proof fn no_payment_is_invented(notices: [Notice], now: Moment) {
  claim if replayed(notices, now).term is some(term) and term.is_paid {
    any payment in notices {
      payment.event is :paid(_, until) and payment.at <= now and until == term.until
    }
  }

  if notices.size > 0 { no_payment_is_invented(notices[..notices.size - 1], now) }
}
