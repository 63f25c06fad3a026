// What a history promises, in terms of the notices that it was built from. Nothing here runs.
part of history

pub spec fn is_sorted_by_time(notices: [Notice]) -> Bool {
  every later in 0..notices.size {
    every earlier in 0..later { notices[earlier].at <= notices[later].at }
  }
}

// Nothing that happens at the same instant as a cancellation comes after it.
pub spec fn cancellations_come_last(notices: [Notice]) -> Bool {
  every later in 0..notices.size {
    every earlier in 0..later {
      if notices[earlier].event is :canceled and notices[later].event is not :canceled {
        notices[earlier].customer != notices[later].customer
          or notices[earlier].at < notices[later].at
      }
    }
  }
}

// No deadline is missed: at any moment, the step in force agrees with replaying the notices.
pub spec fn is_history_of(history: History, notices: [Notice], grace: Duration) -> Bool {
  is_sorted_by_time(notices) and every now: Moment {
    is_current(in_force(history.steps, now), replayed(notices, now), now, grace)
  }
}

// The end of the period that this notice paid money for. It's none for a notice of $0.
pub spec fn paid_until(each: Notice) -> Moment? {
  if each.event is :paid(plan, until) and plan.cents > 0 { until } else { none }
}

// True of a payment from when it's made until the end of its period, and for `extra` after that.
pub spec fn pays_for(payment: Notice, now: Moment, extra: Duration) -> Bool {
  paid_until(payment) is some(until) and payment.at <= now < until + extra
}

// They're shown as a subscriber, and count for their plan's whole monthly price.
pub spec fn is_active(history: History, now: Moment) -> Bool {
  history.step_at(now) is some(step)
    and step.status.is_paying
    and step.account.term is some(term)
    and history.revenue_at(now) == term.plan.monthly_cents()
}

// They aren't shown as a subscriber, and count for nothing.
pub spec fn is_gone(history: History, now: Moment) -> Bool {
  history.revenue_at(now) == 0
    and not (history.step_at(now) is some(step) and step.status.is_paying)
}

// Whatever else arrives, such as a cancellation, someone stays active for all that they've paid
// for.
pub proof fn a_paid_period_is_honored(
  history: History,
  notices: [Notice],
  grace: Duration,
  payment: Notice,
  now: Moment,
) {
  require is_history_of(history, notices, grace), notices.has(payment), pays_for(payment, now, 0s)

  claim is_active(history, now)

  no_payment_is_forgotten(notices, now)
}

// Only a cancellation, a new trial or a move to a free plan cuts a grace period short.
pub proof fn grace_is_given(
  history: History,
  notices: [Notice],
  grace: Duration,
  payment: Notice,
  now: Moment,
) {
  require is_history_of(history, notices, grace),
    notices.has(payment),
    pays_for(payment, now, grace)
  require every each in notices { not cuts_grace_short(each, payment, now) }

  claim is_active(history, now)

  no_grace_is_forgotten(notices, payment, now)
}

pub spec fn cuts_grace_short(each: Notice, payment: Notice, now: Moment) -> Bool {
  costs_nothing = each.event is :trial(_, _) or plan_in(each)?.cents == 0
  each.at <= now and (each.event is :canceled or (costs_nothing and payment.at <= each.at))
}

// Nobody is revenue before they've paid, or after the grace that follows their paid period.
pub proof fn revenue_needs_a_payment(
  history: History,
  notices: [Notice],
  grace: Duration,
  now: Moment,
) {
  require is_history_of(history, notices, grace), grace >= 0s

  claim is_gone(history, now) or any payment in notices { pays_for(payment, now, grace) }

  no_payment_is_invented(notices, now)
}

// A subscriber's plan is the one in their latest payment or change of plan.
pub proof fn the_latest_plan_applies(
  history: History,
  notices: [Notice],
  grace: Duration,
  now: Moment,
) {
  require is_history_of(history, notices, grace)

  claim is_gone(history, now) or any latest in notices {
    is_latest_plan(latest, notices, now)
      and history.revenue_at(now) == plan_in(latest)?.monthly_cents()
  }

  no_plan_is_forgotten(notices, now)
}

// No later notice of this customer's has set a plan by `now`.
pub spec fn is_latest_plan(latest: Notice, notices: [Notice], now: Moment) -> Bool {
  latest.at <= now and every later in notices {
    if later.customer == latest.customer and latest.at < later.at <= now { plan_in(later) is none }
  }
}

pub spec fn plan_in(each: Notice) -> Plan? {
  if each.event is :paid(plan, _) | :changed(plan) { plan } else { none }
}

// Once someone has canceled, they get what they had paid for by then, and no grace.
pub proof fn canceling_ends_with_the_paid_period(
  history: History,
  notices: [Notice],
  grace: Duration,
  cancellation: Notice,
  now: Moment,
) {
  require is_history_of(history, notices, grace), cancellations_come_last(notices)
  require every each in notices { each.customer == cancellation.customer }
  require stands(cancellation, notices, now)

  claim is_gone(history, now)
    or any payment in notices { payment.at <= cancellation.at and pays_for(payment, now, 0s) }

  no_cancellation_is_forgotten(notices, notices.size, cancellation, now)
  no_payment_is_invented(notices, now)
}

// True if this is a cancellation that has been made by `now`, and not taken back since.
pub spec fn stands(cancellation: Notice, notices: [Notice], now: Moment) -> Bool {
  notices.has(cancellation)
    and cancellation.event is :canceled
    and cancellation.at <= now
    and every later in notices {
      if later.customer == cancellation.customer and cancellation.at < later.at <= now {
        not takes_back(later, cancellation, notices)
      }
    }
}

// There are just two ways: to resume during a paid period, and to pay for anything but the rest of
// one that was paid for before the cancellation.
spec fn takes_back(later: Notice, cancellation: Notice, notices: [Notice]) -> Bool {
  match later.event {
    :resumed => any payment in notices {
      payment.customer == later.customer and pays_for(payment, later.at, 0s)
    }
    :paid(_, _) => paid_until(later) is some(until) and not any payment in notices {
      payment.customer == later.customer
        and payment.at <= cancellation.at
        and paid_until(payment) is some(already)
        and later.at < until <= already
    }
    :trial(_, _) | :failed | :changed(_) | :canceled => false
  }
}

pub proof fn only_their_own_notices_matter(
  cancellation: Notice,
  notices: [Notice],
  own: [Notice],
  now: Moment,
) {
  require every each in own { notices.has(each) and each.customer == cancellation.customer }
  require every each in notices { each.customer != cancellation.customer or own.has(each) }
  require stands(cancellation, notices, now)

  claim stands(cancellation, own, now)
}

// The account that results from applying each notice up to `now`.
pub spec fn replayed(notices: [Notice], now: Moment) -> Account {
  last = notices.last() else return Account {}
  before = replayed(notices[..notices.size - 1], now)
  if last.at <= now { applied(before, last) } else { before }
}

fn applied(account: Account, next: Notice) -> Account {
  var changed = account
  changed.apply(next.event, next.at)
  changed
}

// The last step that has happened by `now`.
pub spec fn in_force(steps: [Step], now: Moment) -> Step? {
  last = steps.last() else return none
  if last.at <= now { last } else { in_force(steps[..steps.size - 1], now) }
}

// True if the step, though it was worked out for an earlier time, is still right at `now`.
pub spec fn is_current(step: Step?, account: Account, now: Moment, grace: Duration) -> Bool {
  if step is some(known) {
    known.account == account
      and known.status == account.status(now, grace)
      and known.revenue == account.revenue(now, grace)
  } else {
    account.term is none
  }
}

proof fn no_payment_is_forgotten(notices: [Notice], now: Moment) {
  claim every payment in notices {
    if paid_until(payment) is some(until) and payment.at <= now < until {
      replayed(notices, now).term is some(term) and term.is_paid and term.until >= until
    }
  }

  if notices.size > 0 { no_payment_is_forgotten(notices[..notices.size - 1], now) }
}

proof fn no_payment_is_invented(notices: [Notice], now: Moment) {
  claim if replayed(notices, now).term is some(term) and term.is_paid {
    any payment in notices {
      paid_until(payment) is some(until) and payment.at <= now and until == term.until
    }
  }

  if notices.size > 0 { no_payment_is_invented(notices[..notices.size - 1], now) }
}

// This is about the account after the first `count` notices.
proof fn no_cancellation_is_forgotten(
  notices: [Notice],
  count: Int,
  cancellation: Notice,
  now: Moment,
) {
  require is_sorted_by_time(notices), cancellations_come_last(notices), 0 <= count <= notices.size
  require every each in notices { each.customer == cancellation.customer }
  require stands(cancellation, notices, now)

  claim if notices[..count].has(cancellation)
      and replayed(notices[..count], now).term is some(term) {
    not term.is_paid or term.is_canceled
  }

  if count > 0 {
    (before, last) = (notices[..count - 1], notices[count - 1])
    no_cancellation_is_forgotten(notices, count - 1, cancellation, now)
    if last.at <= now and last.event is not :canceled and before.has(cancellation) {
      prove cancellation.at < last.at
      prove not takes_back(last, cancellation, notices)
      waiting_changes_no_account(before, last.at, now)
      no_payment_is_invented(before, last.at)
      no_payment_is_forgotten(before, last.at)
    }
  }
}

proof fn waiting_changes_no_account(notices: [Notice], then: Moment, now: Moment) {
  require then <= now, every each in notices { each.at <= then }

  claim replayed(notices, now) == replayed(notices, then)

  if notices.size > 0 {
    waiting_changes_no_account(notices[..notices.size - 1], then, now)
  }
}

proof fn no_plan_is_forgotten(notices: [Notice], now: Moment) {
  require is_sorted_by_time(notices)

  claim if replayed(notices, now).term is some(term) and term.is_paid {
    any latest in notices {
      is_latest_plan(latest, notices, now) and plan_in(latest) == term.plan
    }
  }

  if notices.size > 0 { no_plan_is_forgotten(notices[..notices.size - 1], now) }
}

proof fn no_grace_is_forgotten(notices: [Notice], payment: Notice, now: Moment) {
  require is_sorted_by_time(notices),
    every each in notices { not cuts_grace_short(each, payment, now) }

  claim if replayed(notices, now).term is some(term) { not term.is_canceled }
  claim if notices.has(payment) and payment.at <= now and paid_until(payment) is some(until) {
    replayed(notices, now).term is some(term)
      and term.is_paid
      and term.until >= until
      and term.plan.cents > 0
  }

  if notices.size > 0 {
    no_grace_is_forgotten(notices[..notices.size - 1], payment, now)
  }
}
