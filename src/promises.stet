// What a history promises, in terms of the notices that it was built from. Nothing here runs.
part of history

pub spec fn is_sorted_by_time(notices: [Notice]) -> Bool {
  every later in 0..notices.size {
    every earlier in 0..later { notices[earlier].at <= notices[later].at }
  }
}

// Nothing that happens at the same instant as a cancellation comes after it.
pub spec fn cancellations_come_last(notices: [Notice]) -> Bool {
  every later in 0..notices.size {
    every earlier in 0..later {
      if notices[earlier].event is :canceled and notices[later].event is not :canceled {
        notices[earlier].customer != notices[later].customer
          or notices[earlier].at < notices[later].at
      }
    }
  }
}

// No deadline is missed: at any moment, the step in force agrees with replaying the notices.
pub spec fn is_history_of(history: History, notices: [Notice], grace: Duration) -> Bool {
  is_sorted_by_time(notices) and every now: Moment {
    is_current(in_force(history.steps, now), replayed(notices, now).account, now, grace)
  }
}

// The end of the period that this notice paid money for. It's none for a notice of $0.
pub spec fn paid_until(each: Notice) -> Moment? {
  if each.event is :paid(plan, until) and plan.cents > 0 { until } else { none }
}

// True of a payment from when it's made until the end of its period, and for `extra` after that.
pub spec fn pays_for(payment: Notice, now: Moment, extra: Duration) -> Bool {
  paid_until(payment) is some(until) and payment.at <= now < until + extra
}

// The notices that matter at `now`: those that have happened, from the last payment that ended a
// year early. If none has, that's all of them.
pub spec fn in_effect(notices: [Notice], now: Moment) -> [Notice] {
  claim every each in result { notices.has(each) and each.at <= now }

  last = notices.last() else return []
  before = in_effect(notices[..notices.size - 1], now)
  if last.at > now { return before }
  if ends_year(last, furthest_payment(before)) { [last] } else { before + [last] }
}

// The payment that bought the paid period, or last extended it, is the first to reach furthest.
spec fn furthest_payment(notices: [Notice]) -> Notice? {
  claim if result is some(payment) { notices.has(payment) and paid_until(payment) is not none }

  last = notices.last() else return none
  before = furthest_payment(notices[..notices.size - 1])
  until = paid_until(last) else return before
  if before is some(payment) and paid_until(payment) is some(end) and until <= end {
    before
  } else {
    last
  }
}

spec fn ends_year(monthly: Notice, bought_by: Notice?) -> Bool {
  is_monthly_payment(monthly)
    and bought_by is some(yearly)
    and plan_in(yearly)?.interval == :year
    and paid_until(monthly) is some(month_end)
    and paid_until(yearly) is some(year_end)
    and monthly.at < year_end
    and yearly.at + 31 * 24h < month_end < year_end
}

spec fn is_monthly_payment(each: Notice) -> Bool {
  paid_until(each) is not none and plan_in(each)?.interval == :month
}

// They're shown as a subscriber, and count for their plan's whole monthly price.
pub spec fn is_active(history: History, now: Moment) -> Bool {
  history.step_at(now) is some(step)
    and step.status.is_paying
    and step.account.term is some(term)
    and history.revenue_at(now) == term.plan.monthly_cents()
}

// They aren't shown as a subscriber, and count for nothing.
pub spec fn is_gone(history: History, now: Moment) -> Bool {
  history.revenue_at(now) == 0
    and not (history.step_at(now) is some(step) and step.status.is_paying)
}

// Whatever else arrives, such as a cancellation, someone stays active for all that they've paid
// for, unless a year has been ended early since.
pub proof fn a_paid_period_is_honored(
  history: History,
  notices: [Notice],
  grace: Duration,
  payment: Notice,
  now: Moment,
) {
  require is_history_of(history, notices, grace)
  require in_effect(notices, now).has(payment), pays_for(payment, now, 0s)

  claim is_active(history, now)

  no_payment_is_forgotten(notices, now)
}

// A notice can only be put out of effect by a monthly payment that's made with it or after it.
pub proof fn only_a_monthly_payment_sets_aside(notices: [Notice], earlier: Notice, now: Moment) {
  require is_sorted_by_time(notices)
  require every each in notices { not is_monthly_payment_since(each, earlier, now) }

  claim if notices.has(earlier) and earlier.at <= now { in_effect(notices, now).has(earlier) }

  if notices.size > 0 {
    only_a_monthly_payment_sets_aside(notices[..notices.size - 1], earlier, now)
  }
}

pub spec fn is_monthly_payment_since(each: Notice, earlier: Notice, now: Moment) -> Bool {
  each != earlier and is_monthly_payment(each) and earlier.at <= each.at <= now
}

// Only a cancellation, a new trial or a move to a free plan cuts a grace period short.
pub proof fn grace_is_given(
  history: History,
  notices: [Notice],
  grace: Duration,
  payment: Notice,
  now: Moment,
) {
  require is_history_of(history, notices, grace)
  require is_owed_grace(payment, in_effect(notices, now), now), pays_for(payment, now, grace)

  claim is_active(history, now)

  no_grace_is_forgotten(notices, payment, now)
}

pub spec fn is_owed_grace(payment: Notice, notices: [Notice], now: Moment) -> Bool {
  notices.has(payment) and every each in notices { not cuts_grace_short(each, payment, now) }
}

spec fn cuts_grace_short(each: Notice, payment: Notice, now: Moment) -> Bool {
  costs_nothing = each.event is :trial(_, _) or plan_in(each)?.cents == 0
  each.at <= now and (each.event is :canceled or (costs_nothing and payment.at <= each.at))
}

// Nobody is revenue before they've paid, or after the grace that follows their paid period. So a
// year that was ended early, and is no longer in effect, keeps nobody.
pub proof fn revenue_needs_a_payment(
  history: History,
  notices: [Notice],
  grace: Duration,
  now: Moment,
) {
  require is_history_of(history, notices, grace), grace >= 0s

  claim is_gone(history, now)
    or any payment in in_effect(notices, now) { pays_for(payment, now, grace) }

  no_payment_is_invented(notices, now)
}

// A subscriber's plan is the one in their latest payment or change of plan.
pub proof fn the_latest_plan_applies(
  history: History,
  notices: [Notice],
  grace: Duration,
  now: Moment,
) {
  require is_history_of(history, notices, grace)

  claim is_gone(history, now) or any latest in notices {
    is_latest_plan(latest, notices, now)
      and history.revenue_at(now) == plan_in(latest)?.monthly_cents()
  }

  no_plan_is_forgotten(notices, now)
}

// No later notice of this customer's has set a plan by `now`.
pub spec fn is_latest_plan(latest: Notice, notices: [Notice], now: Moment) -> Bool {
  latest.at <= now and every later in notices {
    if later.customer == latest.customer and latest.at < later.at <= now { plan_in(later) is none }
  }
}

pub spec fn plan_in(each: Notice) -> Plan? {
  if each.event is :paid(plan, _) | :changed(plan) { plan } else { none }
}

// Once someone has canceled, they get what they had paid for by then, and no grace.
pub proof fn canceling_ends_with_the_paid_period(
  history: History,
  notices: [Notice],
  grace: Duration,
  cancellation: Notice,
  now: Moment,
) {
  require is_history_of(history, notices, grace), cancellations_come_last(notices)
  require every each in notices { each.customer == cancellation.customer }
  require stands(cancellation, in_effect(notices, now), now)

  claim is_gone(history, now) or any payment in in_effect(notices, now) {
    payment.at <= cancellation.at and pays_for(payment, now, 0s)
  }

  no_cancellation_is_forgotten(notices, cancellation, now)
  no_payment_is_invented(notices, now)
}

// True if this is a cancellation that has been made by `now`, and not taken back since.
pub spec fn stands(cancellation: Notice, notices: [Notice], now: Moment) -> Bool {
  notices.has(cancellation)
    and cancellation.event is :canceled
    and cancellation.at <= now
    and every later in notices {
      if later.customer == cancellation.customer and cancellation.at < later.at <= now {
        not takes_back(later, cancellation, notices)
      }
    }
}

// There are just two ways: to resume during a paid period, and to pay for anything but the rest of
// one that was paid for before the cancellation.
spec fn takes_back(later: Notice, cancellation: Notice, notices: [Notice]) -> Bool {
  match later.event {
    :resumed => any payment in notices {
      payment.customer == later.customer and pays_for(payment, later.at, 0s)
    }
    :paid(_, _) => paid_until(later) is some(until) and not any payment in notices {
      payment.customer == later.customer
        and payment.at <= cancellation.at
        and paid_until(payment) is some(already)
        and later.at < until <= already
    }
    :trial(_, _) | :failed | :changed(_) | :canceled | :refunded => false
  }
}

// The ledger that results from applying each notice up to `now`.
pub spec fn replayed(notices: [Notice], now: Moment) -> Ledger {
  last = notices.last() else return Ledger {}
  before = replayed(notices[..notices.size - 1], now)
  if last.at <= now { applied(before, last) } else { before }
}

fn applied(ledger: Ledger, next: Notice) -> Ledger {
  var changed = ledger
  changed.apply(next.event, next.at)
  changed
}

// The last step that has happened by `now`.
pub spec fn in_force(steps: [Step], now: Moment) -> Step? {
  last = steps.last() else return none
  if last.at <= now { last } else { in_force(steps[..steps.size - 1], now) }
}

// True if the step, though it was worked out for an earlier time, is still right at `now`.
pub spec fn is_current(step: Step?, account: Account, now: Moment, grace: Duration) -> Bool {
  if step is some(known) {
    known.account == account
      and known.status == account.status(now, grace)
      and known.revenue == account.revenue(now, grace)
  } else {
    account.term is none
  }
}

proof fn no_payment_is_forgotten(notices: [Notice], now: Moment) {
  require is_sorted_by_time(notices)

  claim every payment in in_effect(notices, now) {
    if paid_until(payment) is some(until) and now < until {
      replayed(notices, now).account.term is some(term) and term.is_paid and term.until >= until
    }
  }

  if notices.size > 0 {
    no_payment_is_forgotten(notices[..notices.size - 1], now)
    the_period_is_the_furthest_payments(notices[..notices.size - 1], now)
  }
}

proof fn no_payment_is_invented(notices: [Notice], now: Moment) {
  require is_sorted_by_time(notices)

  claim if replayed(notices, now).account.term is some(term) and term.is_paid {
    any payment in in_effect(notices, now) { paid_until(payment) == term.until }
  }

  if notices.size > 0 {
    no_payment_is_invented(notices[..notices.size - 1], now)
    the_period_is_the_furthest_payments(notices[..notices.size - 1], now)
  }
}

proof fn no_cancellation_is_forgotten(notices: [Notice], cancellation: Notice, now: Moment) {
  require is_sorted_by_time(notices), cancellations_come_last(notices)
  require every each in notices { each.customer == cancellation.customer }

  claim if stands(cancellation, in_effect(notices, now), now)
      and replayed(notices, now).account.term is some(term) {
    not term.is_paid or term.is_canceled
  }

  if notices.size > 0 {
    (before, last) = (notices[..notices.size - 1], notices[notices.size - 1])
    no_cancellation_is_forgotten(before, cancellation, now)
    if last.at <= now
        and last.event is not :canceled
        and stands(cancellation, in_effect(notices, now), now) {
      prove in_effect(notices, now) == in_effect(before, now) + [last]
      prove in_effect(before, now).has(cancellation)
      prove cancellation.at < last.at
      prove not takes_back(last, cancellation, in_effect(notices, now))
      prove stands(cancellation, in_effect(before, now), now)
      waiting_changes_nothing(before, last.at, now)
      no_payment_is_forgotten(before, last.at)
      the_period_is_the_furthest_payments(before, now)
    }
  }
}

proof fn waiting_changes_nothing(notices: [Notice], then: Moment, now: Moment) {
  require then <= now, every each in notices { each.at <= then }

  claim replayed(notices, now) == replayed(notices, then)
  claim in_effect(notices, now) == in_effect(notices, then)

  if notices.size > 0 {
    waiting_changes_nothing(notices[..notices.size - 1], then, now)
  }
}

proof fn no_plan_is_forgotten(notices: [Notice], now: Moment) {
  require is_sorted_by_time(notices)

  claim if replayed(notices, now).account.term is some(term) and term.is_paid {
    any latest in notices {
      is_latest_plan(latest, notices, now) and plan_in(latest) == term.plan
    }
  }

  if notices.size > 0 { no_plan_is_forgotten(notices[..notices.size - 1], now) }
}

proof fn no_grace_is_forgotten(notices: [Notice], payment: Notice, now: Moment) {
  require is_sorted_by_time(notices)

  spec counted = in_effect(notices, now)
  spec is_uncut = every each in counted { not cuts_grace_short(each, payment, now) }

  claim if is_uncut and replayed(notices, now).account.term is some(term) { not term.is_canceled }
  claim if is_uncut and counted.has(payment) and paid_until(payment) is some(until) {
    replayed(notices, now).account.term is some(term)
      and term.is_paid
      and term.until >= until
      and term.plan.cents > 0
  }

  if notices.size > 0 {
    no_grace_is_forgotten(notices[..notices.size - 1], payment, now)
    the_period_is_the_furthest_payments(notices[..notices.size - 1], now)
  }
}

proof fn the_period_is_the_furthest_payments(notices: [Notice], now: Moment) {
  require is_sorted_by_time(notices)

  spec bought_by = furthest_payment(in_effect(notices, now))
  spec latest = min(notices.last()?.at else now, now)

  claim if replayed(notices, now).account.term is some(term) and term.is_paid {
    bought_by is some(payment) and paid_until(payment) is some(until) and term.until <= until
  }

  claim if bought_by is some(payment) and paid_until(payment) is some(until) and latest < until {
    replayed(notices, now).account.term is some(term)
      and term.is_paid
      and term.until == until
      and term.year_paid_at == if plan_in(payment)?.interval == :year { payment.at } else { none }
  }

  claim if replayed(notices, now).account.term is some(term) and not term.is_paid {
    term.year_paid_at is none
  }

  if notices.size > 0 {
    the_period_is_the_furthest_payments(notices[..notices.size - 1], now)
  }
}
