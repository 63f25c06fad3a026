// The words that the promises are stated in. Nothing here runs.
part of history

// They're shown as a subscriber, and count for their plan's whole monthly price.
pub spec fn is_active(history: History, now: Moment) -> Bool {
  history.step_at(now) is some(step)
    and step.status.is_paying
    and step.account.term is some(term)
    and history.revenue_at(now) == term.period.plan.monthly_cents()
}

// They aren't shown as a subscriber, and count for nothing.
pub spec fn is_gone(history: History, now: Moment) -> Bool {
  history.revenue_at(now) == 0
    and not (history.step_at(now) is some(step) and step.status.is_paying)
}

// The end of the period that this notice paid money for. It's none for a notice of $0.
pub spec fn paid_until(each: Notice) -> Moment? {
  if each.event is :paid(plan, until) and plan.cents > 0 { until } else { none }
}

// True of a payment from when it's made until the end of its period, and for `extra` after that.
pub spec fn pays_for(payment: Notice, now: Moment, extra: Duration) -> Bool {
  paid_until(payment) is some(until) and payment.at <= now < until + extra
}

// The notices that matter at `now`: those that have happened, from the last payment that ended a
// year early if there is one, less the payments that have been refunded.
pub spec fn in_effect(notices: [Notice], now: Moment) -> [Notice] {
  claim every each in result { notices.has(each) and each.at <= now }

  last = notices.last() else return []
  before = in_effect(notices[..notices.size - 1], now)
  if last.at > now { return before }
  if last.event is :refunded {
    return without(before, refundable(notices[..notices.size - 1], now)) + [last]
  }

  if ends_year(last, furthest_payment(before)) { [last] } else { before + [last] }
}

// The payment that bought the paid period, or last extended it, is the first to reach furthest.
spec fn furthest_payment(notices: [Notice]) -> Notice? {
  claim if result is some(payment) { notices.has(payment) and paid_until(payment) is not none }
  claim every each in notices {
    if paid_until(each) is some(until) {
      result is some(payment) and paid_until(payment) is some(end) and until <= end
    }
  }

  last = notices.last() else return none
  before = furthest_payment(notices[..notices.size - 1])
  until = paid_until(last) else return before
  if before is some(payment) and paid_until(payment) is some(end) and until <= end {
    before
  } else {
    last
  }
}

spec fn ends_year(monthly: Notice, bought_by: Notice?) -> Bool {
  is_monthly_payment(monthly)
    and bought_by is some(yearly)
    and plan_in(yearly)?.interval == :year
    and paid_until(monthly) is some(month_end)
    and paid_until(yearly) is some(year_end)
    and monthly.at < year_end
    and yearly.at + 31 * 24h < month_end < year_end
}

spec fn is_monthly_payment(each: Notice) -> Bool {
  paid_until(each) is not none and plan_in(each)?.interval == :month
}

pub spec fn is_monthly_payment_since(each: Notice, earlier: Notice, now: Moment) -> Bool {
  each != earlier and is_monthly_payment(each) and earlier.at <= each.at <= now
}

pub spec fn has_no_payment_between(notices: [Notice], then: Moment, now: Moment) -> Bool {
  every each in notices { not (then < each.at <= now and paid_until(each) is not none) }
}

pub spec fn is_owed_grace(payment: Notice, notices: [Notice], now: Moment) -> Bool {
  notices.has(payment) and every each in notices { not cuts_grace_short(each, payment, now) }
}

spec fn cuts_grace_short(each: Notice, payment: Notice, now: Moment) -> Bool {
  owes_nothing = each.event is :trial(_, _)
    or plan_in(each)?.cents == 0
    or (each.event is :refunded and not pays_for(payment, each.at, 0s))
  each.at <= now and (each.event is :canceled or (owes_nothing and payment.at <= each.at))
}

// True if this is a cancellation that has been made by `now`, and not taken back since.
pub spec fn stands(cancellation: Notice, notices: [Notice], now: Moment) -> Bool {
  notices.has(cancellation)
    and cancellation.event is :canceled
    and cancellation.at <= now
    and every later in notices {
      if later.customer == cancellation.customer and cancellation.at < later.at <= now {
        not takes_back(later, cancellation, notices)
      }
    }
}

// There are just two ways: to resume during a paid period, and to pay for anything but the rest of
// one that was paid for before the cancellation.
spec fn takes_back(later: Notice, cancellation: Notice, notices: [Notice]) -> Bool {
  match later.event {
    :resumed => any payment in notices {
      payment.customer == later.customer and pays_for(payment, later.at, 0s)
    }
    :paid(_, _) => paid_until(later) is some(until) and not any payment in notices {
      payment.customer == later.customer
        and payment.at <= cancellation.at
        and paid_until(payment) is some(already)
        and later.at < until <= already
    }
    :trial(_, _) | :failed | :changed(_) | :canceled | :refunded => false
  }
}

pub spec fn plan_in(each: Notice) -> Plan? {
  if each.event is :paid(plan, _) | :changed(plan) { plan } else { none }
}

// This notice hasn't been refunded by `now`, and any later one that set a plan has.
pub spec fn sets_latest_unrefunded_plan(latest: Notice, notices: [Notice], now: Moment) -> Bool {
  latest.at <= now and not is_refunded(latest, notices, now) and every later in notices {
    if latest.at < later.at <= now { plan_in(later) is none or is_refunded(later, notices, now) }
  }
}

// They're on a free plan, and their paid period has no instant after this one.
pub spec fn is_ending_on_a_free_plan(history: History, now: Moment) -> Bool {
  history.step_at(now) is some(step)
    and step.account.term is some(term)
    and term.period.plan.cents == 0
    and term.period.until <= now + 1us
}

pub spec fn trial_plan(history: History, now: Moment) -> Plan? {
  step = try history.step_at(now)
  if step.status is :trialing { step.account.term?.period.plan } else { none }
}

pub spec fn is_latest_choice(plan: Plan, notices: [Notice], now: Moment) -> Bool {
  any latest in notices {
    latest.at <= now and choice_in(latest) == plan and every later in notices {
      if latest.at < later.at <= now { choice_in(later) is none }
    }
  }
}

spec fn choice_in(each: Notice) -> Plan? {
  if each.event is :trial(plan, _) | :changed(plan) { plan } else { none }
}
