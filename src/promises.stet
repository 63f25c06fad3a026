// What a history promises, in terms of the notices that it was built from. Nothing here runs.
part of history

pub spec fn is_sorted_by_time(notices: [Notice]) -> Bool {
  every later in 0..notices.size {
    every earlier in 0..later { notices[earlier].at <= notices[later].at }
  }
}

pub spec fn is_in_billing_order(notices: [Notice]) -> Bool {
  every later in 0..notices.size {
    every earlier in 0..later { may_precede(notices[earlier], notices[later]) }
  }
}

// Within an instant, cancellations and then refunds come last. A notice for $0 goes before any
// payment. Of two payments the longer goes last, and then the dearer.
pub spec fn may_precede(first: Notice, second: Notice) -> Bool {
  if first.at != second.at { return first.at < second.at }
  match (first.event, second.event) {
    (:refunded, next) => next is :refunded
    (:canceled, next) => next is :canceled | :refunded
    (:paid(plan, _), :paid(next_plan, _)) if plan.cents == 0 or next_plan.cents == 0 =>
      plan.cents == 0
    (:paid(plan, until), :paid(next_plan, next_until)) => (
      until,
      plan.monthly_cents(),
      plan.cents,
      plan.interval.months,
    ) <= (next_until, next_plan.monthly_cents(), next_plan.cents, next_plan.interval.months)
    else => true
  }
}

// No deadline is missed: at any moment, the step in force agrees with replaying the notices.
pub spec fn is_history_of(history: History, notices: [Notice], grace: Duration) -> Bool {
  is_sorted_by_time(notices) and every now: Moment {
    is_current(in_force(history.steps, now), replayed(notices, now).account, now, grace)
  }
}

// The end of the period that this notice paid money for. It's none for a notice of $0.
pub spec fn paid_until(each: Notice) -> Moment? {
  if each.event is :paid(plan, until) and plan.cents > 0 { until } else { none }
}

// True of a payment from when it's made until the end of its period, and for `extra` after that.
pub spec fn pays_for(payment: Notice, now: Moment, extra: Duration) -> Bool {
  paid_until(payment) is some(until) and payment.at <= now < until + extra
}

// The notices that matter at `now`: those that have happened, from the last payment that ended a
// year early if there is one, less the payments that have been refunded.
pub spec fn in_effect(notices: [Notice], now: Moment) -> [Notice] {
  claim every each in result { notices.has(each) and each.at <= now }

  last = notices.last() else return []
  before = in_effect(notices[..notices.size - 1], now)
  if last.at > now { return before }
  if last.event is :refunded {
    return without(before, refundable(notices[..notices.size - 1], now)) + [last]
  }

  if ends_year(last, furthest_payment(before)) { [last] } else { before + [last] }
}

spec fn refundable(notices: [Notice], now: Moment) -> Payment? {
  payment_in(try latest_payment(notices, now))
}

spec fn latest_payment(notices: [Notice], now: Moment) -> Notice? {
  claim if result is some(payment) {
    notices.has(payment) and paid_until(payment) is not none and payment.at <= now
  }

  last = notices.last() else return none
  if last.at <= now and paid_until(last) is not none { return last }
  latest_payment(notices[..notices.size - 1], now)
}

spec fn without(notices: [Notice], payment: Payment?) -> [Notice] {
  claim every each in result { notices.has(each) and not is_copy_of(each, payment) }
  claim every each in notices { is_copy_of(each, payment) or result.has(each) }
  claim result == notices or any each in notices { is_copy_of(each, payment) }

  last = notices.last() else return []
  before = without(notices[..notices.size - 1], payment)
  if is_copy_of(last, payment) { before } else { before + [last] }
}

spec fn is_copy_of(each: Notice, payment: Payment?) -> Bool {
  payment is not none and payment_in(each) == payment
}

spec fn payment_in(each: Notice) -> Payment? {
  if each.event is :paid(plan, until) and plan.cents > 0 {
    Payment { at: each.at, until, cents: plan.cents, interval: plan.interval }
  } else {
    none
  }
}

// The payment that bought the paid period, or last extended it, is the first to reach furthest.
spec fn furthest_payment(notices: [Notice]) -> Notice? {
  claim if result is some(payment) { notices.has(payment) and paid_until(payment) is not none }
  claim every each in notices {
    if paid_until(each) is some(until) {
      result is some(payment) and paid_until(payment) is some(end) and until <= end
    }
  }

  last = notices.last() else return none
  before = furthest_payment(notices[..notices.size - 1])
  until = paid_until(last) else return before
  if before is some(payment) and paid_until(payment) is some(end) and until <= end {
    before
  } else {
    last
  }
}

spec fn ends_year(monthly: Notice, bought_by: Notice?) -> Bool {
  is_monthly_payment(monthly)
    and bought_by is some(yearly)
    and plan_in(yearly)?.interval == :year
    and paid_until(monthly) is some(month_end)
    and paid_until(yearly) is some(year_end)
    and monthly.at < year_end
    and yearly.at + 31 * 24h < month_end < year_end
}

spec fn is_monthly_payment(each: Notice) -> Bool {
  paid_until(each) is not none and plan_in(each)?.interval == :month
}

// They're shown as a subscriber, and count for their plan's whole monthly price.
pub spec fn is_active(history: History, now: Moment) -> Bool {
  history.step_at(now) is some(step)
    and step.status.is_paying
    and step.account.term is some(term)
    and history.revenue_at(now) == term.period.plan.monthly_cents()
}

// They aren't shown as a subscriber, and count for nothing.
pub spec fn is_gone(history: History, now: Moment) -> Bool {
  history.revenue_at(now) == 0
    and not (history.step_at(now) is some(step) and step.status.is_paying)
}

// Whatever else arrives, such as a cancellation, someone stays active for all that they've paid
// for, unless it has been refunded or a year has been ended early since.
pub proof fn a_paid_period_is_honored(
  history: History,
  notices: [Notice],
  grace: Duration,
  payment: Notice,
  now: Moment,
) {
  require is_history_of(history, notices, grace), is_in_billing_order(notices)
  require in_effect(notices, now).has(payment), pays_for(payment, now, 0s)

  claim is_active(history, now)

  the_period_covers_each_payment(notices, now)
}

// A notice can only be put out of effect by its own refund, or by a monthly payment that's made
// with it or after it.
pub proof fn only_a_refund_or_a_monthly_payment_sets_aside(
  notices: [Notice],
  earlier: Notice,
  now: Moment,
) {
  require is_in_billing_order(notices), not is_refunded(earlier, notices, now)
  require every each in notices { not is_monthly_payment_since(each, earlier, now) }

  claim if notices.has(earlier) and earlier.at <= now { in_effect(notices, now).has(earlier) }

  if notices.size > 0 {
    only_a_refund_or_a_monthly_payment_sets_aside(notices[..notices.size - 1], earlier, now)
    the_latest_payment_goes_last(notices[..notices.size - 1], now)
  }
}

// True if there has been a refund by `now`, and this was the latest payment at its time.
pub spec fn is_refunded(payment: Notice, notices: [Notice], now: Moment) -> Bool {
  any refund in notices { refund.at <= now and gives_back(refund, payment, notices) }
}

spec fn gives_back(refund: Notice, payment: Notice, notices: [Notice]) -> Bool {
  refund.event is :refunded
    and paid_until(payment) is not none
    and payment.at <= refund.at
    and every other in notices {
      if paid_until(other) is not none and other.at <= refund.at { may_precede(other, payment) }
    }
}

pub spec fn is_monthly_payment_since(each: Notice, earlier: Notice, now: Moment) -> Bool {
  each != earlier and is_monthly_payment(each) and earlier.at <= each.at <= now
}

// Only a cancellation, a new trial or a move to a free plan cuts a payment's grace short, or a
// refund that comes once its time has run out.
pub proof fn grace_is_given(
  history: History,
  notices: [Notice],
  grace: Duration,
  payment: Notice,
  now: Moment,
) {
  require is_history_of(history, notices, grace), is_in_billing_order(notices)
  require is_owed_grace(payment, in_effect(notices, now), now), pays_for(payment, now, grace)

  claim is_active(history, now)

  a_term_keeps_the_grace_that_is_owed(notices, payment, now)
}

pub spec fn is_owed_grace(payment: Notice, notices: [Notice], now: Moment) -> Bool {
  notices.has(payment) and every each in notices { not cuts_grace_short(each, payment, now) }
}

spec fn cuts_grace_short(each: Notice, payment: Notice, now: Moment) -> Bool {
  owes_nothing = each.event is :trial(_, _)
    or plan_in(each)?.cents == 0
    or (each.event is :refunded and not pays_for(payment, each.at, 0s))
  each.at <= now and (each.event is :canceled or (owes_nothing and payment.at <= each.at))
}

// Nobody is revenue before they've paid, or after the grace that follows their paid period. So a
// year that was ended early, and is no longer in effect, keeps nobody.
pub proof fn revenue_needs_a_payment(
  history: History,
  notices: [Notice],
  grace: Duration,
  now: Moment,
) {
  require is_history_of(history, notices, grace), is_in_billing_order(notices), grace >= 0s

  claim is_gone(history, now)
    or any payment in in_effect(notices, now) { pays_for(payment, now, grace) }

  a_payment_bought_the_period(notices, now)
}

// Whoever has gone stays gone until they pay. That includes someone who is on a free plan as their
// paid period ends, whatever plan they pick next.
pub proof fn only_a_payment_brings_someone_back(
  history: History,
  notices: [Notice],
  grace: Duration,
  then: Moment,
  now: Moment,
) {
  require is_history_of(history, notices, grace), is_in_billing_order(notices), grace >= 0s
  require then < now, has_no_payment_between(notices, then, now)

  claim if is_gone(history, then) or is_ending_on_a_free_plan(history, then) {
    is_gone(history, now)
  }

  a_term_stays_ended_until_they_pay(notices, grace, then, now)
}

pub spec fn has_no_payment_between(notices: [Notice], then: Moment, now: Moment) -> Bool {
  every each in notices { not (then < each.at <= now and paid_until(each) is not none) }
}

// They're on a free plan, and their paid period has no instant after this one.
pub spec fn is_ending_on_a_free_plan(history: History, now: Moment) -> Bool {
  history.step_at(now) is some(step)
    and step.account.term is some(term)
    and term.period.plan.cents == 0
    and term.period.until <= now + 1us
}

// A subscriber's plan is the one in their latest payment or change of plan, passing over any
// payment that has been refunded.
pub proof fn the_latest_plan_applies(
  history: History,
  notices: [Notice],
  grace: Duration,
  now: Moment,
) {
  require is_history_of(history, notices, grace), is_in_billing_order(notices)

  claim is_gone(history, now) or any latest in notices {
    sets_latest_unrefunded_plan(latest, notices, now)
      and history.revenue_at(now) == plan_in(latest)?.monthly_cents()
  }

  both_periods_have_their_newest_plans(notices, now)
  no_refunded_payment_is_in_effect(notices, now)
  prove every earlier in in_effect(notices, now) {
    every later in notices {
      if earlier.at < later.at <= now {
        in_effect(notices, now).has(later) or is_refunded(later, notices, now)
      }
    }
  } by {
    later_notices_are_in_effect(notices, earlier, later, now)
  }
}

// This notice hasn't been refunded by `now`, and any later one that set a plan has.
pub spec fn sets_latest_unrefunded_plan(latest: Notice, notices: [Notice], now: Moment) -> Bool {
  latest.at <= now and not is_refunded(latest, notices, now) and every later in notices {
    if latest.at < later.at <= now { plan_in(later) is none or is_refunded(later, notices, now) }
  }
}

pub spec fn plan_in(each: Notice) -> Plan? {
  if each.event is :paid(plan, _) | :changed(plan) { plan } else { none }
}

// While a trial runs, its plan is the one in their latest trial or change of plan.
pub proof fn a_trial_keeps_its_plan(
  history: History,
  notices: [Notice],
  grace: Duration,
  now: Moment,
) {
  require is_history_of(history, notices, grace)

  claim if trial_plan(history, now) is some(plan) { is_latest_choice(plan, notices, now) }

  a_running_trial_has_the_latest_choice(notices, now)
}

pub spec fn trial_plan(history: History, now: Moment) -> Plan? {
  step = try history.step_at(now)
  if step.status is :trialing { step.account.term?.period.plan } else { none }
}

pub spec fn is_latest_choice(plan: Plan, notices: [Notice], now: Moment) -> Bool {
  any latest in notices {
    latest.at <= now and choice_in(latest) == plan and every later in notices {
      if latest.at < later.at <= now { choice_in(later) is none }
    }
  }
}

spec fn choice_in(each: Notice) -> Plan? {
  if each.event is :trial(plan, _) | :changed(plan) { plan } else { none }
}

// Once someone has canceled, they get what they had paid for by then, and no grace.
pub proof fn canceling_ends_with_the_paid_period(
  history: History,
  notices: [Notice],
  grace: Duration,
  cancellation: Notice,
  now: Moment,
) {
  require is_history_of(history, notices, grace), is_in_billing_order(notices)
  require every each in notices { each.customer == cancellation.customer }
  require stands(cancellation, in_effect(notices, now), now)

  claim is_gone(history, now) or any payment in in_effect(notices, now) {
    payment.at <= cancellation.at and pays_for(payment, now, 0s)
  }

  a_standing_cancellation_marks_both_periods(notices, cancellation, now)
  a_payment_bought_the_period(notices, now)
}

// True if this is a cancellation that has been made by `now`, and not taken back since.
pub spec fn stands(cancellation: Notice, notices: [Notice], now: Moment) -> Bool {
  notices.has(cancellation)
    and cancellation.event is :canceled
    and cancellation.at <= now
    and every later in notices {
      if later.customer == cancellation.customer and cancellation.at < later.at <= now {
        not takes_back(later, cancellation, notices)
      }
    }
}

// There are just two ways: to resume during a paid period, and to pay for anything but the rest of
// one that was paid for before the cancellation.
spec fn takes_back(later: Notice, cancellation: Notice, notices: [Notice]) -> Bool {
  match later.event {
    :resumed => any payment in notices {
      payment.customer == later.customer and pays_for(payment, later.at, 0s)
    }
    :paid(_, _) => paid_until(later) is some(until) and not any payment in notices {
      payment.customer == later.customer
        and payment.at <= cancellation.at
        and paid_until(payment) is some(already)
        and later.at < until <= already
    }
    :trial(_, _) | :failed | :changed(_) | :canceled | :refunded => false
  }
}

// The ledger that results from applying each notice up to `now`.
pub spec fn replayed(notices: [Notice], now: Moment) -> Ledger {
  last = notices.last() else return Ledger {}
  before = replayed(notices[..notices.size - 1], now)
  if last.at <= now { applied(before, last) } else { before }
}

fn applied(ledger: Ledger, next: Notice) -> Ledger {
  var changed = ledger
  changed.apply(next.event, next.at)
  changed
}

// The last step that has happened by `now`.
pub spec fn in_force(steps: [Step], now: Moment) -> Step? {
  last = steps.last() else return none
  if last.at <= now { last } else { in_force(steps[..steps.size - 1], now) }
}

// True if the step, though it was worked out for an earlier time, is still right at `now`.
pub spec fn is_current(step: Step?, account: Account, now: Moment, grace: Duration) -> Bool {
  if step is some(known) {
    known.account == account
      and known.status == account.status(now, grace)
      and known.revenue == account.revenue(now, grace)
  } else {
    account.term is none
  }
}
