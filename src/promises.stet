// What a history promises, in terms of the notices that it was built from. Nothing here runs.
part of history

// Whatever else arrives, such as a cancellation, someone stays active for all that they've paid
// for, unless it has been refunded or a year has been ended early since.
pub proof fn a_paid_period_is_honored(
  history: History,
  notices: [Notice],
  grace: Duration,
  payment: Notice,
  now: Moment,
) {
  require is_history_of(history, notices, grace), is_in_billing_order(notices)
  require in_effect(notices, now).has(payment), pays_for(payment, now, 0s)

  claim is_active(history, now)

  the_period_covers_each_payment(notices, now)
}

// A notice can only be put out of effect by its own refund, or by a monthly payment that's made
// with it or after it.
pub proof fn only_a_refund_or_a_monthly_payment_sets_aside(
  notices: [Notice],
  earlier: Notice,
  now: Moment,
) {
  require is_in_billing_order(notices), not is_refunded(earlier, notices, now)
  require every each in notices { not is_monthly_payment_since(each, earlier, now) }

  claim if notices.has(earlier) and earlier.at <= now { in_effect(notices, now).has(earlier) }

  if notices.size > 0 {
    only_a_refund_or_a_monthly_payment_sets_aside(notices[..notices.size - 1], earlier, now)
    the_latest_payment_goes_last(notices[..notices.size - 1], now)
  }
}

// Only a cancellation, a new trial or a move to a free plan cuts a payment's grace short, or a
// refund that comes once its time has run out.
pub proof fn grace_is_given(
  history: History,
  notices: [Notice],
  grace: Duration,
  payment: Notice,
  now: Moment,
) {
  require is_history_of(history, notices, grace), is_in_billing_order(notices)
  require is_owed_grace(payment, in_effect(notices, now), now), pays_for(payment, now, grace)

  claim is_active(history, now)

  a_term_keeps_the_grace_that_is_owed(notices, payment, now)
}

// Nobody is revenue before they've paid, or after the grace that follows their paid period. So a
// year that was ended early, and is no longer in effect, keeps nobody.
pub proof fn revenue_needs_a_payment(
  history: History,
  notices: [Notice],
  grace: Duration,
  now: Moment,
) {
  require is_history_of(history, notices, grace), is_in_billing_order(notices), grace >= 0s

  claim is_gone(history, now)
    or any payment in in_effect(notices, now) { pays_for(payment, now, grace) }

  a_payment_bought_the_period(notices, now)
}

// Whoever has gone stays gone until they pay. That includes someone who is on a free plan as their
// paid period ends, whatever plan they pick next.
pub proof fn only_a_payment_brings_someone_back(
  history: History,
  notices: [Notice],
  grace: Duration,
  then: Moment,
  now: Moment,
) {
  require is_history_of(history, notices, grace), is_in_billing_order(notices), grace >= 0s
  require then < now, has_no_payment_between(notices, then, now)

  claim if is_gone(history, then) or is_ending_on_a_free_plan(history, then) {
    is_gone(history, now)
  }

  a_term_stays_ended_until_they_pay(notices, grace, then, now)
}

// A subscriber's plan is the one in their latest payment or change of plan, passing over any
// payment that has been refunded.
pub proof fn the_latest_plan_applies(
  history: History,
  notices: [Notice],
  grace: Duration,
  now: Moment,
) {
  require is_history_of(history, notices, grace), is_in_billing_order(notices)

  claim is_gone(history, now) or any latest in notices {
    sets_latest_unrefunded_plan(latest, notices, now)
      and history.revenue_at(now) == plan_in(latest)?.monthly_cents()
  }

  both_periods_have_their_newest_plans(notices, now)
  no_refunded_payment_is_in_effect(notices, now)
  prove every earlier in in_effect(notices, now) {
    every later in notices {
      if earlier.at < later.at <= now {
        in_effect(notices, now).has(later) or is_refunded(later, notices, now)
      }
    }
  } by {
    later_notices_are_in_effect(notices, earlier, later, now)
  }
}

// While a trial runs, its plan is the one in their latest trial or change of plan.
pub proof fn a_trial_keeps_its_plan(
  history: History,
  notices: [Notice],
  grace: Duration,
  now: Moment,
) {
  require is_history_of(history, notices, grace)

  claim if trial_plan(history, now) is some(plan) { is_latest_choice(plan, notices, now) }

  a_running_trial_has_the_latest_choice(notices, now)
}

// Once someone has canceled, they get what they had paid for by then, and no grace.
pub proof fn canceling_ends_with_the_paid_period(
  history: History,
  notices: [Notice],
  grace: Duration,
  cancellation: Notice,
  now: Moment,
) {
  require is_history_of(history, notices, grace), is_in_billing_order(notices)
  require every each in notices { each.customer == cancellation.customer }
  require stands(cancellation, in_effect(notices, now), now)

  claim is_gone(history, now) or any payment in in_effect(notices, now) {
    payment.at <= cancellation.at and pays_for(payment, now, 0s)
  }

  a_standing_cancellation_marks_both_periods(notices, cancellation, now)
  a_payment_bought_the_period(notices, now)
}
