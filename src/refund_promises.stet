// What a history promises about refunds. Nothing here runs.
part of history

// Whoever counts has a payment for that time which hasn't been given back.
pub proof fn a_refunded_payment_never_counts(
  history: History,
  notices: [Notice],
  grace: Duration,
  now: Moment,
) {
  require is_history_of(history, notices, grace), is_in_billing_order(notices), grace >= 0s

  claim is_gone(history, now) or has_kept_payment(notices, now, grace)

  revenue_needs_a_payment(history, notices, grace, now)
  no_refunded_payment_is_in_effect(notices, now)
}

pub proof fn only_time_that_is_left_outlasts_a_refund(
  history: History,
  notices: [Notice],
  grace: Duration,
  refund: Notice,
  now: Moment,
) {
  require is_history_of(history, notices, grace), is_in_billing_order(notices), grace >= 0s
  require every each in notices { each.customer == refund.customer }
  require is_unpaid_since(refund, notices, now)

  claim is_gone(history, now) or has_time_from_before_refund(notices, now, grace)

  a_refund_stands_until_they_pay(notices, refund, now)
  a_refund_left_time(notices, now)
  a_payment_bought_the_period(notices, now)
  no_refunded_payment_is_in_effect(notices, now)
}
