// Lemmas: which payment a refund gives back, and what it leaves in the ledger.
part of history

proof fn no_refunded_payment_is_in_effect(notices: [Notice], now: Moment) {
  require is_in_billing_order(notices)

  claim every payment in in_effect(notices, now) { not is_refunded(payment, notices, now) }

  prove every payment in in_effect(notices, now) {
    every refund in notices { refund.at > now or not gives_back(refund, payment, notices) }
  } by {
    a_refund_sets_its_payment_aside(notices, refund, payment, now)
  }
}

proof fn a_refund_sets_its_payment_aside(
  notices: [Notice],
  refund: Notice,
  payment: Notice,
  now: Moment,
) {
  require is_in_billing_order(notices)

  claim if notices.has(refund) and refund.at <= now and gives_back(refund, payment, notices) {
    not in_effect(notices, now).has(payment)
  }

  if notices.size > 0
      and notices.has(refund)
      and refund.at <= now
      and gives_back(refund, payment, notices) {
    (before, last) = (notices[..notices.size - 1], notices[notices.size - 1])
    a_refund_sets_its_payment_aside(before, refund, payment, now)
    the_latest_payment_goes_last(before, now)
    prove if last == refund and before.has(payment) { is_copy_of(payment, refundable(before, now)) }
  }
}

proof fn a_refund_stands_until_they_pay(notices: [Notice], refund: Notice, now: Moment) {
  require is_in_billing_order(notices), every each in notices { each.customer == refund.customer }

  claim if is_unpaid_since(refund, notices, now)
      and replayed(notices, now).account.term is some(term) {
    term.kind is not :paid or term.refund is not none
  }

  if notices.size > 0 {
    a_refund_stands_until_they_pay(notices[..notices.size - 1], refund, now)
  }
}

proof fn a_refund_left_time(notices: [Notice], now: Moment) {
  require is_in_billing_order(notices)

  claim if replayed(notices, now).account.term is some(term)
      and term.kind is :paid
      and term.refund is not none {
    any refund in notices {
      is_unpaid_since(refund, notices, now) and refund.at < term.period.until
    }
  }

  if notices.size > 0 { a_refund_left_time(notices[..notices.size - 1], now) }
}

// What a refund at `now` would leave in effect.
spec fn left_by_refund(notices: [Notice], now: Moment) -> [Notice] {
  without(in_effect(notices, now), refundable(notices, now))
}

proof fn what_a_refund_would_leave(notices: [Notice], now: Moment) {
  require is_in_billing_order(notices), notices.size > 0

  spec before = notices[..notices.size - 1]
  spec last = notices[notices.size - 1]
  spec left = left_by_refund(notices, now)

  claim if last.at > now or is_copy_of(last, refundable(before, now)) {
    left == left_by_refund(before, now)
  } else if paid_until(last) is none {
    left == left_by_refund(before, now) + [last]
  } else if ends_year(last, furthest_payment(in_effect(before, now))) {
    left.size == 0
  } else {
    left == in_effect(before, now)
  }

  // A second copy of a payment ends no year.
  claim not (is_copy_of(last, refundable(before, now))
    and ends_year(last, furthest_payment(in_effect(before, now))))
  claim if latest_payment(notices, now) is some(latest) {
    not ends_year(latest, furthest_payment(in_effect(notices, now)))
      and not ends_year(latest, furthest_payment(left))
  }

  the_latest_payment_goes_last(before, now)
  prove every each in before { may_precede(each, last) }
  if last.at <= now and not is_copy_of(last, refundable(before, now)) {
    prove every each in before { not is_copy_of(each, payment_in(last)) }
    prove without(in_effect(before, now), payment_in(last)) == in_effect(before, now)
    prove paid_until(last) is none or refundable(notices, now) == payment_in(last)
    prove paid_until(last) is none
      or without(in_effect(before, now) + [last], payment_in(last)) == in_effect(before, now)
  }

  if before.size > 0 { what_a_refund_would_leave(before, now) }
}

proof fn a_second_refund_takes_nothing(notices: [Notice], now: Moment) {
  require is_in_billing_order(notices)

  claim if replayed(notices, now).account.term is some(term) and term.refund is not none {
    left_by_refund(notices, now) == in_effect(notices, now)
  }

  if notices.size > 0 {
    a_second_refund_takes_nothing(notices[..notices.size - 1], now)
    what_a_refund_would_leave(notices, now)
  }
}

proof fn a_refund_adds_no_time(notices: [Notice], now: Moment) {
  require is_in_billing_order(notices)

  claim is_within_paid_period(replayed(notices, now), latest_time(notices, now))

  the_period_is_the_furthest_payments(notices, now)
}

// Any time that a refund would leave after `at` is part of the paid period.
spec fn is_within_paid_period(ledger: Ledger, at: Moment) -> Bool {
  if ledger.earlier_period is some(earlier) and at < earlier.until {
    paid_period(ledger) is some(period) and earlier.until <= period.until
  }
}

proof fn the_ledger_knows_the_latest_payment(notices: [Notice], now: Moment) {
  spec ledger = replayed(notices, now)

  claim ledger.payment == refundable(notices, now)
  claim is_settled(ledger)

  if notices.size > 0 {
    the_ledger_knows_the_latest_payment(notices[..notices.size - 1], now)
  }
}

// Once its latest payment has been refunded, another refund has nothing to take.
spec fn is_settled(ledger: Ledger) -> Bool {
  if ledger.account.term is some(term) and term.kind is :paid and term.refund is not none {
    paid_period(ledger) == ledger.earlier_period
  }
}

proof fn the_latest_payment_goes_last(notices: [Notice], now: Moment) {
  require is_in_billing_order(notices)

  claim every each in notices {
    if paid_until(each) is not none and each.at <= now {
      latest_payment(notices, now) is some(latest) and may_precede(each, latest)
    }
  }

  if notices.size > 0 {
    the_latest_payment_goes_last(notices[..notices.size - 1], now)
  }
}
