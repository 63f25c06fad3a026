// Lemmas: the ledger's two periods, the paid one and the one that a refund would leave, are those
// that the payments in effect bought.
part of history

proof fn the_period_covers_each_payment(notices: [Notice], now: Moment) {
  require is_in_billing_order(notices)

  claim every payment in in_effect(notices, now) {
    if paid_until(payment) is some(until) and now < until {
      replayed(notices, now).account.term is some(term)
        and term.kind is :paid
        and term.period.until >= until
    }
  }

  the_period_is_the_furthest_payments(notices, now)
}

proof fn a_payment_bought_the_period(notices: [Notice], now: Moment) {
  require is_in_billing_order(notices)

  claim if replayed(notices, now).account.term is some(term) and term.kind is :paid {
    any payment in in_effect(notices, now) { paid_until(payment) == term.period.until }
  }

  the_period_is_the_furthest_payments(notices, now)
}

proof fn the_period_is_the_furthest_payments(notices: [Notice], now: Moment) {
  require is_in_billing_order(notices)

  spec ledger = replayed(notices, now)
  spec latest = latest_time(notices, now)

  claim is_period_of(paid_period(ledger), in_effect(notices, now), latest)
  claim is_period_of(ledger.earlier_period, left_by_refund(notices, now), latest)

  if notices.size > 0 {
    (before, last) = (notices[..notices.size - 1], notices[notices.size - 1])
    the_period_is_the_furthest_payments(before, now)
    the_ledger_knows_the_latest_payment(before, now)
    what_a_refund_would_leave(notices, now)
    if last.at <= now {
      a_notice_keeps_both_periods_true(
        replayed(before, now),
        in_effect(before, now),
        left_by_refund(before, now),
        last,
      )
    }
  }
}

proof fn a_notice_keeps_both_periods_true(
  ledger: Ledger,
  counted: [Notice],
  left: [Notice],
  next: Notice,
) {
  require is_period_of(paid_period(ledger), counted, next.at)
  require is_period_of(ledger.earlier_period, left, next.at)
  require every each in left { counted.has(each) }, is_settled(ledger)

  spec after = applied(ledger, next)

  claim if next.event is :refunded {
    is_period_of(paid_period(after), left + [next], next.at)
  } else if ends_year(next, furthest_payment(counted)) {
    is_period_of(paid_period(after), [next], next.at)
  } else {
    is_period_of(paid_period(after), counted + [next], next.at)
  }

  claim if is_copy_of(next, ledger.payment) {
    is_period_of(after.earlier_period, left, next.at)
  } else if paid_until(next) is none {
    is_period_of(after.earlier_period, left + [next], next.at)
  } else if ends_year(next, furthest_payment(counted)) {
    after.earlier_period is none
  } else {
    is_period_of(after.earlier_period, counted, next.at)
  }
}

// One of these payments bought the period. If any has time left at `at`, it's the furthest.
spec fn is_period_of(period: Period?, notices: [Notice], at: Moment) -> Bool {
  (if period is some(known) {
    any payment in notices { paid_until(payment) == known.until }
  })
    and if furthest_payment(notices) is some(payment)
        and paid_until(payment) is some(until)
        and at < until {
          period is some(known)
            and known.until == until
            and known.year_paid_at
              == if plan_in(payment)?.interval == :year { payment.at } else { none }
        }
}

spec fn paid_period(ledger: Ledger) -> Period? {
  if ledger.account.term is some(term) and term.kind is :paid { term.period } else { none }
}

spec fn latest_time(notices: [Notice], now: Moment) -> Moment {
  min(notices.last()?.at else now, now)
}
