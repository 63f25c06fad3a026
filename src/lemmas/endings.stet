// Lemmas: when a paid term ends, with its grace or by a cancellation, and that it stays ended.
part of history

proof fn a_term_keeps_the_grace_that_is_owed(notices: [Notice], payment: Notice, now: Moment) {
  require is_in_billing_order(notices)

  spec counted = in_effect(notices, now)
  spec is_uncut = every each in counted { not cuts_grace_short(each, payment, now) }

  claim if is_uncut and replayed(notices, now).account.term is some(term) {
    not term.period.is_canceled
  }

  claim if is_uncut and replayed(notices, now).earlier_period is some(period) {
    not period.is_canceled
  }

  claim if is_uncut and counted.has(payment) and paid_until(payment) is some(until) {
    replayed(notices, now).account.term is some(term)
      and term.kind is :paid
      and term.period.until >= until
      and term.period.plan.cents > 0
  }

  both_periods_have_their_newest_plans(notices, now)
  if notices.size > 0 {
    (before, last) = (notices[..notices.size - 1], notices[notices.size - 1])
    a_term_keeps_the_grace_that_is_owed(before, payment, now)
    the_period_is_the_furthest_payments(before, now)
    the_ledger_knows_the_latest_payment(before, now)
    what_a_refund_would_leave(notices, now)
    if is_uncut and last.at <= now {
      prove every each in before { each.at <= last.at }
      if not ends_year(last, furthest_payment(in_effect(before, now))) {
        prove every each in in_effect(before, now) { not cuts_grace_short(each, payment, now) }
      }

      // A refund of a later payment puts back a priced period that covers this one.
      if last.event is :refunded and counted.has(payment) and paid_until(payment) is some(until) {
        prove left_by_refund(before, now).has(payment) and last.at < until
        prove replayed(before, now).earlier_period is some(earlier)
            and earlier.until >= until
            and earlier.plan.cents > 0 by {
          both_periods_have_their_newest_plans(before, now)
        }
      }
    }
  }
}

proof fn a_standing_cancellation_marks_both_periods(
  notices: [Notice],
  cancellation: Notice,
  now: Moment,
) {
  require is_in_billing_order(notices)
  require every each in notices { each.customer == cancellation.customer }

  spec ledger = replayed(notices, now)

  claim if stands(cancellation, in_effect(notices, now), now)
      and ledger.account.term is some(term) {
    term.kind is not :paid or term.period.is_canceled
  }

  claim if stands(cancellation, left_by_refund(notices, now), now)
      and ledger.earlier_period is some(period) {
    period.until <= latest_time(notices, now) or period.is_canceled
  }

  if notices.size > 0 {
    (before, last) = (notices[..notices.size - 1], notices[notices.size - 1])
    a_standing_cancellation_marks_both_periods(before, cancellation, now)
    what_a_refund_would_leave(notices, now)
    prove before.size == 0 or latest_time(before, now) <= latest_time(notices, now)
    if last.at <= now and last.event is not :canceled {
      the_period_is_the_furthest_payments(before, now)
      the_ledger_knows_the_latest_payment(before, now)
      prove every each in before { may_precede(each, last) }
      (was, counted, left) =
        (replayed(before, now), in_effect(before, now), left_by_refund(before, now))
      a_cancellation_stood_before(cancellation, counted, last, now)
      a_cancellation_stood_before(cancellation, left, last, now)
      prove is_period_of(paid_period(was), counted, last.at)
      if stands(cancellation, in_effect(notices, now), now) {
        if last.event is :refunded {
          prove in_effect(notices, now) == left + [last]
          prove stands(cancellation, left, now)
          a_second_refund_takes_nothing(before, now)
        } else {
          prove not ends_year(last, furthest_payment(counted))
          prove in_effect(notices, now) == counted + [last]
          prove stands(cancellation, counted, now)
          prove not takes_back(last, cancellation, counted)
          prove if last.event is :resumed and paid_period(was) is some(period) {
            period.until <= last.at
          }

          prove if paid_until(last) is some(until) {
            paid_period(was) is some(period) and last.at < until <= period.until
          }
        }
      }

      if stands(cancellation, left_by_refund(notices, now), now) {
        if paid_until(last) is none {
          prove left_by_refund(notices, now) == left + [last]
          prove stands(cancellation, left, now)
          prove if last.event is :resumed and was.earlier_period is some(period) {
            period.until <= last.at
          }
        } else if is_copy_of(last, was.payment) {
          prove stands(cancellation, left, now)
        } else {
          prove stands(cancellation, counted, now)
        }
      }
    }
  }
}

proof fn a_cancellation_stood_before(
  cancellation: Notice,
  before: [Notice],
  last: Notice,
  now: Moment,
) {
  require last.at <= now, last.event is not :canceled, last.customer == cancellation.customer
  require every each in before { may_precede(each, last) }

  claim if stands(cancellation, before + [last], now) {
    stands(cancellation, before, now) and not takes_back(last, cancellation, before)
  }
}

proof fn a_term_stays_ended_until_they_pay(
  notices: [Notice],
  grace: Duration,
  then: Moment,
  now: Moment,
) {
  require is_in_billing_order(notices),
    grace >= 0s,
    then < now,
    has_no_payment_between(notices, then, now)

  claim if notices.last() is some(last) and last.at <= then {
    replayed(notices, then) == replayed(notices, now)
  }

  claim if has_ended_by(replayed(notices, then).account, then + 1us, grace) {
    has_ended_by(replayed(notices, now).account, then + 1us, grace)
  }

  if notices.size > 0 {
    a_term_stays_ended_until_they_pay(notices[..notices.size - 1], grace, then, now)
    a_refund_adds_no_time(notices[..notices.size - 1], now)
  }
}

spec fn has_ended_by(account: Account, at: Moment, grace: Duration) -> Bool {
  if account.term is some(term) and term.kind is :paid { term.ends_at(grace) <= at }
}
