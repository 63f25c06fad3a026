// What a history promises about refunds. Nothing here runs.
part of history

// Whoever counts has a payment for that time which hasn't been given back.
pub proof fn a_refunded_payment_never_counts(
  history: History,
  notices: [Notice],
  grace: Duration,
  now: Moment,
) {
  require is_history_of(history, notices, grace), is_in_billing_order(notices), grace >= 0s

  claim is_gone(history, now) or has_kept_payment(notices, now, grace)

  revenue_needs_a_payment(history, notices, grace, now)
  no_refunded_payment_is_in_effect(notices, now)
}

pub spec fn has_kept_payment(notices: [Notice], now: Moment, grace: Duration) -> Bool {
  any payment in notices {
    pays_for(payment, now, grace) and not is_refunded(payment, notices, now)
  }
}

pub proof fn only_time_that_is_left_outlasts_a_refund(
  history: History,
  notices: [Notice],
  grace: Duration,
  refund: Notice,
  now: Moment,
) {
  require is_history_of(history, notices, grace), is_in_billing_order(notices), grace >= 0s
  require every each in notices { each.customer == refund.customer }
  require is_unpaid_since(refund, notices, now)

  claim is_gone(history, now) or has_time_from_before_refund(notices, now, grace)

  a_refund_stands_until_they_pay(notices, refund, now)
  a_refund_left_time(notices, now)
  a_payment_bought_the_period(notices, now)
  no_refunded_payment_is_in_effect(notices, now)
}

// They have a payment for `now` that hasn't been given back, and that still had time left when
// their latest payment was. Any further refund has nothing to give back.
pub spec fn has_time_from_before_refund(notices: [Notice], now: Moment, grace: Duration) -> Bool {
  any payment in notices {
    pays_for(payment, now, grace)
      and not is_refunded(payment, notices, now)
      and any refund in notices {
        is_unpaid_since(refund, notices, now) and pays_for(payment, refund.at, 0s)
      }
  }
}

// True if this is a refund that has been made by `now`, and its customer hasn't paid since.
pub spec fn is_unpaid_since(refund: Notice, notices: [Notice], now: Moment) -> Bool {
  notices.has(refund)
    and refund.event is :refunded
    and refund.at <= now
    and every later in notices {
      if later.customer == refund.customer and refund.at < later.at <= now {
        paid_until(later) is none
      }
    }
}

// Two lists with the same notices up to `now` lead to the same ledger then.
pub proof fn later_notices_change_nothing(one: [Notice], other: [Notice], now: Moment) {
  require notice.is_sorted_without_repeats(one), notice.is_sorted_without_repeats(other)
  require every each in one { each.at > now or other.has(each) },
    every each in other { each.at > now or one.has(each) }

  claim replayed(one, now) == replayed(other, now)
  decreases one.size + other.size

  if one.last() is some(last) and last.at > now {
    later_notices_change_nothing(one[..one.size - 1], other, now)
  } else if other.last() is some(last) and last.at > now {
    later_notices_change_nothing(one, other[..other.size - 1], now)
  } else if one.size > 0 and other.size > 0 {
    prove one[one.size - 1] == other[other.size - 1]
    later_notices_change_nothing(one[..one.size - 1], other[..other.size - 1], now)
  }
}
