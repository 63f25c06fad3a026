// The words that the promises use for refunds. Nothing here runs.
part of history

// True if there has been a refund by `now`, and this was the latest payment at its time.
pub spec fn is_refunded(payment: Notice, notices: [Notice], now: Moment) -> Bool {
  any refund in notices { refund.at <= now and gives_back(refund, payment, notices) }
}

spec fn gives_back(refund: Notice, payment: Notice, notices: [Notice]) -> Bool {
  refund.event is :refunded
    and paid_until(payment) is not none
    and payment.at <= refund.at
    and every other in notices {
      if paid_until(other) is not none and other.at <= refund.at { may_precede(other, payment) }
    }
}

spec fn refundable(notices: [Notice], now: Moment) -> Payment? {
  payment_in(try latest_payment(notices, now))
}

spec fn latest_payment(notices: [Notice], now: Moment) -> Notice? {
  claim if result is some(payment) {
    notices.has(payment) and paid_until(payment) is not none and payment.at <= now
  }

  last = notices.last() else return none
  if last.at <= now and paid_until(last) is not none { return last }
  latest_payment(notices[..notices.size - 1], now)
}

spec fn without(notices: [Notice], payment: Payment?) -> [Notice] {
  claim every each in result { notices.has(each) and not is_copy_of(each, payment) }
  claim every each in notices { is_copy_of(each, payment) or result.has(each) }
  claim result == notices or any each in notices { is_copy_of(each, payment) }

  last = notices.last() else return []
  before = without(notices[..notices.size - 1], payment)
  if is_copy_of(last, payment) { before } else { before + [last] }
}

spec fn is_copy_of(each: Notice, payment: Payment?) -> Bool {
  payment is not none and payment_in(each) == payment
}

spec fn payment_in(each: Notice) -> Payment? {
  if each.event is :paid(plan, until) and plan.cents > 0 {
    Payment { at: each.at, until, cents: plan.cents, interval: plan.interval }
  } else {
    none
  }
}

pub spec fn has_kept_payment(notices: [Notice], now: Moment, grace: Duration) -> Bool {
  any payment in notices {
    pays_for(payment, now, grace) and not is_refunded(payment, notices, now)
  }
}

// They have a payment for `now` that hasn't been given back, and that still had time left when
// their latest payment was. Any further refund has nothing to give back.
pub spec fn has_time_from_before_refund(notices: [Notice], now: Moment, grace: Duration) -> Bool {
  any payment in notices {
    pays_for(payment, now, grace)
      and not is_refunded(payment, notices, now)
      and any refund in notices {
        is_unpaid_since(refund, notices, now) and pays_for(payment, refund.at, 0s)
      }
  }
}

// True if this is a refund that has been made by `now`, and its customer hasn't paid since.
pub spec fn is_unpaid_since(refund: Notice, notices: [Notice], now: Moment) -> Bool {
  notices.has(refund)
    and refund.event is :refunded
    and refund.at <= now
    and every later in notices {
      if later.customer == refund.customer and refund.at < later.at <= now {
        paid_until(later) is none
      }
    }
}
