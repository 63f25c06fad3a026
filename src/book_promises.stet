// What the book promises, in terms of all the notices in a file, in any order. Nothing here runs.
part of book

// Whatever else is in the file, someone stays active for all that they've paid for, and the total
// counts them, unless it has been refunded or a year of theirs has been ended early since.
pub proof fn a_paid_period_is_honored(
  notices: List<Notice>,
  grace: Duration,
  payment: Notice,
  now: Moment,
) {
  require notices.has(payment), pays_for(payment, now, 0s)

  claim if Book.new(notices, grace) returns book {
    book.find(payment.customer) is some(person)
      and if in_effect(person.notices, now).has(payment) {
        is_active(person.history, now) and person.history.revenue_at(now) <= book.revenue_at(now)
      }
  }

  if Book.new(notices, grace) returns book {
    prove every person in book.people {
      if in_effect(person.notices, now).has(payment) { is_active(person.history, now) }
    } by {
      history.a_paid_period_is_honored(person.history, person.notices, grace, payment, now)
    }
  }
}

// However years are ended, nobody loses time that they paid for but by paying for a monthly plan
// afterwards, or getting that very payment back. In particular, the month that ends a year is
// honored, and so is the period before a renewal that's refunded.
pub proof fn only_a_refund_or_a_monthly_payment_shortens_a_period(
  notices: List<Notice>,
  grace: Duration,
  payment: Notice,
  now: Moment,
) {
  require notices.has(payment), pays_for(payment, now, 0s)
  require every each in notices {
    each.customer != payment.customer or not is_monthly_payment_since(each, payment, now)
  }

  claim if Book.new(notices, grace) returns book {
    book.find(payment.customer) is some(person)
      and (is_active(person.history, now) or is_refunded(payment, person.notices, now))
  }

  a_paid_period_is_honored(notices, grace, payment, now)
  if Book.new(notices, grace) returns book {
    if book.find(payment.customer) is some(person)
        and not is_refunded(payment, person.notices, now) {
      history.only_a_refund_or_a_monthly_payment_sets_aside(person.notices, payment, now)
    }
  }
}

// They stay through the grace period too, however many payments fail, if no cancellation is in
// effect and they haven't started a trial or moved to a free plan since. Nor does it matter if a
// later payment was refunded while this one had time left.
pub proof fn grace_is_given(notices: List<Notice>, grace: Duration, payment: Notice, now: Moment) {
  require notices.has(payment), pays_for(payment, now, grace)

  claim if Book.new(notices, grace) returns book {
    book.find(payment.customer) is some(person)
      and if is_owed_grace(payment, in_effect(person.notices, now), now) {
        is_active(person.history, now)
      }
  }

  if Book.new(notices, grace) returns book {
    if book.find(payment.customer) is some(person)
        and is_owed_grace(payment, in_effect(person.notices, now), now) {
      history.grace_is_given(person.history, person.notices, grace, payment, now)
    }
  }
}

// Whoever counts does so at the price in their own latest payment or change of plan, and never at
// that of a payment that has been refunded.
pub proof fn the_latest_plan_applies(
  notices: List<Notice>,
  grace: Duration,
  customer: Text,
  now: Moment,
) {
  claim if Book.new(notices, grace) returns book {
    if book.find(customer) is some(person) {
      is_gone(person.history, now) or any latest in notices {
        latest.customer == customer
          and sets_latest_unrefunded_plan(latest, person.notices, now)
          and person.history.revenue_at(now) == plan_in(latest)?.monthly_cents()
      }
    }
  }

  if Book.new(notices, grace) returns book {
    if book.find(customer) is some(person) {
      history.the_latest_plan_applies(person.history, person.notices, grace, now)
    }
  }
}

// No invoice changes the plan of a trial that's running. It's from their own latest trial or change
// of plan.
pub proof fn a_trial_keeps_its_plan(
  notices: List<Notice>,
  grace: Duration,
  customer: Text,
  now: Moment,
) {
  claim if Book.new(notices, grace) returns book {
    if book.find(customer) is some(person) and trial_plan(person.history, now) is some(plan) {
      is_latest_choice(plan, person.notices, now)
    }
  }

  if Book.new(notices, grace) returns book {
    if book.find(customer) is some(person) {
      history.a_trial_keeps_its_plan(person.history, person.notices, grace, now)
    }
  }
}

// Nobody counts without a payment of their own that's still in effect, or after the grace that
// follows its period. So a year that was ended early never keeps anyone again.
pub proof fn revenue_needs_a_payment(notices: List<Notice>, grace: Duration, now: Moment) {
  require grace >= 0s

  claim if Book.new(notices, grace) returns book {
    every person in book.people {
      is_gone(person.history, now) or any payment in in_effect(person.notices, now) {
        notices.has(payment)
          and payment.customer == person.customer
          and pays_for(payment, now, grace)
      }
    }
  }

  if Book.new(notices, grace) returns book {
    prove every person in book.people {
      is_gone(person.history, now)
        or any payment in in_effect(person.notices, now) { pays_for(payment, now, grace) }
    } by {
      history.revenue_needs_a_payment(person.history, person.notices, grace, now)
    }
  }
}

// Nobody who has gone, or whose paid period has ended on a free plan, counts again until they pay.
pub proof fn only_a_payment_brings_someone_back(
  notices: List<Notice>,
  grace: Duration,
  customer: Text,
  then: Moment,
  now: Moment,
) {
  require grace >= 0s, then < now

  claim if Book.new(notices, grace) returns book {
    if book.find(customer) is some(person)
        and (is_gone(person.history, then) or is_ending_on_a_free_plan(person.history, then))
        and has_no_payment_between(person.notices, then, now) {
      is_gone(person.history, now)
    }
  }

  if Book.new(notices, grace) returns book {
    if book.find(customer) is some(person) and has_no_payment_between(person.notices, then, now) {
      history.only_a_payment_brings_someone_back(person.history, person.notices, grace, then, now)
    }
  }
}

// Someone who cancels stays no longer than they had paid for, unless they take it back or end a
// year early. A failed payment, a change of plan, a trial or a notice that's still to come makes no
// difference.
pub proof fn canceling_ends_with_the_paid_period(
  notices: List<Notice>,
  grace: Duration,
  cancellation: Notice,
  now: Moment,
) {
  require notices.has(cancellation)

  claim if Book.new(notices, grace) returns book {
    book.find(cancellation.customer) is some(person)
      and if stands(cancellation, in_effect(person.notices, now), now) {
        is_gone(person.history, now) or any payment in in_effect(person.notices, now) {
          payment.at <= cancellation.at and pays_for(payment, now, 0s)
        }
      }
  }

  if Book.new(notices, grace) returns book {
    if book.find(cancellation.customer) is some(person)
        and stands(cancellation, in_effect(person.notices, now), now) {
      history.canceling_ends_with_the_paid_period(
        person.history, person.notices, grace, cancellation, now,
      )
    }
  }
}

// Once a payment has been refunded, it never again makes anyone count, whatever else arrives.
pub proof fn a_refunded_payment_never_counts(notices: List<Notice>, grace: Duration, now: Moment) {
  require grace >= 0s

  claim if Book.new(notices, grace) returns book {
    every person in book.people {
      is_gone(person.history, now) or has_kept_payment(person.notices, now, grace)
    }
  }

  if Book.new(notices, grace) returns book {
    prove every person in book.people {
      is_gone(person.history, now) or has_kept_payment(person.notices, now, grace)
    } by {
      history.a_refunded_payment_never_counts(person.history, person.notices, grace, now)
    }
  }
}

// Until they pay again, someone who was refunded has only the time and the grace of a payment that
// still had time left at the refund.
pub proof fn only_time_that_is_left_outlasts_a_refund(
  notices: List<Notice>,
  grace: Duration,
  refund: Notice,
  now: Moment,
) {
  require is_unpaid_since(refund, notices, now), grace >= 0s

  claim if Book.new(notices, grace) returns book {
    book.find(refund.customer) is some(person)
      and (is_gone(person.history, now) or has_time_from_before_refund(person.notices, now, grace))
  }

  if Book.new(notices, grace) returns book {
    if book.find(refund.customer) is some(person) {
      history.only_time_that_is_left_outlasts_a_refund(
        person.history, person.notices, grace, refund, now,
      )
    }
  }
}

// Adding a refund to a file, or any other notice, changes nobody's revenue before its own time.
pub proof fn a_notice_changes_no_earlier_revenue(
  notices: List<Notice>,
  added: Notice,
  longer: List<Notice>,
  grace: Duration,
  customer: Text,
  now: Moment,
) {
  require longer == notices + [added], now < added.at

  claim if Book.new(notices, grace) returns before {
    if Book.new(longer, grace) returns after {
      after.revenue_of(customer, now) == before.revenue_of(customer, now)
    }
  }

  if Book.new(notices, grace) returns before {
    if Book.new(longer, grace) returns after {
      revenue_comes_from_their_notices(before, notices, customer, now)
      revenue_comes_from_their_notices(after, longer, customer, now)
      history.later_notices_change_nothing(
        before.notices_of(customer),
        after.notices_of(customer),
        now,
      )
    }
  }
}

spec fn Book.revenue_of(self, customer: Str, now: Moment) -> Int {
  if @find(customer) is some(person) { person.history.revenue_at(now) } else { 0 }
}

spec fn Book.notices_of(self, customer: Str) -> [Notice] {
  person = @find(customer) else return []
  person.notices
}

proof fn revenue_comes_from_their_notices(
  book: Book,
  notices: [Notice],
  customer: Text,
  now: Moment,
) {
  require are_dealt_out(notices, book.people)
  require every person in book.people { person.has_true_history(book.grace) }

  spec own = book.notices_of(customer)

  claim notice.is_sorted_without_repeats(own)
  claim every each in own { each.customer == customer and notices.has(each) }
  claim every each in notices { each.customer != customer or own.has(each) }
  claim book.revenue_of(customer, now)
    == history.replayed(own, now).account.revenue(now, book.grace)
}
