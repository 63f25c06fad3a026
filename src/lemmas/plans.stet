// Lemmas: each plan in the ledger is from the latest notice that could set it.
part of history

proof fn both_periods_have_their_newest_plans(notices: [Notice], now: Moment) {
  require is_in_billing_order(notices)

  claim has_true_plans(
    replayed(notices, now),
    in_effect(notices, now),
    left_by_refund(notices, now),
    latest_time(notices, now),
  )

  if notices.size > 0 {
    (before, last) = (notices[..notices.size - 1], notices[notices.size - 1])
    both_periods_have_their_newest_plans(before, now)
    a_refund_adds_no_time(before, now)
    the_period_is_the_furthest_payments(before, now)
    the_ledger_knows_the_latest_payment(before, now)
    what_a_refund_would_leave(notices, now)
    if last.at <= now {
      prove every each in before { each.at <= last.at }
      a_notice_keeps_both_plans_true(
        replayed(before, now),
        in_effect(before, now),
        left_by_refund(before, now),
        last,
      )
    }
  }
}

proof fn a_notice_keeps_both_plans_true(
  ledger: Ledger,
  counted: [Notice],
  left: [Notice],
  next: Notice,
) {
  require has_true_plans(ledger, counted, left, next.at)
  require is_period_of(paid_period(ledger), counted, next.at)
  require is_settled(ledger), is_within_paid_period(ledger, next.at)
  require every each in counted { each.at <= next.at }, every each in left { each.at <= next.at }

  spec after = applied(ledger, next)

  claim if next.event is :refunded {
    has_true_plans(after, left + [next], left + [next], next.at)
  } else if paid_until(next) is none {
    has_true_plans(after, counted + [next], left + [next], next.at)
  } else if is_copy_of(next, ledger.payment) {
    has_true_plans(after, counted + [next], left, next.at)
  } else if ends_year(next, furthest_payment(counted)) {
    has_true_plans(after, [next], [], next.at)
  } else {
    has_true_plans(after, counted + [next], counted, next.at)
  }

  if ledger.earlier_period is some(period) { a_later_plan_wins(period.plan, left, next) }
}

proof fn a_later_plan_wins(plan: Plan, notices: [Notice], next: Notice) {
  require every each in notices { each.at <= next.at }

  claim if plan_in(next) == plan
      or (plan_in(next) is none and is_newest_plan_among(plan, notices)) {
    is_newest_plan_among(plan, notices + [next])
  }
}

// The earlier period's plan only matters while it has time left, or once a refund has put it back.
spec fn has_true_plans(ledger: Ledger, counted: [Notice], left: [Notice], at: Moment) -> Bool {
  is_put_back = ledger.account.term is some(term) and term.kind is :paid and term.refund is not none
  (if paid_period(ledger) is some(period) { is_newest_plan_among(period.plan, counted) })
    and if ledger.earlier_period is some(period) and (at < period.until or is_put_back) {
      is_newest_plan_among(period.plan, left)
    }
}

spec fn is_newest_plan_among(plan: Plan, notices: [Notice]) -> Bool {
  any latest in notices {
    plan_in(latest) == plan
      and every later in notices { later.at <= latest.at or plan_in(later) is none }
  }
}

// After a notice that's in effect, only a refund sets another aside.
proof fn later_notices_are_in_effect(
  notices: [Notice],
  earlier: Notice,
  later: Notice,
  now: Moment,
) {
  require is_in_billing_order(notices)

  claim if in_effect(notices, now).has(earlier)
      and notices.has(later)
      and earlier.at < later.at <= now {
    in_effect(notices, now).has(later) or is_refunded(later, notices, now)
  }

  if notices.size > 0 {
    later_notices_are_in_effect(notices[..notices.size - 1], earlier, later, now)
    the_latest_payment_goes_last(notices[..notices.size - 1], now)
  }
}

proof fn a_running_trial_has_the_latest_choice(notices: [Notice], now: Moment) {
  require is_sorted_by_time(notices)

  claim if replayed(notices, now).account.term is some(term)
      and term.kind is :trial
      and now < term.period.until {
    is_latest_choice(term.period.plan, notices, now)
  }

  if notices.size > 0 {
    a_running_trial_has_the_latest_choice(notices[..notices.size - 1], now)
  }
}
