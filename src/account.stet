// The billing rules: what each notice does to one customer's account, and what time does to it.
import ./notice { Event }
import ./plan { Cents, Interval, Plan }

// A monthly payment that runs out this soon after a yearly one may be a late charge for the month
// before the year began.
const longest_month = 31 * 24h

// The latest trial or paid period, which may be over.
pub data Term {
  plan: Plan,
  until: Moment,
  is_paid: Bool,  // False for a trial, and once a refund has left them no paid time.
  is_canceled: Bool = false,
  has_left_free: Bool = false,   // They left a free plan at or after the end of the paid period.
  year_paid_at: Moment? = none,  // If a yearly payment bought the period, or last extended it.
  refunded_at: Moment? = none,   // If their latest payment has been given back.
  is_cut_short: Bool = false,    // That refund took away time that hadn't run out.
  is_made_free: Bool = false,    // That refund put them back on a free plan.
}

// `failed_at` is the time of the last failed payment, unless a payment has succeeded since.
pub data Account { term: Term? = none, failed_at: Moment? = none }

// An account, and what it takes to undo its latest payment. A history keeps a copy of the account
// at every step, so this is kept apart.
pub data Ledger {
  account: Account = Account {},
  payment: Payment? = none,        // The latest of more than $0.
  earlier_period: Period? = none,  // What a refund of it would leave.
}

// Notices that agree on these are about the same payment, whatever names they give.
pub data Payment { at: Moment, until: Moment, cents: Cents, interval: Interval }

pub data Period { plan: Plan, until: Moment, is_canceled: Bool, year_paid_at: Moment? }

pub table Status | is_paying: Bool {
  prospect       | false  // Has never had a trial or paid.
  trialing       | false
  trial_due      | false  // The trial is over, and its first payment has a grace period to arrive.
  trial_expired  | false
  active         | true
  leaving        | true  // Has canceled, and the paid period isn't over.
  overdue        | true  // Is in the grace period.
  canceled       | false
  lapsed         | false  // The grace period ran out.
  free           | false  // Has moved to a free plan, and the paid period is over.
  refunded       | false  // A refund took away their paid time or their grace.
}

// When the customer is gone, unless another notice comes first. Someone who has canceled, or is on
// a free plan, owes nothing more, so there's no payment to wait for. Nor is there if they leave
// that plan once the paid period is over, or after a refund that leaves no time.
pub fn Term.ends_at(self, grace: Duration) -> Moment {
  if @is_canceled or @plan.is_free() or @has_left_free or @is_wholly_refunded() {
    @until
  } else {
    @until + grace
  }
}

fn Term.is_wholly_refunded(self) -> Bool { not @is_paid and @refunded_at is not none }

// The moments at which the clock alone can change things. They may be the same.
pub fn Term.deadlines(self, grace: Duration) -> [Moment; 2] { [@until, @ends_at(grace)] }

// True if this payment moves the customer from a year to a month. The notices can't say whether the
// rest of the year was credited, so it's taken to have been.
fn Term.is_ended_early_by(self, plan: Plan, at: Moment, until: Moment) -> Bool {
  plan.interval is :month
    and at < @until
    and @year_paid_at is some(paid_at)
    and paid_at + longest_month < until < @until
}

pub fn Ledger.apply(edit self, event: Event, at: Moment) {
  // A refund settles no failure, and only changes the plan of time that's left. Without a payment
  // left to give back, as during a trial, it changes nothing.
  claim if event is :refunded {
    (@account.term?.plan == (old @account).term?.plan
        or (@account.term is some(left) and left.is_paid and at < left.until))
      and @account.failed_at == (old @account).failed_at
  }

  claim if event is :refunded
      and not ((old @account).term is some(was) and was.is_paid and was.refunded_at is none) {
    self == old self
  }

  match event {
    :trial(plan, until) => {
      is_paid_up = @account.term is some(term) and term.is_paid and at < term.until
      if not is_paid_up { @account.term = Term { plan, until, is_paid: false } }
    }
    :failed => @account.failed_at = at
    :paid(plan, until) => {
      @account.failed_at = none

      // A trial is often invoiced at $0, which is no move to a free plan.
      is_on_trial = @account.term is some(term) and not term.is_paid and at < term.until
      if not plan.is_free() {
        @pay(plan, at, until)
      } else if not is_on_trial {
        @change_plan(plan, at)
      }
    }
    :changed(plan) => @change_plan(plan, at)
    // Once the period is over, only a payment brings someone back.
    :resumed => if @account.term is some(term) and at < term.until { @set_canceled(false) }
    :canceled => @set_canceled(true)
    :refunded => @refund(at)
  }
}

fn Ledger.pay(edit self, plan: Plan, at: Moment, until: Moment) {
  payment = Payment { at, until, cents: plan.cents, interval: plan.interval }

  // A month that ends a year early is a new period like any other, and keeps nothing of the year.
  kept: Period? = if @account.term is some(term)
      and term.is_paid
      and not term.is_ended_early_by(plan, at, until) {
    Period {
      plan: term.plan,
      until: term.until,
      is_canceled: term.is_canceled,
      year_paid_at: term.year_paid_at,
    }
  } else {
    none
  }

  // A payment that's delivered twice mustn't outlast its refund.
  if @payment != payment { (@payment, @earlier_period) = (payment, kept) }

  // A charge inside a period that's already paid for, as for an upgrade, buys no time. So it
  // neither moves the end of the period nor undoes a cancellation.
  if kept is not none and edit @account.term is some(term) and until <= term.until {
    term = Term {
      plan,
      until: term.until,
      is_paid: true,
      is_canceled: term.is_canceled,
      year_paid_at: term.year_paid_at,
    }
  } else {
    year_paid_at = if plan.interval is :year { at } else { none }
    @account.term = Term { plan, until, is_paid: true, year_paid_at }
  }
}

fn Ledger.change_plan(edit self, plan: Plan, at: Moment) {
  edit term = @account.term else return
  if term.is_paid and term.until <= at and term.plan.is_free() and not plan.is_free() {
    term.has_left_free = true
  }

  term.plan = plan
  if edit @earlier_period is some(period) { period.plan = plan }
}

fn Ledger.set_canceled(edit self, is_canceled: Bool) {
  if edit @account.term is some(term) { term.is_canceled = is_canceled }
  if edit @earlier_period is some(period) { period.is_canceled = is_canceled }
}

fn Ledger.refund(edit self, at: Moment) {
  edit term = @account.term else return
  if not term.is_paid or term.refunded_at is not none { return }

  paid_until = term.until
  if @earlier_period is some(period) and at < period.until {
    term.is_made_free = period.plan.is_free() and not term.plan.is_free()
    term.plan = period.plan
    term.until = period.until
    term.is_canceled = period.is_canceled
    term.year_paid_at = period.year_paid_at
  } else {
    (term.until, term.is_paid, term.year_paid_at) = (min(paid_until, at), false, none)
  }

  (term.refunded_at, term.is_cut_short) = (at, term.until < paid_until)
}

pub fn Account.status(self, now: Moment, grace: Duration) -> Status {
  term = @term else return :prospect
  is_running = now < term.until
  if is_running or now < term.ends_at(grace) {
    status_of(term.is_paid, is_running, term.is_canceled)
  } else {
    term.final_status(grace)
  }
}

table status_of(is_paid: Bool, is_running: Bool, is_canceled: Bool) -> Status {
  false | true  | _     => :trialing
  false | false | _     => :trial_due
  true  | true  | false => :active
  true  | true  | true  => :leaving
  true  | false | _     => :overdue
}

// A refund is only why someone left if it cost them paid time or grace.
fn Term.final_status(self, grace: Duration) -> Status {
  if not @is_paid and @refunded_at is none { return :trial_expired }
  if @plan.is_free() {
    return if @is_canceled { :canceled } else { :free }
  }

  has_lost_grace = not @is_paid
    and @refunded_at is some(at)
    and not @is_canceled
    and not @has_left_free
    and at <= @until + grace
  if @is_cut_short or has_lost_grace {
    :refunded
  } else if @is_canceled {
    :canceled
  } else {
    :lapsed
  }
}

// What this customer adds to monthly revenue.
pub fn Account.revenue(self, now: Moment, grace: Duration) -> Cents {
  claim result
    == if @term is some(known)
        and known.is_paid
        and (now < known.until
          or (not known.is_canceled and not known.has_left_free and now < known.until + grace)) {
            known.plan.monthly_cents()
          } else {
            0
          }

  term = @term else return 0
  if @status(now, grace).is_paying { term.plan.monthly_cents() } else { 0 }
}
