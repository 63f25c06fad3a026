// The billing rules: what each notice does to one customer's account, and what time does to it.
import ./notice { Event }
import ./plan { Cents, Interval, Plan }

// A monthly payment that runs out this soon after a yearly one may be a late charge for the month
// before the year began.
const longest_month = 31 * 24h

// The time that a trial gave, or that payments bought.
pub data Period {
  plan: Plan,
  until: Moment,
  is_canceled: Bool = false,
  year_paid_at: Moment? = none,  // If a yearly payment bought it, or last extended it.
}

// A paid term is `closed` once it has no time left and no payment to wait for. That happens when a
// refund leaves nothing, or when they leave a free plan at or after the end of the period.
pub type TermKind = trial | paid | closed

// `paid_until` and `was_free` are about the period as it stood just before the refund.
pub data Refund { at: Moment, paid_until: Moment, was_free: Bool }

// The latest trial or paid period, which may be over. `refund` is that of their latest payment.
pub data Term { kind: TermKind, period: Period, refund: Refund? = none }

// `failed_at` is the time of the last failed payment, unless a payment has succeeded since.
pub data Account { term: Term? = none, failed_at: Moment? = none }

// An account, and what it takes to undo its latest payment. A history keeps a copy of the account
// at every step, so this is kept apart.
pub data Ledger {
  account: Account = Account {},
  payment: Payment? = none,        // The latest of more than $0.
  earlier_period: Period? = none,  // What a refund of it would leave.
}

// Notices that agree on these are about the same payment, whatever names they give.
pub data Payment { at: Moment, until: Moment, cents: Cents, interval: Interval }

pub table Status | is_paying: Bool {
  prospect       | false  // Has never had a trial or paid.
  trialing       | false
  trial_due      | false  // The trial is over, and its first payment has a grace period to arrive.
  trial_expired  | false
  active         | true
  leaving        | true  // Has canceled, and the paid period isn't over.
  overdue        | true  // Is in the grace period.
  canceled       | false
  lapsed         | false  // Has left without paying.
  free           | false  // Has moved to a free plan, and the paid period is over.
  refunded       | false  // A refund took away their paid time or their grace.
}

// Why someone left, and how they stand if that ended their term.
pub table Cause              | status: Status {
  trial_expired              | :trial_expired
  new_trial                  | :trialing
  canceled                   | :canceled
  free_plan                  | :free
  left_free_plan             | :lapsed  // They picked a priced plan too late to be given grace.
  grace_ran_out              | :lapsed
  refunded                   | :refunded
  grace_ran_out_after_refund | :refunded  // But for the refund, it would have run out later.
}

// When the customer is gone, unless another notice comes first. Someone who has canceled, or is on
// a free plan, owes nothing more, so there's no payment to wait for.
pub fn Term.ends_at(self, grace: Duration) -> Moment {
  if @kind is :closed or @period.is_canceled or @period.plan.is_free() {
    @period.until
  } else {
    @period.until + grace
  }
}

fn Term.has_ended(self, now: Moment, grace: Duration) -> Bool {
  @kind is :closed or (@period.until <= now and @ends_at(grace) <= now)
}

// The moments at which the clock alone can change things. They may be the same.
pub fn Term.deadlines(self, grace: Duration) -> [Moment; 2] { [@period.until, @ends_at(grace)] }

// True if this payment moves the customer from a year to a month. The notices can't say whether the
// rest of the year was credited, so it's taken to have been.
fn Period.is_ended_early_by(self, payment: Payment) -> Bool {
  payment.interval is :month
    and payment.at < @until
    and @year_paid_at is some(paid_at)
    and paid_at + longest_month < payment.until < @until
}

fn Account.has_running(self, kind: TermKind, at: Moment) -> Bool {
  @term is some(term) and term.kind == kind and at < term.period.until
}

pub fn Ledger.apply(edit self, event: Event, at: Moment) {
  // A refund settles no failure, and only changes the plan of time that's left. Without a payment
  // left to give back, as during a trial, it changes nothing.
  claim if event is :refunded {
    (@account.term?.period.plan == (old @account).term?.period.plan
        or (@account.term is some(left) and left.kind is :paid and at < left.period.until))
      and @account.failed_at == (old @account).failed_at
  }

  claim if event is :refunded
      and not ((old @account).term is some(was) and was.kind is :paid and was.refund is none) {
    self == old self
  }

  match event {
    :trial(plan, until) => if not @account.has_running(:paid, at) {
      @account.term = Term { kind: :trial, period: Period { plan, until } }
    }
    :failed => @account.failed_at = at
    :paid(plan, until) => {
      @account.failed_at = none
      if not plan.is_free() {
        @pay(plan, at, until)
      } else if not @account.has_running(:trial, at) {
        // A trial is often invoiced at $0, which is no move to a free plan.
        @change_plan(plan, at)
      }
    }
    :changed(plan) => @change_plan(plan, at)
    // Once the period is over, only a payment brings someone back.
    :resumed => if @account.term is some(term) and at < term.period.until { @set_canceled(false) }
    :canceled => @set_canceled(true)
    :refunded => @refund(at)
  }
}

fn Ledger.pay(edit self, plan: Plan, at: Moment, until: Moment) {
  payment = Payment { at, until, cents: plan.cents, interval: plan.interval }

  // A month that ends a year early is a new period like any other, and keeps nothing of the year.
  kept: Period? = if @account.term is some(term)
      and term.kind is :paid
      and not term.period.is_ended_early_by(payment) {
    term.period
  } else {
    none
  }

  // A charge inside a period that's already paid for, as for an upgrade, buys no time. So it
  // neither moves the end of the period nor undoes a cancellation.
  period = if kept is some(earlier) and until <= earlier.until {
    Period { ..earlier, plan }
  } else {
    Period { plan, until, year_paid_at: if plan.interval is :year { at } else { none } }
  }

  @account.term = Term { kind: :paid, period }

  // A payment that's delivered twice mustn't outlast its refund.
  if @payment != payment { (@payment, @earlier_period) = (payment, kept) }
}

fn Ledger.change_plan(edit self, plan: Plan, at: Moment) {
  edit term = @account.term else return
  leaves_free_plan = term.period.plan.is_free() and not plan.is_free()
  if leaves_free_plan and term.kind is :paid and term.period.until <= at { term.kind = :closed }

  term.period.plan = plan
  if edit @earlier_period is some(period) { period.plan = plan }
}

fn Ledger.set_canceled(edit self, is_canceled: Bool) {
  if edit @account.term is some(term) { term.period.is_canceled = is_canceled }
  if edit @earlier_period is some(period) { period.is_canceled = is_canceled }
}

fn Ledger.refund(edit self, at: Moment) {
  edit term = @account.term else return
  if term.kind is not :paid or term.refund is not none { return }

  term.refund = Refund { at, paid_until: term.period.until, was_free: term.period.plan.is_free() }
  if @earlier_period is some(earlier) and at < earlier.until {
    term.period = earlier
  } else {
    (term.kind, term.period.until) = (:closed, min(term.period.until, at))
  }
}

pub fn Account.status(self, now: Moment, grace: Duration) -> Status {
  term = @term else return :prospect
  if term.has_ended(now, grace) { return term.cause_of_end(grace).status }
  status_of(term.kind is :paid, now < term.period.until, term.period.is_canceled)
}

table status_of(is_paid: Bool, is_running: Bool, is_canceled: Bool) -> Status {
  false | true  | _     => :trialing
  false | false | _     => :trial_due
  true  | true  | false => :active
  true  | true  | true  => :leaving
  true  | false | _     => :overdue
}

// Why they left, for someone whose revenue or term ended at `at`. It's none if they only changed
// plan.
pub fn Account.cause_of_leaving(self, at: Moment, grace: Duration) -> Cause? {
  term = try @term
  if term.has_ended(at, grace) { return term.cause_of_end(grace) }
  if @has_running(:trial, at) { return :new_trial }

  refund = try term.refund
  puts_free_plan_back = refund.at == at and not refund.was_free and term.period.plan.is_free()
  if puts_free_plan_back { :refunded } else { none }
}

// A refund is only the cause if it cost them paid time or grace.
fn Term.cause_of_end(self, grace: Duration) -> Cause {
  is_canceled = @period.is_canceled
  if @kind is :trial { return :trial_expired }
  if @period.plan.is_free() {
    return if is_canceled { :canceled } else { :free_plan }
  }

  took_time = @refund is some(refund) and @period.until < refund.paid_until
  took_grace = @refund is some(refund)
    and not is_canceled
    and @period.until <= refund.at <= @period.until + grace
  if took_time and @period.until < @ends_at(grace) { return :grace_ran_out_after_refund }
  if took_time or took_grace { return :refunded }
  if is_canceled { return :canceled }

  // A refund also closes a term whose grace had already run out.
  had_lapsed = @refund is some(refund) and @period.until + grace < refund.at
  if @kind is :closed and not had_lapsed { :left_free_plan } else { :grace_ran_out }
}

// What this customer adds to monthly revenue.
pub fn Account.revenue(self, now: Moment, grace: Duration) -> Cents {
  claim result
    == if @term is some(Term { kind: :paid, period, .. })
        and (now < period.until or (not period.is_canceled and now < period.until + grace)) {
          period.plan.monthly_cents()
        } else {
          0
        }

  term = @term else return 0
  if @status(now, grace).is_paying { term.period.plan.monthly_cents() } else { 0 }
}
