// The billing rules: what each notice does to one customer's account, and what time does to it.
import ./notice { Event }
import ./plan { Cents, Plan }

// A monthly payment that runs out this soon after a yearly one may be a late charge for the month
// before the year began.
const longest_month = 31 * 24h

// The latest trial or paid period, which may be over.
pub data Term {
  plan: Plan,
  until: Moment,
  is_paid: Bool,
  is_canceled: Bool = false,
  year_paid_at: Moment? = none,  // If a yearly payment bought the period, or last extended it.
}

// `failed_at` is the time of the last failed payment, unless a payment has succeeded since.
pub data Account { term: Term? = none, failed_at: Moment? = none }

pub table Status | is_paying: Bool {
  prospect       | false  // Has never had a trial or paid.
  trialing       | false
  trial_due      | false  // The trial is over, and its first payment has a grace period to arrive.
  trial_expired  | false
  active         | true
  leaving        | true  // Has canceled, and the paid period isn't over.
  overdue        | true  // Is in the grace period.
  canceled       | false
  lapsed         | false  // The grace period ran out.
  free           | false  // Has moved to a free plan, and the paid period is over.
}

// When the customer is gone, unless another notice comes first. Someone who has canceled, or is on
// a free plan, owes nothing more, so there's no payment to wait for.
pub fn Term.ends_at(self, grace: Duration) -> Moment {
  if @is_canceled or @plan.is_free() { @until } else { @until + grace }
}

// The moments at which the clock alone can change things. They may be the same.
pub fn Term.deadlines(self, grace: Duration) -> [Moment; 2] { [@until, @ends_at(grace)] }

// True if this payment moves the customer from a year to a month. The notices can't say whether the
// rest of the year was credited, so it's taken to have been.
fn Term.is_ended_early_by(self, plan: Plan, at: Moment, until: Moment) -> Bool {
  plan.interval is :month
    and at < @until
    and @year_paid_at is some(paid_at)
    and paid_at + longest_month < until < @until
}

pub fn Account.apply(edit self, event: Event, at: Moment) {
  match event {
    :trial(plan, until) => {
      is_paid_up = @term is some(term) and term.is_paid and at < term.until
      if not is_paid_up { @term = Term { plan, until, is_paid: false } }
    }
    :failed => @failed_at = at
    :paid(plan, until) => {
      @failed_at = none

      // A charge of nothing, or one inside a period that's already paid for, as for an upgrade,
      // buys no time. So it neither moves the end of the period nor undoes a cancellation. But a
      // month that ends a year early is a new period like any other.
      is_covered = @term is some(term)
        and term.is_paid
        and until <= term.until
        and not term.is_ended_early_by(plan, at, until)
      if plan.is_free() or is_covered {
        @change_plan(plan)
      } else {
        year_paid_at = if plan.interval is :year { at } else { none }
        @term = Term { plan, until, is_paid: true, year_paid_at }
      }
    }
    :changed(plan) => @change_plan(plan)
    // Once the period is over, only a payment brings someone back.
    :resumed => if edit @term is some(term) and at < term.until { term.is_canceled = false }
    :canceled => if edit @term is some(term) { term.is_canceled = true }
  }
}

fn Account.change_plan(edit self, plan: Plan) {
  if edit @term is some(term) { term.plan = plan }
}

pub fn Account.status(self, now: Moment, grace: Duration) -> Status {
  term = @term else return :prospect
  phase: Phase = if now < term.until {
    :running
  } else if now < term.ends_at(grace) {
    :grace
  } else {
    :over
  }

  status_of(term.is_paid, phase, term.is_canceled, term.plan.is_free())
}

type Phase = running | grace | over

table status_of(is_paid: Bool, phase: Phase, is_canceled: Bool, is_free: Bool) -> Status {
  false | :running | _     | _     => :trialing
  false | :grace   | _     | _     => :trial_due
  false | :over    | _     | _     => :trial_expired
  true  | :running | false | _     => :active
  true  | :running | true  | _     => :leaving
  true  | :grace   | _     | _     => :overdue
  true  | :over    | true  | _     => :canceled
  true  | :over    | false | false => :lapsed
  true  | :over    | false | true  => :free
}

// What this customer adds to monthly revenue.
pub fn Account.revenue(self, now: Moment, grace: Duration) -> Cents {
  claim result
    == if @term is some(known)
        and known.is_paid
        and (now < known.until or (not known.is_canceled and now < known.until + grace)) {
          known.plan.monthly_cents()
        } else {
          0
        }

  term = @term else return 0
  if @status(now, grace).is_paying { term.plan.monthly_cents() } else { 0 }
}
