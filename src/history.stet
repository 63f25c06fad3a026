// One customer's history, rebuilt from their notices.
//
// It doesn't depend on today's date. It runs on into the future, to the end that would come if no
// more notices did, and the clock only decides how much of it has happened.
import ./account { Account, Status }
import ./notice { Notice }
import ./plan { Cents }

// How things stand from `at` until the next step.
pub data Step { at: Moment, account: Account, status: Status, revenue: Cents }

pub table ChangeKind | label: Str  | plural: Str {
  signup             | "signup"    | "Signups"
  comeback           | "return"    | "Returns"
  upgrade            | "upgrade"   | "Upgrades"
  downgrade          | "downgrade" | "Downgrades"
  departure          | "departure" | "Departures"
}

pub type History { pub readonly steps: List<Step> }

// The notices have to be one customer's, in order of time.
pub fn History.new(notices: [Notice], grace: Duration) -> History {
  var steps = List<Step>(), account = Account {}
  for index, notice in notices {
    account.apply(notice.event, notice.at)

    // Notices of one instant make one step, so that nobody leaves and returns in no time.
    next = notices.get(index + 1)?.at
    if next != notice.at { add_steps(edit steps, account, notice.at, next, grace) }
  }

  History { steps }
}

// Adds a step for the notice at `from`, and one for each deadline that comes before the next
// notice.
fn add_steps(edit steps: List<Step>, account: Account, from: Moment, to: Moment?, grace: Duration) {
  steps.push(step_at(account, from, grace))
  term = account.term else return
  var latest = from
  for deadline in [term.until, term.ends_at(grace)] {
    if to is some(next) and next <= deadline { return }
    if deadline > latest {
      steps.push(step_at(account, deadline, grace))
      latest = deadline
    }
  }
}

fn step_at(account: Account, at: Moment, grace: Duration) -> Step {
  Step { at, account, status: account.status(at, grace), revenue: account.revenue(at, grace) }
}

// How many of the steps have happened by `now`.
pub fn History.steps_by(self, now: Moment) -> Size {
  @steps.partition_point(step => step.at <= now)
}

// The step in force at `now`, or none before the first notice.
pub fn History.step_at(self, now: Moment) -> read Step? { @steps.get(@steps_by(now) - 1) }

pub fn History.revenue_at(self, now: Moment) -> Cents { @revenue_before(@steps_by(now)) }

// The revenue just before the step at this index.
pub fn History.revenue_before(self, index: Size) -> Cents {
  if index == 0 { 0 } else { @steps[index - 1].revenue }
}

// What the step at this index did to revenue, or none if it did nothing.
pub fn History.change_kind(self, index: Size) -> ChangeKind? {
  (before, after) = (@revenue_before(index), @steps[index].revenue)
  if after == before { return none }
  if after == 0 { return :departure }
  if before > 0 {
    return if after > before { :upgrade } else { :downgrade }
  }

  if @steps[..index].any(step => step.revenue > 0) { :comeback } else { :signup }
}

// When they first count as revenue.
pub fn History.signup_time(self) -> Moment? { @steps.first_where(step => step.revenue > 0)?.at }
