// One customer's history, rebuilt from their notices.
//
// It doesn't depend on today's date. It runs on into the future, to the end that would come if no
// more notices did, and the clock only decides how much of it has happened.
part promises, refund_promises, replay, vocabulary, refund_vocabulary
part lemmas/endings, lemmas/periods, lemmas/plans, lemmas/refunds

import ./account { Account, Ledger, Payment, Period, Status }
import ./notice { Notice }
import ./plan { Cents, Plan }

// How things stand from `at` until the next step.
pub data Step { at: Moment, account: Account, status: Status, revenue: Cents }

pub table ChangeKind | label: Str  | plural: Str {
  signup             | "signup"    | "Signups"
  comeback           | "return"    | "Returns"
  upgrade            | "upgrade"   | "Upgrades"
  downgrade          | "downgrade" | "Downgrades"
  departure          | "departure" | "Departures"
}

pub type History { pub readonly steps: List<Step> }
  claim is_in_time_order(@steps)

spec fn is_in_time_order(steps: [Step]) -> Bool {
  every later in 0..steps.size {
    every earlier in 0..later { steps[earlier].at < steps[later].at }
  }
}

// The notices have to be one customer's.
pub fn History.new(notices: [Notice], grace: Duration) -> History {
  proved require is_sorted_by_time(notices)
  claim is_history_of(result, notices, grace)

  var steps = List<Step>(), ledger = Ledger {}
  steps.reserve(notices.size + 2)  // Usually only the last notice's two deadlines come to pass.
  for index, notice in notices {
    invariant index == notices.size or every step in steps { step.at < notices[index].at }
    invariant every now: Moment {
      if index == 0 or notices[index - 1].at <= now { ledger == replayed(notices[..index], now) }
    }

    invariant every now: Moment {
      if index == notices.size or now < notices[index].at {
        is_current(in_force(steps, now), replayed(notices[..index], now).account, now, grace)
      }
    }

    ledger.apply(notice.event, notice.at)

    // Notices of one instant make one step, so that nobody leaves and returns in no time.
    next = notices.get(index + 1)?.at
    if next != notice.at {
      add_steps(edit steps, ledger.account, notice.at, next, grace)
    }
  }

  History { steps }
}

// Adds a step for the notice at `from`, and one for each deadline that comes before the next
// notice.
fn add_steps(edit steps: List<Step>, account: Account, from: Moment, to: Moment?, grace: Duration) {
  proved require is_in_time_order(steps) and every step in steps { step.at < from }
  proved require if to is some(next) { from < next }
  claim is_in_time_order(steps)
  claim if to is some(next) {
    every step in steps { step.at < next }
  }

  claim every now: Moment {
    if now < from { in_force(steps, now) == in_force(old steps, now) }
  }

  claim every now: Moment {
    if from <= now and (to is none or (to is some(next) and now < next)) {
      is_current(in_force(steps, now), account, now, grace)
    }
  }

  steps.push(step_at(account, from, grace))
  term = account.term else return
  var latest = from
  for deadline in term.deadlines(grace) {
    if to is some(next) and next <= deadline { return }
    if deadline > latest {
      steps.push(step_at(account, deadline, grace))
      latest = deadline
    }
  }
}

fn step_at(account: Account, at: Moment, grace: Duration) -> Step {
  Step { at, account, status: account.status(at, grace), revenue: account.revenue(at, grace) }
}

// How many of the steps have happened by `now`.
pub fn History.steps_by(self, now: Moment) -> Size {
  claim result <= @steps.size
  claim every index, step in @steps { (index < result) == (step.at <= now) }
  claim @steps.get(result - 1) == in_force(@steps, now)

  @steps.partition_point(step => step.at <= now)
}

// The step in force at `now`, or none before the first notice.
pub fn History.step_at(self, now: Moment) -> read Step? { @steps.get(@steps_by(now) - 1) }

pub fn History.revenue_at(self, now: Moment) -> Cents { @revenue_before(@steps_by(now)) }

// The revenue just before the step at this index.
pub fn History.revenue_before(self, index: Size) -> Cents {
  if index == 0 { 0 } else { @steps[index - 1].revenue }
}

// What the step at this index did to revenue, or none if it did nothing.
pub fn History.change_kind(self, index: Size) -> ChangeKind? {
  require index < @steps.size
  spec was = @revenue_before(index)
  spec becomes = @steps[index].revenue
  spec is_new = every earlier in 0..index { @steps[earlier].revenue == 0 }
  claim (result is none) == (becomes == was)
  claim (result == :signup) == (is_new and becomes > 0)
  claim (result == :comeback) == (not is_new and was == 0 and becomes > 0)
  claim (result == :upgrade) == (0 < was < becomes)
  claim (result == :downgrade) == (0 < becomes < was)
  claim (result == :departure) == (was > 0 and becomes == 0)

  (before, after) = (@revenue_before(index), @steps[index].revenue)
  if after == before { return none }
  if after == 0 { return :departure }
  if before > 0 {
    return if after > before { :upgrade } else { :downgrade }
  }

  if @steps[..index].any(step => step.revenue > 0) { :comeback } else { :signup }
}

// What the changes of one kind come to, among the steps before this index.
pub spec fn History.total_before(self, index: Int, kind: ChangeKind) -> Int {
  claim result == 0 or any at, step in @steps { at < index and step.revenue > 0 }

  if index <= 0 or index > @steps.size { return 0 }
  last = index - 1
  @total_before(last, kind)
    + if @change_kind(last) == kind { @steps[last].revenue - @revenue_before(last) } else { 0 }
}

pub spec fn History.total_between(self, opened: Moment, closed: Moment, kind: ChangeKind) -> Int {
  @total_before(@steps_by(closed), kind) - @total_before(@steps_by(opened), kind)
}

// True if revenue changed at this instant in the way that `kind` says. It goes only by the revenue
// over time, and not by the steps.
pub spec fn History.has_change(self, at: Moment, kind: ChangeKind) -> Bool {
  (before, after) = (@revenue_at(at - 1us), @revenue_at(at))
  match kind {
    :signup => after > 0 and @is_new_at(at)
    :comeback => before == 0 and after > 0 and not @is_new_at(at)
    :upgrade => 0 < before < after
    :downgrade => 0 < after < before
    :departure => before > 0 and after == 0
  }
}

// They've never been revenue before this instant.
pub spec fn History.is_new_at(self, at: Moment) -> Bool {
  every earlier: Moment { earlier >= at or @revenue_at(earlier) == 0 }
}

// When they first count as revenue.
pub fn History.signup_time(self) -> Moment? {
  claim if result is some(at) {
    @revenue_at(at) > 0 and @is_new_at(at)
  } else {
    every at: Moment { @revenue_at(at) == 0 }
  }

  @steps.first_where(step => step.revenue > 0)?.at
}

pub proof fn nobody_signs_up_twice(history: History, first: Size, second: Size) {
  require first < second < history.steps.size

  claim not (history.change_kind(first) == :signup and history.change_kind(second) == :signup)
}

pub proof fn a_step_is_what_revenue_did(history: History, index: Size) {
  require index < history.steps.size

  spec at = history.steps[index].at

  claim history.revenue_at(at) == history.steps[index].revenue
  claim history.is_new_at(at) == every earlier in 0..index { history.steps[earlier].revenue == 0 }
  claim if at - 1us < at {
    history.revenue_at(at - 1us) == history.revenue_before(index)
      and if history.change_kind(index) is some(kind) { history.has_change(at, kind) }
  }
}

pub proof fn revenue_changes_only_at_a_step(history: History, at: Moment) {
  require history.revenue_at(at - 1us) != history.revenue_at(at)

  spec index = history.steps_by(at) - 1

  claim index >= 0 and history.steps[index].at == at and history.change_kind(index) is not none
}
