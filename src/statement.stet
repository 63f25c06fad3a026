// One month, or the month so far: the revenue that it opened with, each change, and where they led.
import time { YearMonth }
import ./book { Book, Person }
import ./history { ChangeKind, History, a_step_is_what_revenue_did, revenue_changes_only_at_a_step }
import ./plan { Cents }

// `person` is a position in the book.
pub data Change { person: Size, at: Moment, kind: ChangeKind, before: Cents, after: Cents }

pub fn Change.cents(self) -> Int { @after - @before }

pub spec fn net(changes: [Change]) -> Int { changes.sum(change => change.after - change.before) }

pub spec fn net_of(changes: [Change], kind: ChangeKind) -> Int {
  changes.sum(change => if change.kind == kind { change.after - change.before } else { 0 })
}

// `changes` has the newest first.
pub data Statement { opening: Int, changes: List<Change>, current: Int }

pub fn month_of(moment: Moment) -> YearMonth { time.date(moment).year_month() }

// The last instant before the month, so a change on the stroke of midnight belongs to the new one.
pub fn opening_time(month: YearMonth) -> Moment { month.first_day().start_of_day() - 1us }

// From the year 0 to 9999. That's any time that a notice can give.
pub spec fn is_in_calendar(moment: Moment) -> Bool {
  time.min_millis * 1000 <= moment.micros() < (time.max_millis + 1) * 1000
}

pub proof fn a_month_opens_after_all_earlier_ones(month: YearMonth, moment: Moment) {
  require is_in_calendar(moment)

  claim (moment > opening_time(month)) == (month.months_until(month_of(moment)) >= 0)
}

pub spec fn Statement.is_true_of(self, book: Book, opened: Moment, now: Moment) -> Bool {
  @opening == book.people.sum(person => person.history.revenue_at(opened))
    and @current == book.people.sum(person => person.history.revenue_at(now))
    and @opening + net(@changes) == @current
    and lists_only_true_changes(@changes, book.people, opened, now)
    and lists_none_twice(@changes)
    and every index, person in book.people {
      lists_every_change_of(@changes, index, person.history, opened, now)
    }
}

// Goes by the histories alone, so it's the same for anything else that sums up the month.
pub spec fn Statement.has_true_totals(self, book: Book, opened: Moment, now: Moment) -> Bool {
  every kind: ChangeKind {
    net_of(@changes, kind)
      == book.people.sum(person => person.history.total_between(opened, now, kind))
  }
}

// This person's revenue really did that, at that instant.
pub spec fn Change.is_true_of(self, history: History) -> Bool {
  @before == history.revenue_at(@at - 1us)
    and @after == history.revenue_at(@at)
    and history.has_change(@at, @kind)
}

pub spec fn lists_only_true_changes(
  changes: [Change],
  people: [Person],
  opened: Moment,
  now: Moment,
) -> Bool {
  every change in changes {
    opened < change.at <= now
      and change.person < people.size
      and change.is_true_of(people[change.person].history)
  }
}

// Even two changes that cancel out are both there.
pub spec fn lists_every_change_of(
  changes: [Change],
  person: Int,
  history: History,
  opened: Moment,
  now: Moment,
) -> Bool {
  every at: Moment {
    if opened < at <= now and history.revenue_at(at - 1us) != history.revenue_at(at) {
      any change in changes { change.person == person and change.at == at }
    }
  }
}

pub spec fn lists_none_twice(changes: [Change]) -> Bool {
  every one in 0..changes.size {
    every other in 0..changes.size {
      one == other
        or changes[one].person != changes[other].person
        or changes[one].at != changes[other].at
    }
  }
}

// Covers what happened after `opened`, up to and including `now`.
pub fn Statement.new(book: Book, opened: Moment, now: Moment) -> Statement {
  require opened <= now
  claim result.is_true_of(book, opened, now)
  claim result.has_true_totals(book, opened, now)

  var changes = List<Change>()
  for index, person in book.people {
    invariant net(changes)
      == book.people[..index].sum(each => each.history.revenue_at(now))
        - book.people[..index].sum(each => each.history.revenue_at(opened))

    invariant every kind: ChangeKind {
      net_of(changes, kind)
        == book.people[..index].sum(each => each.history.total_between(opened, now, kind))
    }

    invariant lists_only_true_changes(changes, book.people, opened, now)
    invariant every change in changes { change.person < index }
    invariant every done in 0..index {
      lists_every_change_of(changes, done, book.people[done].history, opened, now)
    }

    invariant lists_none_twice(changes)

    add_changes(edit changes, index, person.history, opened, now)
  }

  changes.sort_by(change => now - change.at)

  // Neither total is worked out from the changes, so the screen's sum is a real check on them.
  Statement { opening: book.revenue_at(opened), changes, current: book.revenue_at(now) }
}

fn add_changes(
  edit changes: List<Change>,
  person: Size,
  history: History,
  opened: Moment,
  now: Moment,
) {
  require opened <= now
  proved require lists_none_twice(changes), every change in changes { change.person != person }
  claim net(changes) == net(old changes) + history.revenue_at(now) - history.revenue_at(opened)
  claim every kind: ChangeKind {
    net_of(changes, kind) == net_of(old changes, kind) + history.total_between(opened, now, kind)
  }

  claim (old changes).is_prefix_of(changes) and lists_none_twice(changes)
  claim every change in changes[(old changes).size..] {
    change.person == person and opened < change.at <= now and change.is_true_of(history)
  }

  claim lists_every_change_of(changes, person, history, opened, now)

  for index in history.steps_by(opened)..history.steps_by(now) {
    invariant net(changes)
      == net(old changes) + history.revenue_before(index) - history.revenue_at(opened)

    invariant every each: ChangeKind {
      net_of(changes, each) - net_of(old changes, each)
        == history.total_before(index, each) - history.total_before(history.steps_by(opened), each)
    }

    invariant every change in changes[(old changes).size..] {
      change.person == person
        and opened < change.at <= now
        and change.is_true_of(history)
        and history.steps_by(change.at) <= index
    }

    invariant every done in history.steps_by(opened)..index {
      history.change_kind(done) is none or any change in changes {
        change.person == person and change.at == history.steps[done].at
      }
    }

    proof a_step_is_what_revenue_did(history, index)
    kind = history.change_kind(index) else continue
    step = history.steps[index]
    before = history.revenue_before(index)
    changes.push(Change { person, at: step.at, kind, before, after: step.revenue })
  }

  prove every at: Moment {
    if opened < at <= now and history.revenue_at(at - 1us) != history.revenue_at(at) {
      any change in changes { change.person == person and change.at == at }
    }
  } by {
    revenue_changes_only_at_a_step(history, at)
  }
}

pub fn Statement.total(self, kind: ChangeKind) -> Int {
  claim result == net_of(@changes, kind)

  @changes.sum(change => if change.kind == kind { change.cents() } else { 0 })
}

pub proof fn the_five_kinds_are_all_the_changes(changes: [Change]) {
  claim net(changes)
    == net_of(changes, :signup)
      + net_of(changes, :comeback)
      + net_of(changes, :upgrade)
      + net_of(changes, :downgrade)
      + net_of(changes, :departure)

  if changes.size > 0 {
    the_five_kinds_are_all_the_changes(changes[..changes.size - 1])
  }
}
