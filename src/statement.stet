// One month, or the month so far: the revenue that it opened with, each change, and where they led.
import ./book { Book, Person }
import ./history { ChangeKind, History, a_step_is_what_revenue_did, revenue_changes_only_at_a_step }
import ./plan { Cents }

// `person` is a position in the book.
pub data Change { person: Size, at: Moment, kind: ChangeKind, before: Cents, after: Cents }

pub fn Change.cents(self) -> Int { @after - @before }

pub spec fn net(changes: [Change]) -> Int { changes.sum(change => change.after - change.before) }

pub spec fn net_of(changes: [Change], kind: ChangeKind) -> Int {
  changes.sum(change => if change.kind == kind { change.after - change.before } else { 0 })
}

// `changes` has the newest first.
pub data Statement { opening: Int, changes: List<Change>, closing: Int }

pub spec fn Statement.is_true_of(self, book: Book, opened: Moment, closed: Moment) -> Bool {
  @opening == book.people.sum(person => person.history.revenue_at(opened))
    and @closing == book.people.sum(person => person.history.revenue_at(closed))
    and @opening + net(@changes) == @closing
    and lists_only_true_changes(@changes, book.people, opened, closed)
    and lists_none_twice(@changes)
    and every index, person in book.people {
      lists_every_change_of(@changes, index, person.history, opened, closed)
    }
}

// Goes by the histories alone, so it's the same for anything else that sums up the month.
pub spec fn Statement.has_true_totals(self, book: Book, opened: Moment, closed: Moment) -> Bool {
  every kind: ChangeKind {
    net_of(@changes, kind)
      == book.people.sum(person => person.history.total_between(opened, closed, kind))
  }
}

// This person's revenue really did that, at that instant.
pub spec fn Change.is_true_of(self, history: History) -> Bool {
  @before == history.revenue_at(@at - 1us)
    and @after == history.revenue_at(@at)
    and history.has_change(@at, @kind)
}

pub spec fn lists_only_true_changes(
  changes: [Change],
  people: [Person],
  opened: Moment,
  closed: Moment,
) -> Bool {
  every change in changes {
    opened < change.at <= closed
      and change.person < people.size
      and change.is_true_of(people[change.person].history)
  }
}

// Even two changes that cancel out are both there.
pub spec fn lists_every_change_of(
  changes: [Change],
  person: Int,
  history: History,
  opened: Moment,
  closed: Moment,
) -> Bool {
  every at: Moment {
    if opened < at <= closed and history.revenue_at(at - 1us) != history.revenue_at(at) {
      any change in changes { change.person == person and change.at == at }
    }
  }
}

pub spec fn lists_none_twice(changes: [Change]) -> Bool {
  every one in 0..changes.size {
    every other in 0..changes.size {
      one == other
        or changes[one].person != changes[other].person
        or changes[one].at != changes[other].at
    }
  }
}

// Covers what happened after `opened`, up to and including `closed`.
pub fn Statement.new(book: Book, opened: Moment, closed: Moment) -> Statement {
  require opened <= closed
  claim result.is_true_of(book, opened, closed)
  claim result.has_true_totals(book, opened, closed)

  var changes = List<Change>()
  for index, person in book.people {
    invariant net(changes)
      == book.people[..index].sum(each => each.history.revenue_at(closed))
        - book.people[..index].sum(each => each.history.revenue_at(opened))

    invariant every kind: ChangeKind {
      net_of(changes, kind)
        == book.people[..index].sum(each => each.history.total_between(opened, closed, kind))
    }

    invariant lists_only_true_changes(changes, book.people, opened, closed)
    invariant every change in changes { change.person < index }
    invariant every done in 0..index {
      lists_every_change_of(changes, done, book.people[done].history, opened, closed)
    }

    invariant lists_none_twice(changes)

    add_changes(edit changes, index, person.history, opened, closed)
  }

  changes.sort_by(change => closed - change.at)

  // Neither total is worked out from the changes, so the screen's sum is a real check on them.
  Statement { opening: book.revenue_at(opened), changes, closing: book.revenue_at(closed) }
}

fn add_changes(
  edit changes: List<Change>,
  person: Size,
  history: History,
  opened: Moment,
  closed: Moment,
) {
  require opened <= closed
  proved require lists_none_twice(changes), every change in changes { change.person != person }
  claim net(changes) == net(old changes) + history.revenue_at(closed) - history.revenue_at(opened)
  claim every kind: ChangeKind {
    net_of(changes, kind) == net_of(old changes, kind) + history.total_between(opened, closed, kind)
  }

  claim (old changes).is_prefix_of(changes) and lists_none_twice(changes)
  claim every change in changes[(old changes).size..] {
    change.person == person and opened < change.at <= closed and change.is_true_of(history)
  }

  claim lists_every_change_of(changes, person, history, opened, closed)

  for index in history.steps_by(opened)..history.steps_by(closed) {
    invariant net(changes)
      == net(old changes) + history.revenue_before(index) - history.revenue_at(opened)

    invariant every each: ChangeKind {
      net_of(changes, each) - net_of(old changes, each)
        == history.total_before(index, each) - history.total_before(history.steps_by(opened), each)
    }

    invariant every change in changes[(old changes).size..] {
      change.person == person
        and opened < change.at <= closed
        and change.is_true_of(history)
        and history.steps_by(change.at) <= index
    }

    invariant every done in history.steps_by(opened)..index {
      history.change_kind(done) is none or any change in changes {
        change.person == person and change.at == history.steps[done].at
      }
    }

    proof a_step_is_what_revenue_did(history, index)
    kind = history.change_kind(index) else continue
    step = history.steps[index]
    before = history.revenue_before(index)
    changes.push(Change { person, at: step.at, kind, before, after: step.revenue })
  }

  prove every at: Moment {
    if opened < at <= closed and history.revenue_at(at - 1us) != history.revenue_at(at) {
      any change in changes { change.person == person and change.at == at }
    }
  } by {
    revenue_changes_only_at_a_step(history, at)
  }
}

pub fn Statement.total(self, kind: ChangeKind) -> Int {
  claim result == net_of(@changes, kind)

  @changes.sum(change => if change.kind == kind { change.cents() } else { 0 })
}

pub proof fn the_five_kinds_are_all_the_changes(changes: [Change]) {
  claim net(changes)
    == net_of(changes, :signup)
      + net_of(changes, :comeback)
      + net_of(changes, :upgrade)
      + net_of(changes, :downgrade)
      + net_of(changes, :departure)

  if changes.size > 0 {
    the_five_kinds_are_all_the_changes(changes[..changes.size - 1])
  }
}
