// The month so far: the revenue that it opened with, each change since, and the revenue now.
import time { YearMonth }
import ./book { Book }
import ./history { ChangeKind, History }
import ./plan { Cents }

// `person` is a position in the book.
pub data Change { person: Size, at: Moment, kind: ChangeKind, before: Cents, after: Cents }

pub fn Change.cents(self) -> Int { @after - @before }

pub spec fn net(changes: [Change]) -> Int { changes.sum(change => change.after - change.before) }

// `changes` has the newest first.
pub data Statement { opening: Int, changes: List<Change>, current: Int }

pub fn month_of(moment: Moment) -> YearMonth { time.date(moment).year_month() }

// The last instant before the month, so a change on the stroke of midnight belongs to the new one.
pub fn opening_time(month: YearMonth) -> Moment { month.first_day().start_of_day() - 1us }

// Covers what happened after `opened`, up to and including `now`.
pub fn Statement.new(book: Book, opened: Moment, now: Moment) -> Statement {
  require opened <= now
  claim result.opening == book.revenue_at(opened) and result.current == book.revenue_at(now)
  claim result.opening + net(result.changes) == result.current

  var changes = List<Change>()
  for index, person in book.people {
    invariant net(changes)
      == book.people[..index].sum(each => each.history.revenue_at(now))
        - book.people[..index].sum(each => each.history.revenue_at(opened))

    add_changes(edit changes, index, person.history, opened, now)
  }

  changes.sort_by(change => now - change.at)

  // Neither total is worked out from the changes, so the screen's sum is a real check on them.
  Statement { opening: book.revenue_at(opened), changes, current: book.revenue_at(now) }
}

fn add_changes(
  edit changes: List<Change>,
  person: Size,
  history: History,
  opened: Moment,
  now: Moment,
) {
  require opened <= now
  claim net(changes) == net(old changes) + history.revenue_at(now) - history.revenue_at(opened)

  for index in history.steps_by(opened)..history.steps_by(now) {
    invariant net(changes)
      == net(old changes) + history.revenue_before(index) - history.revenue_at(opened)

    kind = history.change_kind(index) else continue
    step = history.steps[index]
    before = history.revenue_before(index)
    changes.push(Change { person, at: step.at, kind, before, after: step.revenue })
  }
}

pub fn Statement.total(self, kind: ChangeKind) -> Int {
  @changes.sum(change => if change.kind == kind { change.cents() } else { 0 })
}
