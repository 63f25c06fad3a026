// Every month in a few numbers, for the table of months and for its export.
part trend_promises

import time { YearMonth }
import ./book { Book, Person }
import ./calendar { closing_time, opening_time }
import ./history { ChangeKind, History, a_step_is_what_revenue_did }
import ./months { months_at }
import ./report { Report }
import ./statement { net_of }

// It covers what happened after `opened`, up to and including `closed`.
pub data Summary {
  month: YearMonth,
  opened: Moment,
  closed: Moment,
  opening: Int = 0,
  totals: [Int; 5] = [0; 5],  // One for each ChangeKind, in its order.
  closing: Int = 0,
  subscribers: Size = 0,  // How many are paying at the close.
  opening_subscribers: Size = 0,
  churned: Size = 0,  // How many of the opening subscribers aren't paying at the close.
  retained: Int = 0,  // What the opening subscribers pay at the close.
} where opened <= closed

pub fn Summary.net(self) -> Int { @closing - @opening }

// These two are in tenths of a percent, and are none if nobody was paying at the opening.
pub fn Summary.churn(self) -> Int? { tenths_of_a_percent(@churned, @opening_subscribers) }
pub fn Summary.retention(self) -> Int? { tenths_of_a_percent(@retained, @opening) }

fn tenths_of_a_percent(part: Int, whole: Int) -> Int? {
  claim (result is none) == (whole == 0)

  // It's the nearest tenth, and a half rounds up.
  claim if part >= 0 and whole > 0 and result is some(tenths) {
    -whole < 2 * (tenths * whole - part * 1000) <= whole
  }

  if whole == 0 { return none }
  part.mul_div(1000, whole, :half_up) else panic("nobody's price can grow that many times over")
}

// Has the oldest first.
pub fn summaries(book: Book, now: Moment) -> List<Summary> {
  claim if months_at(book, now) returns months {
    result.size == months.size and every index, row in result { row.month == months[index] }
  }

  claim every row in result {
    row.opened == opening_time(row.month) and row.closed == closing_time(row.month, now)
  }

  claim every row in result { row.is_true_of(book.people) }

  var rows = months_at(book, now)
    .map(month => Summary { month, opened: opening_time(month), closed: closing_time(month, now) })
  for index, person in book.people {
    invariant every row in rows { row.is_true_of(book.people[..index]) }

    spec earlier = rows
    add_to_months(edit rows, person.history)
    prove every at, row in rows { row.is_true_of(book.people[..index + 1]) } by {
      one_more_person(earlier[at], row, book.people, index)
    }
  }

  rows
}

// It skips the months before their signup. Otherwise one notice that's dated centuries ago would
// have everyone looked up in thousands of months.
fn add_to_months(edit rows: List<Summary>, history: History) {
  proved require every later in 0..rows.size {
    every earlier in 0..later { rows[earlier].closed <= rows[later].closed }
  }

  claim rows.size == (old rows).size
  claim every at, row in rows { row.adds_to((old rows)[at], history) }

  prove every row in rows {
    if history.is_new_at(row.closed) and history.revenue_at(row.closed) == 0 {
      row.adds_to(row, history)
    }
  } by {
    nobody_counts_before_their_signup(row, history)
  }

  signup = history.signup_time() else return
  for index in rows.partition_point(row => row.closed < signup)..rows.size {
    rows[index].add(history)
  }
}

fn Summary.add(edit self, history: History) {
  claim @adds_to(old self, history)

  (first, end) = (history.steps_by(@opened), history.steps_by(@closed))
  for index in first..end {
    invariant every each: ChangeKind {
      @totals[Int(each)] - (old @totals)[Int(each)]
        == history.total_before(index, each) - history.total_before(first, each)
    }

    kind = history.change_kind(index) else continue
    @totals[Int(kind)] += history.steps[index].revenue - history.revenue_before(index)
  }

  (before, after) = (history.revenue_before(first), history.revenue_before(end))
  @opening += before
  @closing += after
  if after > 0 { @subscribers += 1 }
  if before > 0 {
    @opening_subscribers += 1
    @retained += after
    if after == 0 { @churned += 1 }
  }
}
