// Every month in a few numbers, for the table of months and for its export.
import time { YearMonth }
import ./book { Book }
import ./cohorts { census_time }
import ./history { ChangeKind, History }
import ./months { months_at }
import ./statement { opening_time }

// It covers what happened after `opened`, up to and including `closed`.
pub data Summary {
  month: YearMonth,
  opened: Moment,
  closed: Moment,
  opening: Int = 0,
  totals: [Int; 5] = [0; 5],  // One for each ChangeKind, in its order.
  closing: Int = 0,
  subscribers: Size = 0,  // How many are paying at the close.
  opening_subscribers: Size = 0,
  churned: Size = 0,  // How many of the opening subscribers aren't paying at the close.
  retained: Int = 0,  // What the opening subscribers pay at the close.
}

pub fn Summary.net(self) -> Int { @closing - @opening }

// These two are in tenths of a percent, and are none if nobody was paying at the opening.
pub fn Summary.churn(self) -> Int? { tenths_of_a_percent(@churned, @opening_subscribers) }
pub fn Summary.retention(self) -> Int? { tenths_of_a_percent(@retained, @opening) }

fn tenths_of_a_percent(part: Int, whole: Int) -> Int? {
  if whole == 0 { return none }
  part.mul_div(1000, whole, :half_up) else panic("nobody's price can grow that many times over")
}

// Has the oldest first.
pub fn summaries(book: Book, now: Moment) -> List<Summary> {
  var rows = months_at(book, now)
    .map(month => Summary { month, opened: opening_time(month), closed: census_time(month, now) })
  for person in book.people { add_to_months(edit rows, person.history) }
  rows
}

// It skips the months before their signup. Otherwise one notice that's dated centuries ago would
// have everyone looked up in thousands of months.
fn add_to_months(edit rows: List<Summary>, history: History) {
  signup = history.signup_time() else return
  for index in rows.partition_point(row => row.closed < signup)..rows.size {
    rows[index].add(history)
  }
}

fn Summary.add(edit self, history: History) {
  (first, end) = (history.steps_by(@opened), history.steps_by(@closed))
  for index in first..end {
    kind = history.change_kind(index) else continue
    @totals[Int(kind)] += history.steps[index].revenue - history.revenue_before(index)
  }

  (before, after) = (history.revenue_before(first), history.revenue_before(end))
  @opening += before
  @closing += after
  if after > 0 { @subscribers += 1 }
  if before > 0 {
    @opening_subscribers += 1
    @retained += after
    if after == 0 { @churned += 1 }
  }
}
