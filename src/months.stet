// The months that there are to look at, which run from the first signup's to this one.
import time { YearMonth }
import ./book { Book }
import ./cohorts { census_time }
import ./statement { Statement, month_of, opening_time }

// Has the oldest first. Until someone has signed up, there's only this month.
pub fn months_at(book: Book, now: Moment) -> List<YearMonth> {
  month_of(first_signup(book, now)).through(month_of(now))
}

// It's `now` if nobody has signed up by then.
fn first_signup(book: Book, now: Moment) -> Moment {
  var first = now
  for person in book.people {
    if person.history.signup_time() is some(signup) { first = min(first, signup) }
  }

  first
}

// The month has to have begun. It closes when the grid counts it: at its last instant, or else now.
pub fn statement_of(book: Book, month: YearMonth, now: Moment) -> Statement {
  Statement.new(book, opening_time(month), census_time(month, now))
}
