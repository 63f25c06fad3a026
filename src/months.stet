// The months that there are to look at, which run from the first signup's to this one.
import time { YearMonth }
import ./book { Book }
import ./calendar {
  a_month_closes_before_all_later_ones, a_month_opens_after_all_earlier_ones, closing_time,
  is_in_calendar, month_of, opening_time,
}
import ./statement { Statement }

// Has the oldest first. Until someone has signed up, there's only this month.
pub fn months_at(book: Book, now: Moment) -> List<YearMonth> {
  spec first = month_of(first_signup(book, now))
  claim result.size == max(first.months_until(month_of(now)) + 1, 0)
  claim every index, month in result { first.months_until(month) == index }

  months_from(month_of(first_signup(book, now)), month_of(now))
}

fn months_from(first: YearMonth, last: YearMonth) -> List<YearMonth> {
  claim result.size == max(first.months_until(last) + 1, 0)
  claim every index, month in result { first.months_until(month) == index }

  first.through(last)
}

// It's `now` if nobody has signed up by then.
fn first_signup(book: Book, now: Moment) -> Moment {
  claim result <= now and every person in book.people { person.history.is_new_at(result) }
  claim result == now or any person in book.people { person.history.revenue_at(result) > 0 }

  var first = now
  for person in book.people {
    if person.history.signup_time() is some(signup) { first = min(first, signup) }
  }

  first
}

// The month has to have begun.
pub fn statement_of(book: Book, month: YearMonth, now: Moment) -> Statement {
  claim result.is_true_of(book, opening_time(month), closing_time(month, now))
  claim result.has_true_totals(book, opening_time(month), closing_time(month, now))

  Statement.new(book, opening_time(month), closing_time(month, now))
}

pub proof fn a_closing_is_the_next_opening(
  book: Book,
  now: Moment,
  month: YearMonth,
  next: YearMonth,
) {
  require is_in_calendar(now), month.months_until(next) == 1, next.months_until(month_of(now)) >= 0

  claim closing_time(month, now) == opening_time(next)
  claim if statement_of(book, month, now) returns earlier {
    if statement_of(book, next, now) returns later { earlier.closing == later.opening }
  }
}

// `person` is a position in the book, and their revenue changed at the instant `at`.
pub proof fn every_change_is_in_exactly_one_month(
  book: Book,
  now: Moment,
  person: Size,
  at: Moment,
  month: YearMonth,
) {
  require is_in_calendar(at), is_in_calendar(now), at <= now, person < book.people.size
  require book.people[person].history.revenue_at(at - 1us)
    != book.people[person].history.revenue_at(at)

  claim if months_at(book, now) returns months { months.has(month_of(at)) }
  claim if statement_of(book, month, now) returns statement {
    (month == month_of(at))
      == any change in statement.changes { change.person == person and change.at == at }
  }

  // Together these say that a statement covers just the instants of its own month.
  a_month_opens_after_all_earlier_ones(month, at)
  a_month_closes_before_all_later_ones(month, now, at)

  if months_at(book, now) returns months {
    spec index = month_of(first_signup(book, now)).months_until(month_of(at))
    prove months[index] == month_of(at)
  }
}
