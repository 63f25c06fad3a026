// For each signup month, how many people were still paying in each month since.
import time { YearMonth }
import ./book { Book, Person }
import ./calendar { closing_time, month_of }

// `members` are positions in the book. `remaining` has a count for each month from the signup month
// to this one.
pub data Cohort { month: YearMonth, members: List<Size>, remaining: List<Size> }

// None unless they've become revenue by `now`.
pub spec fn signup_month(person: Person, now: Moment) -> YearMonth? {
  if person.history.signup_time() is some(signup) and signup <= now {
    month_of(signup)
  } else {
    none
  }
}

// Everyone who has signed up is in the one row for their month, and every count is right.
pub spec fn is_true_grid(cohorts: [Cohort], book: Book, now: Moment) -> Bool {
  has_no_month_twice(cohorts)
    and (every cohort in cohorts {
      cohort.members.size > 0
        and are_signups(cohort.members, cohort.month, book.people, now)
        and cohort.has_true_counts(book, now)
    })
    and every person in book.people {
      if signup_month(person, now) is some(month) {
        any cohort in cohorts { cohort.month == month }
      }
    }
}

spec fn has_no_month_twice(cohorts: [Cohort]) -> Bool {
  every one in 0..cohorts.size {
    every other in 0..cohorts.size { one == other or cohorts[one].month != cohorts[other].month }
  }
}

// It has just those who signed up in its month, each of them once.
pub spec fn are_signups(members: [Size], month: YearMonth, people: [Person], now: Moment) -> Bool {
  members.strictly_sorted((a, b) => a < b)
    and (every member in members {
      member < people.size and signup_month(people[member], now) == month
    })
    and every index in 0..people.size {
      signup_month(people[index], now) != month or members.has(index)
    }
}

// It has a count for each month up to this one, of its members who were paying as that ended.
pub spec fn Cohort.has_true_counts(self, book: Book, now: Moment) -> Bool {
  every month: YearMonth {
    if @month.months_until(month) >= 0 and month.months_until(month_of(now)) >= 0 {
      @remaining_in(month) is some(count)
        and count == @members.count(member => {
          book.people.get(member) is some(person)
            and person.history.revenue_at(closing_time(month, now)) > 0
        })
    } else {
      @remaining_in(month) is none
    }
  }
}

// Has the newest first, and leaves out any month in which nobody signed up.
pub fn cohorts_at(book: Book, now: Moment) -> List<Cohort> {
  claim is_true_grid(result, book, now)

  var members_by_month = Map<YearMonth, List<Size>>()
  for index, person in book.people {
    invariant every month, members in members_by_month {
      members.size > 0 and are_signups(members, month, book.people[..index], now)
    }

    invariant every done in book.people[..index] {
      if signup_month(done, now) is some(month) { members_by_month.has(month) }
    }

    if person.history.signup_time() is some(signup) and signup <= now {
      members_by_month.get_or_insert(month_of(signup), []).push(index)
    }
  }

  var cohorts = members_by_month.map((month, members) => Cohort.new(book, month, members, now))
  cohorts.sort_by(cohort => cohort.month.months_until(month_of(now)))
  cohorts
}

fn Cohort.new(book: Book, month: YearMonth, members: [Size], now: Moment) -> Cohort {
  proved require every member in members { member < book.people.size }
  claim result.month == month and result.members == members and result.has_true_counts(book, now)

  months = month.through(month_of(now))
  prove months.size == max(month.months_until(month_of(now)) + 1, 0)
  prove every index, later in months { month.months_until(later) == index }

  remaining: List<Size> = months.map(later => {
    at = closing_time(later, now)
    members.count(index => remains(book.people[index], at))
  })

  Cohort { month, members: copy members, remaining }
}

// None if the month is before the signup month, or hasn't begun.
pub fn Cohort.remaining_in(self, month: YearMonth) -> Size? {
  @remaining.get(@month.months_until(month))
}

pub fn remains(person: Person, at: Moment) -> Bool { person.history.revenue_at(at) > 0 }
