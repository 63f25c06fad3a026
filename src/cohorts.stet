// For each signup month, how many people were still paying in each month since.
import time { YearMonth }
import ./book { Book, Person }
import ./statement { is_in_calendar, month_of }

// `members` are positions in the book. `remaining` has a count for each month from the signup month
// to this one.
pub data Cohort { month: YearMonth, members: List<Size>, remaining: List<Size> }

// Has the newest first, and leaves out any month in which nobody signed up.
pub fn cohorts_at(book: Book, now: Moment) -> List<Cohort> {
  var members_by_month = Map<YearMonth, List<Size>>()
  for index, person in book.people {
    if person.history.signup_time() is some(signup) and signup <= now {
      members_by_month.get_or_insert(month_of(signup), []).push(index)
    }
  }

  var cohorts = members_by_month.map((month, members) => Cohort.new(book, month, members, now))
  cohorts.sort_by(cohort => cohort.month.months_until(month_of(now)))
  cohorts
}

fn Cohort.new(book: Book, month: YearMonth, members: [Size], now: Moment) -> Cohort {
  remaining: List<Size> = month.through(month_of(now)).map(later => {
    at = census_time(later, now)
    members.count(index => remains(book.people[index], at))
  })

  Cohort { month, members: copy members, remaining }
}

// None if the month is before the signup month, or hasn't begun.
pub fn Cohort.remaining_in(self, month: YearMonth) -> Size? {
  @remaining.get(@month.months_until(month))
}

// A month's count is taken at its last instant, or now if it isn't over.
pub fn census_time(month: YearMonth, now: Moment) -> Moment {
  min(now, month.last_day().start_of_day() + 24h - 1us)
}

pub proof fn a_census_is_at_the_end_of_its_month(month: YearMonth, now: Moment, moment: Moment) {
  require is_in_calendar(moment)

  claim (moment <= census_time(month, now))
    == (moment <= now and month.months_until(month_of(moment)) <= 0)

  time.date_round_trip_from_day(moment.micros().floor_div(86_400_000_000))
  time.epoch_day_is_monotonic(month.last_day(), time.date(moment))
}

pub fn remains(person: Person, at: Moment) -> Bool { person.history.revenue_at(at) > 0 }
