// Where a month opens and closes. Months go by UTC.
import time { YearMonth }

pub fn month_of(moment: Moment) -> YearMonth { time.date(moment).year_month() }

// The last instant before the month, so a change on the stroke of midnight belongs to the new one.
pub fn opening_time(month: YearMonth) -> Moment { month.first_day().start_of_day() - 1us }

// The month's last instant, or now if it isn't over.
pub fn closing_time(month: YearMonth, now: Moment) -> Moment {
  is_over = month.months_until(month_of(now)) > 0
  if is_over { month.last_day().start_of_day() + 24h - 1us } else { now }
}

// From the year 0 to 9999. That's any time that a notice can give.
pub spec fn is_in_calendar(moment: Moment) -> Bool {
  time.min_millis * 1000 <= moment.micros() < (time.max_millis + 1) * 1000
}

pub proof fn a_month_opens_after_all_earlier_ones(month: YearMonth, moment: Moment) {
  require is_in_calendar(moment)

  claim (moment > opening_time(month)) == (month.months_until(month_of(moment)) >= 0)
}

pub proof fn a_month_closes_before_all_later_ones(month: YearMonth, now: Moment, moment: Moment) {
  require is_in_calendar(moment)

  claim (moment <= closing_time(month, now))
    == (moment <= now and month.months_until(month_of(moment)) <= 0)
}
