// How amounts, dates and people are written on the screen. Every date is in UTC.
import time { YearMonth }
import ./book { Person }
import ./history { Step }
import ./report { Report }

pub fn dollars(cents: Int) -> Text {
  sign = if cents < 0 { "-" } else { "" }
  "{sign}${(cents.abs() / 100).with_commas()}.{(cents.abs() % 100).zero_pad(2)}"
}

pub fn signed_dollars(cents: Int) -> Text {
  if cents > 0 { "+" + dollars(cents) } else { dollars(cents) }
}

pub fn one_decimal(tenths: Size) -> Text { "{tenths / 10}.{tenths % 10}" }

pub fn month_name(month: YearMonth) -> Str { time.month_names[month.month - 1] }
pub fn short_month_name(month: YearMonth) -> Str { month_name(month)[..3] }
pub fn month_and_year(month: YearMonth) -> Text { "{short_month_name(month)} {month.year}" }

pub fn day_and_month(moment: Moment) -> Text {
  date = time.date(moment)
  "{date.day} {short_month_name(date.year_month())}"
}

pub fn full_date(moment: Moment) -> Text { "{day_and_month(moment)} {time.date(moment).year}" }

pub fn clock_time(moment: Moment) -> Text {
  clock = time.time_of_day(moment)
  "{clock.hour.zero_pad(2)}:{clock.minute.zero_pad(2)}:{clock.second.zero_pad(2)}"
}

// For something that stays about today, which has to say so while an earlier month is shown.
pub fn title_for_today(title: Str, report: Report) -> Text {
  if report.earlier_month() is none { title } else { "{title}, as of today" }
}

pub fn contact(person: Person) -> Text {
  if person.email.is_empty() { person.customer } else { "{person.email}  {person.customer}" }
}

// Where someone stands, with the next date that matters.
pub fn standing(step: Step, grace: Duration) -> Text {
  term = step.account.term else return "never subscribed"
  (until, end) = (full_date(term.period.until), full_date(term.ends_at(grace)))
  match step.status {
    :prospect => panic("a prospect has no term")
    :trialing => if term.period.is_canceled {
      "trial canceled, ends {until}"
    } else {
      "on trial until {until}"
    }
    :trial_due => "first payment due by {end}"
    :trial_expired => "trial expired"
    :active => "paid until {until}"
    :leaving => "canceled, leaves {end}"
    :overdue => "grace ends {end}"
    :canceled => "canceled and left"
    :lapsed => "left without paying"
    :free => "on a free plan"
    :refunded => "refunded and left"
  }
}

expect dollars(0) == "$0.00" and dollars(-5) == "-$0.05" and dollars(123_456_789) == "$1,234,567.89"
expect [100, 0, -100].map(signed_dollars) == ["+$1.00", "$0.00", "-$1.00"]
expect full_date(Moment.from_seconds(31 * 86_400)) == "1 Feb 1970"
expect clock_time(Moment.from_seconds(3723)) == "01:02:03"
