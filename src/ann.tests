// For the owner's cases that have one customer, Ann. It's noon on 7 January 2027.
import time { YearMonth }
import ./book { Book }
import ./desks { Desk }
import ./exports { changes_csv }
import ./helpers { week, yearly }
import ./notice { Event, Notice }
import ./winter { midnight, pays, person, today }

pub const november = YearMonth { year: 2026, month: 11 }
pub const december = YearMonth { year: 2026, month: 12 }

pub fn notices(events: [(Str, Event)]) -> List<Notice> { person("c1", "Ann", events) }

pub fn her_month() -> List<Notice> { notices([("2026-11-01", pays(2900, "2026-12-01"))]) }

pub fn her_year() -> List<Notice> {
  notices([("2026-10-10", :paid(yearly(29_000), midnight("2027-10-10")))])
}

pub fn at_hour(hour: Int, date: Str, event: Event) -> List<Notice> {
  [Notice { customer: "c1", at: midnight(date) + hour * 1h, event }]
}

pub fn desk(given: List<Notice>) -> Desk { Desk.new(given, today()) }

pub fn december_departures(given: List<Notice>) -> Desk {
  var opened = desk(given)
  opened.press("[")
  opened.open(:changes(:departure))
  opened
}

// What --changes lists, without her id and name, or a time that's midnight.
pub fn changes(given: List<Notice>, month: YearMonth) -> List<Text> {
  changes_csv(Book.new(given, week), today(), month)
    .lines()[1..]
    .map(line => line.replace("T00:00:00Z", "").replace(",c1,Ann,", " ").replace(",", " "))
}
