// Short ways to write notices in tests. Days count from 1 January 1970, which is day 0.
import ./notice { Event, Notice }
import ./plan { Cents, Plan }

pub const week = 7 * 24h

pub fn day(number: Int) -> Moment { Moment.epoch() + number * 24h }

pub fn monthly(cents: Cents) -> Plan { Plan { name: "Monthly", cents, interval: :month } }
pub fn yearly(cents: Cents) -> Plan { Plan { name: "Yearly", cents, interval: :year } }

pub fn paid(cents: Cents, until: Int) -> Event { :paid(monthly(cents), day(until)) }
pub fn trial(cents: Cents, until: Int) -> Event { :trial(monthly(cents), day(until)) }
pub fn changed(cents: Cents) -> Event { :changed(monthly(cents)) }

// The inputs for generated tests. They're few and close together, so that notices often tie, and
// fall on each other's deadlines.
pub type Customer = ann | bob | cy
pub type Day = Int where 0 <= it <= 70
pub type Days = Int where 1 <= it <= 35
pub type GraceDays = Int where 0 <= it <= 8
pub type Price = free | basic | pro | annual

pub type Action =
  | trial(Price, Days)
  | failed
  | paid(Price, Days)
  | changed(Price)
  | resumed
  | canceled

pub data Draft { customer: Customer, day: Day, action: Action }

pub table plan_at(price: Price) -> Plan {
  :free   => monthly(0)
  :basic  => monthly(900)
  :pro    => monthly(2900)
  :annual => yearly(10_000)
}

pub fn notices_from(drafts: [Draft]) -> List<Notice> {
  drafts.map(draft => {
    event: Event = match draft.action {
      :trial(price, days) => :trial(plan_at(price), day(draft.day + days))
      :failed => :failed
      :paid(price, days) => :paid(plan_at(price), day(draft.day + days))
      :changed(price) => :changed(plan_at(price))
      :resumed => :resumed
      :canceled => :canceled
    }

    Notice { customer: draft.customer.name, at: day(draft.day), event }
  })
}

// One customer's notices, each given with its day.
pub fn notices_of(customer: Str, events: [(Int, Event)]) -> List<Notice> {
  events.map(((number, event)) => Notice { customer, at: day(number), event })
}

// A screen's text without its borders, bars or padding.
pub fn words(screen: Str) -> Text {
  var plain = ""
  for char in screen.chars {
    plain.push_char(if char is '─'..='▟' { ' ' } else { char })
  }

  plain.words().list().join(" ")
}
