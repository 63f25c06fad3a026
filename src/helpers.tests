// Short ways to write notices in tests. Days count from 1 January 1970, which is day 0.
import ./notice { Event, Notice }
import ./plan { Cents, Plan }

pub const week = 7 * 24h

pub fn day(number: Int) -> Moment { Moment.epoch() + number * 24h }

pub fn monthly(cents: Cents) -> Plan { Plan { name: "Monthly", cents, interval: :month } }
pub fn yearly(cents: Cents) -> Plan { Plan { name: "Yearly", cents, interval: :year } }

pub fn paid(cents: Cents, until: Int) -> Event { :paid(monthly(cents), day(until)) }
pub fn trial(cents: Cents, until: Int) -> Event { :trial(monthly(cents), day(until)) }
pub fn changed(cents: Cents) -> Event { :changed(monthly(cents)) }

// One customer's notices, each given with its day.
pub fn notices_of(customer: Str, events: [(Int, Event)]) -> List<Notice> {
  events.map(((number, event)) => Notice { customer, at: day(number), event })
}
