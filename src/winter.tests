// The owner's example of a business, which runs from October 2026 to January 2027.
import time
import ./desks { Desk }
import ./helpers { monthly, yearly }
import ./notice { Event, Notice }
import ./plan { Cents }

pub fn midnight(date: Str) -> Moment {
  (time.Date.parse(date) else panic("it's a real date")).start_of_day()
}

pub fn today() -> Moment { midnight("2027-01-07") + 12h }

pub fn pays(cents: Cents, until: Str) -> Event { :paid(monthly(cents), midnight(until)) }

pub fn person(customer: Str, name: Str, events: [(Str, Event)]) -> List<Notice> {
  events.map(((date, event)) => Notice { customer, name, at: midnight(date), event })
}

pub fn notices() -> List<Notice> {
  ann = person("c1", "Ann", [("2026-10-10", :paid(yearly(29_000), midnight("2027-10-10")))])
  bob = person("c2", "Bob", [("2026-11-01", pays(2900, "2026-12-01")), ("2026-11-20", :canceled)])
  cy = person("c3", "Cy", [
    ("2026-10-05", pays(900, "2026-11-05")),
    ("2026-11-20", pays(2900, "2026-12-20")),
    ("2026-12-20", pays(2900, "2027-01-20")),
  ])
  di = person("c4", "Di", [
    ("2026-11-03", pays(7900, "2026-12-03")),
    ("2026-12-03", pays(2900, "2027-01-03")),
    ("2027-01-03", :failed),
  ])
  ed = person("c5", "Ed", [
    ("2026-12-03", pays(900, "2027-01-03")),
    ("2026-12-15", :changed(monthly(2900))),
    ("2026-12-16", :canceled),
  ])
  ann + bob + cy + di + ed
}

pub fn desk_after(keys: Str) -> Desk {
  var desk = Desk.new(notices(), today())
  desk.press(keys)
  desk
}
