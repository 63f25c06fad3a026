// The inputs for generated tests. They're few and close together, so that notices often tie, and
// fall on each other's deadlines.
import time
import ./helpers { monthly, yearly }
import ./notice { Event, Notice }
import ./plan { Plan }

pub data Story { season: Season, grace_days: GraceDays, drafts: List<Draft> }
pub data Draft { customer: Customer, when: When, action: Action, contact: Contact }

// A story's days count from this date. Most soon come to an awkward turn of the calendar.
pub table Season | year: Int | month: Int | day: Int {
  epoch          | 1970      | 1          | 1
  before_epoch   | 1969      | 12         | 29
  new_year       | 2027      | 12         | 25  // Day 66 is a leap day.
  leap_day       | 2028      | 2          | 27
  no_leap_day    | 2100      | 2          | 27
}

pub data When { day: Day, hour: Hour }

pub table Hour | offset: Duration {
  midnight     | 0s
  afternoon    | 13h + 47m + 21.5s
  last_instant | 24h - 1us
}

pub type Customer = ann | bob | cy
pub type Day = Int where 0 <= it <= 70
pub type Days = Int where 1 <= it <= 35
pub type GraceDays = Int where 0 <= it <= 8
pub type Price = free | basic | pro | annual | vast

pub type Action =
  | trial(Price, Days)
  | failed
  | paid(Price, Days)
  | changed(Price)
  | resumed
  | canceled
  | refunded

pub table Contact | full_name: Str   | email: Str {
  absent          | ""               | ""
  blank           | " "              | " "
  plain           | "Ann Lee"        | "ann@example.com"
  name_only       | "Zoë \"Z\" 山田" | ""
  email_only      | ""               | "billing@example.com"
  unruly          | "A name\nthat is far too long to fit in any column at all" | "\x1b[2J@example.com"
}

pub table plan_at(price: Price) -> Plan {
  :free   => monthly(0)
  :basic  => monthly(900)
  :pro    => monthly(2900)
  :annual => yearly(10_000)
  :vast   => yearly(99_999_999_990)
}

// Ticks number a story's hours in order. Periods and grace are whole days, so everything that
// happens in a story happens on a tick.
pub const ticks_per_day = Hour.all.size

pub fn When.tick(self) -> Int { @day * ticks_per_day + Int(@hour) }

pub fn Story.moment(self, tick: Int) -> Moment {
  start = time.Date.of(@season.year, @season.month, @season.day) else panic("it's a real date")
  hour = Hour.all[tick.floor_mod(ticks_per_day)]
  start.start_of_day() + tick.floor_div(ticks_per_day) * 24h + hour.offset
}

pub fn Story.grace(self) -> Duration { @grace_days * 24h }

pub fn Story.notices(self) -> List<Notice> {
  @drafts.map(draft => {
    at = @moment(draft.when.tick())
    event: Event = match draft.action {
      :trial(price, days) => :trial(plan_at(price), at + days * 24h)
      :failed => :failed
      :paid(price, days) => :paid(plan_at(price), at + days * 24h)
      :changed(price) => :changed(plan_at(price))
      :resumed => :resumed
      :canceled => :canceled
      :refunded => :refunded
    }

    (name, email) = (draft.contact.full_name, draft.contact.email)
    Notice { customer: draft.customer.name, at, event, name, email }
  })
}

// Few stories have a month that ends a year, since their periods last 35 days at most. These
// payments are Ann's, and all run out near the 31 days that decide whether one does.
pub data Bill { day: BillDay, hour: Hour, price: Price, last_day: LastDay }
pub type BillDay = Int where 0 <= it <= 30
pub type LastDay = Int where 31 <= it <= 35

// Adds a year from the story's first day, and then the bills.
pub fn Story.with_year(self, bills: [Bill]) -> Story {
  year = Bill { day: 0, hour: :midnight, price: :annual, last_day: 34 }
  drafts = ([year] + bills).map(bill => Draft {
    customer: :ann,
    when: When { day: bill.day, hour: bill.hour },
    action: :paid(bill.price, bill.last_day - bill.day),
    contact: :absent,
  })

  Story { ..self, drafts: @drafts + drafts }
}

// Few stories have a refund that leaves paid time, either. This gives every notice to Ann, at a few
// instants within a month, and delivers each again under another name.
pub fn Story.crowded(self) -> Story {
  drafts = @drafts.flat_map(draft => {
    when = When { ..draft.when, day: draft.when.day % 7 * 5 }
    moved = Draft { ..draft, customer: :ann, when }
    [moved, Draft { ..moved, contact: :plain }]
  })

  Story { ..self, drafts }
}

// Few stories have several notices around the end of one period. In this one Ann pays for the first
// two days, and every notice is hers, falls within six days and lasts three at most. Half of its
// prices are free, and it has fewer payments, since each one starts things afresh.
pub fn Story.hurried(self) -> Story {
  first = Draft {
    customer: :ann,
    when: When { day: 0, hour: :midnight },
    action: :paid(:pro, 2),
    contact: :absent,
  }

  drafts = @drafts.map(draft => {
    action: Action = match draft.action {
      :trial(price, days) => :trial(price, days % 3 + 1)
      :paid(price, days) => :paid(if days % 2 == 0 { :free } else { price }, days % 3 + 1)
      :changed(:annual | :vast) => :changed(:free)
      else => draft.action
    }

    Draft { ..draft, customer: :ann, when: When { ..draft.when, day: draft.when.day % 6 }, action }
  })

  Story { ..self, drafts: [first] + drafts }
}
