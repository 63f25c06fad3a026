// Makes up a business, so that the ticker can be tried without real notices.
import random { Rng }
import time
import ./notice { Event, Notice }
import ./plan { Plan }

const day = 24h
const days_in_business = 540
const trial_length = 14 * day

// The last few people sign up one by one in the next minutes, to give the ticker something to do.
const arrivals = 10
const arrival_gap = 15s

const plans: List<Plan> = [
  Plan { name: "Starter", cents: 900, interval: :month },
  Plan { name: "Pro", cents: 2900, interval: :month },
  Plan { name: "Team", cents: 7900, interval: :month },
  Plan { name: "Pro yearly", cents: 29_000, interval: :year },
]

const first_names = [
  "Ann", "Bo", "Chloe", "Dev", "Emeka", "Farah", "Gus", "Hana", "Ivo", "Jun", "Kai",
]

const last_names = [
  "Adler", "Baptiste", "Costa", "Diaz", "Eze", "Fox", "Gill", "Haddad", "Ito", "Jones", "Kaya",
  "Lund", "Mori",
]

// The notices of customer `number` out of `count`.
pub fn customer_notices(number: Size, count: Size, now: Moment) -> List<Notice> {
  var rng = random.stream(1, number)
  events: List<(Moment, Event)> = if number >= count - arrivals {
    at = now + (count - number) * arrival_gap
    plan = any_plan(edit rng)
    [(at, :paid(plan, period_end(at, plan)))]
  } else {
    start = now - rng.below(days_in_business * 86_400) * 1s
    life(edit rng, start, now).filter(((at, _)) => at <= now)
  }

  (first, last) = (first_names[number % first_names.size], last_names[number % last_names.size])
  events.map(((at, event)) => Notice {
    customer: "cus_{number.zero_pad(4)}",
    at,
    event,
    name: "{first} {last}",
    email: "{first}.{last}@example.com".lower_ascii(),
  })
}

fn life(edit rng: Rng, start: Moment, now: Moment) -> List<(Moment, Event)> {
  var events = List<(Moment, Event)>(), plan = any_plan(edit rng), due = start
  if rng.chance(0.4) {
    due = start + trial_length
    events.push((start, :trial(plan, due)))
    if rng.chance(0.3) { return events }
  }

  while due <= now {
    until = period_end(due, plan)
    fails_first = rng.chance(0.12)
    if fails_first { events.push((due, :failed)) }
    if fails_first and rng.chance(0.25) { break }
    events.push((if fails_first { due + rng.between(2, 6) * day } else { due }, :paid(plan, until)))

    midway = due + rng.between(7, 25) * day
    due = until
    if rng.chance(0.07) {
      events.push((midway, :canceled))
      if rng.chance(0.6) { break }
      due = until + rng.between(10, 120) * day
    } else if rng.chance(0.15) {
      plan = any_plan(edit rng)
      events.push((midway, :changed(plan)))
    }
  }

  events
}

fn any_plan(edit rng: Rng) -> Plan {
  plans[rng.weighted([5.0, 4.0, 1.0, 1.0]) else panic("the weights are positive")]
}

fn period_end(start: Moment, plan: Plan) -> Moment {
  date = time.date(start).plus_months(plan.interval.months) else panic("the year is before 9999")
  date.at(time.time_of_day(start))
}
