import random
import ./helpers { changed, day, monthly, notices_of, paid, trial, week }
import ./notice { Event }
import ./plan { Plan }
import ./stories { Bill, Days, Price, Story, plan_at, ticks_per_day }

test "duplicate or shuffled notices make the same book" (story: Story, seed: u32) {
  notices = story.notices()
  var rng = random.new(seed), jumbled = notices
  for each in notices {
    if rng.chance(0.5) { jumbled.push(each) }
  }

  rng.shuffle(edit jumbled)
  expect Book.new(jumbled, story.grace()) == Book.new(notices, story.grace())
}

test "the end of a period that costs $0 changes nobody's history or name" (
  story: Story,
  bills: List<Bill>,
  seed: u32,
) {
  notices = story.with_year(bills).crowded().notices()
  var rng = random.new(seed), moved = notices
  for edit each in moved {
    if each.event is :paid(plan, _) and plan.cents == 0 {
      lengths = [1us, 20 * 24h, 36_500 * 24h]
      each.event = :paid(plan, each.at + lengths[rng.below(lengths.size)])
    }
  }

  (one, other) = (Book.new(notices, story.grace()), Book.new(moved, story.grace()))
  expect one.people.map(person => (person.name, person.email, person.history))
    == other.people.map(person => (person.name, person.email, person.history))
}

test "a refund that leaves time is as if that payment had never been made" (
  story: Story,
  price: Price,
  days: Days,
) {
  // Her first payment lasts for two days. The second is made, and refunded, within them.
  (paid_at, refunded_at) = (story.moment(1), story.moment(4))
  payment = Notice {
    customer: "ann",
    at: paid_at,
    event: :paid(plan_at(price), paid_at + days * 24h),
  }

  refund = Notice { customer: "ann", at: refunded_at, event: :refunded }
  if not is_payment(payment.event) { return }

  // Another refund, or a payment in between, would change which payment is given back.
  rest = story.hurried().notices().filter(each => {
    each.event is not :refunded
      and not (is_payment(each.event) and paid_at <= each.at <= refunded_at)
  })

  without = Book.new(rest, story.grace())
  refunded = Book.new(rest + [payment, refund], story.grace())
  for tick in 4..20 * ticks_per_day {
    expect refunded.revenue_at(story.moment(tick)) == without.revenue_at(story.moment(tick))
  }
}

fn is_payment(event: Event) -> Bool { event is :paid(plan, _) and plan.cents > 0 }

test "notices of one instant are settled the same way in either order" {
  (first, second, status, revenue, has_failure) = each(
    (paid(900, 60), Event.failed, "active", 900, false),
    (paid(900, 60), Event.canceled, "leaving", 900, false),
    (Event.resumed, Event.canceled, "leaving", 500, false),
    (changed(2900), changed(900), "active", 2900, false),
    (changed(100), paid(900, 60), "active", 100, false),
    (changed(100), Event.failed, "active", 100, true),
  )
  (a, b) = each((first, second), (second, first))
  book = Book.new(notices_of("ann", [(0, paid(500, 30)), (9, a), (9, b)]), week)
  step = book.people[0].history.step_at(day(9)) else panic("she has paid")
  expect step.status.name == status and step.revenue == revenue
  expect (step.account.failed_at is not none) == has_failure
}

test "a cancellation ends with the paid period, whatever else follows it" {
  (number, event) = each(
    (10, Event.failed),
    (30, Event.failed),
    (10, changed(900)),
    (10, paid(900, 30)),
    (10, trial(900, 60)),
    (30, Event.resumed),
    (31, paid(900, 60)),
  )
  notices = notices_of("ann", [(0, paid(900, 30)), (5, :canceled), (number, event)])
    + notices_of("bob", [(6, :resumed)])
  book = Book.new(notices, week)
  expect book.revenue_at(day(30) - 1us) == 900 and book.revenue_at(day(30)) == 0
}

test "a person goes by their latest name and address, or else by their id" {
  book = Book.new(
    [
      Notice { customer: "c2", at: day(3), event: :failed },
      Notice { customer: "c2", at: day(2), event: :failed, name: "Ann Lee" },
      Notice { customer: "c1", at: day(1), event: :failed },
      Notice { customer: "c2", at: day(1), event: :failed, name: "Ann", email: "ann@example.com" },
    ],
    week,
  )
  expect book.people.map(person => "{person.name} <{person.email}>")
    == ["c1 <>", "Ann Lee <ann@example.com>"]
  expect book.find("c2")?.name == "Ann Lee"
  expect book.find(each("c0", "c15", "c3")) is none
}

test "a payment that's delivered again under another name is refunded with it" {
  (name, plan, revenue) = each(
    ("Ann Lee", monthly(900), 0),
    ("", Plan { ..monthly(900), name: "" }, 0),
    ("", monthly(500), 500),  // At another price it's another payment, whose time is left.
  )
  again = Notice { customer: "ann", at: day(0), event: :paid(plan, day(30)), name }
  notices = notices_of("ann", [(0, paid(900, 30)), (5, :refunded)]) + [again]
  expect Book.new(notices, week).revenue_at(day(5)) == revenue
}
