import ./book { Book }
import ./helpers { changed, day, notices_of, paid, week }
import ./stories { Story, When }

// The line for the step in force at `at`, in the history of these notices' first customer.
fn line_at(notices: List<Notice>, grace: Duration, at: Moment) -> Text {
  person = Book.new(notices, grace).people[0]
  step = person.history.step_at(at) else panic("they have a notice by then")
  what_happened(person, step, grace)
}

test "a retry that fails as the grace period ends doesn't hide why they left" {
  notices = notices_of("ann", [(0, paid(900, 30)), (37, :failed)])
  expect line_at(notices, week, day(37)) == "Payment failed. Time to pay ran out"
}

test "a change of plan as a canceled period ends doesn't hide why they left" {
  notices = notices_of("ann", [(0, paid(900, 30)), (5, :canceled), (30, changed(2900))])
  expect line_at(notices, week, day(30)) == "Changed to Monthly $29.00/month. Paid period ended"
}

test "a history says whether it was the period or its grace that ran out" {
  refunded_renewal: List<(Int, Event)> = [(20, paid(900, 60)), (21, :refunded)]
  (events, grace, number, line): (List<(Int, Event)>, Duration, Int, Str) = each(
    ([], 0s, 30, "Time to pay ran out"),
    (refunded_renewal, week, 37, "Time to pay ran out"),
    (refunded_renewal, 0s, 30, "Paid period ended"),
    ([(10, changed(0))], week, 30, "Paid period ended"),
  )
  notices = notices_of("ann", [(0, paid(900, 30))] + events)
  expect line_at(notices, grace, day(number)) == line
}

test "a deadline that a payment meets on the dot isn't mentioned" {
  number = each(30, 37)
  notices = notices_of("ann", [(0, paid(900, 30)), (number, paid(900, 60))])
  expect line_at(notices, week, day(number)) == "Paid for Monthly $9.00/month until 2 Mar 1970"
}

test "a notice that changes nothing adds its own words to a history, and no more" (
  story: Story,
  when: When,
) {
  for person in Book.new(story.notices(), story.grace()).people {
    times = person.history.steps.map(step => step.at) + [story.moment(when.tick())]
    for at in times.filter(time => notices_at(person, time).is_empty()) {
      is_deadline = person.history.steps.any(step => step.at == at)
      rest = if is_deadline { ". " + line_at(person.notices, story.grace(), at) } else { "" }
      failure = Notice { customer: person.customer, at, event: :failed }
      expect line_at(person.notices + [failure], story.grace(), at) == "Payment failed{rest}"
    }
  }
}
