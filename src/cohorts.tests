import ./helpers { day, notices_of, paid, trial, week }
import ./notice { Notice }
import ./stories { Story, When }

fn grid(notices: List<Notice>, now: Moment) -> List<Text> {
  cohorts_at(Book.new(notices, week), now)
    .map(cohort => "{cohort.month} {cohort.members.size} {cohort.remaining}")
}

test "someone who returns is counted again in the month when they first signed up" {
  notices = notices_of("ann", [(0, paid(900, 365))])
    + notices_of("bob", [(5, paid(900, 36)), (6, :canceled), (95, paid(900, 125))])
    + notices_of("cy", [(60, paid(900, 65)), (61, :canceled)])
  expect grid(notices, day(100)) == ["1970-03 1 [0, 0]", "1970-01 2 [2, 1, 1, 2]"]
}

test "the signup month is that of the first payment, once it has come" {
  notices = notices_of("ann", [(20, trial(900, 34)), (34, paid(900, 62))])
  expect grid(notices, day(33)).is_empty()
  expect grid(notices, day(34)) == ["1970-02 1 [1]"]
}

test "someone who leaves as a month begins remained in the one before" {
  notices = notices_of("ann", [(0, paid(900, 31)), (1, :canceled)])
  expect grid(notices, day(31)) == ["1970-01 1 [1, 0]"]
}

test "each paying subscriber is in this month's column once" (story: Story, when: When) {
  (book, now) = (Book.new(story.notices(), story.grace()), story.moment(when.tick()))
  counts = cohorts_at(book, now).filter_map(cohort => cohort.remaining_in(month_of(now)))
  expect counts.sum() == book.people.count(person => person.history.revenue_at(now) > 0)
}
