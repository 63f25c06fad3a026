import ./helpers { changed, day, notices_of, paid, week }
import ./model { Figures, Model }
import ./notice { Notice }
import ./stories { Story }

fn february(notices: List<Notice>) -> Summary { summaries(Book.new(notices, week), day(70))[1] }

test "a share is to one decimal, with halves rounded up" {
  (part, whole, tenths) = each((1, 16, 63), (3, 16, 188), (1, 3, 333), (1, 2000, 1), (1, 2001, 0))
  expect tenths_of_a_percent(part, whole) == tenths
}

test "someone who leaves and returns within a month hasn't churned" {
  summary = february(notices_of("ann", [(0, paid(900, 31)), (50, paid(1800, 80))]))
  expect summary.totals == [0, 1800, 0, 0, -900]
  expect summary.churn() == 0 and summary.retention() == 2000
}

test "someone who joins and leaves within a month is in neither share" {
  summary =
    february(notices_of("ann", [(0, paid(900, 99))]) + notices_of("bob", [(33, paid(500, 40))]))
  expect summary.churn() == 0 and summary.retention() == 1000 and summary.subscribers == 1
}

test "someone on a free plan isn't paying" {
  summary = february(notices_of("ann", [(0, paid(900, 99)), (40, changed(0))]))
  expect summary.churn() == 1000 and summary.retention() == 0 and summary.subscribers == 0
}

test "a later month has no shares either, if nobody was paying at its opening" {
  summary = february(notices_of("ann", [(0, paid(900, 5)), (40, paid(900, 99))]))
  expect summary.churn() is none and summary.retention() is none
}

test "the smallest price can become the largest" {
  summary = february(notices_of("ann", [(0, paid(1, 99)), (40, changed(100_000_000_000))]))
  expect summary.retention() == 100_000_000_000_000
}

test "at every tick, each month's figures agree with the model" (story: Story) {
  set_time_limit(120s)
  book = Book.new(story.notices(), story.grace())
  var business = Model.new(story)
  for tick in 0..=model.last_tick {
    business.advance_to(tick)
    figures = summaries(book, business.now()).map(summary => Figures {
      month: summary.month,
      amounts: [summary.opening] + summary.totals + [summary.closing],
      subscribers: summary.subscribers,
      churn: summary.churn(),
      retention: summary.retention(),
    })

    expect figures == business.trend()
  }
}
