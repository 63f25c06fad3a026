import csv
import time { YearMonth }
import ./helpers { Story, When }
import ./model { Figures, Model }

expect [0, -5, 100, 123_456_789].map(amount) == ["0.00", "-0.05", "1.00", "1234567.89"]

// In cents, or in tenths of a percent.
fn number_in(field: Str) -> Int? { field.replace(".", "").to_int() }

fn jumbled_book(story: Story) -> Book {
  Book.new(story.notices().reversed() + story.notices(), story.grace())
}

test "the months read back as the model's" (story: Story, when: When) {
  var business = Model.new(story)
  business.advance_to(when.tick())
  rows = csv.rows(months_csv(jumbled_book(story), business.now()), ',')
  expect business.trend() == rows[1..].map(row => Figures {
    month: YearMonth.parse(row[0]) else panic("it isn't a month"),
    amounts: row[1..8].filter_map(field => number_in(field)),
    subscribers: row[8].to_int() else panic("it isn't a count"),
    churn: number_in(row[9]),
    retention: number_in(row[10]),
  })
}
