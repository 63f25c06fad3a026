import csv
import time { YearMonth }
import ./helpers { day, notices_of, paid, week }
import ./history { ChangeKind }
import ./model { Figures, Model }
import ./stories { Story, When }

expect [0, -5, 100, 123_456_789].map(amount) == ["0.00", "-0.05", "1.00", "1234567.89"]

// In cents, or in tenths of a percent.
fn number_in(field: Str) -> Int? { field.replace(".", "").to_int() }

fn jumbled_book(story: Story) -> Book {
  Book.new(story.notices().reversed() + story.notices(), story.grace())
}

test "the months read back as the model's" (story: Story, when: When) {
  var business = Model.new(story)
  business.advance_to(when.tick())
  rows = csv.rows(months_csv(jumbled_book(story), business.now()), ',')
  expect business.trend() == rows[1..].map(row => Figures {
    month: YearMonth.parse(row[0]) else panic("it isn't a month"),
    amounts: row[1..8].filter_map(field => number_in(field)),
    subscribers: row[8].to_int() else panic("it isn't a count"),
    churn: number_in(row[9]),
    retention: number_in(row[10]),
  })
}

test "every change up to now reads back from exactly one month" (story: Story, when: When) {
  var business = Model.new(story)
  business.advance_to(when.tick())
  (book, now) = (jumbled_book(story), business.now())
  var listed = List<model.Change>()
  for month in months_at(book, now) {
    for row in csv.rows(changes_csv(book, now, month), ',')[1..] {
      expect row.size == 5 and row[0].starts_with("{month}-") and not row[2].has_controls()
      listed.push(model.Change {
        at: time.parse(row[0]) else panic("it isn't a time"),
        customer: row[1],
        kind: ChangeKind.all.first_where(kind => kind.label == row[3])
          else panic("it isn't a kind"),
        cents: number_in(row[4]) else panic("it isn't an amount"),
      })
    }
  }

  changes = business.months.flat_map(month => month.changes)
  expect listed == changes.map(change => model.Change { ..change, at: change.at.round_down(1s) })
}

test "an id is made safe too, but sorts as it was given" {
  notices = ["c2", "=x", "c10", "1"].flat_map(id => notices_of(id, [(0, paid(5, 30))]))
  rows = changes_csv(Book.new(notices, week), day(1), YearMonth { year: 1970, month: 1 })
  expect rows.lines()[1..].map(row => copy row)
    == ["1", "'=x", "c10", "c2"].map(id => "1970-01-01T00:00:00Z,{id},{id},signup,0.05")
}

test "a name can't start a formula, or break out of its field" {
  (name, field) = each(
    ("+1", "'+1"),
    ("-1", "'-1"),
    ("@a", "'@a"),
    (`=f("a",1)`, `"'=f(""a"",1)"`),
    ("a,b", `"a,b"`),
    (`"`, `""""`),
    ("\t=1", " =1"),
    ("a\r\n\x00\x1b\x7f\u{85}\u{9f}b", "a       b"),
    ("'Zoë-山田\u{a0}= ", "'Zoë-山田\u{a0}= "),
  )
  expect text_field(name) == field
}

test "any name reads back as one harmless field" (name: Text) {
  [[_, field]] = csv.rows("id,{text_field(name)}\n", ',') else panic("it broke out of its field")
  expect not field.has_controls() and not ["=", "+", "-", "@"].any(sign => field.starts_with(sign))
  if not name.has_controls() { expect field == name or field == "'{name}" }
}
