import ./calendar { month_of, opening_time }
import ./helpers { changed, day, notices_of, paid, week }
import ./model { Model }
import ./notice { Notice }
import ./stories { Story, When }

fn february(notices: List<Notice>, now: Moment) -> Statement {
  Statement.new(Book.new(notices, week), opening_time(month_of(day(31))), now)
}

test "a month's changes lead from its opening revenue to its closing" {
  notices = notices_of("ann", [(10, paid(900, 41)), (33, changed(2900))])
    + notices_of("bob", [(5, paid(1900, 36)), (6, :canceled)])
    + notices_of("cy", [(35, paid(500, 63)), (50, changed(100))])
  statement = february(notices, day(40))
  expect statement.opening == 2800 and statement.closing == 3400
  expect statement.changes.map(change => (change.person, change.kind, change.cents()))
    == [(1, :departure, -1900), (2, :signup, 500), (0, :upgrade, 2000)]
  expect ChangeKind.all.map(kind => statement.total(kind)) == [500, 0, 2000, 0, -1900]
}

test "a change on the stroke of midnight belongs to the new month" {
  (at, opening, count) = each((day(31) - 1us, 900, 0), (day(31), 0, 1))
  statement = february([Notice { customer: "ann", at, event: paid(900, 59) }], day(31))
  expect statement == Statement { ..statement, opening, closing: 900 }
  expect statement.changes.size == count
}

test "with no notices, everything is zero" {
  expect february([], day(40)) == Statement { opening: 0, changes: [], closing: 0 }
}

test "a statement agrees with the model" (story: Story, first: When, length: When) {
  var business = Model.new(story)
  business.advance_to(first.tick() - 1)
  (opened, opening) = (business.now(), business.this_month().paying.sum(share => share.cents))
  business.advance_to(first.tick() + length.tick())
  closing = business.this_month().paying.sum(share => share.cents)
  changes = business.months.flat_map(month => month.changes).filter(change => change.at > opened)

  book = Book.new(story.notices(), story.grace())
  statement = Statement.new(book, opened, business.now())
  listed = statement.changes.map(change => model.Change {
    customer: book.people[change.person].customer,
    at: change.at,
    kind: change.kind,
    cents: change.cents(),
  })

  expect (statement.opening, statement.closing) == (opening, closing)
  expect listed == changes.sorted_by(change => business.now() - change.at)
  expect opening + ChangeKind.all.sum(kind => statement.total(kind)) == closing
}
