import ./helpers { Story, When, changed, day, notices_of, paid, ticks_per_day, week }
import ./notice { Event, Notice }

fn february(notices: List<Notice>, now: Moment) -> Statement {
  Statement.new(Book.new(notices, week), opening_time(month_of(day(31))), now)
}

test "a month's changes lead from its opening revenue to the current one" {
  notices = notices_of("ann", [(10, paid(900, 41)), (33, changed(2900))])
    + notices_of("bob", [(5, paid(1900, 36)), (6, :canceled)])
    + notices_of("cy", [(35, paid(500, 63)), (50, changed(100))])
  statement = february(notices, day(40))
  expect statement.opening == 2800 and statement.current == 3400
  expect statement.changes.map(change => (change.person, change.kind, change.cents()))
    == [(1, :departure, -1900), (2, :signup, 500), (0, :upgrade, 2000)]
  expect ChangeKind.all.map(kind => statement.total(kind)) == [500, 0, 2000, 0, -1900]
}

test "a change on the stroke of midnight belongs to the new month" {
  (at, opening, count) = each((day(31) - 1us, 900, 0), (day(31), 0, 1))
  statement = february([Notice { customer: "ann", at, event: paid(900, 59) }], day(31))
  expect statement == Statement { ..statement, opening, current: 900 }
  expect statement.changes.size == count
}

test "with no notices, everything is zero" {
  expect february([], day(40)) == Statement { opening: 0, changes: [], current: 0 }
}

// A slow model of one customer, written from the rules in README.md. It lives through each tick in
// turn, and so has no deadlines to schedule.
type Model {
  price: Int = 0,
  paid_until: Int? = none,
  is_canceled: Bool = false,
  revenue: Int = 0,
  has_counted: Bool = false,
}

fn model_price(price: helpers.Price) -> Int {
  match price {
    :free => 0
    :basic => 900
    :pro => 2900
    :annual => 833
    :vast => 8_333_333_333
  }
}

fn model_order(action: helpers.Action) -> (Int, Int, Int) {
  match action {
    :trial(_, _) | :failed => (0, 0, 0)
    :paid(price, days) => (1, days, model_price(price))
    :changed(price) => (2, 0, model_price(price))
    :resumed => (3, 0, 0)
    :canceled => (4, 0, 0)
  }
}

// Returns the name and the size of the tick's change, if there is one.
fn Model.live(edit self, tick: Int, actions: [helpers.Action], grace: Int) -> (Text, Int)? {
  for action in actions.sorted_by(model_order) {
    is_paid_up = @paid_until is some(until) and tick < until
    match action {
      :trial(_, _) => if not is_paid_up { @paid_until = none }
      :failed => {}
      :paid(price, days) => {
        @price = model_price(price)
        if tick + days * ticks_per_day > (@paid_until else 0) {
          (@paid_until, @is_canceled) = (tick + days * ticks_per_day, false)
        }
      }
      :changed(price) => @price = model_price(price)
      :resumed => if is_paid_up { @is_canceled = false }
      :canceled => @is_canceled = true
    }
  }

  counts =
    @paid_until is some(until) and (tick < until or (not @is_canceled and tick < until + grace))
  before = replace(edit @revenue, if counts { @price } else { 0 })
  if @revenue == before { return none }

  name = if before == 0 {
    if @has_counted { "return" } else { "signup" }
  } else if @revenue == 0 {
    "departure"
  } else if @revenue > before {
    "upgrade"
  } else {
    "downgrade"
  }

  @has_counted = true
  (name, @revenue - before)
}

test "a statement agrees with the model" (story: Story, first: When, length: When) {
  (opened, last) = (first.tick() - 1, first.tick() + length.tick())
  var opening = 0, current = 0, changes = List<(Text, Moment, Text, Int)>()
  for customer in helpers.Customer.all {
    var model = Model {}
    for tick in 0..=last {
      due = story.drafts.filter(draft => draft.customer == customer and draft.when.tick() == tick)
      change = model.live(tick, due.map(draft => draft.action), story.grace_days * ticks_per_day)
      if tick == opened { opening += model.revenue }
      if tick > opened and change is some((name, cents)) {
        changes.push((customer.name, story.moment(tick), name, cents))
      }
    }

    current += model.revenue
  }

  book = Book.new(story.notices(), story.grace())
  statement = Statement.new(book, story.moment(opened), story.moment(last))
  listed: List<(Text, Moment, Text, Int)> = statement.changes.map(
    change => (
      book.people[change.person].customer,
      change.at,
      "{change.kind.label}",
      change.cents(),
    )
  )
  expect (statement.opening, statement.current) == (opening, current)
  expect listed.sorted() == changes.sorted()
  expect opening + ChangeKind.all.sum(kind => statement.total(kind)) == current
}
