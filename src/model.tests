// A slow model of the whole business, written from the rules in README.md and NOTES.md. It lives
// through each tick of a story in turn, so it has no deadlines to schedule and nothing to look up.
// It keeps its own calendar, and takes only the names of things from the program.
import time { YearMonth }
import ./history { ChangeKind }
import ./report { Figure, Watch }
import ./stories { Action, Customer, Price, Story, ticks_per_day }

// By then every period, grace and follow-up in a story is over.
pub const last_tick = 115 * ticks_per_day

// One person's part in a number.
pub data Share { customer: Text, cents: Int, changed_at: Moment? = none }

pub data Change { customer: Text, at: Moment, kind: ChangeKind, cents: Int }

// `paying` is as of the latest tick that the month has had.
pub data Month { month: YearMonth, changes: List<Change> = [], paying: List<Share> = [] }

pub type Model {
  story: Story,
  subscribers: List<Subscriber>,
  day_of_month: Int,
  pub readonly tick: Int = -1,
  pub readonly months: List<Month>,
}

// It starts just before the story does.
pub fn Model.new(story: Story) -> Model {
  Model {
    story,
    subscribers: Customer.all.map(customer => Subscriber { customer }),
    day_of_month: story.season.day,
    months: [Month { month: YearMonth { year: story.season.year, month: story.season.month } }],
  }
}

pub fn Model.now(self) -> Moment { @story.moment(@tick) }

pub fn Model.this_month(self) -> read Month { @months[@months.size - 1] }

pub fn Model.advance_to(edit self, tick: Int) {
  while @tick < tick { @advance() }
}

fn Model.advance(edit self) {
  @tick += 1
  if @tick > 0 and @tick % ticks_per_day == 0 { @start_day() }

  (tick, now, grace) = (@tick, @now(), @grace())
  edit month = @months[@months.size - 1]
  month.paying.clear()
  for edit each in @subscribers {
    due = @story.drafts.filter(
      draft => draft.customer == each.customer and draft.when.tick() == tick
    )
    for action in due.map(draft => draft.action).sorted_by(turn_of) { each.act(action, tick) }

    (customer, before) = (each.customer.name, each.revenue)
    each.revenue = if each.is_subscriber(tick, grace) { each.price } else { 0 }
    if each.revenue > 0 { month.paying.push(Share { customer, cents: each.revenue }) }
    if each.revenue != before {
      kind = kind_of(before, each.revenue, is_new: each.signup is none)
      month.changes.push(Change { customer, at: now, kind, cents: each.revenue - before })
      if kind is :signup { each.signup = month.month }
    }
  }
}

fn Model.grace(self) -> Int { @story.grace_days * ticks_per_day }

fn Model.start_day(edit self) {
  YearMonth { year, month } = @this_month().month
  is_leap = year % 4 == 0 and (year % 100 != 0 or year % 400 == 0)
  lengths = [31, if is_leap { 29 } else { 28 }, 31, 30, 31, 30, 31, 31, 30, 31, 30, 31]
  @day_of_month += 1
  if @day_of_month > lengths[month - 1] {
    @day_of_month = 1
    @months.push(Month { month: YearMonth { year: year + month / 12, month: month % 12 + 1 } })
  }
}

// How many months there are to look at: from the first signup's to this one, or else only this one.
pub fn Model.month_count(self) -> Int {
  first =
    @months.find_where(month => month.changes.any(change => change.kind is :signup)) else return 1
  @months.size - first
}

pub fn Model.month(self, months_ago: Int) -> read Month { @months[@months.size - 1 - months_ago] }

fn Model.paying_at_opening(self, months_ago: Int) -> List<Share> {
  @months.get(@months.size - 2 - months_ago)?.paying else []
}

// A month's opening, five kinds of change and closing, and then today's groups to watch.
pub fn Model.lines(self, months_ago: Int = 0) -> List<(Figure, List<Share>)> {
  month = @month(months_ago)
  var lines = List<(Figure, List<Share>)>()
  lines.push((:opening, @paying_at_opening(months_ago)))
  for kind in ChangeKind.all {
    shares = month.changes.filter(change => change.kind == kind).map(change => Share {
      customer: change.customer,
      cents: change.cents,
      changed_at: change.at,
    })

    lines.push((:changes(kind), shares))
  }

  lines.push((:closing, month.paying))
  for watch in Watch.all {
    shares = @subscribers
      .filter(each => each.is_watched(watch, @tick, @grace()))
      .map(each => Share { customer: each.customer.name, cents: each.price })
    lines.push((:watch(watch), shares))
  }

  lines
}

// `amounts` run from the opening to the closing. The two shares are in tenths of a percent.
pub data Figures {
  month: YearMonth,
  amounts: List<Int>,
  subscribers: Int,
  churn: Int?,
  retention: Int?,
}

// Has the oldest month first.
pub fn Model.trend(self) -> List<Figures> {
  List
    .filled_by(@month_count(), months_ago => {
      (before, after) = (@paying_at_opening(months_ago), @month(months_ago).paying)
      stayed = after.filter(share => before.any(earlier => earlier.customer == share.customer))
      Figures {
        month: @month(months_ago).month,
        amounts: @lines(months_ago)[..7].map(((_, shares)) => total(shares)),
        subscribers: after.size,
        churn: thousandths(before.size - stayed.size, before.size),
        retention: thousandths(total(stayed), total(before)),
      }
    })
    .reversed()
}

pub fn total(shares: [Share]) -> Int { shares.sum(share => share.cents) }

// Works out one more digit, and rounds up if that's 5 or more.
fn thousandths(part: Int, whole: Int) -> Int? {
  if whole == 0 { none } else { (part * 10_000 / whole + 5) / 10 }
}

// The grid's cells as they're read: from the newest row down, and along each from its signups.
pub fn Model.cells(self) -> List<(Figure, List<Share>)> {
  var cells = List<(Figure, List<Share>)>()
  for index, first in reverse @months {
    members = @subscribers
      .filter(each => each.signup == first.month)
      .map(each => Share { customer: each.customer.name, cents: each.revenue })
    if members.is_empty() { continue }

    cells.push((:joined(first.month), members))
    for later in @months[index..] {
      shares =
        later.paying.filter(share => members.any(member => member.customer == share.customer))
      cells.push((:remaining(first.month, later.month), shares))
    }
  }

  cells
}

// Its times are ticks, and its amounts are monthly.
type Subscriber {
  customer: Customer,
  stage: Stage = :stranger,
  until: Int = 0,
  price: Int = 0,
  year_paid_on: Int? = none,  // If a yearly payment bought the period, or last extended it.
  is_canceled: Bool = false,
  canceled_on: Int? = none,      // Unless they've resumed since. A payment leaves this alone.
  receipts: List<Receipt> = [],  // Those that are neither refunded nor given up with a year.
  choices: List<Choice> = [],    // Each plan that they've been given, less the refunded ones.
  is_refunded: Bool = false,
  has_lost_grace: Bool = false,  // That refund found no earlier payment with time left.
  must_pay_first: Bool = false,  // They've left a free plan since their paid period ended.
  failed_on: Int? = none,
  revenue: Int = 0,
  signup: YearMonth? = none,
}

type Stage = stranger | trying | paying
data Receipt { paid_on: Int, price: Price, until: Int }
data Choice { price: Price, receipt: Receipt? }

fn Subscriber.act(edit self, action: Action, tick: Int) {
  is_paid_up = @stage is :paying and tick < @until
  match action {
    :trial(price, days) => if not is_paid_up {
      (@stage, @until, @is_canceled) = (:trying, tick + days * ticks_per_day, false)
      (@is_refunded, @has_lost_grace) = (false, false)
      @choose(price, tick)
    }
    :failed => @failed_on = tick
    :paid(:free, _) => {
      @failed_on = none
      is_on_trial = @stage is :trying and tick < @until
      if not is_on_trial { @choose(:free, tick) }
    }
    :paid(price, days) => {
      @failed_on = none
      until = tick + days * ticks_per_day
      ends_year = price is :basic | :pro
        and @year_paid_on is some(paid_on)
        and paid_on + 31 * ticks_per_day < until < @until
      if not is_paid_up or until > @until or ends_year {
        (@stage, @until, @is_canceled) = (:paying, until, false)
        @year_paid_on = if price is :annual | :vast { tick } else { none }
      }

      if ends_year { @receipts.clear() }
      receipt = Receipt { paid_on: tick, price, until }
      @receipts.push_unique(receipt)
      @choose(price, tick, receipt)
      (@is_refunded, @has_lost_grace) = (false, false)
    }
    :changed(price) => if @stage is not :stranger { @choose(price, tick) }
    :resumed => if tick < @until { (@is_canceled, @canceled_on) = (false, none) }
    :canceled => (@is_canceled, @canceled_on) = (true, tick)
    :refunded => if @stage is :paying and not @is_refunded { @give_back(tick) }
  }
}

fn Subscriber.choose(edit self, price: Price, tick: Int, receipt: Receipt? = none) {
  @must_pay_first = @stage is :paying and tick >= @until and (@must_pay_first or @price == 0)
  @choices.push(Choice { price, receipt })
  @price = monthly_price(price)
}

// Works the period out afresh from the other payments, and the plan from the other notices.
fn Subscriber.give_back(edit self, tick: Int) {
  refunded = @receipts.pop() else panic("they've paid")
  @choices.retain(choice => choice.receipt != refunded)
  (@is_refunded, @until, @year_paid_on) = (true, tick, none)
  for receipt in @receipts {
    if receipt.until > @until {
      @until = receipt.until
      @year_paid_on = if receipt.price is :annual | :vast { receipt.paid_on } else { none }
      @is_canceled = @canceled_on is some(canceled_on) and receipt.paid_on <= canceled_on
    }
  }

  @has_lost_grace = @until == tick
  if tick < @until { @price = monthly_price(@choices[@choices.size - 1].price) }
}

fn Subscriber.has_time_left(self, tick: Int, grace: Int) -> Bool {
  tick < @until
    or (not @is_canceled and not @has_lost_grace and @price > 0 and tick < @until + grace)
}

fn Subscriber.is_subscriber(self, tick: Int, grace: Int) -> Bool {
  @stage is :paying and @has_time_left(tick, grace) and not @must_pay_first
}

fn Subscriber.is_watched(self, watch: Watch, tick: Int, grace: Int) -> Bool {
  match watch {
    :trials => @stage is :trying and @has_time_left(tick, grace)
    :leaving => @is_subscriber(tick, grace) and @is_canceled
    :overdue => @is_subscriber(tick, grace) and tick >= @until
    :failures => @failed_on is some(failure)
      and (@is_subscriber(tick, grace) or tick - failure < 30 * ticks_per_day)
  }
}

table monthly_price(price: Price) -> Int {
  :free   => 0
  :basic  => 900
  :pro    => 2900
  :annual => 833
  :vast   => 8_333_333_333
}

// The order of one customer's actions within a tick.
fn turn_of(action: Action) -> (Int, Int, Int) {
  match action {
    :trial(price, days) => (0, days, monthly_price(price))
    :failed => (1, 0, 0)
    :paid(:free, _) => (2, 0, 0)
    :paid(price, days) => (2, days, monthly_price(price))
    :changed(price) => (3, 0, monthly_price(price))
    :resumed => (4, 0, 0)
    :canceled => (5, 0, 0)
    :refunded => (6, 0, 0)
  }
}

fn kind_of(before: Int, after: Int, is_new: Bool) -> ChangeKind {
  if before == 0 {
    return if is_new { :signup } else { :comeback }
  }

  if after == 0 { :departure } else if after > before { :upgrade } else { :downgrade }
}
