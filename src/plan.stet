// What a subscriber is billed, and what that comes to in a month.

// The limit, a billion dollars, is only there so that totals can't overflow.
pub type Cents = Int where 0 <= it <= 100_000_000_000

pub table Interval | months: Int {
  month            | 1
  year             | 12
}

// `cents` is the price of one whole interval.
pub data Plan { name: Text, cents: Cents, interval: Interval }

pub fn Plan.is_free(self) -> Bool { @cents == 0 }

// Each plan is rounded by itself, so every total is a sum of whole cents that the screen can list.
pub fn Plan.monthly_cents(self) -> Cents {
  claim if @interval is :month { result == @cents }

  // A yearly plan is a twelfth of its price, to the nearest cent. Half a cent rounds up.
  claim if @interval is :year { -6 < result * 12 - @cents <= 6 }

  (@cents + @interval.months / 2) / @interval.months
}

pub fn Plan.sort_key(self) -> (Int, Int, Int, Str) {
  (@monthly_cents(), @cents, @interval.months, @name)
}

test "a yearly plan is a twelfth of its price, to the nearest cent" {
  (cents, monthly) = each((12_000, 1000), (9900, 825), (10_000, 833), (1205, 100), (1206, 101))
  expect Plan { name: "Pro", cents, interval: :year }.monthly_cents() == monthly
  expect Plan { name: "Pro", cents, interval: :month }.monthly_cents() == cents
}
