// These tests read the numbers back off the screen, as a user would. They have to add up, and to
// be the model's.
import time
import ./app { App }
import ./desks { Desk, words }
import ./helpers { day, notices_of, paid }
import ./model { Model, total }
import ./notice
import ./stories { Story, When }

// From the smallest terminal that README.md allows.
type Columns = Int where 80 <= it <= 140
type Rows = Int where 24 <= it <= 40

// The words on each line between the nth border from the left and the next, where there are any.
fn Desk.panel_lines(self, border: Size) -> List<List<Text>> {
  expect @saved.is_empty()  // Looking at the numbers marks nothing.
  @frame.text()
    .lines()
    .map(line => words(line.split_text("│").get(border) else ""))
    .filter(line => not line.is_empty())
    .map(line => line.words().map(word => copy word))
}

// Reads an amount such as -$1,234.50. It's none if the amount has been cut short.
fn cents_in(word: Str) -> Int? {
  (sign, some(number)) = word.cut('$') else return none
  (whole, some(fraction)) = number.replace(",", "").cut('.') else return none
  if fraction.size != 2 { return none }
  cents = (try whole.to_int()) * 100 + (try fraction.to_int())
  if sign == "-" { -cents } else { cents }
}

fn last_amount(line: [Text]) -> Int? { cents_in(try line.last_where(word => word.has('$'))) }

// The notices come by way of their lines, so these tests go all the way from a file to the screen.
fn desk_at(story: Story, when: When, size: (Int, Int) = (80, 24)) -> Desk {
  file = notice.parse_file(story.notices().map(each => each.to_line()).join("\n"))
  Desk.of(App.new(file, story.grace(), story.moment(when.tick())), size)
}

fn model_at(story: Story, when: When) -> Model {
  var business = Model.new(story)
  business.advance_to(when.tick())
  business
}

const titles = [
  "Opening", "Signups", "Returns", "Upgrades", "Downgrades", "Departures", "Now",
  "On trial", "Leaving", "In grace period", "Failed payments",
]

test "the dashboard's amounts add up, and are the model's" (
  story: Story,
  when: When,
  size: (Columns, Rows),
) {
  set_time_limit(120s)
  business = model_at(story, when)
  desk = desk_at(story, when, (size.0, size.1))
  lines = desk.panel_lines(1)
  for index, (_, shares) in business.lines() {
    expect lines[index].join(" ").starts_with("{titles[index]} {shares.size} ")
    expect last_amount(lines[index]) == total(shares)
  }

  amounts = lines[..7].filter_map(line => last_amount(line))
  expect amounts[..6].sum() == amounts[6]
  expect desk.frame.text().lines()[0].words().filter_map(word => cents_in(word))
    == [amounts[6], amounts[1..6].sum()]
}

test "each earlier month's amounts and latest changes are the model's" (story: Story, when: When) {
  set_time_limit(120s)
  business = model_at(story, when)
  var desk = desk_at(story, when)
  for months_ago in 1..business.month_count() {
    desk.press("[")
    lines = desk.panel_lines(1)
    for index, (figure, shares) in business.lines(months_ago) {
      title = if figure is :closing { "Closing" } else { titles[index] }
      expect lines[index].join(" ").starts_with("{title} {shares.size} ")
      expect last_amount(lines[index]) == total(shares)
    }

    changes = business.month(months_ago).changes.sorted_by(change => business.now() - change.at)
    expect lines[titles.size..].filter_map(line => named_change(line))
      == changes.first_items(4).map(change => ("{change.kind.label}", change.cents))
  }
}

test "the trend's numbers are the model's" (story: Story, when: When, size: (Columns, Rows)) {
  set_time_limit(120s)
  months = model_at(story, when).trend().reversed()
  var desk = desk_at(story, when, (size.0, size.1))
  desk.press("m")
  lines = desk.panel_lines(1)
  expect lines.size == months.size + 2  // There's a heading, and a note about this month.
  for index, figures in months {
    [name, year, closing, net, subscribers, churn, retention] =
      lines[index + 1] else panic("a row has seven words")
    expect name == time.month_names[figures.month.month - 1][..3]
    expect year == "{figures.month.year}{if index == 0 { "*" } else { "" }}"
    expect cents_in(closing) == figures.amounts[6] and cents_in(net) == figures.amounts[1..6].sum()
    expect subscribers.to_int() == figures.subscribers
    expect [churn, retention] == [percentage(figures.churn), percentage(figures.retention)]
  }
}

fn percentage(share: Int?) -> Text {
  share.map(tenths => "{(F64(tenths) / 10.0).to_fixed(1)}%") else "-"
}

test "the note of follow-ups to do leaves room for the amount" {
  (count, cents) = each((1000, 7900), (1, 8_333_333_333))
  notices = List.filled_by(count, id => notices_of("c{id}", [(0, paid(cents, 30)), (30, :failed)]))
  desk = Desk.new(notices.flat_map(own => own), day(31))
  expect last_amount(desk.panel_lines(1)[10]) == count * cents
}

test "the latest changes are the model's, as far as they fit" (story: Story, when: When) {
  set_time_limit(120s)
  business = model_at(story, when)
  lines = desk_at(story, when).panel_lines(1)[titles.size..]
  changes = business.this_month().changes.sorted_by(change => business.now() - change.at)
  if changes.is_empty() { return }

  expect lines.size == min(changes.size, 4)  // The other panels leave four of the 24 rows.
  for index, line in lines {
    change = changes[index]
    expect line[0].to_int() == time.date(change.at).day
    expect line[line.size - 2] == change.kind.label and last_amount(line) == change.cents
  }
}

test "the grid's numbers are the model's" (story: Story, when: When) {
  set_time_limit(120s)
  business = model_at(story, when)
  var expected = ""
  for (figure, shares) in business.cells() {
    if figure is :joined(signup) {
      expected.add("\n{time.month_names[signup.month - 1][..3]} {signup.year}")
    }

    expected.add(" {shares.size}")
  }

  // The panel's first line is its heading, and a later one has its caption.
  rows = desk_at(story, when).panel_lines(3)[1..].filter(line => not line.has("remain"))
  expect rows.map(row => "\n" + row.join(" ")).join("") == expected
}

test "each list's amounts are the model's, and add up to its total" (story: Story, when: When) {
  set_time_limit(120s)
  business = model_at(story, when)
  for (figure, shares) in business.lines() + business.cells() {
    // The screen is tall enough for every row, and the seven lines around them.
    var desk = desk_at(story, when, (80, max(shares.size + 7, 24)))
    desk.open(figure)
    lines = desk.panel_lines(1)
    (rows, footer) = (lines[1..lines.size - 1], lines[lines.size - 1])
    expect rows.size == shares.size
    expect rows.filter_map(row => last_amount(row)).sorted()
      == shares.map(share => share.cents).sorted()
    expect footer[footer.size - 4] == "{shares.size}" and last_amount(footer) == total(shares)
  }
}

test "the changes in a person's history are the model's, and add up to what they pay" (
  story: Story,
  when: When,
) {
  set_time_limit(120s)
  business = model_at(story, when)
  for (figure, members) in business.cells().filter(((figure, _)) => figure is :joined(_)) {
    for index, member in members {
      var desk = desk_at(story, when, (80, 20 + 6 * story.drafts.size))
      desk.open(figure)
      desk.press("j".repeat(index) + "\r")
      lines = desk.panel_lines(1)
      shown = lines.filter_map(line => named_change(line))
      changes = business.months
        .flat_map(month => month.changes)
        .filter(change => change.customer == member.customer)
      expect shown.reversed() == changes.map(change => ("{change.kind.label}", change.cents))
      expect cents_in(lines[1][0]) == member.cents
        and shown.sum(((_, cents)) => cents) == member.cents
    }
  }
}

// The end of a line such as "… upgrade +$20.00".
fn named_change(line: [Text]) -> (Text, Int)? {
  (name, amount) = (try line.get(line.size - 2), try line.last())
  if amount.starts_with("$") { none } else { (name, try cents_in(amount)) }
}

test "a list that scrolls to a wider amount shows all of it, and totals the rows out of sight" {
  notices = List.filled_by(30, id => notices_of("c{id}", [(0, paid(900, 30))])).flat_map(own => own)
    + notices_of("whale", [(0, paid(123_456_789, 30))])
  var desk = Desk.new(notices, day(1))
  desk.press("\r" + "j".repeat(30))
  lines = desk.panel_lines(1)
  expect lines.last_items(2).map(line => last_amount(line) else 0) == [123_456_789, 123_483_789]
}
