// These tests read the numbers back off the screen, as a user would. They have to add up, and to
// be the model's.
import extra/term_ui as ui
import ./app { App }
import ./helpers { Story, When, day, notices_of, paid, week, words }
import ./model { Model, Share }
import ./notice { NoticeFile }
import ./view

// From the smallest terminal that README.md allows.
type Columns = Int where 80 <= it <= 140
type Rows = Int where 24 <= it <= 40

fn screen(edit state: App, size: (Int, Int), keys: Str = "") -> Text {
  var session = ui.Session.new(size)
  session.send_keys(keys)
  frame = session.render((edit provider) => with ui.View = edit provider {
    view.show(edit state, (_, _) => panic("these tests mark nothing"))
  })

  frame.text()
}

// The words on each line between the nth border from the left and the next, where there are any.
fn panel_lines(shown: Str, border: Size) -> List<List<Text>> {
  shown.lines()
    .map(line => words(line.split_text("│").get(border) else ""))
    .filter(line => not line.is_empty())
    .map(line => line.words().map(word => copy word))
}

// Reads an amount such as -$1,234.50. It's none if the amount has been cut short.
fn cents_in(word: Str) -> Int? {
  (sign, some(number)) = word.cut('$') else return none
  (whole, some(fraction)) = number.replace(",", "").cut('.') else return none
  if fraction.size != 2 { return none }
  cents = (try whole.to_int()) * 100 + (try fraction.to_int())
  if sign == "-" { -cents } else { cents }
}

fn last_amount(line: [Text]) -> Int? { cents_in(try line.last_where(word => word.has('$'))) }

fn total(shares: [Share]) -> Int { shares.sum(share => share.cents) }

fn app_and_model(story: Story, when: When) -> (App, Model) {
  var business = Model.new(story)
  business.advance_to(when.tick())

  // The notices come by way of their lines, so this covers all the way from a file to the screen.
  file = notice.parse_file(story.notices().map(each => each.to_line()).join("\n"))
  (App.new(file, story.grace(), business.now()), business)
}

const titles = [
  "Opening", "Signups", "Returns", "Upgrades", "Downgrades", "Departures", "Now",
  "On trial", "Leaving", "In grace period", "Failed payments",
]

test "the dashboard's amounts add up, and are the model's" (
  story: Story,
  when: When,
  size: (Columns, Rows),
) {
  set_time_limit(120s)
  (app, business) = app_and_model(story, when)
  var state = app
  shown = screen(edit state, (size.0, size.1))
  lines = panel_lines(shown, 1)
  for index, (_, shares) in business.lines() {
    expect lines[index].join(" ").starts_with("{titles[index]} {shares.size} ")
    expect last_amount(lines[index]) == total(shares)
  }

  amounts = lines[..7].filter_map(line => last_amount(line))
  expect amounts[..6].sum() == amounts[6]
  expect shown.lines()[0].words().filter_map(word => cents_in(word))
    == [amounts[6], amounts[1..6].sum()]
}

test "the note of follow-ups to do leaves room for the amount" {
  (count, cents) = each((1000, 7900), (1, 8_333_333_333))
  notices = List.filled_by(count, id => notices_of("c{id}", [(0, paid(cents, 30)), (30, :failed)]))
  var state = App.new(NoticeFile { notices: notices.flat_map(own => own) }, week, day(31))
  expect last_amount(panel_lines(screen(edit state, (80, 24)), 1)[10]) == count * cents
}
