// Who is selected in a list of people, as the file and the clock change it under the user.
import time { YearMonth }
import ./desks { Desk, down, escape, up, words }
import ./helpers { changed, day, notices_of, paid, trial }
import ./notice { Event, Notice }
import ./report { Figure }

// The names on the rows that stand out in any way. A bar with no name on it counts too.
fn Desk.highlighted(self) -> List<Text> {
  @frame.runs()
    .filter_map(line => line.first_where(run => run.style.reverse or run.style.underline)?.text)
    .map(text => copy (text.words().get(0) else ""))
}

// What's shown below the list, to the left of its total.
fn Desk.address(self) -> Text {
  footer = @frame.text().lines().first_where(line => line.contains(" in all: "))
    else panic("a list is open")
  copy (words(footer).words().get(0) else "")
}

fn Desk.expect_selected(self, customer: Text?) {
  expect @highlighted() == if customer is some(name) { [name] } else { [] }
  expect @address() == (customer else "Nobody")
}

fn failures(customers: [Str]) -> List<Notice> {
  customers.flat_map(customer => notices_of(customer, [(8, paid(900, 38)), (38, :failed)]))
}

fn payment(customer: Str) -> List<Notice> { notices_of(customer, [(39, paid(900, 68))]) }

test "f doesn't mark whoever takes the row of someone who has just paid" {
  notices = failures(["ann", "bob", "cy"])
  var desk = Desk.new(notices)
  desk.press("pj")
  desk.expect_selected("bob")
  desk.set_notices(notices + payment("bob"))
  desk.press("f\r")
  expect desk.saved == [] and desk.shows("2 in all")
  desk.expect_selected(none)

  desk.press(down)
  desk.expect_selected("cy")
  desk.press("f")
  expect desk.saved == ["cy"]
}

test "a history stays open when its row drops off, and then nobody is selected" {
  notices = failures(["ann", "bob", "cy"])
  var desk = Desk.new(notices)
  desk.press("pjj\r")
  desk.set_notices(notices + payment("cy"))
  expect desk.shows("cy cy $9.00 a month, paid until")

  desk.press(escape)
  expect desk.shows("ann Monthly") and desk.shows("bob Monthly") and desk.shows("2 in all")
  desk.expect_selected(none)
  desk.press(up)
  desk.expect_selected("bob")
}

test "someone who arrives in a list that has emptied isn't selected" {
  var desk = Desk.new(failures(["ann"]))
  desk.press("p")
  desk.set_notices(failures(["ann"]) + payment("ann"))
  desk.set_notices(failures(["ann", "bob"]) + payment("ann"))
  desk.press("f")
  expect desk.saved == [] and desk.shows("bob Monthly")

  desk.press("jf")
  expect desk.saved == ["bob"]
}

// Bob's row, the second of four, has just dropped off.
fn without_bob() -> Desk {
  var desk = Desk.new(failures(["ann", "bob", "cy", "di"]))
  desk.press("pj")
  desk.set_notices(failures(["ann", "cy", "di"]))
  desk
}

test "the table's other keys are moves too, but Tab isn't" {
  (keys, selected): (Str, Text?) = each(
    ("\x1b[H", "ann"),
    ("\x1b[F", "di"),
    ("\x1b[5~", "cy"),
    ("\x1b[6~", "cy"),
    (down + down, "di"),
    ("\t", none),
    ("\t" + down, "cy"),
  )
  var desk = without_bob()
  desk.press(keys)
  desk.expect_selected(selected)
}

test "a click selects its row, even the one that took the lost row's place" {
  (line, customer) = each((4, "ann"), (5, "cy"), (6, "di"))
  column = each(2, 12, 23, 50, 78)  // Each is in a cell, and not in the gap between two.
  var desk = without_bob()
  desk.press("\x1b[<0;{column};{line}M\x1b[<0;{column};{line}m")
  desk.expect_selected(customer)
}

test "a long list stays where it was scrolled to when the selected row drops off" {
  names = List.filled_by(60, number => "c{number.zero_pad(2)}")
  notices = failures(names.map(name => name[..]))
  var desk = Desk.new(notices)
  desk.press("p" + "j".repeat(40) + "k".repeat(5))
  top_row = copy desk.frame.text().lines()[3].first_bytes(20)
  desk.set_notices(notices + payment("c35"))
  desk.expect_selected(none)
  expect desk.frame.text().lines()[3].starts_with(top_row)
  desk.press("k")
  desk.expect_selected("c36")
}

type Situation = due_first | due_last | leaving | trying | upgrading | paying | absent

table events_of(situation: Situation) -> List<(Int, Event)> {
  :due_first => [(0, paid(900, 35)), (35, :failed)]
  :due_last  => [(0, paid(900, 39)), (39, :failed)]
  :leaving   => [(0, paid(900, 43)), (36, :failed), (37, :canceled)]
  :trying    => [(30, trial(900, 37)), (37, :failed)]
  :upgrading => [(32, paid(900, 62)), (33, changed(1900)), (41, changed(2900))]
  :paying    => [(0, paid(900, 62))]
  :absent    => []
}

const seated = ["ann", "bob", "cy", "di"]

// Zed never changes, so January's row stays in the grid.
fn notices_for(situations: [Situation; 4]) -> List<Notice> {
  var notices = notices_of("zed", [(0, paid(900, 99))])
  for index, customer in seated {
    notices += notices_of(customer, events_of(situations[index]))
  }

  notices
}

type Opened = failures | overdue | leaving | trials | closing | upgrades | cell

table figure_of(opened: Opened) -> Figure {
  :failures => :watch(:failures)
  :overdue  => :watch(:overdue)
  :leaving  => :watch(:leaving)
  :trials   => :watch(:trials)
  :closing  => :closing
  :upgrades => :changes(:upgrade)
  :cell     => :remaining(YearMonth { year: 1970, month: 1 }, YearMonth { year: 1970, month: 2 })
}

table Press  | keys: Str | rows_down: Int {
  down_arrow | down      | 1
  up_arrow   | up        | -1
  j          | "j"       | 1
  k          | "k"       | -1
}

type Seat = Int where 0 <= it <= 3
type Today = Int where 40 <= it <= 48
type Happening = edit_file(Seat, Situation) | move(Press) | mark | enter | back | set_day(Today)

// A row's customer, and the time of its change if it has one.
type Name = (Text, Moment?)

fn Desk.names(self) -> List<Name> {
  report = @state.report.value
  report.people_behind(@state.figure)
    .map(row => (report.book.people[row.person].customer, row.changed_at))
}

// `chosen` and `position` are what the user has in mind, which only their own keys can set.
test "only a key selects someone, and f and Enter act on nobody else" (
  start: [Situation; 4],
  list: Opened,
  happenings: List<Happening>,
) {
  set_time_limit(120s)
  var situations = start, desk = Desk.new(notices_for(start))
  desk.open(figure_of(list))
  var chosen: Name? = desk.names().first(), position = 0, opened: Text? = none
  for happening in happenings.first_items(40) {
    desk.saved.clear()
    match happening {
      :edit_file(seat, situation) => {
        situations[seat] = situation
        desk.set_notices(notices_for(situations))
        if situation is :absent and opened == seated[seat] { opened = none }
      }
      :set_day(today) => desk.set_time(day(today))
      :move(press) => {
        desk.press(press.keys)
        names = desk.names()
        if opened is none and not names.is_empty() {
          step = if chosen is none { 0 } else { press.rows_down }
          chosen = names[(position + step).clamp(0, names.size - 1)]
        }
      }
      :mark => desk.press("f")
      :enter => {
        desk.press("\r")
        opened = opened else chosen?.0
      }
      :back => if opened is none {
        desk.press("{escape}\r")  // This opens the list afresh.
        (chosen, position) = (desk.names().first(), 0)
      } else {
        desk.press(escape)
        opened = none
      }
    }

    if desk.names().find_where(name => name == chosen) is some(index) {
      position = index
    } else {
      chosen = none
    }

    in_mind = opened else chosen?.0
    expect desk.saved.all(customer => happening is :mark and customer == in_mind)
    if happening is :mark and list is :failures and opened is none and chosen is not none {
      expect desk.saved.size == 1
    }

    expect desk.state.opened_person()?.customer == opened
    if opened is none { desk.expect_selected(chosen?.0) }
  }
}
