// Who is selected in a list of people, as the file and the clock change it under the user.
import extra/term_ui as ui
import extra/tui
import ./app { App }
import ./follow_ups { FollowUps }
import ./helpers { day, notices_of, paid, week, words }
import ./notice { Notice, NoticeFile }
import ./view

const up = "\x1b[A"
const down = "\x1b[B"
const escape = "\x1b"

// The program on one screen. `saved` has the customer of each mark that was saved or taken back.
type Desk { state: App, session: ui.Session, frame: tui.Frame, saved: List<Text> = [] }

fn Desk.new(notices: List<Notice>) -> Desk {
  var desk = Desk {
    state: App.new(NoticeFile { notices }, week, day(40)),
    session: ui.Session.new((80, 24)),
    frame: tui.Frame.new((80, 24)),
  }

  desk.press("")
  desk
}

fn Desk.press(edit self, keys: Str) {
  @session.send_keys(keys, uses_alt: false)
  @frame = @session.render((edit provider) => with ui.View = edit provider {
    view.show(edit @state, (payment, is_done) => {
      @saved.push(payment.customer)
      FollowUps { done: if is_done { Set.of([payment]) } else { Set() } }
    })
  })
}

fn Desk.set_notices(edit self, notices: List<Notice>) {
  @state.set_notices(NoticeFile { notices }, @state.report.now)
  @press("")
}

fn Desk.shows(self, text: Str) -> Bool { words(@frame.text()).contains(text) }

// The names on the rows that stand out in any way. A bar with no name on it counts too.
fn Desk.highlighted(self) -> List<Text> {
  @frame.runs()
    .filter_map(line => line.first_where(run => run.style.reverse or run.style.underline)?.text)
    .map(text => copy (text.words().get(0) else ""))
}

// What's shown below the list, to the left of its total.
fn Desk.address(self) -> Text {
  footer = @frame.text().lines().first_where(line => line.contains(" in all: "))
    else panic("a list is open")
  copy (words(footer).words().get(0) else "")
}

fn Desk.expect_selected(self, customer: Text?) {
  expect @highlighted() == if customer is some(name) { [name] } else { [] }
  expect @address() == (customer else "Nobody")
}

fn failures(customers: [Str]) -> List<Notice> {
  customers.flat_map(customer => notices_of(customer, [(8, paid(900, 38)), (38, :failed)]))
}

fn payment(customer: Str) -> List<Notice> { notices_of(customer, [(39, paid(900, 68))]) }

test "f doesn't mark whoever takes the row of someone who has just paid" {
  notices = failures(["ann", "bob", "cy"])
  var desk = Desk.new(notices)
  desk.press("pj")
  desk.expect_selected("bob")
  desk.set_notices(notices + payment("bob"))
  desk.press("f\r")
  expect desk.saved == [] and desk.shows("2 in all")
  desk.expect_selected(none)

  desk.press(down)
  desk.expect_selected("cy")
  desk.press("f")
  expect desk.saved == ["cy"]
}

test "a history stays open when its row drops off, and then nobody is selected" {
  notices = failures(["ann", "bob", "cy"])
  var desk = Desk.new(notices)
  desk.press("pjj\r")
  desk.set_notices(notices + payment("cy"))
  expect desk.shows("cy cy $9.00 a month, paid until")

  desk.press(escape)
  expect desk.shows("ann Monthly") and desk.shows("bob Monthly") and desk.shows("2 in all")
  desk.expect_selected(none)
  desk.press(up)
  desk.expect_selected("bob")
}

test "someone who arrives in a list that has emptied isn't selected" {
  var desk = Desk.new(failures(["ann"]))
  desk.press("p")
  desk.set_notices(failures(["ann"]) + payment("ann"))
  desk.set_notices(failures(["ann", "bob"]) + payment("ann"))
  desk.press("f")
  expect desk.saved == [] and desk.shows("bob Monthly")

  desk.press("jf")
  expect desk.saved == ["bob"]
}
