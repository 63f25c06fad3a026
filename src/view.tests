import ./ann
import ./desks { Desk, down, escape, left, right, up }
import ./helpers { changed, day, notices_of, paid, trial, yearly }
import ./notice { Notice, NoticeFile }
import ./stories { Story, When }

// A small business on 10 March 1970.
fn example() -> Desk {
  notices = notices_of("ann", [(3, :paid(yearly(10_000), day(368)))])
    + notices_of("bob", [(2, paid(2900, 33)), (33, paid(2900, 61)), (40, :canceled)])
    + notices_of("cy", [(35, paid(900, 63)), (63, paid(900, 94)), (64, changed(2900))])
    + notices_of("di", [(38, paid(900, 66)), (66, :failed)])
    + notices_of("ed", [(0, paid(900, 31)), (65, paid(900, 96))])
    + notices_of("flo", [(46, trial(1900, 60)), (60, paid(1900, 91)), (67, changed(900))])
    + notices_of("gus", [(60, trial(900, 74))])
  Desk.new(notices, day(68))
}

test "the dashboard explains the month" {
  desk = example()
  expected = each(
    "$64.33 a month +$9.00 this month 10 Mar 1970 00:00:00 UTC",
    "Opening 4 $55.33",
    "Signups 1 +$19.00",
    "Returns 1 +$9.00",
    "Upgrades 1 +$20.00",
    "Downgrades 1 -$10.00",
    "Departures 1 -$29.00",
    "Now 5 $64.33",
    "On trial 1 $9.00",
    "Signup New Jan Feb Now",
    "Mar 1970 1 1",
    "Feb 1970 2 2 2",
    "Jan 1970 3 3 2 2",
    "5 of 6 (83%) remain in all",
    "9 Mar flo downgrade -$10.00",
  )
  expect desk.shows(expected)
}

test "the clock alone ends a grace period" {
  var desk = example()
  desk.set_time(day(73))
  expect desk.shows("15 Mar di departure -$9.00")
}

test "an empty file has a dashboard too" {
  desk = Desk.new([], day(0))
  expect desk.shows("Nothing has changed this month.")
}

test "the arrows move between the numbers, and stop at the edges" {
  (keys, selected, caption) = each(
    ("{up}", "Departures 1", "5 of 6"),
    ("k".repeat(20) + left, "Opening 4", "5 of 6"),
    (down.repeat(20), "Failed payments 1", "5 of 6"),
    (right + down + down + down, "3", "5 of 6"),
    (right + down + down + right + right, "2", "2 of 3 (66%) at end of Feb 1970"),
    (right + "jjlk", "2", "2 of 2 (100%) at end of Feb 1970"),
    ("\tjj" + right, "2", "2 of 3 (66%) remain now"),
    ("\t" + left + left, "Now 5", "5 of 6"),
    ("\t\t", "Now 5", "5 of 6"),
  )
  var desk = example()
  desk.press(keys)
  expect desk.selected_text() == selected and desk.shows(caption)
}

test "the grid scrolls to its oldest cell" {
  notices = List.filled_by(30, month => notices_of("c{month}", [(month * 31, paid(900, 2000))]))
  var desk = Desk.new(notices.flat_map(own => own), day(910))
  expect not desk.shows("Jan 1970")

  desk.press("l" + "j".repeat(29) + "l")
  expect desk.shows("Signup New Jan Feb Mar") and desk.shows("Jan 1970 1 1 1 1")
}

test "the cursor leaves a cell that's gone when the clock is set back" {
  var desk = example()
  desk.press("\t")
  desk.set_time(day(40))
  expect desk.selected_text() == "Now 4"
}

test "Enter opens the people behind a number" {
  (keys, title, row, total) = each(
    ("\r", "Paying now", "di Monthly grace ends 15 Mar 1970 $9.00", "5 in all: $64.33"),
    ("k\r", "Departures in Mar 1970", "bob Monthly 3 Mar canceled -$29.00", "1 in all: -$29.00"),
    (
      "kkk\r",
      "Upgrades in Mar 1970",
      "cy Monthly 6 Mar $9.00 to $29.00 +$20.00",
      "1 in all: +$20.00",
    ),
    ("kkkkkk\r", "Paying at the start", "bob Monthly canceled and left $29.00", "4 in all: $55.33"),
    ("j\r", "On trial", "gus Monthly on trial until 16 Mar 1970 $9.00", "1 in all: $9.00"),
    ("jj\r", "Leaving", "Nobody", "0 in all: $0.00"),
    ("p", "Failed payments", "di Monthly", "1 in all: $9.00"),
    ("ljj\r", "Signed up in Jan 1970", "bob Monthly canceled and left $0.00", "3 in all: $17.33"),
    (
      "\tjjh\r",
      "paying at the end of Feb 1970",
      "ann Yearly paid until 4 Jan 1971",
      "2 in all: $37.33",
    ),
  )
  var desk = example()
  desk.press(keys)
  expect desk.shows(title) and desk.shows(row) and desk.shows(total)
}

test "Escape goes back to the same number" {
  var desk = example()
  desk.press("k\r" + left)
  expect desk.selected_text() == "Departures 1"
  desk.press("\r")
  desk.press(escape)
  expect desk.selected_text() == "Departures 1"
}

test "the selection stays on its person when someone above them leaves" {
  var desk = example()
  desk.press("\rjj" + down)
  expect desk.selected_text().starts_with("ed")
  desk.set_time(day(73))
  expect desk.selected_text().starts_with("ed")
}

test "Enter on a person opens their history, newest first" {
  var desk = example()
  desk.press("\rjjj\r")
  expect desk.shows(
    "ed ed $9.00 a month, paid until 7 Apr 1970 "
      + "7 Mar 1970 00:00 Paid for Monthly $9.00/month until 7 Apr return +$9.00 1970 "
      + "8 Feb 1970 00:00 Time to pay ran out departure -$9.00 "
      + "1 Feb 1970 00:00 Renewal fell due "
      + "1 Jan 1970 00:00 Paid for Monthly $9.00/month until 1 Feb signup +$9.00 1970"
  )
  desk.press(escape)
  expect desk.selected_text().starts_with("ed")
}

test "a history shows a notice from the future, but doesn't count it" {
  notices = notices_of("ann", [(0, paid(900, 31)), (20, changed(2900))])
  var desk = Desk.new(notices, day(10))
  desk.press("\r\r")
  expect desk.shows("$9.00 a month, paid until 1 Feb 1970 21 Jan 1970 00:00 Changed to")
  expect desk.shows("still to come") and not desk.shows("departure")
}

test "a notice from the future gives its name and address at once" {
  change = ann.notices([("2027-02-01", changed(7900))])[0]
  named = Notice { ..change, name: "Ann Lee", email: "lee@example.com" }
  var desk = ann.desk(ann.her_year() + [named])
  desk.press("\r")
  expect desk.shows("Paying now")
  expect desk.shows("Ann Lee Yearly paid until 10 Oct 2027 $24.17 lee@example.com c1")
}

test "f marks a failed payment as followed up, and takes the mark back" {
  var desk = example()
  expect desk.shows("Failed payments 1 1 to do $9.00")
  desk.press("p")
  expect desk.shows("$9.00 8 Mar to do")
  desk.press("f")
  expect desk.shows("$9.00 8 Mar done")
  desk.press("h")
  expect desk.shows("Failed payments 1 $9.00")
  expect desk.state.report == example().state.report
  desk.press("p\r")
  expect desk.shows("A payment failed on 8 Mar 1970. Follow-up: done")
  desk.press("f")
  expect desk.shows("Follow-up: to do")
}

test "f does nothing where no mark is in sight" {
  var desk = example()
  desk.press(each("f", "jjjjf", "\rjjf", "\r\rf", "jj\rf"))
  expect desk.state.follow_ups.done.is_empty()
}

test "a mark survives a duplicate notice, but a new failure needs its own" {
  notices = notices_of("ann", [(0, paid(900, 30)), (30, :failed), (33, :failed)])
  var desk = Desk.new(notices, day(31))
  desk.press("pf")
  desk.set_time(day(32))
  desk.set_notices(notices.reversed() + notices)
  expect desk.shows("31 Jan done")
  desk.set_time(day(33))
  expect desk.shows("3 Feb to do")
}

test "a list from the past shows the plan that its amount came from" {
  notices = notices_of("ann", [(0, paid(900, 31)), (31, :paid(yearly(12_000), day(396)))])
  var desk = Desk.new(notices, day(40))
  desk.press(each("kkkkkk\r", "ll\r"))
  expect desk.shows("ann Monthly paid until 1 Feb 1971 $9.00")
}

type Move = press(u8) | set_time(When) | keep_notices(u8) | resize(columns: u8, rows: u8)

test "any keys, times, edits and sizes leave fresh totals, and a real row selected" (
  story: Story,
  moves: List<Move>,
) {
  set_time_limit(120s)
  notices = story.notices()
  start = When { day: 40, hour: :midnight }
  var kept = notices, now = story.moment(start.tick())
  var desk = Desk.of(App.new(NoticeFile { notices }, story.grace(), now))
  for move in [Move.set_time(start)] + moves.first_items(40) {
    var chosen = desk.state.report.earlier_month(), keys = ""
    match move {
      :press(choice) =>
        keys = ["\r", "\t", "h", "j", "k", "l", "p", "f", down, "[", "]", "m"][choice % 12]
      :set_time(when) => {
        now = story.moment(when.tick())
        desk.state.set_time(now)
      }
      :keep_notices(count) => {
        kept = copy notices.first_items(count)
        desk.state.set_notices(NoticeFile { notices: kept }, now)
      }
      :resize(columns, rows) => desk.session.resize((columns, rows / 4))
    }

    desk.press(keys)

    // Only a key chooses a month.
    if move is :press(_) { chosen = desk.state.report.earlier_month() }
    var fresh = App.new(NoticeFile { notices: kept }, story.grace(), now)
    if chosen is some(month) { fresh.show_month(month) }
    expect desk.state.report == fresh.report
    if desk.state.trend is some(trend) {
      fresh.open_trend()
      expect trend.rows == fresh.trend?.rows and trend.position < trend.rows.size
    }

    if desk.state.listing is some(listing) {
      expect listing.rows.value == desk.state.report.people_behind(desk.state.figure)
      expect not listing.has_selection or listing.position < listing.rows.size
    }
  }
}
