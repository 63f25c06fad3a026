// A Session runs the view with no terminal.
import extra/tui
import ./ann
import ./desks { words }
import ./helpers { changed, day, notices_of, paid, trial, week, yearly }
import ./notice { Notice, NoticeFile }
import ./stories { Story, When }

// A small business on 10 March 1970.
fn example() -> App {
  notices = notices_of("ann", [(3, :paid(yearly(10_000), day(368)))])
    + notices_of("bob", [(2, paid(2900, 33)), (33, paid(2900, 61)), (40, :canceled)])
    + notices_of("cy", [(35, paid(900, 63)), (63, paid(900, 94)), (64, changed(2900))])
    + notices_of("di", [(38, paid(900, 66)), (66, :failed)])
    + notices_of("ed", [(0, paid(900, 31)), (65, paid(900, 96))])
    + notices_of("flo", [(46, trial(1900, 60)), (60, paid(1900, 91)), (67, changed(900))])
    + notices_of("gus", [(60, trial(900, 74))])
  App.new(NoticeFile { notices }, week, day(68))
}

const up = "\x1b[A"
const down = "\x1b[B"
const right = "\x1b[C"
const left = "\x1b[D"

fn screen(edit state: App, keys: Str = "") -> Text { frame(edit state, keys).text() }

fn only_this_mark(payment: FailedPayment, is_done: Bool) -> FollowUps {
  FollowUps { done: if is_done { Set.of([payment]) } else { Set() } }
}

fn frame(edit state: App, keys: Str) -> tui.Frame {
  var session = ui.Session.new((80, 24))
  session.send_keys(keys, uses_alt: false)
  session.render((edit provider) => with ui.View = edit provider {
    show(edit state, only_this_mark)
  })
}

test "the dashboard explains the month" {
  var state = example()
  expected = each(
    "$64.33 a month +$9.00 this month 10 Mar 1970 00:00:00 UTC",
    "Opening 4 $55.33",
    "Signups 1 +$19.00",
    "Returns 1 +$9.00",
    "Upgrades 1 +$20.00",
    "Downgrades 1 -$10.00",
    "Departures 1 -$29.00",
    "Now 5 $64.33",
    "On trial 1 $9.00",
    "Signup New Jan Feb Now",
    "Mar 1970 1 1",
    "Feb 1970 2 2 2",
    "Jan 1970 3 3 2 2",
    "5 of 6 (83%) remain in all",
    "9 Mar flo downgrade -$10.00",
  )
  expect words(screen(edit state)).contains(expected)
}

test "the clock alone ends a grace period" {
  var state = example()
  state.set_time(day(73))
  expect words(screen(edit state)).contains("15 Mar di departure -$9.00")
}

test "an empty file has a dashboard too" {
  var state = App.new(NoticeFile {}, week, day(0))
  expect screen(edit state).contains("Nothing has changed this month.")
}

test "the arrows move between the numbers, and stop at the edges" {
  (keys, selected, caption) = each(
    ("{up}", "Departures 1", "5 of 6"),
    ("k".repeat(20) + left, "Opening 4", "5 of 6"),
    (down.repeat(20), "Failed payments 1", "5 of 6"),
    (right + down + down + down, "3", "5 of 6"),
    (right + down + down + right + right, "2", "2 of 3 (66%) at end of Feb 1970"),
    (right + "jjlk", "2", "2 of 2 (100%) at end of Feb 1970"),
    ("\tjj" + right, "2", "2 of 3 (66%) remain now"),
    ("\t" + left + left, "Now 5", "5 of 6"),
    ("\t\t", "Now 5", "5 of 6"),
  )
  var state = example()
  shown = frame(edit state, keys)
  expect words(ui.highlighted_text(shown)) == selected and shown.text().contains(caption)
}

test "the grid scrolls to its oldest cell" {
  notices = List.filled_by(30, month => notices_of("c{month}", [(month * 31, paid(900, 2000))]))
  var state = App.new(NoticeFile { notices: notices.flat_map(own => own) }, week, day(910))
  expect not screen(edit state).contains("Jan 1970")

  shown = words(screen(edit state, "l" + "j".repeat(29) + "l"))
  expect shown.contains("Signup New Jan Feb Mar") and shown.contains("Jan 1970 1 1 1 1")
}

test "the cursor leaves a cell that's gone when the clock is set back" {
  var state = example()
  _ = screen(edit state, "\t")
  state.set_time(day(40))
  expect words(ui.highlighted_text(frame(edit state, ""))) == "Now 4"
}

test "Enter opens the people behind a number" {
  (keys, title, row, total) = each(
    ("\r", "Paying now", "di Monthly grace ends 15 Mar 1970 $9.00", "5 in all: $64.33"),
    ("k\r", "Departures in Mar 1970", "bob Monthly 3 Mar canceled -$29.00", "1 in all: -$29.00"),
    (
      "kkk\r",
      "Upgrades in Mar 1970",
      "cy Monthly 6 Mar $9.00 to $29.00 +$20.00",
      "1 in all: +$20.00",
    ),
    ("kkkkkk\r", "Paying at the start", "bob Monthly canceled and left $29.00", "4 in all: $55.33"),
    ("j\r", "On trial", "gus Monthly on trial until 16 Mar 1970 $9.00", "1 in all: $9.00"),
    ("jj\r", "Leaving", "Nobody", "0 in all: $0.00"),
    ("p", "Failed payments", "di Monthly", "1 in all: $9.00"),
    ("ljj\r", "Signed up in Jan 1970", "bob Monthly canceled and left $0.00", "3 in all: $17.33"),
    (
      "\tjjh\r",
      "paying at the end of Feb 1970",
      "ann Yearly paid until 4 Jan 1971",
      "2 in all: $37.33",
    ),
  )
  var state = example()
  shown = words(screen(edit state, keys))
  expect shown.contains(title) and shown.contains(row) and shown.contains(total)
}

test "Escape goes back to the same number" {
  var state = example()
  expect words(ui.highlighted_text(frame(edit state, "k\r" + left))) == "Departures 1"
  _ = screen(edit state, "\r")
  expect words(ui.highlighted_text(frame(edit state, "\x1b"))) == "Departures 1"
}

test "the selection stays on its person when someone above them leaves" {
  var state = example()
  expect ui.highlighted_text(frame(edit state, "\rjj" + down)).starts_with("ed")
  state.set_time(day(73))
  expect ui.highlighted_text(frame(edit state, "")).starts_with("ed")
}

test "Enter on a person opens their history, newest first" {
  var state = example()
  expect words(screen(edit state, "\rjjj\r")).contains(
    "ed ed $9.00 a month, paid until 7 Apr 1970 "
      + "7 Mar 1970 00:00 Paid for Monthly $9.00/month until 7 Apr return +$9.00 1970 "
      + "8 Feb 1970 00:00 Time to pay ran out departure -$9.00 "
      + "1 Feb 1970 00:00 Renewal fell due "
      + "1 Jan 1970 00:00 Paid for Monthly $9.00/month until 1 Feb signup +$9.00 1970"
  )
  expect ui.highlighted_text(frame(edit state, "\x1b")).starts_with("ed")
}

test "a history shows a notice from the future, but doesn't count it" {
  notices = notices_of("ann", [(0, paid(900, 31)), (20, changed(2900))])
  var state = App.new(NoticeFile { notices }, week, day(10))
  shown = words(screen(edit state, "\r\r"))
  expect shown.contains("$9.00 a month, paid until 1 Feb 1970 21 Jan 1970 00:00 Changed to")
  expect shown.contains("still to come") and not shown.contains("departure")
}

test "a notice from the future gives its name and address at once" {
  change = ann.notices([("2027-02-01", changed(7900))])[0]
  named = Notice { ..change, name: "Ann Lee", email: "lee@example.com" }
  var desk = ann.desk(ann.her_year() + [named])
  desk.press("\r")
  expect desk.shows("Paying now")
  expect desk.shows("Ann Lee Yearly paid until 10 Oct 2027 $24.17 lee@example.com c1")
}

test "f marks a failed payment as followed up, and takes the mark back" {
  var state = example()
  expect words(screen(edit state)).contains("Failed payments 1 1 to do $9.00")
  expect words(screen(edit state, "p")).contains("$9.00 8 Mar to do")
  expect words(screen(edit state, "f")).contains("$9.00 8 Mar done")
  expect words(screen(edit state, "h")).contains("Failed payments 1 $9.00")
  expect state.report == example().report
  expect screen(edit state, "p\r").contains("A payment failed on 8 Mar 1970. Follow-up: done")
  expect screen(edit state, "f").contains("Follow-up: to do")
}

test "f does nothing where no mark is in sight" {
  var state = example()
  _ = screen(edit state, each("f", "jjjjf", "\rjjf", "\r\rf", "jj\rf"))
  expect state.follow_ups.done.is_empty()
}

test "a mark survives a duplicate notice, but a new failure needs its own" {
  notices = notices_of("ann", [(0, paid(900, 30)), (30, :failed), (33, :failed)])
  var state = App.new(NoticeFile { notices }, week, day(31))
  _ = screen(edit state, "pf")
  state.set_notices(NoticeFile { notices: notices.reversed() + notices }, day(32))
  expect words(screen(edit state)).contains("31 Jan done")
  state.set_time(day(33))
  expect words(screen(edit state)).contains("3 Feb to do")
}

test "a list from the past shows the plan that its amount came from" {
  notices = notices_of("ann", [(0, paid(900, 31)), (31, :paid(yearly(12_000), day(396)))])
  var state = App.new(NoticeFile { notices }, week, day(40))
  expect words(screen(edit state, each("kkkkkk\r", "ll\r")))
    .contains("ann Monthly paid until 1 Feb 1971 $9.00")
}

type Move = press(u8) | set_time(When) | keep_notices(u8) | resize(columns: u8, rows: u8)

test "any keys, times, edits and sizes leave fresh totals, and a real row selected" (
  story: Story,
  moves: List<Move>,
) {
  set_time_limit(120s)
  notices = story.notices()
  start = When { day: 40, hour: :midnight }
  var state = App.new(NoticeFile { notices }, story.grace(), story.moment(start.tick()))
  var session = ui.Session.new((80, 24)), kept = notices, now = story.moment(start.tick())
  for move in [Move.set_time(start)] + moves.first_items(40) {
    var chosen = state.report.earlier_month()
    match move {
      :press(choice) => session.send_keys(
        ["\r", "\t", "h", "j", "k", "l", "p", "f", down, "[", "]", "m"][choice % 12]
      )
      :set_time(when) => {
        now = story.moment(when.tick())
        state.set_time(now)
      }
      :keep_notices(count) => {
        kept = copy notices.first_items(count)
        state.set_notices(NoticeFile { notices: kept }, now)
      }
      :resize(columns, rows) => session.resize((columns, rows / 4))
    }

    _ = session.render((edit provider) => with ui.View = edit provider {
      show(edit state, only_this_mark)
    })

    if move is :press(_) { chosen = state.report.earlier_month() }  // Only a key chooses a month.
    var fresh = App.new(NoticeFile { notices: kept }, story.grace(), now)
    if chosen is some(month) { fresh.show_month(month) }
    expect state.report == fresh.report
    if state.trend is some(trend) {
      fresh.open_trend()
      expect trend.rows == fresh.trend?.rows and trend.position < trend.rows.size
    }

    if state.listing is some(listing) {
      expect listing.rows.value == state.report.people_behind(state.figure)
      expect not listing.has_selection or listing.position < listing.rows.size
    }
  }
}
