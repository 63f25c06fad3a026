// A Session runs the view with no terminal.
import ./helpers { changed, day, notices_of, paid, trial, week, words, yearly }
import ./notice { NoticeFile }

// A small business on 10 March 1970.
fn example() -> App {
  notices = notices_of("ann", [(3, :paid(yearly(10_000), day(368)))])
    + notices_of("bob", [(2, paid(2900, 33)), (33, paid(2900, 61)), (40, :canceled)])
    + notices_of("cy", [(35, paid(900, 63)), (63, paid(900, 94)), (64, changed(2900))])
    + notices_of("di", [(38, paid(900, 66)), (66, :failed)])
    + notices_of("ed", [(0, paid(900, 31)), (65, paid(900, 96))])
    + notices_of("flo", [(46, trial(1900, 60)), (60, paid(1900, 91)), (67, changed(900))])
    + notices_of("gus", [(60, trial(900, 74))])
  App.new(NoticeFile { notices }, week, day(68))
}

fn screen(edit state: App, keys: Str = "") -> Text {
  var session = ui.Session.new((80, 24))
  session.send_keys(keys, uses_alt: false)
  session.render((edit provider) => with ui.View = edit provider { show(edit state) }).text()
}

test "the dashboard explains the month" {
  var state = example()
  expected = each(
    "$64.33 a month +$9.00 this month 10 Mar 1970 00:00:00 UTC",
    "Opening 4 $55.33",
    "Signups 1 +$19.00",
    "Returns 1 +$9.00",
    "Upgrades 1 +$20.00",
    "Downgrades 1 -$10.00",
    "Departures 1 -$29.00",
    "Now 5 $64.33",
    "On trial 1 $9.00",
    "9 Mar flo downgrade -$10.00",
  )
  expect words(screen(edit state)).contains(expected)
}

test "the clock alone ends a grace period" {
  var state = example()
  state.set_time(day(73))
  expect words(screen(edit state)).contains("15 Mar di departure -$9.00")
}

test "an empty file has a dashboard too" {
  var state = App.new(NoticeFile {}, week, day(0))
  expect screen(edit state).contains("Nothing has changed this month.")
}
