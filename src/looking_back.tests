// An earlier month on the dashboard, as the file and the clock move on.
import ./desks { Desk, escape }
import ./follow_ups { FailedPayment }
import ./helpers { yearly }
import ./notice { Notice, NoticeFile, SkippedLine }
import ./winter { desk_after, midnight, pays, person, today }

// Nobody else signed up in October.
fn without_ann_and_cy() -> List<Notice> {
  winter.notices().filter(each => each.name != "Ann" and each.name != "Cy")
}

test "[ shows December, and the rest of the screen says that it's about today" {
  desk = desk_after("[")
  expect desk.shows(
    each(
      "December 2026",
      "Opening 4 $161.17",
      "Signups 1 +$9.00",
      "Returns 0 $0.00",
      "Upgrades 1 +$20.00",
      "Downgrades 1 -$50.00",
      "Departures 1 -$29.00",
      "Closing 4 $111.17",
      "Latest changes in Dec 2026 15 Dec Ed upgrade +$20.00",
      "1 Dec Bob departure -$29.00",
      "Today: $82.17 a month -$29.00 this month 7 Jan 2027 12:00:00 UTC",
      "To watch, as of today",
      "In grace period 1 $29.00",
      "Who remains, as of today",
      "3 of 5 (60%) remain in all",
    )
  )
}

test "Enter opens December's people, under a title that names it" {
  (keys, title, rows) = each(
    ("[k\r", "Departures in Dec 2026", "Bob Monthly 1 Dec canceled -$29.00 c2 1 in all: -$29.00"),
    (
      "[\r",
      "Paying at the end of Dec 2026",
      "Ann Yearly paid until 10 Oct 2027 $24.17 Cy Monthly paid until 20 Jan 2027 $29.00 "
        + "Di Monthly grace ends 10 Jan 2027 $29.00 Ed Monthly canceled and left $29.00 "
        + "c1 4 in all: $111.17",
    ),
    ("[kkkkkk\r", "Paying at the start of Dec 2026", "$79.00 c1 4 in all: $161.17"),
  )
  desk = desk_after(keys)
  expect desk.shows(title) and desk.shows(rows)
}

test "a closing lists the plan that someone had then" {
  switch = person("c3", "Cy", [("2027-01-01", :changed(yearly(12_000)))])
  var desk = desk_after("[\r")
  desk.set_notices(winter.notices() + switch)
  expect desk.shows("Cy Monthly paid until 20 Jan 2027 $29.00")
}

test "follow-ups stay about today, and Escape goes back a step at a time" {
  var desk = desk_after("[pf")
  expect desk.shows("Failed payments, as of today") and desk.shows("3 Jan done c4 1 in all")
  expect desk.state.is_followed_up(FailedPayment { customer: "c4", at: midnight("2027-01-03") })
  desk.press("\r")
  expect desk.shows("Di, as of today c4 $29.00 a month, grace ends 10 Jan 2027")

  desk.press(escape + escape)
  expect desk.shows("December 2026")
  desk.press(escape)
  expect desk.shows("January 2027") and desk.shows("Now 3 $82.17") and not desk.shows("oday")
  january = desk.frame.text()
  desk.press("]")
  expect desk.frame.text() == january
}

test "[ and ] stop at either end" {
  (keys, month) = each(
    ("[[[[[", "October 2026"),
    ("[[[[[]", "November 2026"),
    ("[]]]", "January 2027"),
    ("]]][", "December 2026"),
  )
  expect desk_after(keys).shows(month)
}

test "[ and ] do nothing in a list, a history or the trend" {
  expect "{desk_after(each("[\r", "[\r\r", "[m") + each("[", "]")).state.report.shown_month}"
    == "2026-12"
}

test "when October is lost its list closes, and the dashboard returns to this month for good" {
  var desk = desk_after("[[[[[")
  expect desk.shows("Opening 0 $0.00") and desk.shows("Closing 2 $33.17")
  desk.press("\r")
  expect desk.shows("Ann Yearly paid until 10 Oct 2027 $24.17")
  expect desk.shows("Cy Monthly paid until 20 Jan 2027 $9.00 c1 2 in all: $33.17")

  desk.set_notices(without_ann_and_cy())
  expect desk.shows("January 2027") and desk.shows("Now 1 $29.00")
  desk.set_notices(winter.notices())
  expect desk.shows("January 2027")
}

test "a list about today stays open when the month is lost" {
  var desk = desk_after("[[[p")
  desk.set_notices(without_ann_and_cy())
  expect desk.shows("3 Jan to do c4 1 in all")
}

test "a history stays open when the month is lost, though the list behind it closes" {
  var desk = desk_after("[[[\rj\r")
  desk.set_notices(winter.notices().filter(each => each.at >= midnight("2026-11-01")))
  expect desk.shows("Cy c3 $29.00 a month")
  desk.press(escape)
  expect desk.shows("January 2027")
}

test "a late notice corrects November, which is still shown" {
  expect desk_after("[[k\r").shows("Cy Monthly 12 Nov payment never came -$9.00 c3 1 in all")
  expect desk_after("[[kkkk\r").shows("Cy Monthly 20 Nov $0.00 to $29.00 +$29.00 c3 1 in all")

  var desk = desk_after("[[")
  desk.set_notices(winter.notices() + person("c3", "Cy", [("2026-11-05", pays(900, "2026-12-05"))]))
  expect desk.shows("November 2026") and desk.shows("Closing 4 $161.17")
  expect desk.shows("Departures 0 $0.00") and desk.shows("Returns 0 $0.00")
  expect desk.shows("Upgrades 1 +$20.00")
}

test "December stays chosen as February begins" {
  var desk = desk_after("[")
  desk.set_time(midnight("2027-02-01"))
  expect desk.shows("December 2026") and desk.shows("Closing 4 $111.17")
}

test "someone who is viewing this month moves on with the clock, however they came to it" {
  var desk = desk_after(each("", "[]", "[{escape}"))
  desk.set_time(midnight("2027-02-01"))
  expect desk.shows("February 2027")
  desk.press("[")
  expect desk.shows("January 2027") and desk.shows("Closing 1 $24.17")
}

test "a clock that's set back closes a month's list only if the month hasn't begun" {
  (date, expected) = each(("2026-12-31", "Paying now"), ("2026-11-30", "November 2026"))
  var desk = desk_after("[\r")
  desk.set_time(midnight(date))
  expect desk.shows(expected)
}

test "a quiet month says so" {
  var desk = Desk.new(winter.notices(), midnight("2027-03-01"))
  desk.press("[")
  expect desk.shows("Latest changes in Feb 2027 Nothing changed that month.")
}

test "every key is named at 80 by 24, even with skipped lines" {
  var desk = desk_after("")
  skipped = [SkippedLine { number: 1, reason: "oops" }]
  desk.state.set_notices(NoticeFile { notices: winter.notices(), skipped }, today())
  desk.press("[")
  expect desk.shows("[ earlier ] later m trend esc today")
  expect desk.shows("enter see who p failed payments tab other side s skipped lines q quit")
}
