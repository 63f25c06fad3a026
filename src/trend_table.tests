import ./desks { Desk, down, escape }
import ./helpers { changed, notices_of, paid }
import ./winter { desk_after, midnight, pays, person }

fn Desk.selected_month(self) -> Text { copy @selected_text().first_bytes(8) }

test "m lists the months, newest first, with this one selected and unfinished" {
  desk = desk_after("m")
  expect desk.shows(
    "Month Closing Net change Subscribers Churn Retention "
      + "Jan 2027* $82.17 -$29.00 3 25.0% 73.9% "
      + "Dec 2026 $111.17 -$50.00 4 25.0% 51.0% "
      + "Nov 2026 $161.17 +$128.00 4 0.0% 160.3% "
      + "Oct 2026 $33.17 +$33.17 2 - - "
      + "* Jan 2027 is unfinished. ↑↓ enter show month escape back q quit"
  )
  expect desk.selected_month() == "Jan 2027"
}

test "each bar is in proportion to its closing revenue" {
  lengths = desk_after("m").frame.text().lines()[3..7].map(line => line.count("█"))
  expect lengths[2] == 20  // That is all the room that the other columns leave.
  expect lengths == [8217, 11_117, 16_117, 3317].map(cents => cents * lengths[2] / 16_117)
}

test "Enter shows the selected month, and Escape leaves the shown one alone" {
  var desk = desk_after("m{each(down, "jjk", "kkj")}\r")
  expect desk.shows("December 2026") and desk.shows("Closing 4 $111.17")
  desk.press("m")
  expect desk.selected_month() == "Dec 2026"
  desk.press(down + escape)
  expect desk.shows("December 2026")
}

test "this month still moves on with the clock after it's chosen in the table" {
  var desk = desk_after("[mk\r")
  desk.set_time(midnight("2027-02-01"))
  expect desk.shows("February 2027")
}

test "the table follows the clock, and the selection stays with its month" {
  (keys, month) = each(("m", "Jan 2027"), ("mj", "Dec 2026"))
  var desk = desk_after(keys)
  desk.set_time(midnight("2027-02-01"))
  expect desk.shows("Feb 2027* $24.17 $0.00 1 0.0% 100.0% Jan 2027 $24.17 -$87.00 1 75.0% 21.7%")
  expect desk.selected_month() == month
}

test "a late notice corrects the table" {
  var desk = desk_after("mj")
  desk.set_notices(
    winter.notices() + person("c6", "Flo", [("2026-09-01", pays(500, "2026-10-01"))])
  )
  expect desk.shows("Oct 2026 $33.17 +$28.17 2 100.0% 0.0% Sep 2026 $5.00 +$5.00 1 - -")
  expect desk.selected_month() == "Dec 2026"
}

test "when the selected month is lost, the dashboard's is selected" {
  (keys, month) = each(("[mjj", "Dec 2026"), ("[[[m", "Jan 2027"))
  var desk = desk_after(keys)
  desk.set_notices(winter.notices().filter(each => each.at >= midnight("2026-11-01")))
  expect desk.selected_month() == month and not desk.shows("Oct 2026")
}

test "a long table scrolls, and opens with the shown month in sight" {
  var desk = Desk.new(winter.notices(), midnight("2031-01-01"))
  desk.press("m")
  expect not desk.shows("Oct 2026")
  desk.press(each("j".repeat(60), "\x1b[F"))
  expect desk.selected_month() == "Oct 2026"
  desk.press("\r")
  desk.press("]m")
  expect desk.selected_month() == "Nov 2026"
}

test "the largest price fits, though its bar may not" {
  var desk = Desk.new(notices_of("ann", [(0, paid(100_000_000_000, 99)), (35, changed(0))]))
  desk.press("m")
  expect desk.shows("Feb 1970* $0.00 -$1,000,000,000.00 0 100.0% 0.0%")
  expect desk.shows("Jan 1970 $1,000,000,000.00 +$1,000,000,000.00 1 - -")
}
