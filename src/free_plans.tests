// The owner's examples of free plans, and of notices for $0.
import ./ann { november }
import ./helpers { yearly }
import ./winter { midnight, pays }

test "a notice for $0 doesn't hide a payment at the same instant" {
  notices = ann.notices([
    ("2026-11-02", pays(0, each("2099-01-01", "2027-11-02", "2026-12-02"))),
    ("2026-11-02", :paid(yearly(29_000), midnight("2027-11-02"))),
  ])
  expect ann.changes(notices, november) == ["2026-11-02 signup 24.17"]

  var desk = ann.desk(notices)
  expect desk.shows("$24.17 a month") and desk.shows("Nov 2026 1 1 1 1")
  desk.open(:joined(november))
  expect desk.shows("Ann Yearly paid until 2 Nov 2027 $24.17")
}
