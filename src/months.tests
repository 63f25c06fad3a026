import ./helpers { day, notices_of, paid, trial, week }
import ./notice { Notice }

fn months_on(today: Int, notices: List<Notice>) -> Text {
  months_at(Book.new(notices, week), day(today)).map(month => "{month}").join(" ")
}

test "the months run from the first signup's to this one, with no gaps" {
  notices = notices_of("ann", [(125, paid(900, 155))])
    + notices_of("bob", [(20, trial(900, 34)), (34, paid(900, 40))])
  expect months_on(130, notices) == "1970-02 1970-03 1970-04 1970-05"
}

test "without a signup there's only this month" {
  notices = each(
    List<Notice>(),
    notices_of("ann", [(0, trial(900, 14)), (14, :failed)]),
    notices_of("ann", [(0, paid(0, 99))]),
    notices_of("ann", [(70, paid(900, 99))]),
  )
  expect months_on(40, notices) == "1970-02"
}
