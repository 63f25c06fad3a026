import ./book { Book }
import ./helpers { week }
import ./report { Report }

test "the sample has someone behind every line of the dashboard" {
  now = Moment.from_seconds(1_800_000_000)
  notices = List.filled_by(600, number => customer_notices(number, 600, now)).flat_map(own => own)
  report = Report.new(Frozen.of(Book.new(notices, week)), now)
  expect (report.statement_lines + report.watch_lines).all(line => line.count > 0)
}
