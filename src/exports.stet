// The figures as CSV, for a spreadsheet.
import ./book { Book }
import ./trend { summaries }
import ./wording { one_decimal }

pub fn months_csv(book: Book, now: Moment) -> Text {
  var csv = "month,opening,signups,returns,upgrades,downgrades,departures,closing,"
    + "subscribers,churn,retention\n"
  for row in summaries(book, now) {
    amounts = ([row.opening] + row.totals[..] + [row.closing]).map(amount)
    shares =
      [row.churn(), row.retention()].map(share => share.map(tenths => one_decimal(tenths)) else "")
    csv.add("{row.month},{amounts.join(",")},{row.subscribers},{shares.join(",")}\n")
  }

  csv
}

fn amount(cents: Int) -> Text {
  sign = if cents < 0 { "-" } else { "" }
  "{sign}{cents.abs() / 100}.{(cents.abs() % 100).zero_pad(2)}"
}
