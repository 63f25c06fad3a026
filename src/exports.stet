// The figures as CSV, for a spreadsheet.
import time { YearMonth }
import ./book { Book }
import ./months { months_at, statement_of }
import ./trend { summaries }
import ./wording { clock_time, one_decimal }

pub data OutsideMonths { first: YearMonth, last: YearMonth }

pub fn months_csv(book: Book, now: Moment) -> Text {
  var csv = "month,opening,signups,returns,upgrades,downgrades,departures,closing,"
    + "subscribers,churn,retention\n"
  for row in summaries(book, now) {
    amounts = ([row.opening] + row.totals[..] + [row.closing]).map(amount)
    shares =
      [row.churn(), row.retention()].map(share => share.map(tenths => one_decimal(tenths)) else "")
    csv.add("{row.month},{amounts.join(",")},{row.subscribers},{shares.join(",")}\n")
  }

  csv
}

pub fn changes_csv(book: Book, now: Moment, month: YearMonth) -> Text {
  months = months_at(book, now)
  if not months.has(month) {
    fail OutsideMonths { first: months[0], last: months[months.size - 1] }
  }

  // The book has its people in the order of their ids.
  changes = statement_of(book, month, now).changes.sorted_by(change => (change.at, change.person))
  var csv = "at,customer,name,kind,amount\n"
  for change in changes {
    person = book.people[change.person]
    csv.add("{time.date(change.at)}T{clock_time(change.at)}Z,")
    csv.add("{text_field(person.customer)},{text_field(person.name)},")
    csv.add("{change.kind.label},{amount(change.cents())}\n")
  }

  csv
}

// Customers choose their own names, and a spreadsheet mustn't run one as a formula.
fn text_field(text: Str) -> Text {
  var field = ""
  if text.get(0) is some('=' | '+' | '-' | '@') { field.push('\'') }
  for char in text.chars {
    is_control = Int(char) is 0..=0x1f | 0x7f..=0x9f
    field.push_char(if is_control { ' ' } else { char })
  }

  if field.has(',') or field.has('"') { `"` + field.replace(`"`, `""`) + `"` } else { field }
}

fn amount(cents: Int) -> Text {
  sign = if cents < 0 { "-" } else { "" }
  "{sign}{cents.abs() / 100}.{(cents.abs() % 100).zero_pad(2)}"
}
