import ./stories { Story }

const start = `"customer":"ann","at":"1970-01-01T00:01:00Z"`
const pro = `"plan":"Pro","cents":9900,"per":"year"`
const until = `"until":"1970-01-01T02:02:00+02:00"`

test "each kind of notice is read" {
  plan = Plan { name: "Pro", cents: 9900, interval: :year }
  (fields, event) = each(
    (`"type":"trial",` + pro + "," + until, Event.trial(plan, Moment.from_seconds(120))),
    (`"type":"paid",` + pro + "," + until, Event.paid(plan, Moment.from_seconds(120))),
    (`"type":"changed",` + pro, Event.changed(plan)),
    (`"type":"failed"` + `,"id":"evt_1"`, Event.failed),
    (`"type":"resumed"` + `,"name":null`, Event.resumed),
    (`"type":"canceled"` + `,"cents":5`, Event.canceled),
    (`"type":"refunded"` + `,"plan":"Pro"`, Event.refunded),
  )
  expect parse_line("\{{start},{fields}}")
    == Notice { customer: "ann", at: Moment.from_seconds(60), event }
}

test "a notice that's incomplete or impossible is refused, with the field at fault" {
  (fields, field) = each(
    (`"type":"disputed"`, "type"),
    (`"type":"changed","per":"year"`, "cents"),
    (`"type":"changed","cents":5`, "per"),
    (`"type":"changed","cents":5,"per":"week"`, "per"),
    (`"type":"changed","cents":-1,"per":"year"`, "cents"),
    (`"type":"changed","cents":9.99,"per":"year"`, "cents"),
    (`"type":"changed","cents":100000000001,"per":"year"`, "cents"),
    (`"type":"paid","cents":5,"per":"year"`, "until"),
    (`"type":"paid","cents":5,"per":"year","until":"1971-01-01"`, "until"),
    (`"type":"trial","cents":5,"per":"year","until":"1970-01-01T00:01:00Z"`, "until"),
  )
  file = parse_file("\{{start},{fields}}")
  expect file.notices.is_empty() and file.skipped[0].reason.starts_with("\"{field}\": ")
}

test "a notice needs a customer" {
  expect parse_line(`{"customer":" ","at":"2027-01-01T00:00:00Z","type":"failed"}`) fails Invalid {
    reason: `"customer": can't be blank`,
  }
}

test "bad lines are set aside by number, and blank ones are ignored" {
  good = "\{{start},\"type\":\"failed\",\"name\":\"Ann\",\"email\":\"ann@example.com\"}"
  file = parse_file("{good}\r\n\r\nnonsense\n{good}\n{good[..20]}")
  expect file.notices.map(notice => "{notice.name} {notice.email}")
    == ["Ann ann@example.com", "Ann ann@example.com"]
  expect file.skipped.map(line => line.number) == [3, 5]
}

test "every line that isn't blank is either read or set aside" (contents: List<u8>) {
  file = parse_file(contents)
  lines = contents.split('\n').filter(line => not line.trim().is_empty())
  expect file.notices.size + file.skipped.size == lines.size
}

test "notices read back as they were written" (story: Story) {
  notices = story.notices()
  expect parse_file(notices.map(notice => notice.to_line()).join("\n")) == NoticeFile { notices }
}
