// Billing notices, and the file that holds one on each line.
import json { Json }
import time
import ./plan { Cents, Interval, Plan }

pub type Event =
  | trial(plan: Plan, until: Moment)
  | failed
  | paid(plan: Plan, until: Moment)
  | changed(plan: Plan)
  | resumed
  | canceled
  | refunded

// `name` and `email` are empty if the notice doesn't give them.
pub data Notice { customer: Text, at: Moment, event: Event, name: Text = "", email: Text = "" }

// Returns each distinct notice once, by customer and then by time. Everything else is worked out
// from this list, which is why duplicates and the order of the file can't matter.
pub fn in_order(take notices: List<Notice>) -> List<Notice> {
  claim every each in notices { result.has(each) }
  claim every each in result { notices.has(each) }
  claim result.strictly_sorted((a, b) => a.sort_key() < b.sort_key())

  var ordered = notices
  ordered.sort_with((a, b) => a.sort_key() < b.sort_key())
  prove ordered.sorted((a, b) => a.sort_key() < b.sort_key())
  prove every a in ordered {
    every b in ordered {
      if a.sort_key() == b.sort_key() { a == b }
    }
  } by {
    keys_never_tie(a, b)
  }

  ordered.dedup()
  prove ordered.sorted((a, b) => a.sort_key() < b.sort_key())
  prove every i in 1..ordered.size { ordered[i - 1].sort_key() < ordered[i].sort_key() } by {
    keys_never_tie(ordered[i - 1], ordered[i])
  }

  ordered
}

pub spec fn is_sorted_without_repeats(notices: [Notice]) -> Bool {
  every later in 0..notices.size {
    every earlier in 0..later { notices[earlier].sort_key() < notices[later].sort_key() }
  }
}

// This has to take in every field, so that no tie is left for the order of the file to settle.
// A $0 notice's `until` means nothing, so it comes last, where it can't decide anything else.
fn Notice.sort_key(self) -> (Str, Moment, EventKey, Str, Str, Moment) {
  until = if @event is :paid(_, end) { end } else { @at }
  (@customer, @at, @event.sort_key(), @name, @email, until)
}

proof fn keys_never_tie(a: Notice, b: Notice) {
  claim if a.sort_key() == b.sort_key() { a == b }
}

pub proof fn order_and_repeats_are_ignored(some_order: List<Notice>, another: List<Notice>) {
  require every each in some_order { another.has(each) },
    every each in another { some_order.has(each) }

  claim identical(in_order(some_order), in_order(another))

  same_members_sorted(
    in_order(some_order),
    in_order(another),
    (a, b) => a.sort_key() < b.sort_key(),
  )
}

type EventKey = (Int, Moment, (Int, Int, Int, Str))

// Of two notices at one instant, the later one here has the last word: a payment settles a failure
// and replaces a free plan, a cancellation stands, a refund takes back a payment, and of two plans
// the dearer one wins.
fn Event.sort_key(self) -> EventKey {
  no_time = Moment.epoch()
  no_plan: (Int, Int, Int, Str) = (0, 0, 0, "")
  match self {
    :trial(plan, until) => (0, until, plan.sort_key())
    :failed => (1, no_time, no_plan)
    :paid(plan, _) if plan.is_free() => (2, no_time, plan.sort_key())
    :paid(plan, until) => (3, until, plan.sort_key())
    :changed(plan) => (4, no_time, plan.sort_key())
    :resumed => (5, no_time, no_plan)
    :canceled => (6, no_time, no_plan)
    :refunded => (7, no_time, no_plan)
  }
}

pub data SkippedLine { number: Size, reason: Text }
pub data NoticeFile { notices: List<Notice> = [], skipped: List<SkippedLine> = [] }

type Kind = trial | failed | paid | changed | resumed | canceled | refunded

// A line as it's written. Which of the optional fields it needs depends on its kind.
data Line {
  customer: Text,
  at: Text,
  kind: Kind,
  plan: Text?,
  cents: Cents?,
  interval: Interval?,
  until: Text?,
  name: Text?,
  email: Text?,
}

Line is Json {
  kind as "type"
  interval as "per"
}

data Invalid { reason: Text }

// One bad line mustn't hide the rest, so it's set aside with its reason for the user to see.
pub fn parse_file(contents: [u8]) -> NoticeFile {
  var file = NoticeFile {}, number = 0
  for line in contents.split('\n') {
    number += 1
    if line.trim().is_empty() { continue }
    notice = parse_line(line) catch e {
      file.skipped.push(SkippedLine { number, reason: e.reason })
      continue
    }

    file.notices.push(notice)
  }

  file
}

fn parse_line(bytes: [u8]) -> Notice {
  line = json.decode<Line>(bytes) catch e { fail Invalid { reason: "{e}" } }
  if line.customer.is_blank() { fail invalid("customer", "can't be blank") }

  at = parse_time("at", line.at)
  event: Event = match line.kind {
    :trial => :trial(line.whole_plan(), line.period_end(at))
    :failed => :failed
    :paid => :paid(line.whole_plan(), line.period_end(at))
    :changed => :changed(line.whole_plan())
    :resumed => :resumed
    :canceled => :canceled
    :refunded => :refunded
  }

  Notice { customer: line.customer, at, event, name: line.name else "", email: line.email else "" }
}

// The notice as a line of the file, without its line break.
pub fn Notice.to_line(self) -> Text {
  (kind, plan, until): (Kind, Plan?, Moment?) = match @event {
    :trial(plan, until) => (:trial, plan, until)
    :failed => (:failed, none, none)
    :paid(plan, until) => (:paid, plan, until)
    :changed(plan) => (:changed, plan, none)
    :resumed => (:resumed, none, none)
    :canceled => (:canceled, none, none)
    :refunded => (:refunded, none, none)
  }

  json.encode(Line {
    customer: @customer,
    at: time.format(@at),
    kind,
    plan: plan?.name,
    cents: plan?.cents,
    interval: plan?.interval,
    until: until.map(end => time.format(end)),
    name: @name,
    email: @email,
  })
}

fn Line.whole_plan(self) -> Plan {
  Plan {
    name: @plan else "",
    cents: @cents else fail invalid("cents", "is needed"),
    interval: @interval else fail invalid("per", "is needed"),
  }
}

fn Line.period_end(self, start: Moment) -> Moment {
  until = parse_time("until", @until else fail invalid("until", "is needed"))
  if until <= start { fail invalid("until", `must be later than "at"`) }
  until
}

fn parse_time(field: Str, text: Str) -> Moment {
  time.parse(text) else fail invalid(field, "must be a time such as 2027-01-07T09:30:00Z")
}

fn invalid(field: Str, problem: Str) -> Invalid { Invalid { reason: "\"{field}\": {problem}" } }
