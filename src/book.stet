// Every customer that the notices mention, with their history.
import ./history { History }
import ./notice { Notice }

pub data Person { customer: Text, name: Text, email: Text, notices: List<Notice>, history: History }

// `people` is in order of customer id.
pub data Book { people: List<Person>, grace: Duration }

pub fn Book.new(take notices: List<Notice>, grace: Duration) -> Book {
  ordered = notice.in_order(notices)
  people = ordered.chunks_by(each => each.customer[..]).map(own => Person.new(own, grace))
  Book { people, grace }
}

fn Person.new(notices: [Notice], grace: Duration) -> Person {
  customer = notices[0].customer
  Person {
    customer,
    name: notices.last_where(each => not each.name.is_blank())?.name else customer,
    email: notices.last_where(each => not each.email.is_blank())?.email else "",
    notices: copy notices,
    history: History.new(notices, grace),
  }
}

pub fn Book.revenue_at(self, now: Moment) -> Int {
  @people.sum(person => person.history.revenue_at(now))
}

pub fn Book.find(self, customer: Str) -> read Person? {
  person = try @people.get(@people.partition_point(each => each.customer < customer))
  if person.customer == customer { person } else { none }
}
