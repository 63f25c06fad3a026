// Every customer that the notices mention, with their history.
import ./history { History }
import ./notice { Notice }

pub data Person { customer: Text, name: Text, email: Text, notices: List<Notice>, history: History }

// `people` is in order of customer id.
pub data Book { people: List<Person>, grace: Duration }

pub fn Book.new(take notices: List<Notice>, grace: Duration) -> Book {
  Book { people: people_in(notice.in_order(notices), grace), grace }
}

fn people_in(ordered: [Notice], grace: Duration) -> List<Person> {
  proved require every later in 0..ordered.size {
    every earlier in 0..later {
      if ordered[earlier].customer == ordered[later].customer {
        ordered[earlier].at <= ordered[later].at
      }
    }
  }

  var people = List<Person>(), first = 0
  for index, each in ordered {
    if index + 1 == ordered.size or ordered[index + 1].customer != each.customer {
      people.push(Person.new(ordered[first..index + 1], grace))
      first = index + 1
    }
  }

  people
}

pub proof fn order_and_repeats_are_ignored(
  some_order: List<Notice>,
  another: List<Notice>,
  grace: Duration,
) {
  require every each in some_order { another.has(each) },
    every each in another { some_order.has(each) }

  claim if Book.new(some_order, grace) returns one {
    if Book.new(another, grace) returns other { identical(one, other) }
  }

  notice.order_and_repeats_are_ignored(some_order, another)
}

fn Person.new(notices: [Notice], grace: Duration) -> Person {
  proved require history.is_sorted_by_time(notices)

  customer = notices[0].customer
  Person {
    customer,
    name: notices.last_where(each => not each.name.is_blank())?.name else customer,
    email: notices.last_where(each => not each.email.is_blank())?.email else "",
    notices: copy notices,
    history: History.new(notices, grace),
  }
}

pub fn Book.revenue_at(self, now: Moment) -> Int {
  @people.sum(person => person.history.revenue_at(now))
}

pub fn Book.find(self, customer: Str) -> read Person? {
  person = try @people.get(@people.partition_point(each => each.customer < customer))
  if person.customer == customer { person } else { none }
}
