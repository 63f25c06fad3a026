// Every customer that the notices mention, with their history.
part book_promises

import ./history {
  History, has_kept_payment, has_no_payment_between, has_time_from_before_refund, in_effect,
  is_active, is_ending_on_a_free_plan, is_gone, is_in_billing_order, is_latest_choice,
  sets_latest_unrefunded_plan, is_monthly_payment_since, is_owed_grace, is_refunded,
  is_unpaid_since, may_precede, pays_for, plan_in, stands, trial_plan,
}
import ./notice { Notice }

pub data Person { customer: Text, name: Text, email: Text, notices: List<Notice>, history: History }

pub type Book { pub readonly people: List<Person>, pub readonly grace: Duration }
  // So nobody is in it twice.
  claim is_in_customer_order(@people)

spec fn is_in_customer_order(people: [Person]) -> Bool {
  every later in 0..people.size {
    every earlier in 0..later { people[earlier].customer < people[later].customer }
  }
}

// Each notice is with its own customer, and nobody has one that isn't among these.
pub spec fn are_dealt_out(notices: [Notice], people: [Person]) -> Bool {
  (every each in notices {
    any person in people {
      person.customer == each.customer and person.notices.has(each)
    }
  })
    and every person in people {
      person.notices.size > 0
        and every each in person.notices { each.customer == person.customer and notices.has(each) }
    }
}

pub spec fn Person.has_true_history(self, grace: Duration) -> Bool {
  history.is_history_of(@history, @notices, grace)
    and is_in_billing_order(@notices)
    and notice.is_sorted_without_repeats(@notices)
}

pub fn Book.new(take notices: List<Notice>, grace: Duration) -> Book {
  claim result.grace == grace and are_dealt_out(notices, result.people)
  claim every person in result.people { person.has_true_history(grace) }

  Book { people: people_in(notice.in_order(notices), grace), grace }
}

fn people_in(ordered: [Notice], grace: Duration) -> List<Person> {
  proved require every later in 0..ordered.size {
    every earlier in 0..later {
      ordered[earlier].customer < ordered[later].customer
        or (ordered[earlier].customer == ordered[later].customer
          and may_precede(ordered[earlier], ordered[later]))
    }
  }

  proved require notice.is_sorted_without_repeats(ordered)
  claim is_in_customer_order(result) and are_dealt_out(ordered, result)
  claim every person in result { person.has_true_history(grace) }

  var people = List<Person>(), first = 0
  for index, each in ordered {
    invariant index == ordered.size
      or every at in first..index { ordered[at].customer == ordered[index].customer }
    invariant index == ordered.size
      or every person in people { person.customer < ordered[index].customer }
    invariant are_dealt_out(ordered[..first], people)

    if index + 1 == ordered.size or ordered[index + 1].customer != each.customer {
      people.push(Person.new(ordered[first..index + 1], grace))
      first = index + 1
    }
  }

  people
}

pub proof fn order_and_repeats_are_ignored(
  some_order: List<Notice>,
  another: List<Notice>,
  grace: Duration,
) {
  require every each in some_order { another.has(each) },
    every each in another { some_order.has(each) }

  claim if Book.new(some_order, grace) returns one {
    if Book.new(another, grace) returns other { identical(one, other) }
  }

  notice.order_and_repeats_are_ignored(some_order, another)
}

fn Person.new(notices: [Notice], grace: Duration) -> Person {
  proved require history.is_sorted_by_time(notices),
    is_in_billing_order(notices),
    notice.is_sorted_without_repeats(notices)
  claim notices.size > 0 and result.customer == notices[0].customer and result.notices == notices
  claim result.has_true_history(grace)

  customer = notices[0].customer
  Person {
    customer,
    name: notices.last_where(each => not each.name.is_blank())?.name else customer,
    email: notices.last_where(each => not each.email.is_blank())?.email else "",
    notices: copy notices,
    history: History.new(notices, grace),
  }
}

pub fn Book.revenue_at(self, now: Moment) -> Int {
  @people.sum(person => person.history.revenue_at(now))
}

pub fn Book.find(self, customer: Str) -> read Person? {
  claim if result is some(found) { found.customer == customer and @people.has(found) }
  claim every each in @people { each.customer != customer or result == each }

  person = try @people.get(@people.partition_point(each => each.customer < customer))
  if person.customer == customer { person } else { none }
}
