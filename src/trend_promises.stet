// What a month's summary promises, in terms of everyone's histories. Nothing here runs.
part of trend

spec fn pays(person: Person, at: Moment) -> Int { person.history.revenue_at(at) }

spec fn Summary.is_true_of(self, people: [Person]) -> Bool {
  @opening == people.sum(person => person.history.revenue_at(@opened))
    and @closing == people.sum(person => person.history.revenue_at(@closed))
    and @subscribers == people.count(person => person.history.revenue_at(@closed) > 0)
    and @opening_subscribers == people.count(person => pays(person, @opened) > 0)
    and @churned == people.count(person => pays(person, @opened) > 0 and pays(person, @closed) == 0)
    and @retained
      == people.sum(person => if pays(person, @opened) > 0 { pays(person, @closed) } else { 0 })
    and every kind: ChangeKind {
      @totals[Int(kind)]
        == people.sum(person => person.history.total_between(@opened, @closed, kind))
    }
}

// It's `earlier` with this one history added.
spec fn Summary.adds_to(self, earlier: Summary, history: History) -> Bool {
  (before, after) = (history.revenue_at(@opened), history.revenue_at(@closed))
  @month == earlier.month
    and @opened == earlier.opened
    and @closed == earlier.closed
    and @opening == earlier.opening + before
    and @closing == earlier.closing + after
    and @subscribers == earlier.subscribers + Int(after > 0)
    and @opening_subscribers == earlier.opening_subscribers + Int(before > 0)
    and @churned == earlier.churned + Int(before > 0 and after == 0)
    and @retained == earlier.retained + (if before > 0 { after } else { 0 })
    and every kind: ChangeKind {
      @totals[Int(kind)]
        == earlier.totals[Int(kind)] + history.total_between(@opened, @closed, kind)
    }
}

proof fn nobody_counts_before_their_signup(row: Summary, history: History) {
  claim if history.is_new_at(row.closed) and history.revenue_at(row.closed) == 0 {
    row.adds_to(row, history)
  }

  prove every at, step in history.steps { history.revenue_at(step.at) == step.revenue } by {
    a_step_is_what_revenue_did(history, at)
  }
}

proof fn one_more_person(earlier: Summary, later: Summary, people: [Person], index: Size) {
  require index < people.size, earlier.is_true_of(people[..index])
  require later.adds_to(earlier, people[index].history)

  claim later.is_true_of(people[..index + 1])
}

pub proof fn the_trend_agrees_with_the_dashboard(book: Frozen<Book>, now: Moment, row: Summary) {
  claim if summaries(book.value, now) returns rows {
    if Report.new(book, now, row.month) returns report {
      if rows.has(row) {
        report.shown_month == row.month
          and row.opening == report.statement.opening
          and row.closing == report.statement.closing
          and row.subscribers == report.statement_lines[6].count
          and every kind: ChangeKind {
            row.totals[Int(kind)] == net_of(report.statement.changes, kind)
          }
      }
    }
  }

  if Report.new(book, now, row.month) returns report {
    prove report.statement_lines[6].count
      == book.people.count(person => person.history.revenue_at(report.closed) > 0)
  }
}
