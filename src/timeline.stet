// The screen with one person's history: each notice, each deadline, and what they did to revenue.
import extra/term_ui as ui
import extra/tui { Style }
import ./app { App }
import ./book { Person }
import ./history { Step }
import ./notice { Event, Notice }
import ./plan { Plan }
import ./report { Report }
import ./styles { change_style, follow_up_mark, muted }
import ./wording { dollars, full_date, signed_dollars, title_for_today }

pub fn show(state: App, person: Person) {
  report = state.report.value
  ui.panel(title_for_today(person.name, report), height: :fill, () => {
    ui.label(wording.contact(person), style: muted)
    if person.history.step_at(report.now) is some(step) {
      standing = wording.standing(step, report.book.grace)
      ui.label("{dollars(step.revenue)} a month, {standing}", style: Style { bold: true })
    }

    if state.failed_payment(person) is some(payment) {
      (mark, style) = follow_up_mark(state.is_followed_up(payment))
      ui.label("A payment failed on {full_date(payment.at)}. Follow-up: {mark}", style: style)
    }

    ui.separator()
    shown = shown_steps(person, report.now)
    ui.scroll_list("history", shown.size, row => show_step(person, shown[row], report))
  })

  if ui.is_pressed(:char('j')) { ui.scroll_by("history", 1) }
  if ui.is_pressed(:char('k')) { ui.scroll_by("history", -1) }
}

// The newest comes first. A notice that's dated in the future is shown, but a future deadline
// isn't, since it will usually be met.
fn shown_steps(person: Person, now: Moment) -> List<Size> {
  var shown = List<Size>()
  for index, step in reverse person.history.steps {
    if step.at <= now or not notices_at(person, step.at).is_empty() { shown.push(index) }
  }

  shown
}

fn notices_at(person: Person, at: Moment) -> [Notice] {
  first = person.notices.partition_point(each => each.at < at)
  person.notices[first..person.notices.partition_point(each => each.at <= at)]
}

fn show_step(person: Person, index: Size, report: Report) {
  step = person.history.steps[index]
  ui.row(gap: 2, () => {
    when = "{full_date(step.at)} {wording.clock_time(step.at)[..5]}"
    ui.label(when.pad_start(17), style: muted)
    ui.text(what_happened(person, step, report.book.grace), width: :fill)
    if step.at > report.now {
      ui.label("still to come", style: muted)
    } else if person.history.change_kind(index) is some(kind) {
      cents = step.revenue - person.history.revenue_before(index)
      ui.label("{kind.label} {signed_dollars(cents)}", style: change_style(cents))
    }
  })
}

// A deadline comes after the notices of its instant, since they may have met it.
fn what_happened(person: Person, step: Step, grace: Duration) -> Text {
  var events = notices_at(person, step.at).map(each => describe(each.event))
  events.dedup()  // Two notices may differ only in a name or an address.
  if step.account.term is some(term) and term.deadlines(grace).has(step.at) {
    events.push(describe_deadline(step, grace))
  }

  events.join(". ")
}

fn describe_deadline(step: Step, grace: Duration) -> Text {
  if step.status is :trial_due { return "Trial ended" }
  if step.status is :overdue { return "Renewal fell due" }

  match step.account.cause_of_leaving(step.at, grace) {
    some(:trial_expired) => "Trial expired without a payment"
    some(:canceled | :free_plan | :left_free_plan | :refunded) => "Paid period ended"
    some(:grace_ran_out | :grace_ran_out_after_refund) => "Time to pay ran out"
    some(:new_trial) | none => panic("any other deadline ends the term")
  }
}

fn describe(event: Event) -> Text {
  match event {
    :trial(plan, until) => "Trial of {priced(plan)} until {full_date(until)}"
    :failed => "Payment failed"
    :paid(plan, until) => "Paid for {priced(plan)} until {full_date(until)}"
    :changed(plan) => "Changed to {priced(plan)}"
    :resumed => "Asked to resume"
    :canceled => "Canceled"
    :refunded => "Payment refunded"
  }
}

fn priced(plan: Plan) -> Text {
  "{plan.name} {dollars(plan.cents)}/{plan.interval.name}".trim()
}
