// The frame around every screen, and the keys that work everywhere.
import extra/term_ui as ui
import extra/tui { Run, Style }
import ./app { App }
import ./dashboard
import ./follow_ups { FailedPayment, FollowUps, Unavailable }
import ./people
import ./report { Report }
import ./skipped
import ./styles { change_style, muted }
import ./timeline
import ./trend_table
import ./wording { clock_time, dollars, full_date, signed_dollars }

// `save_mark` stores one mark, and returns all that are stored.
pub fn show(edit state: App, save_mark: fn(FailedPayment, Bool) -> FollowUps fails Unavailable) {
  headline(state.report.value)
  if state.shows_skipped {
    skipped.show(state.skipped.value)
    back_keys(edit state)
  } else if state.opened_person() is some(person) {
    timeline.show(state, person)
    back_keys(edit state)
  } else if state.listing is some(listing) {
    people.show(edit state, listing)
    back_keys(edit state)
  } else if state.trend is some(trend) {
    trend_table.show(edit state, trend)
    back_keys(edit state)
  } else {
    dashboard.show(edit state)
  }

  follow_up_key(edit state, save_mark)
  warnings(edit state)
  if ui.is_pressed(:char('q'), help: "quit") { ui.quit() }
  ui.row(height: :fixed(1), gap: 2, () => {
    ui.label(if state.shows_dashboard() { "↑↓←→" } else { "↑↓" })
    ui.key_help()
  })
}

fn back_keys(edit state: App) {
  if ui.is_pressed(:escape, help: "back") or ui.is_pressed(:left) or ui.is_pressed(:char('h')) {
    state.go_back()
  }
}

// The screen only ever shows marks that came back from the disk.
fn follow_up_key(
  edit state: App,
  save_mark: fn(FailedPayment, Bool) -> FollowUps fails Unavailable,
) {
  // Marking a payment changes no total.
  claim identical(state.report, old state.report)

  payment = state.payment_in_view() else return
  was_done = state.is_followed_up(payment)
  if not ui.is_pressed(:char('f'), help: if was_done { "unmark" } else { "mark as followed up" }) {
    return
  }

  saved = save_mark(payment, not was_done) catch e {
    state.save_problem = e.reason
    return
  }

  (state.follow_ups, state.save_problem) = (Frozen.of(saved), none)
}

// Whatever could make the screen wrong stays in sight on every screen.
fn warnings(edit state: App) {
  if state.notices_problem is some(problem) { warn("These totals may be out of date: {problem}") }
  if state.follow_ups_problem is some(problem) { warn("Can't read the follow-ups: {problem}") }
  if state.save_problem is some(problem) { warn("Couldn't save the last mark: {problem}") }
  if not state.skipped.is_empty() and not state.shows_skipped {
    warn(
      "The totals leave out {state.skipped.size.with_noun("line", "lines")} that couldn't be read."
    )
    if ui.is_pressed(:char('s'), help: "skipped lines") { state.shows_skipped = true }
  }
}

fn warn(message: Str) {
  ui.text(message, style: Style { color: :yellow, bold: true })
}

fn headline(report: Report) {
  net = report.net_this_month
  ui.row(gap: 1, padding: (1, 0), () => {
    ui.styled_text(
      runs: [
        Run { text: if report.earlier_month() is none { "" } else { "Today: " } },
        Run { text: dollars(report.revenue_now), style: Style { bold: true } },
        Run { text: " a month  " },
        Run { text: "{signed_dollars(net)} this month", style: change_style(net) },
      ],
      wraps: false,
      width: :fill,
    )
    ui.label("{full_date(report.now)} {clock_time(report.now)} UTC", style: muted)
  })
}
