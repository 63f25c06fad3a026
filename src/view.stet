// The frame around every screen, and the keys that work everywhere.
import extra/term_ui as ui
import extra/tui { Run, Style }
import ./app { App }
import ./dashboard { change_style }
import ./people
import ./report { Report }
import ./skipped
import ./timeline
import ./wording { clock_time, dollars, full_date, signed_dollars }

pub fn show(edit state: App) {
  headline(state.report.value)
  if state.shows_skipped {
    skipped.show(state.skipped.value)
    back_keys(edit state)
  } else if state.opened_person() is some(person) {
    timeline.show(state.report.value, person)
    back_keys(edit state)
  } else if state.listing is some(listing) {
    people.show(edit state, listing)
    back_keys(edit state)
  } else {
    dashboard.show(edit state)
  }

  warnings(edit state)
  if ui.is_pressed(:char('q'), help: "quit") { ui.quit() }
  ui.key_help()
}

fn back_keys(edit state: App) {
  if ui.is_pressed(:escape, help: "back") or ui.is_pressed(:left) or ui.is_pressed(:char('h')) {
    state.go_back()
  }
}

// Whatever could make the numbers wrong stays in sight on every screen.
fn warnings(edit state: App) {
  if state.notices_problem is some(problem) { warn("These totals may be out of date: {problem}") }
  if not state.skipped.is_empty() and not state.shows_skipped {
    warn(
      "The totals leave out {state.skipped.size.with_noun("line", "lines")} that couldn't be read."
    )
    if ui.is_pressed(:char('s'), help: "skipped lines") { state.shows_skipped = true }
  }
}

fn warn(message: Str) {
  ui.text(message, style: Style { color: :yellow, bold: true })
}

fn headline(report: Report) {
  net = report.statement.current - report.statement.opening
  ui.row(gap: 1, padding: (1, 0), () => {
    ui.styled_text(
      runs: [
        Run { text: dollars(report.statement.current), style: Style { bold: true } },
        Run { text: " a month  " },
        Run { text: "{signed_dollars(net)} this month", style: change_style(net) },
      ],
      wraps: false,
      width: :fill,
    )
    ui.label("{full_date(report.now)} {clock_time(report.now)} UTC", style: Style { dim: true })
  })
}
