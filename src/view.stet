// The frame around every screen, and the keys that work everywhere.
import extra/term_ui as ui
import extra/tui { Run, Style }
import ./app { App }
import ./dashboard { change_style }
import ./people
import ./report { Report }
import ./timeline
import ./wording { clock_time, dollars, full_date, signed_dollars }

pub fn show(edit state: App) {
  headline(state.report.value)
  if state.opened_person() is some(person) {
    timeline.show(state.report.value, person)
    back_keys(edit state)
  } else if state.listing is some(listing) {
    people.show(edit state, listing)
    back_keys(edit state)
  } else {
    dashboard.show(edit state)
  }

  if ui.is_pressed(:char('q'), help: "quit") { ui.quit() }
  ui.key_help()
}

fn back_keys(edit state: App) {
  if ui.is_pressed(:escape, help: "back") or ui.is_pressed(:left) or ui.is_pressed(:char('h')) {
    state.go_back()
  }
}

fn headline(report: Report) {
  net = report.statement.current - report.statement.opening
  ui.row(gap: 1, padding: (1, 0), () => {
    ui.styled_text(
      runs: [
        Run { text: dollars(report.statement.current), style: Style { bold: true } },
        Run { text: " a month  " },
        Run { text: "{signed_dollars(net)} this month", style: change_style(net) },
      ],
      wraps: false,
      width: :fill,
    )
    ui.label("{full_date(report.now)} {clock_time(report.now)} UTC", style: Style { dim: true })
  })
}
