// The frame around every screen, and the keys that work everywhere.
import extra/term_ui as ui
import extra/tui { Run, Style }
import ./app { App }
import ./dashboard { change_style }
import ./people
import ./report { Report }
import ./wording { clock_time, dollars, full_date, signed_dollars }

pub fn show(edit state: App) {
  headline(state.report.value)
  if state.listing is some(listing) {
    people.show(edit state, listing)
    if ui.is_pressed(:escape, help: "back") or ui.is_pressed(:left) { state.go_back() }
  } else {
    dashboard.show(edit state)
  }

  if ui.is_pressed(:char('q'), help: "quit") { ui.quit() }
  ui.key_help()
}

fn headline(report: Report) {
  net = report.statement.current - report.statement.opening
  ui.row(gap: 1, padding: (1, 0), () => {
    ui.styled_text(
      runs: [
        Run { text: dollars(report.statement.current), style: Style { bold: true } },
        Run { text: " a month  " },
        Run { text: "{signed_dollars(net)} this month", style: change_style(net) },
      ],
      wraps: false,
      width: :fill,
    )
    ui.label("{full_date(report.now)} {clock_time(report.now)} UTC", style: Style { dim: true })
  })
}
