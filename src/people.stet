// The screen that lists the people behind a number.
import extra/term_ui as ui
import extra/tui { Key, Style }
import ./app { App, Listing }
import ./history { History }
import ./report { Figure, Report, Row }
import ./styles { change_style, follow_up_mark, muted }
import ./wording { day_and_month, dollars, month_and_year, signed_dollars, title_for_today }

const first_moves: [Key; 6] = [:up, :down, :char('j'), :char('k'), :page_up, :page_down]

pub fn show(edit state: App, listing: Listing) {
  (report, figure, rows) = (state.report, state.figure, listing.rows.value)
  nearest = listing.nearest_row()
  var columns: List<ui.TableColumn> = [
    ui.TableColumn { title: "Name", width: :weighted(3) },
    ui.TableColumn { title: "Plan", width: :at_most(12) },
    ui.TableColumn {
      title: if figure is :changes(_) { "Change" } else { "Now" },
      width: :weighted(4),
    },
    ui.TableColumn { title: "Monthly", width: :fit, align: :right },
  ]
  if state.lists_failures() {
    columns.push(ui.TableColumn { title: "Failed Follow-up", width: :fit })
  }

  ui.panel(title(report.value, figure), height: :fill, () => {
    // A table always has a row selected, but the theme hides that while the focus is elsewhere.
    if not listing.has_selection {
      ui.control("nobody", height: :fixed(0), _ => {})
      ui.focus("nobody")
    }

    // The table only reports a click on a row other than the one that it was given.
    var clicked: Size? = none
    moved_to = ui.table_list("people", columns, rows.size, nearest, (row, column) => {
      if not listing.has_selection and ui.is_clicked() { clicked = row }
      cell(state, rows[row], column)
    })

    if clicked is not none or moved_to != nearest { state.select_row(clicked else moved_to) }

    ui.separator()
    footer(report.value, figure, listing)
  })

  if ui.is_pressed(:enter, help: "history") { state.open_selected_person() }
  if listing.has_selection {
    if ui.is_pressed(:char('j')) { state.select_row(nearest + 1) }
    if ui.is_pressed(:char('k')) { state.select_row(nearest - 1) }
  } else {
    for key in first_moves {
      if ui.is_pressed(key) { state.select_row(nearest) }
    }

    if ui.is_pressed(:home) { state.select_row(0) }
    if ui.is_pressed(:end) { state.select_row(rows.size - 1) }
  }
}

fn title(report: Report, figure: Figure) -> Text {
  shown = month_and_year(report.shown_month)
  match figure {
    :opening => "Paying at the start of {shown}"
    :changes(kind) => "{kind.plural} in {shown}"
    :closing if report.earlier_month() is none => "Paying now"
    :closing => "Paying at the end of {shown}"
    :watch(watch) => title_for_today(watch.label, report)
    :joined(signup) => title_for_today("Signed up in {month_and_year(signup)}", report)
    :remaining(signup, month) => {
      when = if month == report.month() { "now" } else { "at the end of {month_and_year(month)}" }
      "Signed up in {month_and_year(signup)}, and paying {when}"
    }
  }
}

fn cell(state: App, row: Row, column: Size) {
  report = state.report.value
  person = report.book.people[row.person]
  index = person.history.steps_by(row.changed_at else report.now) - 1
  step = person.history.steps[index]
  match (column, row.changed_at) {
    (0, _) => ui.label(person.name)
    (1, _) => {
      then = person.history.step_at(report.time_of(state.figure, row))
      ui.label(then?.account.term?.period.plan.name else "")
    }
    (2, none) => ui.label(wording.standing(step, report.book.grace))
    (2, some(at)) => {
      why = cause(person.history, index, report.book.grace)
      ui.label("{day_and_month(at).pad_start(6)} {why}")
    }
    (3, none) => ui.label(dollars(row.cents), align: :right)
    (3, some(_)) =>
      ui.label(signed_dollars(row.cents), style: change_style(row.cents), align: :right)
    else => if state.failed_payment(person) is some(payment) {
      (mark, style) = follow_up_mark(state.is_followed_up(payment))
      ui.label("{day_and_month(payment.at).pad_start(6)} {mark}", style: style)
    }
  }
}

fn cause(history: History, index: Size, grace: Duration) -> Text {
  step = history.steps[index]
  match step.account.cause_of_leaving(step.at, grace) {
    some(:canceled) => "canceled"
    some(:refunded | :grace_ran_out_after_refund) => "refunded"
    some(:grace_ran_out | :left_free_plan) => "payment never came"
    some(:new_trial) => "went back on trial"
    some(:free_plan | :trial_expired) | none =>
      "{dollars(history.revenue_before(index))} to {dollars(step.revenue)}"
  }
}

// The total is added up from the rows, so the user can see that it matches the dashboard.
fn footer(report: Report, figure: Figure, listing: Listing) {
  rows = listing.rows.value
  contact = if listing.selected_row() is some(row) {
    wording.contact(report.book.people[row.person])
  } else if rows.is_empty() {
    "Nobody"
  } else {
    "Nobody is selected"
  }

  cents = rows.sum(row => row.cents)
  total = if figure is :changes(_) { signed_dollars(cents) } else { dollars(cents) }
  ui.row(gap: 2, () => {
    ui.label(contact, style: muted, width: :fill)
    ui.label("{rows.size.with_commas()} in all: {total}", style: Style { bold: true })
  })
}
