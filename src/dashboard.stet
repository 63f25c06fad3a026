// The first screen: a month's gains and losses and what may change next, beside the grid.
import extra/term_ui as ui
import extra/tui { Key, Style }
import ./app { App }
import ./cursor { Move }
import ./grid
import ./report { Figure, Line, Report }
import ./styles { bar, change_style, muted }
import ./wording {
  day_and_month, dollars, month_and_year, month_name, signed_dollars, title_for_today,
}

const title_width = 19

const move_keys: [(Key, Char, Move); 4] = [
  (:up, 'k', :up),
  (:down, 'j', :down),
  (:left, 'h', :left),
  (:right, 'l', :right),
]

pub fn show(edit state: App) {
  ui.row(height: :fill, () => {
    ui.column(width: :percent(55), () => {
      statement_panel(state)
      watch_panel(state)
      latest_panel(state.report.value)
    })

    grid.show(state.report.value, state.figure)
  })

  for (arrow, letter, move) in move_keys {
    if ui.is_pressed(arrow) or ui.is_pressed(:char(letter)) { state.move(move) }
  }

  if ui.is_pressed(:enter, help: "see who") { state.open_figure(state.figure) }
  if ui.is_pressed(:char('p'), help: "failed payments") { state.open_figure(:watch(:failures)) }
  if ui.is_pressed(:tab, help: "other side") { state.move(:other_panel) }

  if ui.is_pressed(:char('[')) { state.move_by_months(-1) }
  if ui.is_pressed(:char(']')) { state.move_by_months(1) }
  if ui.is_pressed(:char('m')) { state.open_trend() }
  if ui.is_pressed(:escape) { state.show_month(state.report.month()) }
}

fn statement_panel(state: App) {
  (month, lines) = (state.report.shown_month, state.report.statement_lines)
  largest = lines.filter(line => line.figure is :changes(_)).map(line => line.cents.abs()).max()
    else panic("there's a line for each kind of change")
  ui.panel("{month_name(month)} {month.year}", height: :fit, () => {
    for line in lines {
      if line.figure is :closing { ui.separator() }
      show_line(line, state, amount_width(lines), () => if line.figure is :changes(_) {
        bar(line.cents, largest)
      } else {
        ui.spacer()
      })
    }

    month_key_help(state.report.value)
  })
}

// It goes on the panel's lower border, since the screen's last line is full at 80 columns.
fn month_key_help(report: Report) {
  escape = if report.earlier_month() is none { "" } else { "  esc today" }
  ui.overlay(:below, () => ui.label(" [ earlier  ] later  m trend{escape} "))
}

fn watch_panel(state: App) {
  lines = state.report.watch_lines
  ui.panel(
    title_for_today("To watch", state.report.value),
    height: :fit,
    () => for line in lines {
      show_line(line, state, amount_width(lines), () => {
        to_do = if line.figure is :watch(:failures) { state.follow_ups_to_do() } else { 0 }

        // It takes only the room that's left, so that it can't cut the amount short.
        note = if to_do > 0 { "{to_do} to do" } else { "" }
        ui.label(note, style: Style { color: :yellow }, width: :fill)
      })
    },
  )
}

// One more than the widest amount, for its sign.
fn amount_width(lines: [Line]) -> Size {
  (lines.map(line => dollars(line.cents).size).max() else 0) + 1
}

fn show_line(line: Line, state: App, width: Size, middle: fn()) {
  ui.row(height: :fixed(1), gap: 1, () => {
    style = Style { bold: line.figure is :closing }
    count = line.count.with_commas()
    name = line_title(line.figure, state.report.value)
    title = name.pad_end(max(title_width - count.size - 1, 0)) + " " + count
    ui.label(title, style: Style { ..style, reverse: line.figure == state.figure })
    middle()
    if line.figure is :changes(_) {
      ui.label(signed_dollars(line.cents).pad_start(width), style: change_style(line.cents))
    } else {
      ui.label(dollars(line.cents).pad_start(width), style: style)
    }
  })
}

fn line_title(figure: Figure, report: Report) -> Str {
  match figure {
    :opening => "Opening"
    :changes(kind) => kind.plural
    :closing => if report.earlier_month() is none { "Now" } else { "Closing" }
    :watch(watch) => watch.label
    :joined(_) | :remaining(_, _) => panic("only the grid has cohorts")
  }
}

fn latest_panel(report: Report) {
  changes = report.statement.changes
  (title, if_empty): (Text, Str) = match report.earlier_month() {
    some(month) => ("Latest changes in {month_and_year(month)}", "Nothing changed that month.")
    none => ("Latest changes", "Nothing has changed this month.")
  }

  ui.panel(title, height: :fill, () => ui.with_size((_, rows) => {
    if changes.is_empty() { ui.label(if_empty, style: muted) }

    shown = changes.first_items(rows)
    width = shown.map(change => signed_dollars(change.cents()).size).max() else 0
    for change in shown {
      ui.row(gap: 1, () => {
        ui.label(day_and_month(change.at).pad_start(6), style: muted)
        ui.label(report.book.people[change.person].name, width: :fill)
        amount = signed_dollars(change.cents()).pad_start(width)
        ui.label("{change.kind.label} {amount}", style: change_style(change.cents()))
      })
    }
  }))
}
