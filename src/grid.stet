// The grid of who remains. It has a row for each signup month, and a column for each month since.
import time { YearMonth }
import extra/term_ui as ui
import extra/tui { Frame, Style }
import ./cohorts { Cohort }
import ./report { Figure, Report }
import ./styles { muted }
import ./wording { month_and_year, short_month_name, title_for_today }

const label_width = 8

// From the 256-color palette: dark red where nobody remains, through amber, to green for everyone.
const heat: [u8; 6] = [52, 94, 58, 22, 28, 34]

pub fn show(report: Report, selected: Figure) {
  ui.panel(title_for_today("Who remains", report), width: :fill, height: :fill, () => {
    if report.cohorts.is_empty() { return ui.text("Nobody has signed up yet.", style: muted) }

    ui.canvas((edit frame) => draw(edit frame, report, selected))
    ui.text(caption(report, selected), style: muted)
  })
}

fn draw(edit frame: Frame, report: Report, selected: Figure) {
  largest = report.cohorts.map(cohort => cohort.members.size).max() else return
  width = max("{largest}".size, 3) + 1
  months = visible_months(report, selected, max((frame.columns - label_width) / width - 1, 1))

  frame.put(0, 0, "Signup".pad_end(label_width) + "New".pad_start(width), muted)
  for month in months {
    title = if month == report.month() { "Now" } else { short_month_name(month) }
    frame.append(title.pad_start(width), muted)
  }

  // The rows scroll just far enough to keep the selected one in sight.
  rows = max(frame.rows - 1, 1)
  selected_row = report.cohorts.find_where(cohort => cohort.month == signup_month(selected)) else 0
  for index, cohort in report.cohorts[max(selected_row + 1 - rows, 0)..].first_items(rows) {
    frame.put(0, index + 1, month_and_year(cohort.month).pad_end(label_width), Style {})
    append_cells(edit frame, cohort, months, width, selected)
  }
}

fn append_cells(
  edit frame: Frame,
  cohort: Cohort,
  months: [YearMonth],
  width: Size,
  selected: Figure,
) {
  cursor = Style { reverse: true, bold: true }
  is_selected = selected == :joined(cohort.month)
  frame.append(
    "{cohort.members.size}".pad_start(width),
    if is_selected { cursor } else { Style {} },
  )
  for month in months {
    count = cohort.remaining_in(month) else {
      frame.append(" ".repeat(width), Style {})
      continue
    }

    shade = heat[count * (heat.size - 1) / cohort.members.size]
    style = if selected == :remaining(cohort.month, month) {
      cursor
    } else {
      Style { color: :numbered(231), background: :numbered(shade) }
    }

    frame.append("{count}".pad_start(width), style)
  }
}

// The latest months that fit, unless the selected one is earlier than those.
fn visible_months(report: Report, selected: Figure, room: Size) -> List<YearMonth> {
  oldest = report.cohorts.last()?.month else return []
  months = oldest.through(report.month())
  var first = max(months.size - room, 0)
  if selected is :remaining(_, month) { first = min(first, oldest.months_until(month)) }
  copy months[first..].first_items(room)
}

fn signup_month(figure: Figure) -> YearMonth? {
  if figure is :joined(signup) | :remaining(signup, _) { signup } else { none }
}

// Puts the selected cell into words, or else the whole of the last column.
fn caption(report: Report, selected: Figure) -> Text {
  if selected is :remaining(signup, month) {
    cohort = report.cohort(signup) else panic("the selected cell is in the grid")
    count = cohort.remaining_in(month) else panic("the selected cell is in the grid")
    when = if month == report.month() { "remain now" } else { "at end of {month_and_year(month)}" }
    return "{share(count, cohort.members.size)} {when}"
  }

  remaining = report.cohorts.sum(cohort => cohort.remaining.last() else panic("it has this month"))
  "{share(remaining, report.cohorts.sum(cohort => cohort.members.size))} remain in all"
}

fn share(part: Int, whole: Int) -> Text {
  "{part.with_commas()} of {whole.with_commas()} ({part * 100 / whole}%)"
}
