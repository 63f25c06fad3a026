// How the arrow keys move from one number on the dashboard to the next.
import time { YearMonth }
import ./report { Figure, Report }

pub type Move = up | down | left | right | other_panel

// Stays put at an edge. The figure has to be on this report's dashboard.
pub fn moved(report: Report, from: Figure, move: Move) -> Figure {
  to = match from {
    :joined(signup) => move_in_grid(report, signup, none, move)
    :remaining(signup, month) => move_in_grid(report, signup, month, move)
    :opening | :changes(_) | :closing | :watch(_) => move_in_lines(report, from, move)
  }

  to else from
}

fn move_in_lines(report: Report, from: Figure, move: Move) -> Figure? {
  lines = report.statement_lines + report.watch_lines
  index = lines.find_where(line => line.figure == from) else panic("each of these has a line")
  match move {
    :up => lines.get(index - 1)?.figure
    :down => lines.get(index + 1)?.figure
    :left => none
    :right => :joined((try report.cohorts.first()).month)
    :other_panel => :remaining((try report.cohorts.first()).month, report.month())
  }
}

// `month` is none in the column of signups, which is to the left of all the months.
fn move_in_grid(report: Report, signup: YearMonth, month: YearMonth?, move: Move) -> Figure? {
  row = report.cohorts.find_where(cohort => cohort.month == signup) else panic("it's in the grid")
  match (move, month) {
    (:up, _) => cell((try report.cohorts.get(row - 1)).month, month)
    (:down, _) => cell((try report.cohorts.get(row + 1)).month, month)
    (:left, none) | (:other_panel, _) => :closing
    (:left, some(column)) =>
      cell(signup, if column == signup { none } else { column.plus_months(-1) })
    (:right, none) => cell(signup, signup)
    (:right, some(column)) => if column == report.month() {
      none
    } else {
      cell(signup, column.plus_months(1))
    }
  }
}

// A row has no cells before its signup month, so the cursor slides along to the first one.
fn cell(signup: YearMonth, month: YearMonth?) -> Figure {
  if month is some(column) { :remaining(signup, max(signup, column)) } else { :joined(signup) }
}

// A cell can vanish if the file is rewritten, or the clock is set back.
pub fn is_on_dashboard(report: Report, figure: Figure) -> Bool {
  match figure {
    :joined(signup) => report.cohort(signup) is not none
    :remaining(signup, month) => report.cohort(signup)?.remaining_in(month) is not none
    :opening | :changes(_) | :closing | :watch(_) => true
  }
}
