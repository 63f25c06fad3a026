// The screen with a row for each month.
import extra/term_ui as ui
import ./app { App, Trend }
import ./styles { bar, change_style, muted }
import ./wording { dollars, month_and_year, one_decimal, signed_dollars }

const columns: List<ui.TableColumn> = [
  ui.TableColumn { title: "Month", width: :fit },
  ui.TableColumn { title: "Closing", width: :fit, align: :right },
  ui.TableColumn { title: "" },
  ui.TableColumn { title: "Net change", width: :fit, align: :right },
  ui.TableColumn { title: "Subscribers", width: :fit, align: :right },
  ui.TableColumn { title: "Churn", width: :fit, align: :right },
  ui.TableColumn { title: "Retention", width: :fit, align: :right },
]

pub fn show(edit state: App, trend: Trend) {
  (rows, this_month) = (trend.rows.value, state.report.month())
  largest = rows.max_by(row => row.closing)?.closing else panic("there's always this month")
  ui.panel("Trend", height: :fill, () => {
    moved_to = ui.table_list("months", columns, rows.size, trend.position, (index, column) => {
      row = rows[index]
      match column {
        0 => ui.label(month_and_year(row.month) + if row.month == this_month { "*" } else { "" })
        1 => ui.label(dollars(row.closing), align: :right)
        2 => ui.row(height: :fixed(1), () => bar(row.closing, largest))
        3 => ui.label(signed_dollars(row.net()), style: change_style(row.net()), align: :right)
        4 => ui.label(row.subscribers.with_commas(), align: :right)
        5 => ui.label(percentage(row.churn()), align: :right)
        else => ui.label(percentage(row.retention()), align: :right)
      }
    })

    state.select_month(moved_to)
    ui.separator()
    ui.label("* {month_and_year(this_month)} is unfinished.", style: muted)
  })

  if ui.is_pressed(:enter, help: "show month") { state.show_selected_month() }
  if ui.is_pressed(:char('j')) { state.select_month(trend.position + 1) }
  if ui.is_pressed(:char('k')) { state.select_month(trend.position - 1) }
}

fn percentage(share: Int?) -> Text {
  if share is some(tenths) { "{one_decimal(tenths)}%" } else { "-" }
}
