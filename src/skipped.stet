// The screen that lists the lines of the file which couldn't be read.
import extra/term_ui as ui
import ./notice { SkippedLine }
import ./styles { muted }

pub fn show(lines: [SkippedLine]) {
  ui.panel("Skipped lines", height: :fill, () => {
    if lines.is_empty() { ui.label("Every line has been read.") }
    ui.scroll_list("skipped", lines.size, row => {
      line = lines[row]
      ui.row(gap: 2, () => {
        ui.label("line {line.number}", style: muted, width: :fixed(12))
        ui.text(line.reason, width: :fill)
      })
    })
  })

  if ui.is_pressed(:char('j')) { ui.scroll_by("skipped", 1) }
  if ui.is_pressed(:char('k')) { ui.scroll_by("skipped", -1) }
}
