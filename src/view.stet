// What the screen shows, and what each key does.
import extra/term_ui as ui
import ./notice { NoticeFile }

pub fn show(file: NoticeFile) {
  ui.label("{file.notices.size} notices, {file.skipped.size} skipped")
  if ui.is_pressed(:char('q'), help: "quit") { ui.quit() }
  ui.key_help()
}
