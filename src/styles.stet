// The styles and small pieces that the screens share.
import extra/term_ui as ui
import extra/tui { Style }

// The program has to run with this, or a list would highlight a row while nobody is selected.
pub const theme = ui.Theme { inactive_selection: Style {} }

pub const muted = Style { dim: true }

const partial_blocks = ["", "▏", "▎", "▍", "▌", "▋", "▊", "▉"]

// Gains are green and losses are red.
pub fn change_style(cents: Int) -> Style {
  Style { color: if cents > 0 { :green } else if cents < 0 { :red } else { :usual } }
}

// The largest amount fills the room, and any amount at all gets at least a sliver.
pub fn bar(cents: Int, largest: Int) {
  ui.canvas((edit frame) => if cents != 0 {
    eighths =
      cents.abs().mul_div(frame.columns * 8, largest, :up) else panic("it's a share of the room")
    frame.put(0, 0, "█".repeat(eighths / 8) + partial_blocks[eighths % 8], change_style(cents))
  })
}

pub table follow_up_mark(is_done: Bool) -> (Str, Style) {
  true  => ("done", Style { color: :green })
  false => ("to do", Style { color: :yellow })
}
