// Lets a test sit at the program, press its keys and change its file, with no terminal.
import extra/term_ui as ui
import extra/tui
import ./app { App }
import ./follow_ups { FollowUps }
import ./helpers { day, week }
import ./notice { Notice, NoticeFile }
import ./report { Figure }
import ./styles
import ./view

pub const up = "\x1b[A"
pub const down = "\x1b[B"
pub const right = "\x1b[C"
pub const left = "\x1b[D"
pub const escape = "\x1b"

// The program on one screen. `saved` has the customer of each mark that was saved or taken back.
pub data Desk { state: App, session: ui.Session, frame: tui.Frame, saved: List<Text> = [] }

pub fn Desk.new(notices: List<Notice>, now: Moment = day(40)) -> Desk {
  Desk.of(App.new(NoticeFile { notices }, week, now))
}

pub fn Desk.of(take state: App, size: (Int, Int) = (80, 24)) -> Desk {
  var desk = Desk { state, session: ui.Session.new(size, styles.theme), frame: tui.Frame.new(size) }
  desk.press("")
  desk
}

pub fn Desk.press(edit self, keys: Str) {
  @session.send_keys(keys, uses_alt: false)
  @frame = @session.render((edit provider) => with ui.View = edit provider {
    view.show(edit @state, (payment, is_done) => {
      @saved.push(payment.customer)
      FollowUps { done: if is_done { Set.of([payment]) } else { Set() } }
    })
  })
}

pub fn Desk.open(edit self, figure: Figure) {
  @state.open_figure(figure)
  @press("")
}

pub fn Desk.set_notices(edit self, notices: List<Notice>) {
  @state.set_notices(NoticeFile { notices }, @state.report.now)
  @press("")
}

pub fn Desk.set_time(edit self, now: Moment) {
  @state.set_time(now)
  @press("")
}

pub fn Desk.shows(self, text: Str) -> Bool { words(@frame.text()).contains(text) }

pub fn Desk.selected_text(self) -> Text { words(ui.highlighted_text(@frame)) }

// A screen's text without its borders, bars or padding.
pub fn words(screen: Str) -> Text {
  var plain = ""
  for char in screen.chars {
    plain.push_char(if char is '─'..='▟' { ' ' } else { char })
  }

  plain.words().list().join(" ")
}
