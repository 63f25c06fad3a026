// Types into the built program, PROGRAM, on a terminal of its own, and checks what it draws. It
// also checks that the two exports agree.
//
// Its file has 20,000 customers, which is more than a solo developer is likely to have.
import exec
import io
import net
import settings
import tasks
import time
import extra/tui

// Plays the program's output on `screen`, which is a terminal emulator, until that shows `text`.
fn wait_for(terminal: net.Conn, edit screen: tui.Pane, text: Str) {
  // The clock keeps the output coming, so a limit on each read isn't enough.
  deadline = Clock.monotonic() + 60s
  while not screen.frame(0).text().contains(text) {
    if Clock.monotonic() > deadline { panic("it didn't show {text}, but {screen.frame(0).text()}") }
    output = tasks.limit_waits(60s, () => terminal.next()) catch _ { none }
    _ = screen.push(output else panic("its output stopped before it showed {text}"))
  }
}

// The fields of each line after the header. The sample's names need no quotes.
fn rows_in(csv: [u8]) -> List<List<Text>> {
  csv.utf8_lossy().lines()[1..].map(line => line.split(',').map(field => copy field))
}

fn cents_in(field: Str) -> Int {
  field.replace(".", "").to_int() else panic("it isn't an amount")
}

fn main() {
  program = settings.text("PROGRAM") else panic("PROGRAM isn't set")
  options = exec.Start {
    input: :terminal,
    output: :terminal,
    rows: 24,
    columns: 80,
    input_permit: exec.any_input(),
    settings: [exec.EnvVar { name: "XDG_STATE_HOME", value: "state" }],
  }

  io.save("notices.jsonl", exec.output("{program} --sample 20000"))
  months = rows_in(exec.output("{program} --months notices.jsonl"))
  last_month = months[months.size - 2]
  changes =
    rows_in(exec.output("{program} --changes {exec.any_argument(last_month[0])} notices.jsonl"))
  if cents_in(last_month[1]) + changes.sum(change => cents_in(change[4]))
      != cents_in(last_month[7]) {
    panic("last month's changes don't lead from its opening to its closing")
  }

  :started(child) = exec.start("{program} notices.jsonl", options) else panic("it didn't start")
  terminal = Exec.stream(child, :input) else panic("it has no terminal")
  var screen = tui.Pane.new(80, 24, 0)
  wait_for(terminal, edit screen, "Opening")

  // The sample comes to well under a million a month, so the total then starts with this price.
  paid_at = Clock.now()
  io.append_lines(
    "notices.jsonl",
    `{"customer":"whale","type":"paid","cents":90000000000,"per":"month",`
      + "\"at\":\"{time.format(paid_at)}\",\"until\":\"9999-01-01T00:00:00Z\"}\n",
  )
  wait_for(terminal, edit screen, " $900,")
  io.append_lines(
    "notices.jsonl",
    `{"customer":"whale","type":"refunded",` + "\"at\":\"{time.format(paid_at + 1s)}\"}\n",
  )
  wait_for(terminal, edit screen, "-$900,000,000.00")

  terminal.add("[m".bytes)
  wait_for(terminal, edit screen, "Retention")
  terminal.add("\r".bytes)
  wait_for(terminal, edit screen, "To watch, as of today")

  terminal.add("pf".bytes)
  wait_for(terminal, edit screen, " done")
  if not io.read_text("state/ticker/follow-ups.json").contains("cus_") { panic("it didn't save") }
  terminal.add("q".bytes)

  // Read to the end, since it can't end while the terminal's buffer is full.
  while tasks.limit_waits(60s, () => terminal.next()) is not none {}
  if not exec.wait_for_end(child) is :exited(0) { panic("it didn't end cleanly") }
}
