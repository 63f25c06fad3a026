// These tests run the real main on a simulated machine, and read its screen as the file and the
// clock change under it.
import time
import extra/tui
import server/scenarios {
  HostProcess, becomes_true, move_clock, remove_file, run_command, set_disk_fault, start_command,
  write_file,
}
import ./desks { words }
import ./main as program
import ./notice { Notice }
import ./winter { midnight, today }

const marks_file = "home/.local/state/ticker/follow-ups.json"

fn line(customer: Str, kind: Str, after: Duration = 0s, lasts: Duration = 30 * 24h) -> Text {
  at = Clock.now() + after
  "\{\"customer\":\"{customer}\",\"type\":\"{kind}\",\"at\":\"{time.format(at)}\","
    + "\"cents\":900,\"per\":\"month\",\"until\":\"{time.format(at + lasts)}\"}\n"
}

fn frame(ticker: HostProcess) -> tui.Frame {
  var pane = tui.Pane.new(80, 24, 0)
  _ = pane.push(ticker.terminal_output().bytes)
  pane.frame(0)
}

fn screen(ticker: HostProcess) -> Text { words(frame(ticker).text()) }

fn wait_for(ticker: HostProcess, expected: Str) {
  _ = becomes_true(3s, () => screen(ticker).contains(expected))
  expect screen(ticker).contains(expected)
}

fn start_ticker(notices: Str, options: Str = "") -> HostProcess {
  write_file("notices.jsonl", notices)
  ticker = start_command("notices.jsonl {options}", has_terminal: true)
  wait_for(ticker, "Opening")
  ticker
}

fn quit(ticker: HostProcess) {
  ticker.type_text("q")
  expect ticker.wait_for_exit(3s) == 0
}

fn on_a_machine(scene: fn()) {
  scenarios.run(program.main, autostart: false, settings: ["HOME=home"], scene)
}

test "a notice counts once its line has been written in full" with scenarios {
  on_a_machine(() => {
    (ann, bob) = (line("ann", "paid"), line("bob", "paid"))
    ticker = start_ticker(ann + bob[..30])
    wait_for(ticker, "Now 1 $9.00")
    wait_for(ticker, "leave out 1 line that")
    ticker.type_text("s")
    wait_for(ticker, "Skipped lines line 2")

    write_file("notices.jsonl", ann + bob + ann)
    wait_for(ticker, "Every line has been read.")
    ticker.type_text("h")
    wait_for(ticker, "Now 2 $18.00")
    quit(ticker)
  })
}

test "the grace period runs out with no notice and no key" with scenarios {
  on_a_machine(() => {
    ticker = start_ticker(line("ann", "paid", lasts: 1h), "--grace-days 2")
    move_clock(48h)
    wait_for(ticker, "In grace period 1 $9.00")
    move_clock(2h)
    wait_for(ticker, "ann departure -$9.00")
    quit(ticker)
  })
}

test "the totals are kept, with a warning, while the file is missing" with scenarios {
  on_a_machine(() => {
    ticker = start_ticker(line("ann", "paid"))
    ticker.type_text("\r\r")
    remove_file("notices.jsonl")
    wait_for(ticker, "may be out of date")
    wait_for(ticker, "$9.00 a month, paid until")

    // Ann isn't in the new file, so her history closes.
    write_file("notices.jsonl", line("bob", "paid"))
    wait_for(ticker, "1 in all: $9.00")
    expect screen(ticker).contains("bob") and not screen(ticker).contains("out of date")
    quit(ticker)
  })
}

// Keys that are pressed while a large file is being read all arrive together.
test "Escape and the key after it both count, even if they arrive together" with scenarios {
  on_a_machine(() => {
    ticker = start_ticker(line("ann", "paid"))
    ticker.type_text("\r")
    wait_for(ticker, "Paying now")
    (key, expected) = each(("p", "0 in all"), ("k\r", "Departures in"))
    ticker.type_text("\x1b{key}")
    wait_for(ticker, expected)
    quit(ticker)
  })
}

test "it doesn't start without a file to follow" with scenarios {
  on_a_machine(() => {
    write_file("folder/notices.jsonl", "")
    (name, problem) = each(("typo.jsonl", "no such file"), ("folder", "a folder"))
    result = run_command(name, has_terminal: false)
    expect result.exit_code == 1
      and result.stderr.contains(name)
      and result.stderr.contains(problem)
  })
}

test "two copies mark payments at once, and both marks outlast a power cut" with scenarios {
  on_a_machine(() => {
    notices = line("ann", "failed") + line("bob", "failed")
    (first, second) = (start_ticker(notices), start_ticker(notices))
    first.type_text("pf")
    second.type_text("pjf")
    for ticker in [first, second] {
      expect becomes_true(3s, () => screen(ticker).count(" done") == 2)
      quit(ticker)
    }

    scenarios.power_loss()
    expect scenarios.read_file("notices.jsonl") == notices
    later = start_ticker(notices)
    wait_for(later, "Failed payments 2 $0.00")
    quit(later)
  })
}

test "another file shares the mark of a failure with the same id and time" with scenarios {
  on_a_machine(() => {
    move_clock(today() - Clock.now())
    failure = Notice { customer: "c1", at: midnight("2027-01-03"), event: :failed, name: "Ann" }
    first = start_ticker(failure.to_line())
    first.type_text("pf")
    wait_for(first, "Ann never subscribed $0.00 3 Jan done")
    quit(first)

    (delay, mark) = each((0s, "done"), (1s, "to do"))
    write_file("other.jsonl", Notice { ..failure, at: failure.at + delay, name: "Bob" }.to_line())
    second = start_command("other.jsonl", has_terminal: true)
    wait_for(second, "Opening")
    second.type_text("p")
    wait_for(second, "Bob never subscribed $0.00 3 Jan {mark}")
    quit(second)
  })
}

test "when the selected person pays, no row stands out and f saves nothing" with scenarios {
  on_a_machine(() => {
    notices = line("ann", "failed") + line("bob", "failed") + line("cy", "failed")
    ticker = start_ticker(notices)
    ticker.type_text("pj")
    write_file("notices.jsonl", notices + line("bob", "paid"))
    wait_for(ticker, "Nobody is selected 2 in all")

    ticker.type_text("f")
    scenarios.wait(50ms)
    expect scenarios.read_file(marks_file) is none
    rows = frame(ticker).runs().filter(runs => runs.any(run => run.text.contains("never")))
    expect rows.size == 2 and rows[0].map(run => run.style) == rows[1].map(run => run.style)

    ticker.type_text("jf")
    wait_for(ticker, "cy never subscribed $0.00 1 Mar done")
    quit(ticker)
  })
}

test "a mark that can't be saved isn't shown as done" with scenarios {
  on_a_machine(() => {
    ticker = start_ticker(line("ann", "failed"))
    set_disk_fault(:full)
    ticker.type_text("pf")
    wait_for(ticker, "Couldn't save the last mark")
    expect screen(ticker).contains(" to do")

    set_disk_fault(:ok)
    ticker.type_text("f")
    wait_for(ticker, " done")
    expect not screen(ticker).contains("Couldn't")
    quit(ticker)
  })
}

type Errand = mark | down | up | fill_disk | free_disk | restart
type Errands = List<Errand> where it.size <= 10

test "the marks on the screen are those on the disk, whatever came before" (errands: Errands)
    with scenarios {
  set_time_limit(120s)
  on_a_machine(() => {
    (customers, notices) = (["ann", "bob"], line("ann", "failed") + line("bob", "failed"))
    var ticker = start_ticker(notices), is_marked = [false, false], selected = 0, is_full = false
    ticker.type_text("p")
    for errand in errands {
      match errand {
        :mark => {
          ticker.type_text("f")
          if not is_full { is_marked[selected] = not is_marked[selected] }
        }
        :down | :up => {
          ticker.type_text(if errand is :down { "j" } else { "k" })
          selected = if errand is :down { 1 } else { 0 }
        }
        :fill_disk | :free_disk => {
          is_full = errand is :fill_disk
          set_disk_fault(if is_full { :full } else { :ok })
        }
        :restart => {
          quit(ticker)
          scenarios.power_loss()
          (ticker, selected) = (start_command("notices.jsonl", has_terminal: true), 0)
          wait_for(ticker, "Opening")
          ticker.type_text("p")
        }
      }

      // This is too soon for the next tick, which would put right a mark that wasn't saved.
      scenarios.wait(50ms)
      saved = scenarios.read_file(marks_file) else ""
      for index, customer in customers {
        mark = if is_marked[index] { "done" } else { "to do" }
        expect screen(ticker).contains("{customer} never subscribed $0.00 1 Mar {mark}")
        expect saved.contains(customer) == is_marked[index]
      }
    }

    expect scenarios.read_file("notices.jsonl") == notices
    quit(ticker)
  })
}

test "damaged follow-ups are reported, and the totals still show" with scenarios {
  on_a_machine(() => {
    write_file(marks_file, "oops")
    ticker = start_ticker(line("ann", "paid"))
    wait_for(ticker, "follow-ups.json is damaged")
    wait_for(ticker, "Now 1 $9.00")
    quit(ticker)
  })
}

test "the sample is a file that the ticker can read in full" with scenarios {
  on_a_machine(() => {
    expect run_command(each("", "notices.jsonl --sample 20")).exit_code == 2

    ticker = start_ticker(run_command("--sample 20").stdout)
    expect screen(ticker).contains("remain in all") and not screen(ticker).contains("leave out")
    quit(ticker)
  })
}
