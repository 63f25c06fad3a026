// These tests run the real main's exports on a simulated machine, with no terminal and no HOME.
import server/scenarios { CommandResult, move_clock, run_command, write_file }
import ./main as program
import ./notice { Notice }
import ./winter

fn file_of(notices: [Notice]) -> Text { notices.map(each => each.to_line() + "\n").join("") }

fn with_file(contents: Str, scene: fn()) {
  scenarios.run(program.main, autostart: false, () => {
    move_clock(winter.today() - Clock.now())
    write_file("notices.jsonl", contents)
    scene()
  })
}

const header = "month,opening,signups,returns,upgrades,downgrades,departures,closing,subscribers,churn,retention\n"

const earlier_months = """
  2026-10,0.00,33.17,0.00,0.00,0.00,0.00,33.17,2,,
  2026-11,33.17,108.00,29.00,0.00,0.00,-9.00,161.17,4,0.0,160.3
  2026-12,161.17,9.00,0.00,20.00,-50.00,-29.00,111.17,4,25.0,51.0
  """

const january = "2027-01,111.17,0.00,0.00,0.00,0.00,-29.00,82.17,3,25.0,73.9"

fn months_ending(last_line: Str) -> Text { "{header}{earlier_months}\n{last_line}\n" }

test "--months prints every month, however the notices are shuffled or repeated" with scenarios {
  notices = each(winter.notices(), winter.notices().reversed().flat_map(one => [one, one]))
  with_file(file_of(notices), () => {
    expect run_command("notices.jsonl --months") == CommandResult { stdout: months_ending(january) }
  })
}

test "--months honors --grace-days" with scenarios {
  with_file(file_of(winter.notices()), () => {
    stdout = months_ending("2027-01,111.17,0.00,0.00,0.00,0.00,-58.00,53.17,2,50.0,47.8")
    expect run_command("--months --grace-days 0 notices.jsonl") == CommandResult { stdout }
  })
}

test "an empty file has only this month" with scenarios {
  with_file("", () => {
    stdout = "{header}2027-01,0.00,0.00,0.00,0.00,0.00,0.00,0.00,0,,\n"
    expect run_command("notices.jsonl --months") == CommandResult { stdout }
  })
}

test "--changes prints a month's changes, however the notices are shuffled or repeated"
    with scenarios {
  notices = each(winter.notices(), winter.notices().reversed().flat_map(one => [one, one]))
  file = file_of(notices).replace(`"Di"`, `"Di \"D\", Ltd"`).replace(`"Ed"`, `"=Ed"`)
  with_file(file, () => {
    lines = """
      at,customer,name,kind,amount
      2026-12-01T00:00:00Z,c2,Bob,departure,-29.00
      2026-12-03T00:00:00Z,c4,"Di ""D"", Ltd",downgrade,-50.00
      2026-12-03T00:00:00Z,c5,'=Ed,signup,9.00
      2026-12-15T00:00:00Z,c5,'=Ed,upgrade,20.00
      """
    expect run_command("notices.jsonl --changes 2026-12") == CommandResult { stdout: "{lines}\n" }
  })
}

const one_skipped = "ticker: 1 line couldn't be read, so the figures may be incomplete\n"

test "lines that couldn't be read are counted on standard error" with scenarios {
  with_file(file_of(winter.notices()) + "oops\n", () => {
    expect run_command("notices.jsonl --months")
      == CommandResult { stdout: months_ending(january), stderr: one_skipped }
  })
}

test "--changes honors --grace-days, stops at now and counts unread lines" with scenarios {
  with_file(file_of(winter.notices()) + "oops\n", () => {
    lines = """
      at,customer,name,kind,amount
      2027-01-03T00:00:00Z,c4,Di,departure,-29.00
      2027-01-03T00:00:00Z,c5,Ed,departure,-29.00
      """
    expect run_command("--changes 2027-01 --grace-days 0 notices.jsonl")
      == CommandResult { stdout: "{lines}\n", stderr: one_skipped }
  })
}

test "a wrong command line exits with 2 and an unreadable file with 1, with only a message"
    with scenarios {
  (arguments, exit_code, message) = each(
    ("--months", 2, "file of notices"),
    ("--months --sample 5", 2, "--sample"),
    ("notices.jsonl --months --sample 5", 2, "--sample"),
    ("notices.jsonl --changes 2026-09", 2, "from 2026-10 to 2027-01"),
    ("notices.jsonl --changes 2027-02", 2, "from 2026-10 to 2027-01"),
    ("notices.jsonl --changes 2026-13", 2, "--changes"),
    ("notices.jsonl --changes December", 2, "--changes"),
    ("notices.jsonl --changes 2026-12 --months", 2, "only one"),
    ("--changes 2026-12 --sample 5", 2, "only one"),
    ("notices.jsonl --changes 2026-12 --sample 5", 2, "only one"),
    ("--changes 2026-12", 2, "file of notices"),
    ("typo.jsonl --changes 2026-12", 1, "no such file"),
    ("typo.jsonl --months", 1, "no such file"),
  )
  with_file(file_of(winter.notices()), () => {
    result = run_command(arguments)
    expect result.exit_code == exit_code and result.stdout == "" and result.stderr.contains(message)
  })
}
