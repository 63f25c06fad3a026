import sim
import system { FakeDisk }
import ./helpers { day }

with Fs, Disk, FileInfo, FileControl = FakeDisk.new()

fn payment_of(customer: Str) -> FailedPayment { FailedPayment { customer, at: day(3) + 1us } }

test "a mark is saved, and can be taken back" {
  expect load("state").done.is_empty()
  _ = save_mark("state", payment_of("ann"), true)
  expect save_mark("state", payment_of("bob"), true) == load("state")
  _ = save_mark("state", payment_of("ann"), false)
  expect load("state").done.keys() == [payment_of("bob")]
}

test "a damaged file is left alone" {
  damaged = each("", "\{}", `{"done":[{"customer":"ann"`)
  Fs.files["state/follow-ups.json"] = copy damaged.bytes
  expect load("state") fails Unavailable { .. }
  expect save_mark("state", payment_of("ann"), true) fails Unavailable { .. }
  expect Fs.files["state/follow-ups.json"] == damaged
}

test "a file that can't be read isn't taken for an empty one" {
  io.make_folders("state/follow-ups.json")
  expect load("state") fails Unavailable { .. }
  expect save_mark("state", payment_of("ann"), true) fails Unavailable { .. }
}

test "a mark that was reported as saved survives a failing disk and a power cut" {
  _ = save_mark("state", payment_of("ann"), true)
  is_reported = simulate(() => sim.with_crashes(() => {
    _ = save_mark("state", payment_of("bob"), true) catch _ { return false }
    true
  }))

  Disk.restart(Sim.below(9))
  marks = load("state").done
  expect marks.has(payment_of("ann")) and (marks.has(payment_of("bob")) or not is_reported)
}
