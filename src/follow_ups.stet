// Which failed payments have been followed up. The marks are kept in a file of their own, so the
// notices are only ever read.
import io
import json { Json }

// A payment is known by who and when, so its mark survives duplicate or shuffled notices.
pub data FailedPayment { customer: Text, at: Moment }

pub data FollowUps { done: Set<FailedPayment> }
FollowUps is Json { is_saved = true }

pub data Unavailable { reason: Text }

const file_name = "follow-ups.json"

// How long the screen may freeze while another copy of the program saves.
const longest_wait = 2s

pub fn FollowUps.new() -> FollowUps { FollowUps { done: Set() } }

fn FollowUps.set(edit self, payment: FailedPayment, is_done: Bool) {
  claim @done.has(payment) == is_done
  claim every other: FailedPayment {
    other == payment or @done.has(other) == (old @done).has(other)
  }

  if is_done { @done.add(payment) } else { _ = @done.swap_remove(payment) }
}

pub fn load(folder: Path) -> FollowUps {
  contents = io.read("{folder}/{file_name}") catch e {
    if e.reason is :missing { return FollowUps.new() }
    fail Unavailable { reason: "{e}" }
  }

  decode(contents)
}

// Changes one mark in the file, keeping any that another copy of the program has made. Returns all
// the marks once they're safely stored.
pub fn save_mark(folder: Path, payment: FailedPayment, is_done: Bool) -> FollowUps {
  claim if succeeds { io.update returned _ }
  claim if succeeds { result.done.has(payment) == is_done }

  var marks = FollowUps.new()
  {
    io.make_private_folders(folder)
    io.update("{folder}/{file_name}", wait: longest_wait, contents => {
      marks = if contents is some(saved) { decode(saved) } else { FollowUps.new() }
      marks.set(payment, is_done)
      json.encode(marks).into_bytes()
    })
  } catch io.Error(e) {
    fail Unavailable { reason: "{e}" }
  }

  marks
}

// A damaged file is a failure and not an empty one, or the next save would erase it.
fn decode(contents: [u8]) -> FollowUps {
  json.decode_saved<FollowUps>(contents) catch e {
    fail Unavailable { reason: "{file_name} is damaged: {e}" }
  }
}
