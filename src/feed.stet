// Follows the file of notices as it grows, or is edited or replaced.
import io
import ./notice { NoticeFile }

// `seen` is how the file looked just before it was last read.
pub type Feed { seen: io.Stat? = none }

pub fn Feed.new() -> Feed { Feed {} }

// Returns none if the file hasn't changed. Otherwise it reads all of it, since a new notice can
// belong anywhere in the past, and an old one may have been corrected.
pub fn Feed.poll(edit self, path: Path) -> NoticeFile? {
  // Looking first means that a write which comes during the read is picked up next time.
  stat = io.stat(path) else fail io.error(path, :missing)
  if stat == @seen { return none }

  if stat.kind is :folder { fail io.error(path, :is_folder) }

  // A pipe can't be read twice, and waiting for one would freeze the screen.
  if stat.kind is not :file { fail io.error(path, :not_file) }

  contents = io.read(path)
  @seen = stat
  notice.parse_file(contents)
}
