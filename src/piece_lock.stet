// The lock that keeps other games out of the piece that this one has open. It's on an empty file
// beside the hunt, and the system releases it however the game ends.
import io

pub data OpenElsewhere { piece_number: u32 }

pub OpenElsewhere is Shown {
  fn text(self) -> LogLine { "piece {@piece_number} is open in another game" }
}

// This is a port since the view, which saves, runs in a task of its own.
pub shared port HeldLock = Holder { is_on, keep }
default HeldLock = Holder {}

pub type Holder { held: (io.File, io.Stat)? = none }

pub fn Holder.is_on(self, stat: io.Stat) -> Bool {
  @held is some((_, locked)) and locked.is_same_file(stat)
}

pub fn Holder.keep(edit self, take file: io.File, stat: io.Stat) { @held = (file, stat) }

// Each save asks again, since the folder may have been unusable or been replaced meanwhile.
pub fn hold(folder: Path, piece_number: u32) {
  path: Path = "{folder}/.piece-{piece_number}.lock"
  if io.stat_no_follow(path) is some(stat) {
    if stat.kind is :link { fail io.error(path, :link) }
    if HeldLock.is_on(stat) { return }
  }

  file = io.open_to_write(path, durable: false)
  file.lock(wait: 0s) catch io.Error { reason: :busy, .. } { fail OpenElsewhere { piece_number } }
  stat = file.stat()
  HeldLock.keep(file, stat)
}
