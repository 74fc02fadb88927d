// How one run of the game begins, and saves its hunt. `folder` is none if she has no home folder
// and named no other.
import io
import ./app { App }
import ./piece_lock
import ./saves
import ./snapshot { Snapshot }

pub data NoFolder {}

pub NoFolder is Shown {
  fn text(self) -> LogLine { "there's no home folder, so name a folder with --saves" }
}

// Resumes the piece's hunt, or begins it. If the folder is unusable, she plays anyway.
pub fn begin(folder: Path?, piece_number: u32) -> App {
  path = folder else return App.new(piece_number)

  // A folder that can't be changed may still have a hunt to resume.
  prepare(path, piece_number) catch io.Error(_) {}
  saved = saves.load(path, piece_number) catch io.Error(_) { none }
  saved else App.new(piece_number)
}

pub fn save(folder: Path?, hunt: Snapshot) {
  if not hunt.has_begun() { return }
  path = folder else fail NoFolder {}

  // A signal mustn't cut it short.
  as_cleanup(() => {
    prepare(path, hunt.piece_number)
    saves.store(path, hunt)
  })
}

fn prepare(folder: Path, piece_number: u32) {
  io.make_folders(folder)
  piece_lock.hold(folder, piece_number)
}
