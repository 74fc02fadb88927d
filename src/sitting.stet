// How one run of the game begins, and saves its hunt. `folder` is none if she has no home folder
// and named no other.
import io
import ./app { App }
import ./saves
import ./snapshot { Snapshot }

pub data NoFolder {}

pub NoFolder is Shown {
  fn text(self) -> LogLine { "there's no home folder, so name a folder with --saves" }
}

// Resumes the piece's hunt, or begins it. If the folder is unusable, she plays anyway.
pub fn begin(folder: Path?, piece_number: u32) -> App {
  saved = saves.load(prepare(folder), piece_number) catch e {
    match e {
      saves.Damaged(damaged) => fail damaged
      io.Error(_) | NoFolder(_) => none
    }
  }

  saved else App.new(piece_number)
}

pub fn save(folder: Path?, hunt: Snapshot) {
  if not hunt.has_begun() { return }

  // A signal mustn't cut it short.
  as_cleanup(() => saves.store(prepare(folder), hunt))
}

fn prepare(folder: Path?) -> Path {
  path = folder else fail NoFolder {}
  io.make_folders(path)
  path
}
