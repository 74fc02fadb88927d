// How one run of the game begins, and saves its hunt. `folder` is none if she has no home folder
// and named no other.
import io
import ./app { App }
import ./piece_lock
import ./saves
import ./snapshot { Snapshot }

pub data NoFolder {}

pub NoFolder is Shown {
  fn text(self) -> LogLine { "there's no home folder, so name a folder with --saves" }
}

// Visits these pieces' hunts, and passes over a damaged or linked one with a warning.
pub fn each_hunt(folder: Path, piece_numbers: [u32], visit: fn(App)) {
  for number in piece_numbers {
    saved = saves.load(folder, number) catch e {
      if e is io.Error(unusable) { fail unusable }
      Log.line("hidden-tune: {e}")
      continue
    }

    if saved is some(app) { visit(app) }
  }
}

// Returns the unfinished hunt that was saved last, or else a random piece that has nothing saved,
// and whether it could look at every hunt.
fn choose_piece(folder: Path, wants_new: Bool) -> (u32, Bool) {
  saved = saves.last_saved_first(folder) catch _ { return (random_piece([]), false) }

  var unfinished = List<u32>()
  each_hunt(folder, saved, app => if not app.is_complete() {
    unfinished.push(app.piece_number)
  }) catch _ {
    return (random_piece(saved), false)
  }

  if not wants_new and unfinished.first() is some(number) { return (number, true) }
  (random_piece(saved), true)
}

// It's short enough to remember, or to pass to a friend.
fn random_piece(taken: [u32]) -> u32 {
  claim not taken.has(result)

  var number = u32(1 + Random.below(99_999))
  while taken.has(number) { number += 1 }
  number
}

// Resumes or begins the piece that she named, or else chooses one. If the folder is out of reach,
// she's warned and plays anyway.
pub fn begin(folder: Path?, named: u32?, wants_new: Bool) -> App {
  path = folder else return App.new_with_warning(named else random_piece([]))
  (piece_number, could_look) = if named is some(number) {
    (number, true)
  } else {
    choose_piece(path, wants_new)
  }

  // A folder that can't be changed may still have a hunt to resume.
  prepare(path, piece_number) catch io.Error(_) {}
  saved = saves.load(path, piece_number) catch io.Error(_) {
    return App.new_with_warning(piece_number)
  }

  if saved is some(app) { return app }
  if could_look and can_read(path) {
    App.new(piece_number)
  } else {
    App.new_with_warning(piece_number)
  }
}

// This is false for a missing folder too, such as one that couldn't be made.
fn can_read(folder: Path) -> Bool {
  _ = io.list_names(folder) catch _ { return false }
  true
}

pub fn save(folder: Path?, hunt: Snapshot) {
  claim before saves.store(_, saved) {
    saved.has_begun()
      and last piece_lock.hold(_, number) returned _
      and number == saved.piece_number
  }

  claim if succeeds and hunt.has_begun() { saves.store(_, hunt) returned _ }

  if not hunt.has_begun() { return }
  path = folder else fail NoFolder {}

  // A signal mustn't cut it short.
  as_cleanup(() => {
    prepare(path, hunt.piece_number)
    saves.store(path, hunt)
  })
}

fn prepare(folder: Path, piece_number: u32) {
  io.make_folders(folder)
  piece_lock.hold(folder, piece_number)
}
