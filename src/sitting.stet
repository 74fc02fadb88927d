// How one run of the game begins, and saves its hunt. `folder` is none if she has no home folder
// and named no other.
import io
import ./app { App }
import ./piece_lock
import ./saves
import ./snapshot { Snapshot }

pub data NoFolder {}

pub NoFolder is Shown {
  fn text(self) -> LogLine { "there's no home folder, so name a folder with --saves" }
}

// A blind choice was made without seeing all her hunts, so it may have missed the one to resume.
data Choice { piece_number: u32, is_blind: Bool = false }

// If her hunts are out of reach, there may be one that a new hunt can never replace.
type Lookup = saved(App) | nothing_saved | out_of_reach

// Resumes or begins the piece that she named, or else chooses one. If her hunts are out of reach,
// she's warned and plays anyway.
pub fn begin(folder: Path?, named: u32?, wants_new: Bool) -> App {
  choice = named.map(piece_number => Choice { piece_number }) else choose_piece(folder, wants_new)
  match open_hunt(folder, choice) {
    :saved(app) => app
    :nothing_saved => App.new(choice.piece_number)
    :out_of_reach => App.new(choice.piece_number, greeting: :out_of_reach)
  }
}

// Chooses the unfinished hunt that was saved last, or else a random piece that has nothing saved.
fn choose_piece(folder: Path?, wants_new: Bool) -> Choice {
  path = folder else return blind_choice([])
  saved = saves.last_saved_first(path) catch _ { return blind_choice([]) }

  var unfinished = List<u32>()
  each_hunt(path, saved, app => if not app.is_complete() {
    unfinished.push(app.piece_number)
  }) catch _ {
    return blind_choice(saved)
  }

  if not wants_new and unfinished.first() is some(piece_number) { return Choice { piece_number } }
  Choice { piece_number: random_piece(saved) }
}

fn blind_choice(taken: [u32]) -> Choice {
  Choice { piece_number: random_piece(taken), is_blind: true }
}

// It's short enough to remember, or to pass to a friend.
fn random_piece(taken: [u32]) -> u32 {
  claim not taken.has(result)

  var number = u32(1 + Random.below(99_999))
  while taken.has(number) { number += 1 }
  number
}

// Locks the piece if it can, and looks for its hunt. It fails if that's damaged, is a link or is
// open in another game.
fn open_hunt(folder: Path?, choice: Choice) -> Lookup {
  path = folder else return :out_of_reach

  // A folder that can't be changed may still have a hunt to resume.
  prepare(path, choice.piece_number) catch io.Error(_) {}
  saved = saves.load(path, choice.piece_number) catch io.Error(_) { return :out_of_reach }
  if saved is some(app) { return :saved(app) }

  // Finding no file isn't enough to say that nothing is saved. After a blind choice, her hunt may
  // be another piece's. And a folder that couldn't be made, such as a link to a disk that's gone,
  // has looked like an empty one to every step so far.
  if choice.is_blind or not can_list(path) { :out_of_reach } else { :nothing_saved }
}

// This is false for a missing folder too.
fn can_list(folder: Path) -> Bool {
  _ = io.list_names(folder) catch _ { return false }
  true
}

// Visits these pieces' hunts, and passes over a damaged or linked one with a warning.
pub fn each_hunt(folder: Path, piece_numbers: [u32], visit: fn(App)) {
  for number in piece_numbers {
    saved = saves.load(folder, number) catch e {
      if e is io.Error(unusable) { fail unusable }
      Log.line("hidden-tune: {e}")
      continue
    }

    if saved is some(app) { visit(app) }
  }
}

pub fn save(folder: Path?, hunt: Snapshot) {
  claim before saves.store(_, saved) {
    saved.has_begun()
      and last piece_lock.hold(_, number) returned _
      and number == saved.piece_number
  }

  claim if succeeds and hunt.has_begun() { saves.store(_, hunt) returned _ }

  if not hunt.has_begun() { return }
  path = folder else fail NoFolder {}

  // A signal mustn't cut it short.
  as_cleanup(() => {
    prepare(path, hunt.piece_number)
    saves.store(path, hunt)
  })
}

fn prepare(folder: Path, piece_number: u32) {
  io.make_folders(folder)
  piece_lock.hold(folder, piece_number)
}
