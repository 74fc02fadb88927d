// The folder of saved hunts, which has a file of JSON for each piece.
import io
import json { Json }
import system
import ./app { App }
import ./snapshot { Snapshot }

// The largest hunt is under 100 KB, so a file of this size is damaged, and isn't worth reading.
const max_file_bytes = 1 << 24

// The time is in microseconds, and is only used to put the hunts in order.
data SavedHunt { saved_at: Int, hunt: Snapshot }

SavedHunt is Json { is_saved = true }

pub data Damaged { path: Text, reason: Text }

pub Damaged is Shown {
  fn text(self) -> LogLine {
    "the saved hunt {@path} is damaged: {system.unquoted_line(@reason)}"
  }
}

// It's treated as a damaged hunt is, wherever it points.
pub data Linked { path: Text }

pub Linked is Shown {
  fn text(self) -> LogLine {
    "the saved hunt {@path} is a link: put the file itself there, or link the whole folder"
  }
}

// Saving would erase some of a hunt that this game didn't grow from.
pub data OtherHunt { path: Text }

pub OtherHunt is Shown {
  fn text(self) -> LogLine { "{@path} holds another hunt of this piece" }
}

fn file_name(piece_number: u32) -> Text { "piece-{piece_number}.hunt" }

fn path_of(folder: Path, piece_number: u32) -> Path { "{folder}/{file_name(piece_number)}" }

fn piece_numbers(folder: Path) -> List<u32> {
  names = io.list_names(folder) catch io.Error { reason: :missing, .. } { return [] }
  names.filter_map(name => {
    number = try u32.of(try name.trim_prefix("piece-").trim_suffix(".hunt").to_int())
    if name == file_name(number) { number } else { none }
  })
}

// Returns none if there's no such file.
fn read(path: Path) -> SavedHunt? {
  stat = try io.stat_no_follow(path)
  if stat.kind is :link { fail Linked { path: path.display() } }

  contents = io.read(path, max_file_bytes) catch e {
    fail Damaged { path: path.display(), reason: "it can't be read ({e.reason})" }
  }

  json.decode_saved<SavedHunt>(contents) catch _ {
    fail Damaged { path: path.display(), reason: "it's cut short or garbled" }
  }
}

// Returns none if the piece has nothing saved. An io.Error means that the folder is unusable.
pub fn load(folder: Path, piece_number: u32) -> App? {
  claim never uses files except [files.read]

  path = path_of(folder, piece_number)
  saved = (try read(path)).hunt
  if saved.piece_number == piece_number and App.resume(saved) is some(app) { return app }
  fail Damaged { path: path.display(), reason: "it holds what play couldn't produce" }
}

// Returns when each piece was saved, or 0 if its file doesn't say.
fn save_times(folder: Path) -> List<(u32, Int)> {
  piece_numbers(folder)
    .map(number => (number, (read(path_of(folder, number))?.saved_at else 0) catch _ { 0 }))
}

// Returns the pieces that have a file, damaged or not.
pub fn last_saved_first(folder: Path) -> List<u32> {
  save_times(folder).sorted_by(((_, time)) => time).reversed().map(((number, _)) => number)
}

// This is later than every save so far, even if the clock has been set back.
fn next_save_time(folder: Path) -> Int {
  latest = save_times(folder).filter_map(((_, time)) => time.checked_add(1)).max() else 0
  max(Clock.now().micros(), latest)
}

// After a crash, the file has the old hunt or the new one.
pub fn store(folder: Path, hunt: Snapshot) {
  // It never replaces a damaged file, or one that has a find, tip or miss which this hunt lacks.
  claim before io.save(_, _, _) {
    last load(_, number) returned saved
      and number == hunt.piece_number
      and if saved is some(app) { hunt.continues(app.snapshot()) }
  }

  claim never uses files except [files.read, io.save]

  saved_at = next_save_time(folder)
  path = path_of(folder, hunt.piece_number)
  if load(folder, hunt.piece_number) is some(app) and not hunt.continues(app.snapshot()) {
    fail OtherHunt { path: path.display() }
  }

  io.save(path, json.encode(SavedHunt { saved_at, hunt }))
}
