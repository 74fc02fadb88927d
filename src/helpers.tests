// What the tests of several modules share.
import ./app { Action, App }
import ./piece { Note, Piece }
import ./sighting { Sighting }
import ./tune { Tune }

pub const right = "\x1b[C"
pub const up = "\x1b[A"
pub const down = "\x1b[B"
pub const home = "\x1b[H"

// The keys that find any piece's opening tune.
pub const opening_find = " lllllll "

// A tip leaves the cursor on a sighting's fifth note. These go back to its first, and claim it.
pub const find_after_tip = "hhhh{opening_find}"

// In piece 105, these find the opening tune for 10 points, and after a tip, a quick one for 7.
pub const two_finds = "{opening_find}t{find_after_tip}"

// These claim the cursor's note and the next, which are never a sighting's ends.
pub const guess = " l "

pub const not_the_tune = "That isn't the tune. Mark the first and the last of its eight notes."
pub const reminder = "Now mark the other end, or press Esc."
pub const question = "Some or all of this hunt isn't saved. Press q again to quit."
pub const cant_reach = "Can't reach your saved hunts. This new one may never be saved."

pub fn sample_tune() -> Tune {
  tune.from_parts([0, 4, 5, 4, 3, 2, 3, 1], [2, 3, 1, 1, 1, 2, 2, 4])
}

// Returns alto notes that follow one another from `start`.
pub fn melody(start: Int, pitches: [Int], lengths: [Int]) -> List<Note> {
  var notes = List<Note>(), tick = start
  for at, pitch in pitches {
    notes.push(Note { voice: :alto, pitch, start: tick, length: lengths[at] })
    tick += lengths[at]
  }

  notes
}

// The sample tune, upright and as written.
pub fn plain_statement(start: Int) -> List<Note> {
  melody(start, [10, 14, 15, 14, 13, 12, 13, 11], [8, 12, 4, 4, 4, 8, 8, 16])
}

pub fn piece_of(notes: [Note]) -> Piece {
  var piece = Piece.new()
  for note in notes { expect piece.add(note) }
  piece
}

// Takes the cursor to a note, as a player would. It scrolls while that's more than a screen away,
// and only then picks the voice, since a scroll may borrow another.
pub fn walk_to(edit app: App, target: Note) {
  screen = app.camera.columns * app.camera.zoom.ticks_per_column
  while (target.start - app.cursor.tick).abs() > screen {
    app.act(if app.cursor.tick < target.start { :page_forward } else { :page_back })
  }

  while Int(app.cursor.note.voice) < Int(target.voice) { app.act(:voice_above) }
  while Int(app.cursor.note.voice) > Int(target.voice) { app.act(:voice_below) }
  while app.cursor.note.start < target.start { app.act(:next_note) }
  while app.cursor.note.start > target.start { app.act(:previous_note) }
  expect app.cursor.note == target
}

// Returns a game in which she has claimed these sightings, which are numbered in order of time.
pub fn after_finds(piece_number: u32, indexes: [Int]) -> App {
  var app = App.new(piece_number)
  for index in indexes { claim_sighting(edit app, app.sightings[index]) }
  app
}

pub fn claim_sighting(edit app: App, found: Sighting) {
  for end in [found.first(), found.last()] {
    walk_to(edit app, end)
    app.act(:mark)
  }
}

// Each claims the cursor's note and the next.
pub fn make_guesses(edit app: App, count: Size) {
  for _ in 0..count {
    for action in [Action.mark, :next_note, :mark] { app.act(action) }
  }
}
