// The cursor, which is always on a note, and the ways that it moves.
import ./camera { Camera }
import ./piece { Note, Piece, Voice }
import ./roll { is_legible }

// The tick says where the cursor is within the note, which may be far longer than the screen.
pub data Cursor { note: Note, tick: Size } where note.start <= tick < note.end()

pub fn on(note: Note) -> Cursor { Cursor { note, tick: note.start } }

fn within(note: Note, tick: Int) -> Cursor {
  Cursor { note, tick: tick.clamp(note.start, note.end() - 1) }
}

// At a distance, the cursor skips the haze that shares its column, but it never skips a bar.
fn Cursor.stops_at(self, note: Note, camera: Camera) -> Bool {
  is_legible(note, camera) or camera.column_of(note.start) != camera.column_of(@tick)
}

pub fn Cursor.next(self, piece: Piece, camera: Camera) -> Cursor {
  line = piece.line(@note.voice)
  on(
    line.first_where(note => note.start > @note.start and @stops_at(note, camera)) else return self
  )
}

pub fn Cursor.previous(self, piece: Piece, camera: Camera) -> Cursor {
  line = piece.line(@note.voice)
  on(line.last_where(note => note.start < @note.start and @stops_at(note, camera)) else @note)
}

// Moves by this many ticks in the same voice, and on past any rest that it lands in.
pub fn Cursor.moved_by(self, piece: Piece, ticks: Int) -> Cursor {
  line = piece.line(@note.voice)
  target = @tick + ticks
  note = if ticks > 0 {
    line.first_where(note => note.end() > target) else line.last()
  } else {
    line.last_where(note => note.start <= target) else line.first()
  }

  within(note else panic("the cursor's own note is in its voice"), target)
}

// Moves to the nearest note of the voice above (1) or below (-1), if there is one.
pub fn Cursor.in_neighbor(self, piece: Piece, direction: Int) -> Cursor {
  voice = Voice.all.get(Int(@note.voice) + direction) else return self
  nearest = piece.line(voice).min_by(note => (within(note, @tick).tick - @tick).abs())
  within(nearest else return self, @tick)
}
