// The cursor, which is always on a note, and the ways that it moves.
import ./camera { Camera }
import ./piece { Note, Piece, Voice }
import ./roll { is_legible }

// The tick says where the cursor is within the note, which may be far longer than the screen.
pub data Cursor { note: Note, tick: Size } where note.start <= tick < note.end()

pub table Side | voices_up: Int {
  below        | -1
  above        | 1
}

pub fn on(note: Note) -> Cursor { Cursor { note, tick: note.start } }

fn within(note: Note, tick: Int) -> Cursor {
  Cursor { note, tick: tick.clamp(note.start, note.end() - 1) }
}

// This is 0 while the note sounds.
fn ticks_away(note: Note, tick: Size) -> Int {
  claim result == max(max(note.start - tick, tick - (note.end() - 1)), 0)

  (within(note, tick).tick - tick).abs()
}

// At a distance, the cursor skips the haze that shares its column, but it never skips a bar.
fn Cursor.stops_at(self, note: Note, camera: Camera) -> Bool {
  is_legible(note, camera) or camera.column_of(note.start) != camera.column_of(@tick)
}

pub fn Cursor.next(self, piece: Piece, camera: Camera) -> Cursor {
  claim result.note == @note or piece.has(result.note)

  line = piece.line(@note.voice)
  on(
    line.first_where(note => note.start > @note.start and @stops_at(note, camera)) else return self
  )
}

pub fn Cursor.previous(self, piece: Piece, camera: Camera) -> Cursor {
  claim result.note == @note or piece.has(result.note)

  line = piece.line(@note.voice)
  on(line.last_where(note => note.start < @note.start and @stops_at(note, camera)) else @note)
}

// Moves to the nearest note of the voice on that side, if there is one.
pub fn Cursor.in_neighbor(self, piece: Piece, side: Side) -> Cursor {
  claim result.note == @note or piece.has(result.note)

  voice = Voice.all.get(Int(@note.voice) + side.voices_up) else return self
  nearest = piece.line(voice).min_by(note => ticks_away(note, @tick))
  within(nearest else return self, @tick)
}

// Of the notes on the screen, it's this voice's nearest to the tick. If the voice has none there,
// it's any voice's nearest, and the higher voice's on a tie.
spec fn is_nearest_in_view(
  note: Note,
  piece: Piece,
  camera: Camera,
  voice: Voice,
  tick: Size,
) -> Bool {
  every other: Note {
    if piece.has(other) and other.start < camera.end() and camera.tick_at(0) < other.end() {
      (gap, other_gap) = (ticks_away(note, tick), ticks_away(other, tick))
      if other.voice == voice {
        note.voice == voice and gap <= other_gap
      } else {
        note.voice == voice
          or gap < other_gap
          or (gap == other_gap and Int(note.voice) >= Int(other.voice))
      }
    }
  }
}

pub fn nearest_in_view(piece: Piece, camera: Camera, voice: Voice, tick: Size) -> Cursor {
  claim piece.has(result.note) and camera.shows(result.tick)
  claim is_nearest_in_view(result.note, piece, camera, voice, tick)

  in_view = piece.notes().filter(note => camera.shows_part_of(note))
  nearest = in_view.min_by(note => (note.voice != voice, ticks_away(note, tick), -Int(note.voice)))
    else panic("the camera never stops in a silence")
  within(nearest, tick.clamp(camera.tick_at(0), camera.end() - 1))
}
