// The piano roll: what can be seen of the piece at each pitch, in each column of the screen.
import ./camera { Camera, Columns, Zoom, framing }
import ./piece { Note, Piece, Pitch }
import ./sighting { Sighting, is_sighting, plays }
import ./tune { Position, Tune, total_units }

pub type Cell =
  | empty
  | haze(Note)  // a note that's too short to make out at this zoom
  | bar(Note)
  | seam(Note)  // a bar's last column, where it would otherwise run into the next bar

pub fn is_legible(note: Note, camera: Camera) -> Bool {
  note.length >= camera.zoom.ticks_per_column
}

// A column belongs to the note that sounds at its last tick, so two bars never compete for one.
fn bar_at(piece: Piece, camera: Camera, pitch: Pitch, column: Int) -> Note? {
  note = try piece.note_at(pitch, camera.tick_at(column + 1) - 1)
  if is_legible(note, camera) { note } else { none }
}

pub fn cell(piece: Piece, camera: Camera, pitch: Pitch, column: Int) -> Cell {
  if bar_at(piece, camera, pitch, column) is some(note) {
    runs_on = bar_at(piece, camera, pitch, column + 1) is some(next) and next != note
    return if runs_on { :seam(note) } else { :bar(note) }
  }

  (from, to) = (camera.tick_at(column), camera.tick_at(column + 1))
  faint = piece.lanes[pitch].first_where(note => {
    not is_legible(note, camera) and note.sounds_during(from, to)
  })

  if faint is some(note) { :haze(note) } else { :empty }
}

pub fn best_view(found: Sighting, columns: Columns) -> Camera {
  framing(found.first().start, found.last().end(), columns)
}

// The camera keeps room on either side of the cursor, so stepping along a sighting that's wider
// than this may push its first note off the smallest screen, or leave its last one unfinished.
pub const max_walk_columns = 48

// This leaves out the pitch names. view.stet claims that the roll always has this much room.
pub const columns_on_smallest_screen = 69

pub fn suits_a_walk(zoom: Zoom, found: Sighting) -> Bool {
  2 * total_units * zoom.ticks_per_column
    <= found.span()
    <= max_walk_columns * zoom.ticks_per_column
}

// In its best view, each note of any sighting is wholly on the screen. It's a solid bar from its
// first column on, apart from a seam that it may have in its last, which is never also its first.
pub proof fn is_seen_whole(
  found: Sighting,
  piece: Piece,
  tune: Tune,
  columns: Columns,
  at: Int,
  column: Int,
) {
  require is_sighting(found.notes, piece, tune, found.form), 0 <= at < 8

  spec view = best_view(found, columns)
  spec note = found.notes[at]
  spec from = view.column_of(note.start)
  spec to = view.column_of(note.end())
  claim 0 <= from and from + 2 <= to and to <= columns
  claim if from <= column < to - 1 { cell(piece, view, note.pitch, column) == :bar(note) }
  claim if column == to - 1 {
    cell(piece, view, note.pitch, column) == :bar(note)
      or cell(piece, view, note.pitch, column) == :seam(note)
  }

  // Unless the zoom is the closest, the sighting takes over 32 columns, and so each note over 2.
  sighting.takes_its_share(found, tune, at)
  prove note.length >= 2 * view.zoom.ticks_per_column
}

// She needs no tip to see it. With the cursor anywhere in the sighting, the camera keeps its start
// on the screen, and with the cursor in its last note, every note is there and two columns wide.
pub proof fn is_seen_whole_after_a_walk(
  found: Sighting,
  tune: Tune,
  before: Camera,
  tick: Size,
  at: Position,
) {
  require plays(found.notes, tune, found.form), suits_a_walk(before.zoom, found)
  require before.columns >= columns_on_smallest_screen, before.column_of(found.first().start) >= 0
  require found.first().start <= tick < found.last().end()

  spec view = before.following(tick)
  spec from = view.column_of(found.notes[at].start)
  spec to = view.column_of(found.notes[at].end())
  claim view.zoom == before.zoom and view.columns == before.columns
  claim 0 <= from and from + 2 <= to
  claim if tick >= found.last().start { to <= view.columns }

  // Each note takes at least two columns, and the last takes no more than the camera's margin.
  sighting.takes_its_share(found, tune, at)
  sighting.takes_its_share(found, tune, 7)
  prove found.notes[at].length >= 2 * view.zoom.ticks_per_column
  prove found.last().length <= 12 * view.zoom.ticks_per_column
  prove found.first().start <= found.notes[at].start and found.notes[at].end() <= found.last().end()
}

// In any view, a note that's two columns wide is a solid bar, apart from a seam in its last column.
pub proof fn wide_note_is_a_bar(piece: Piece, view: Camera, note: Note, column: Int) {
  spec from = view.column_of(note.start)
  spec to = view.column_of(note.end())

  require piece.has(note), from + 2 <= to, from <= column < to

  spec shown = cell(piece, view, note.pitch, column)
  claim shown == :bar(note) or (column == to - 1 and shown == :seam(note))
}

// At any zoom, a solid bar never runs straight into another note's.
pub proof fn bars_are_distinct(piece: Piece, camera: Camera, pitch: Pitch, column: Int) {
  claim if cell(piece, camera, pitch, column) is :bar(note) {
    match cell(piece, camera, pitch, column + 1) {
      :bar(next) | :seam(next) => next == note
      :haze(_) | :empty => true
    }
  }
}
