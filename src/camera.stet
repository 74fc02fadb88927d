// Which part of the piece is on the screen, and at what zoom.
import ./piece { Note, Piece, total_ticks }

// From the closest to the farthest, at which the whole piece takes 64 columns.
pub table Zoom  | ticks_per_column: Int {
  thirty_second | 1
  sixteenth     | 2
  eighth        | 4
  quarter       | 8
  half          | 16
  bar           | 32
  two_bars      | 64
  four_bars     | 128
}

pub fn Zoom.closer(self) -> Zoom? { Zoom.all.get(Int(self) - 1) }
pub fn Zoom.farther(self) -> Zoom? { Zoom.all.get(Int(self) + 1) }

pub table Direction | sign: Int {
  back              | -1
  forward           | 1
}

// Any sighting fits in this many columns with its notes distinct, so no camera is narrower.
pub const framing_columns = 64
pub type Columns = Int where it >= framing_columns

// `left` is the number of columns of the piece that are off the screen to the left.
pub data Camera { zoom: Zoom, left: Size, columns: Columns }

// The result may be off the screen on either side.
pub fn Camera.column_of(self, tick: Size) -> Int { tick / @zoom.ticks_per_column - @left }

// Returns the first tick in this column of the screen.
pub fn Camera.tick_at(self, column: Int) -> Int { (@left + column) * @zoom.ticks_per_column }

// This is the first tick after the screen.
pub fn Camera.end(self) -> Int { @tick_at(@columns) }

pub spec fn Camera.shows(self, tick: Int) -> Bool { @tick_at(0) <= tick < @end() }

pub fn Camera.shows_part_of(self, note: Note) -> Bool { note.sounds_during(@tick_at(0), @end()) }

pub spec fn Camera.is_within_piece(self) -> Bool { @left == 0 or @end() <= total_ticks }

// Returns a camera that has this tick in this column, or as near as the ends of the piece allow.
pub fn placing(tick: Size, column: Int, zoom: Zoom, columns: Columns) -> Camera {
  max_left = max(total_ticks / zoom.ticks_per_column - columns, 0)
  Camera { zoom, left: (tick / zoom.ticks_per_column - column).clamp(0, max_left), columns }
}

// Scrolls no more than it takes to show this tick, with some room on either side.
pub fn Camera.following(self, tick: Size) -> Camera {
  claim if tick < total_ticks { 0 <= result.column_of(tick) < result.columns }

  margin = @columns / 6
  placing(tick, @column_of(tick).clamp(margin, @columns - 1 - margin), @zoom, @columns)
}

// Returns the view after a scroll, and the tick that the cursor lands on, half a screen from
// `tick`.
pub fn Camera.scrolled(self, tick: Size, direction: Direction) -> (Camera, Size) {
  proved require @is_within_piece()
  claim result.0.zoom == @zoom and result.0.columns == @columns and result.0.is_within_piece()
  claim if @shows(tick) and tick < total_ticks {
    moved = direction.sign * (result.0.left - @left)
    is_at_end = if direction is :forward { @end() >= total_ticks } else { @left == 0 }
    if is_at_end { moved == 0 } else { 0 < moved <= @columns / 2 }
  }

  half = @columns / 2
  landing = (tick + direction.sign * half * @zoom.ticks_per_column).clamp(0, total_ticks - 1)
  view = placing(landing, @column_of(tick), @zoom, @columns).following(landing)

  // Making room beside the cursor may shorten a scroll, but mustn't lengthen it.
  (Camera { ..view, left: view.left.clamp(@left - half, @left + half) }, landing)
}

// If no note is on the screen, this goes on just far enough to show one. Where the music has run
// out, it comes back instead.
pub fn Camera.past_silence(self, piece: Piece, direction: Direction) -> Camera {
  proved require @is_within_piece()
  claim result.zoom == @zoom and result.columns == @columns and result.is_within_piece()
  claim if result.left > @left {
    piece.is_silent(
      if direction is :forward { @tick_at(0) } else { 0 },
      result.tick_at(@columns - 1),
    )
  }

  claim if result.left < @left {
    piece.is_silent(result.tick_at(1), if direction is :back { @end() } else { total_ticks })
  }

  notes = piece.notes()
  if notes.any(note => @shows_part_of(note)) { return self }

  later = notes.filter(note => note.start >= @end()).map(note => Int(note.start)).min()
  earlier = notes.filter(note => note.start < @end()).map(note => note.end() - 1).max()
  edge = if direction is :forward { later else earlier } else { earlier else later }
  tick = edge else panic("a piece has notes")
  placing(tick, @column_of(tick).clamp(0, @columns - 1), @zoom, @columns)
}

// Returns the closest view of `from..to`, with that in the middle.
pub fn framing(from: Size, to: Size, columns: Columns) -> Camera {
  require from < to <= total_ticks
  claim result.columns == columns
    and 0 <= result.column_of(from)
    and result.column_of(to) <= columns
  claim result.zoom.ticks_per_column == 1 or to - from > 32 * result.zoom.ticks_per_column

  zoom = Zoom.all.first_where(zoom => to - from <= framing_columns * zoom.ticks_per_column)
    else panic("the whole piece fits at the farthest zoom")
  width = to / zoom.ticks_per_column - from / zoom.ticks_per_column
  placing(from, (columns - width) / 2, zoom, columns)
}
