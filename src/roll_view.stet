// Painting the piano roll, with its ruler and its pitch names.
import extra/tui { Color, Frame }
import ./app { App }
import ./camera { Camera }
import ./disguise
import ./palette { Shades, ink }
import ./piece {
  Note, Pitch, Voice, bar_count, pitch_count, pitch_name, ticks_per_bar, total_ticks,
}
import ./pixels { Pixel }
import ./planting { register }
import ./roll
import ./sighting { plays }

// For the pitch names, to the left of the roll.
pub const gutter = 3

// This many rows hold all that one voice sings, along with its part in any shared tune.
pub const min_rows = 7

// Returns how many of these rows the roll can use, with either one or two pitches in each.
pub fn rows_within(available: Int) -> Int {
  if available >= pitch_count { pitch_count } else { min(available, pitch_count / 2) }
}

// The background is striped, and each stripe has its first bar's number on the ruler.
fn bars_per_stripe(camera: Camera) -> Int { max(camera.zoom.ticks_per_column / 2, 1) }

pub fn draw_ruler(edit frame: Frame, row: Int, app: App) {
  for stripe in 0..bar_count / bars_per_stripe(app.camera) {
    bar = stripe * bars_per_stripe(app.camera)
    column = app.camera.column_of(bar * ticks_per_bar)
    if 0 <= column < app.camera.columns {
      // Part of a number would be taken for another bar's.
      label = "▏{bar + 1}"
      has_room = column + label.char_count() <= app.camera.columns
      frame.put(gutter + column, row, if has_room { label } else { "▏" }, ink(palette.quiet))
    }
  }
}

// Returns whether the column is part of the passage from the mark to the cursor.
fn is_selected(app: App, column: Int) -> Bool {
  (mark, note) = (app.mark else return false, app.cursor.note)
  from = app.camera.column_of(min(mark.start, note.start))
  from <= column < app.camera.column_of(max(mark.end(), note.end()))
}

fn backdrop(app: App, column: Int) -> Color {
  tick = app.camera.tick_at(column)
  if column == app.camera.column_of(app.cursor.tick) { return palette.cursor_beam }
  if is_selected(app, column) { return palette.selection }
  is_striped = tick < total_ticks and tick / ticks_per_bar / bars_per_stripe(app.camera) % 2 == 1
  if is_striped { palette.stripe } else { palette.night }
}

// Returns the note's colors if it's picked out from its voice.
fn highlight(app: App, note: Note) -> Shades? {
  if app.mark == note { return palette.mark }
  if app.is_lit(note) { return palette.gold }
  if note == app.cursor.note { palette.cursor } else { none }
}

fn pixel(app: App, pitch: Pitch, column: Int) -> Pixel {
  // The cursor shows even where its note is lost in the haze.
  if pitch == app.cursor.note.pitch and column == app.camera.column_of(app.cursor.tick) {
    return :cursor
  }

  match roll.cell(app.hunt.piece, app.camera, pitch, column) {
    :empty => :blank
    :haze(note) | :seam(note) => :faint(highlight(app, note) else palette.shades_of(note.voice))
    :bar(note) => if highlight(app, note) is some(shades) {
      :highlighted(shades)
    } else {
      :solid(palette.shades_of(note.voice))
    }
  }
}

// Counts from the top, with two pitches in each row.
fn row_of(pitch: Pitch) -> Int { (pitch_count - 1 - pitch) / 2 }

// Returns whether the pitch is in view, with two pitches in each row.
spec fn is_in_rows(pitch: Int, hidden_above: Int, rows: Int) -> Bool {
  top = pitch_count - 1 - 2 * hidden_above
  top - 2 * rows < pitch <= top
}

// If the rows can't hold every pitch, they're centered on the cursor's voice.
fn rows_above_voice(rows: Int, voice: Voice) -> Int {
  // They hold all of its register, and the step beyond it that a shared tune may take.
  claim if rows >= min_rows {
    every pitch in 0..pitch_count {
      if register(voice).0 - 1 <= pitch <= register(voice).1 + 1 { is_in_rows(pitch, result, rows) }
    }
  }

  (low, high) = register(voice)
  (row_of((low + high) / 2) - rows / 2).clamp(0, max(pitch_count / 2 - rows, 0))
}

fn rows_hidden_above(rows: Int, app: App) -> Int {
  // A tip or the logbook shows every note of its sighting, whichever voices they're in.
  claim if app.notice is some(:tip(shown) | :revisit(shown)) {
    if rows >= min_rows and plays(shown.notes, app.hunt.tune, shown.form) {
      every note in shown.notes { is_in_rows(note.pitch, result, rows) }
    }
  } else {
    result == rows_above_voice(rows, app.cursor.note.voice)
  }

  usual = rows_above_voice(rows, app.cursor.note.voice)
  some(:tip(shown) | :revisit(shown)) = app.notice else return usual

  // The roll moves no farther than it has to, since the next key brings it back.
  (low, high) = shown.pitch_range()
  usual.clamp(row_of(low) + 1 - rows, row_of(high))
}

pub fn draw(edit frame: Frame, top: Int, rows: Int, app: App, has_color: Bool) {
  pitches_per_row = if rows == pitch_count { 1 } else { 2 }
  hidden = rows_hidden_above(rows, app)
  for row in 0..rows {
    upper = pitch_count - 1 - (hidden + row) * pitches_per_row
    lower = upper - (pitches_per_row - 1)
    for pitch in lower..=upper {
      if pitch % 7 == 0 {
        frame.put(0, top + row, pitch_name(pitch), ink(palette.quiet))
      }
    }

    for column in 0..app.camera.columns {
      (above, below) = (pixel(app, upper, column), pixel(app, lower, column))
      (text, style) = if has_color {
        pixels.in_color(above, below, backdrop(app, column))
      } else {
        pixels.without_color(above, below)
      }

      frame.put(gutter + column, top + row, text, style)
    }
  }
}

// Names each find beneath its notes. A name that would run into the next one, or off the screen,
// shrinks to a diamond.
pub fn draw_names(edit frame: Frame, row: Int, app: App) {
  var next_column = app.camera.columns + 1
  for _, find in reverse app.hunt.finds_by_start() {
    column = max(app.camera.column_of(find.first().start), 0)
    is_on_screen = column < app.camera.columns and app.camera.column_of(find.last().end() - 1) >= 0
    if not is_on_screen { continue }

    label = "◆ {disguise.name(find)}"
    has_room = column + label.char_count() < next_column
    frame.put(
      gutter + column,
      row,
      if has_room { label } else { "◆" },
      palette.bright(palette.gold),
    )
    next_column = column
  }
}
