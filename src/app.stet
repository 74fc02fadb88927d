// The state of a game, and what the player can do to it. This module knows nothing about keys.
import ./camera { Camera, Columns, Zoom }
import ./composer
import ./cursor { Cursor }
import ./hunt { Hunt }
import ./piece { total_ticks }

pub type Action =
  | next_note
  | previous_note
  | voice_above
  | voice_below
  | page_forward
  | page_back
  | to_start
  | to_end
  | zoom_in
  | zoom_out

pub type App {
  pub readonly piece_number: u32,
  pub readonly hunt: Hunt,
  pub readonly cursor: Cursor,
  pub readonly camera: Camera,
}

// The same number always gives the same game.
pub fn App.new(piece_number: u32) -> App {
  composition = composer.compose(piece_number)
  App {
    piece_number,
    hunt: Hunt.new(composition.piece, composition.tune),
    cursor: cursor.on(composition.planted[0].first()),
    camera: Camera { zoom: :sixteenth, left: 0, columns: camera.min_columns },
  }
}

pub fn App.resize(edit self, columns: Columns) {
  @camera = Camera { ..@camera, columns }.following(@cursor.tick)
}

pub fn App.act(edit self, action: Action) {
  half_screen = @camera.columns / 2 * @camera.zoom.ticks_per_column
  match action {
    :next_note => @step_to(@cursor.next(@hunt.piece, @camera))
    :previous_note => @step_to(@cursor.previous(@hunt.piece, @camera))
    :voice_above => @step_to(@cursor.in_neighbor(@hunt.piece, 1))
    :voice_below => @step_to(@cursor.in_neighbor(@hunt.piece, -1))
    :page_forward => @scroll_by(half_screen)
    :page_back => @scroll_by(-half_screen)
    :to_start => @scroll_by(-total_ticks)
    :to_end => @scroll_by(total_ticks)
    :zoom_in => if @camera.zoom.closer() is some(zoom) { @show(@cursor, zoom) }
    :zoom_out => if @camera.zoom.farther() is some(zoom) { @show(@cursor, zoom) }
  }
}

// The cursor moves over the piece, which stays still if it can.
fn App.step_to(edit self, target: Cursor) {
  @cursor = target
  @camera = @camera.following(target.tick)
}

fn App.scroll_by(edit self, ticks: Int) {
  @show(@cursor.moved_by(@hunt.piece, ticks), @camera.zoom)
}

// The piece moves under the cursor, which stays in its column if it can.
fn App.show(edit self, target: Cursor, zoom: Zoom) {
  @camera = camera.placing(target.tick, @camera.column_of(@cursor.tick), zoom, @camera.columns)
  @step_to(target)
}
