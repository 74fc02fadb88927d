// Helpers that run the view in a Session, with no terminal and no disk.
import colors { ColorSupport }
import extra/term_ui as ui
import extra/tui { Frame }
import ../app { App }
import ../helpers { claim_sighting }
import ../screen_reader { roll_rows, status_line, title }
import ../sighting { Sighting }
import ../snapshot { Snapshot }
import ../view

pub data Game {
  app: App,
  session: ui.Session,
  has_color: Bool = true,
  can_save: Bool = true,
  saved: Snapshot? = none,
}

pub fn Game.new(size: (Int, Int) = (80, 24), piece_number: u32 = 1) -> Game {
  Game { app: App.new(piece_number), session: ui.Session.new(size) }
}

// Returns the game that she'd come back to, on the smallest screen.
pub fn Game.resumed(self) -> Game {
  app = App.resume(@app.snapshot()) else panic("it's damaged")
  Game { ..Game.new((72, 16)), app, has_color: @has_color }
}

pub fn Game.press(edit self, keys: Str) -> Frame {
  @session.send_keys(keys, uses_alt: false)
  @session.render((edit provider) => with ui.View = edit provider {
    view.show(edit @app, @has_color, hunt => {
      if @can_save { @saved = hunt }
      @can_save
    })
  })
}

// This is quicker than `press`, since it paints nothing.
pub fn Game.tap(edit self, key: Char) {
  @app.act(view.action_for(:char(key)) else panic("no such key"))
}

// Returns the status line after these keys, and the score in the title.
pub fn Game.answer(edit self, keys: Str) -> (Text, Text) {
  screen = @press(keys).text()
  score = title(screen).cut_text("found, ").1 else panic("the title has no score")
  (status_line(screen), score)
}

pub fn screen_after(keys: Str, size: (Int, Int) = (80, 24)) -> Text {
  var game = Game.new(size)
  game.press(keys).text()
}

// It zooms in first, so that the cursor skips no note.
pub fn Game.find_all(edit self, sightings: [Sighting]) {
  _ = @press("+")
  for found in sightings { claim_sighting(edit @app, found) }
}

// Returns whether the sighting is whole on the screen with its notes apart, in 256 colors, in
// sixteen and under NO_COLOR.
pub fn Game.shows_whole(edit self, found: Sighting) -> Bool {
  for support in [ColorSupport.no_color, :ansi16, :ansi256] {
    @has_color = support != :no_color
    painted = roll_rows(@press(""))
    if not screen_reader.shows_whole(painted, support, found.notes, @app) { return false }
  }

  true
}
