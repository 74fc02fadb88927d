// How far the hunt has come: the score, a map of the piece, and a list of finds.
import extra/tui { Frame }
import ./app { App }
import ./disguise
import ./palette { bright, ink }
import ./piece { total_ticks }

pub const not_saved = "Not saved"

// This follows the title of every page.
pub fn warning(app: App) -> Text {
  if app.is_unsaved { "  {not_saved}" } else { "" }
}

pub fn summary(app: App) -> Text {
  found = app.hunt.finds.size
  count = if app.is_complete() { "All {found}" } else { "{found} of {app.sightings.size}" }
  "{count} found, {app.hunt.score().with_noun("point")}"
}

// The map shows the whole piece, with the part that's on the screen and a diamond for each find.
fn draw_map(edit frame: Frame, left: Int, row: Int, width: Int, app: App) {
  from = app.camera.tick_at(0) * width / total_ticks
  to = (min(app.camera.tick_at(app.camera.columns), total_ticks) * width).ceil_div(total_ticks)
  frame.put(left, row, "·".repeat(width), ink(palette.quiet))
  frame.put(left + from, row, "━".repeat(to - from), ink(palette.text))
  for find in app.hunt.finds {
    frame.put(left + find.first().start * width / total_ticks, row, "◆", bright(palette.gold))
  }
}

pub fn draw_title(edit frame: Frame, row: Int, app: App) {
  title = "Piece {app.piece_number}"
  frame.put(0, row, title, ink(palette.text))
  frame.append(warning(app), bright(palette.mark))

  // The map leaves room for the longest score, so that it doesn't move as the score grows.
  score_columns = 28
  left = title.size + warning(app).size + 2
  draw_map(edit frame, left, row, frame.columns - left - score_columns, app)
  score = summary(app)
  style = if app.is_complete() { bright(palette.gold) } else { ink(palette.text) }
  frame.put(frame.columns - score.size, row, score, style)
}

// Lists as many of the latest finds as fit, newest first.
pub fn draw_finds(edit frame: Frame, top: Int, rows: Size, app: App) {
  for index, find in app.hunt.finds.last_items(rows).reversed() {
    bar = "{find.bar()}".pad_start(3)
    place = "   bar {bar}  "
    name = disguise.name_within(find, frame.columns - place.size)
    frame.put(0, top + index, place + name, ink(palette.quiet))
  }
}
