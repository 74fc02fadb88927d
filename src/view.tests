// A Session runs the view with no terminal.
import ./composer
import ./helpers { down, guess, home, opening_find, walk_to }
import ./screen_reader { rows_above_status, status_line }
import ./play/session { Game }

// Piece 8119 has an accident in the tenor, whose middle note alone is the alto's.
test "on the smallest screen, a tip shows all of a sighting that leaves the cursor's voice" {
  var game = Game.new((72, 16), 8119)
  planted = composer.compose(8119).planted
  accident = copy game.app.sightings.first_where(found => not planted.has(found))
    else panic("piece 8119 no longer has an accident, so choose another")
  _ = game.press("+")
  walk_to(edit game.app, accident.first())
  _ = game.press("t")
  expect game.app.notice == :tip(accident)
  expect game.shows_whole(accident)
}

test "every page says Not saved until a later save has kept everything" {
  var game = Game { ..Game.new((72, 16), 4_294_967_295), can_save: false }
  expect not game.press("").text().contains("Not saved")
  for keys in [each("t", opening_find), "l", "?", "x", "f", "q", "f", "f"] {
    expect game.press(keys).text().contains("Not saved")
  }

  game.session.resize((40, 10))
  expect game.press("").text().contains("Not saved")
  game.session.resize((72, 16))
  game.can_save = true
  expect not game.press("Gt").text().contains("Not saved") and game.saved == game.app.snapshot()
}

test "if saves fail, a tip that she's had before doesn't say Not saved, though q asks" {
  var game = Game.new()
  _ = game.press("t")
  game.can_save = false
  expect not game.press("t").text().contains("Not saved")
  expect game.press("q").text().contains("Press q again") and not game.session.has_quit()
}

// A resize would move this view, to make room beside the cursor.
test "on a screen of the same size, a resumed hunt keeps a view with the cursor at its edge" {
  var left = Game.new((72, 16), 105)
  before = left.press("t-{down}{home}")
  expect left.app.camera.following(left.app.cursor.tick) != left.app.camera

  var back = left.resumed()
  expect rows_above_status(back.press("")) == rows_above_status(before)
}

test "if a miss can't be saved, the title says so unless it was free, and q asks either way" {
  (keys, is_charged) = each((guess, true), (" h ", false))
  var game = Game.new()
  _ = game.press(opening_find + guess)
  game.can_save = false
  expect game.press(keys).text().contains("Not saved") == is_charged
  expect game.press("q").text().contains("Press q again") and not game.session.has_quit()
}

test "a resumed hunt's greeting says that a mark is set, though it's off the screen" {
  var game = Game { ..Game.new((72, 16), 105), has_color: each(true, false) }
  _ = game.press("{opening_find} ]]]]q")
  game = game.resumed()
  expect game.answer("").0 == "Welcome back: 1 of 24 found, 10 points. A mark is set (Esc cancels)."

  _ = game.press("\x1bq")
  game = game.resumed()
  expect game.answer("").0 == "Welcome back: 1 of 24 found, 10 points."
  expect game.answer(" ").1 == "10 points" and game.app.mark == game.app.cursor.note
}

test "the longest greeting fits the smallest screen" {
  var game = Game.new((72, 16), 105)
  game.find_all(copy game.app.sightings[1..])
  game.tap(' ')
  game = game.resumed()
  expect game.answer("").0
    == "Welcome back: 23 of 24 found, {game.app.hunt.score()} points. A mark is set (Esc cancels)."
}

type Step = key(u8) | space | come_back
type Steps = List<Step> where it.size <= 24

test "she never has a mark that the screen hasn't mentioned in this sitting" (
  steps: Steps,
  has_color: Bool,
) {
  set_time_limit(120s)
  keys = "hjkl[]gG+-t?xf\r\x7f"
  var game = Game { ..Game.new((72, 16)), has_color }, was_told = false
  _ = game.press(opening_find)
  for step in steps {
    match step {
      :key(choice) => _ = game.press("{Char(keys[choice % keys.size])}")
      :space => _ = game.press(" ")
      :come_back => game = game.resumed()
    }

    if step is :come_back or game.app.mark is none { was_told = false }
    line = status_line(game.press("").text())
    if line.ends_with("Now mark the other end, or press Esc.")
        or line.ends_with(" A mark is set (Esc cancels).") {
      was_told = true
    }

    expect was_told == (game.app.mark is not none)
  }
}
