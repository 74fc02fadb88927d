// What the hunt's screen shows, at any size and with or without color.
import ../composer
import ../disguise
import ../helpers { claim_sighting, opening_find }
import ../piece
import ../screen_reader { line_above_status, roll_rows, ruler, title }
import ./session { Game, screen_after }

test "the screen shows the tune in each form, the roll and the keys" {
  screen = screen_after("", each((80, 24), (72, 16), (200, 60)))
  for part in ["THE TUNE", "upside down", "backward", "both", "▏1", "▏2", "C4", "q quit"] {
    expect screen.contains(part)
  }
}

test "the first screen says what to do" { expect screen_after("").contains("Press Space on") }

test "any keys on any size of screen can be drawn" (keys: List<u8>, columns: u8, rows: u8) {
  set_time_limit(120s)
  choices = "hjkl[]gG+-- t?xf\r"
  var game = Game.new((60 + Int(columns) % 100, 10 + Int(rows) % 50))
  for key in keys.first_items(30) {
    at = key % choices.size
    expect not game.press(choices[at..at + 1]).text().is_blank()
  }
}

test "the title counts the finds, and a taller screen lists them" {
  at_first = title(screen_after(""))
  expect at_first.starts_with("Piece 1  ━·") and at_first.ends_with("0 of 24 found, 0 points")

  screen = screen_after("{opening_find}G", each((80, 25), (80, 50)))
  expect screen.contains("Piece 1  ◆·") and screen.contains("·━ ")
  expect screen.contains("1 of 24 found, 10 points")
  expect screen.contains("bar   1  plain, in the alto")
}

test "the title says that all are found only after the last, which here is an accident" {
  var game = Game.new((72, 16), 23)
  planted = composer.compose(23).planted
  _ = game.press("+")
  for count, found in game.app.sightings.sorted_by(found => not planted.has(found)) {
    expect game.press("").text().contains(" {count} of 25 found")
    claim_sighting(edit game.app, found)
  }

  screen = game.press("t").text()
  expect screen.contains("All 25 found") and screen.contains("nothing left to find")
}

test "the farthest zoom shows the whole piece" {
  expect ruler(screen_after("------")).words().list() == ["▏1", "▏65", "▏129", "▏193"]
}

test "the ruler doesn't cut bar 129's number short at the right edge" {
  // This scrolls bar 129 to the last three columns, which have no room for its number.
  var game = Game.new((72, 16))
  _ = game.press("----")
  while game.app.camera.column_of(128 * piece.ticks_per_bar) > 66 { game.tap('l') }
  expect ruler(game.press("").text()).words().last() == "▏"
}

// At the right edge, "stretched ×64" used to be cut to "stretched ×6".
test "a name under the roll is never cut short, wherever it scrolls to" {
  var game = Game.new((each(72..76), 16))
  giant = composer.compose(1).planted[1]
  _ = game.press("")
  claim_sighting(edit game.app, giant)

  var labels = Set<Text>()
  _ = game.press("kkg---")
  while game.app.cursor.tick < giant.first().end() + 20 * piece.ticks_per_bar {
    labels.add(line_above_status(game.press("l").text()).trim())
  }

  expect labels == Set.of(["", "◆", "◆ {disguise.name(giant)}"])
}

test "on a narrow screen, the list of finds leaves out voices that it would cut short" {
  var game = Game.new((72, 25), 288), shortened = 0
  _ = game.press("+")
  for found in copy game.app.sightings {
    claim_sighting(edit game.app, found)
    listed = line_above_status(game.press("").text())
    if listed.ends_with("  {disguise.name_with_voices(found)}") { continue }
    expect listed.ends_with("  {disguise.name(found)}")
    shortened += 1
  }

  expect shortened > 0
}

test "without color, the cursor and the haze have their own characters" {
  var game = Game { ..Game.new(), has_color: false }
  near = game.press("").text()
  expect near.count("●") == 1 and game.press("-----").text().count("░") > near.count("░") + 100
}

test "without color, a find is brighter than the other notes" {
  var game = Game { ..Game.new(), has_color: false }, bright_cells = List<Int>()
  for keys in ["llllllll", "g{opening_find}l"] {
    _ = game.press(keys)
    for _ in 0..8 { game.app.light_next_note() }
    runs = roll_rows(game.press("")).flat_map(row => row)
    bright_cells.push(runs.filter(run => not run.style.dim).sum(run => run.text.char_count()))
  }

  expect bright_cells[1] == bright_cells[0] + 32
}
