// The logbook, which f opens. What q does there is in quitting.tests.
import ../disguise
import ../helpers {
  down, find_after_tip, guess, home, not_the_tune, opening_find, reminder, right, two_finds, up,
}
import ../screen_reader { line_above_status, logbook_rows, status_line, title }
import ../view
import ./session { Game }

test "the logbook counts what's still hidden, under each kind that's true of it" {
  var game = Game.new(each((80, 24), (72, 16)), 105)
  expect game.press("f").text().contains("24 in all, 1 plain,")
  screen = game.press("f{two_finds} f").text()
  expect screen.lines()[2..4].map(line => line.trim()) == [
    "Still hidden: 22 in all, 0 plain, 12 upside down, 12 backward,",
    "10 stretched, 6 quickened, 8 shared",
  ]

  expect screen.contains(view.logbook_key_line) and screen.contains("17 points")

  // A sighting that a tip has shown is hidden until she claims it.
  expect game.press("ftf").text().contains("22 in all")
}

test "the logbook lists her finds, and Enter shows one whole with her mark and score kept" {
  var game = Game.new((80, 24), 105)
  expect logbook_rows(game.press("{two_finds} f").text())
    == ["bar 1 plain 10", "> bar 7 quickened ×2 7 tip"]

  screen = game.press("{up}\r").text()
  expect screen.contains("alto C5, bar 2   Now mark the other end") and screen.contains("17 points")
  opening = copy game.app.hunt.finds[0]
  expect game.shows_whole(opening) and game.app.cursor.note == opening.notes[4]
  expect game.app.mark == game.app.hunt.finds[1].last()

  // She was in the soprano, but the alto is her own voice now.
  expect status_line(game.press("]]]").text()).starts_with("alto ")
}

test "Enter leaves the logbook, so a second Enter is a mark and may be a miss" {
  var game = Game.new((72, 16), 105)
  expect game.answer("{opening_find}]] f\r") == ("alto C5, bar 2   {reminder}", "10 points")
  expect game.answer("\r") == ("-2 {not_the_tune}", "8 points")
}

test "on a note that two finds share, the status names the later, though she chose the other" {
  var game = Game.new((80, 24), 63336)
  expect game.answer("]]]]]]]t{find_after_tip}").0 == "+5 plain, in the alto"
  expect game.answer("t{find_after_tip}").0 == "+10 upside down, backward, in the alto"

  page = game.press("f{up}").text()
  expect title(page).ends_with("2 of 25 found, 15 points")
  expect logbook_rows(page).has("> bar 16 plain 5 tip")
  expect game.answer("\r").0 == "alto E4, bar 17   upside down, backward"
}

test "on the smallest screen, a full logbook begins at her latest find and reaches every row" {
  var game = Game.new((72, 16), 105)
  all = copy game.app.sightings
  game.find_all(all[10..] + all[..10])
  rows = all.map(found => "> bar {found.bar()} {disguise.name(found)} {disguise.points(found)}")
  expect rows[0].starts_with("> bar 1 ") and rows[23].starts_with("> bar 253 ")

  expect logbook_rows(game.press("f").text()).has(rows[9])
  (back, forward) = each((up, down), ("k", "j"))
  for step in 1..=12 {
    expect logbook_rows(game.press(back).text()).has(rows[max(9 - step, 0)])
  }

  for step in 1..=26 {
    expect logbook_rows(game.press(forward).text()).has(rows[min(step, 23)])
  }
}

test "on the smallest screen, the sum of her misses takes no row from a full logbook" {
  var game = Game.new((72, 16), 105)
  game.find_all(game.app.sightings)
  _ = game.press("g{guess.repeat(3)}f")
  for _ in 0..24 {
    page = game.press("k").text()
    expect logbook_rows(page).size == 7 and line_above_status(page).trim() == "Lost on misses: 6"
  }
}

// Piece 8119 has a sighting that leaves the rows of its fifth note's voice.
test "on the smallest screen, the logbook shows each find whole" {
  var game = Game.new((72, 16), 8119)
  all = copy game.app.sightings
  game.find_all(all)
  for back, found in all.reversed() {
    _ = game.press("f{"k".repeat(back)}\r")
    expect game.shows_whole(found)
  }
}

test "an empty logbook says so and has nothing to choose, and q quits from it" {
  var game = Game.new()
  screen = game.press("f").text()
  expect screen.contains("No finds yet.") and game.press("jk\r").text() == screen
  _ = game.press("q")
  expect game.session.has_quit()
}

test "Esc or f leaves the logbook with nothing changed" {
  var game = Game.new((72, 16), 105)
  screen = game.press(two_finds + each("", " l", "t")).text()
  before = copy game.app
  expect game.press("fk").text() != screen
  expect game.press(each("\x1b", "f")).text() == screen and game.app == before
}

test "the hunt's other keys do nothing in the logbook" {
  var game = Game.new((80, 24), 105)
  _ = game.press("{two_finds} f")
  before = copy game.app
  for key in "hl[]HLgG+- t?x\x7f\x08".char_list().map(char => "{char}") + [right, home] {
    _ = game.press(key)
    expect game.app == before
  }
}
