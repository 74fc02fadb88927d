// A Session runs the view with no terminal.
import ./composer
import ./disguise
import ./helpers {
  down, find_after_tip, guess, home, not_the_tune, opening_find, two_finds, walk_to,
}
import ./piece { Note }
import ./screen_reader { logbook_rows, roll_rows, rows_above_status, status_line, title }
import ./sighting { Sighting }
import ./play/session { Game, screen_after }

// Returns the number of cells in the roll that are drawn in gold.
fn lit_cells(frame: Frame) -> Int {
  gold = tui.Color.numbered(palette.gold.bar)
  runs = roll_rows(frame).flat_map(row => row)
  runs.filter(run => run.style.color == gold).sum(run => run.text.char_count())
}

test "marking the opening's ends lights it up a note at a time, and names it" {
  var game = Game.new()
  expect game.press(" ").text().contains("Now mark the other end")
  frame = game.press("lllllll\r")
  expect frame.text().contains("+10 plain, in the alto") and frame.text().contains("◆ plain")

  var lit: List<Int> = [lit_cells(frame)]
  for _ in 0..8 {
    game.session.advance(lighting_beat)
    lit.push(lit_cells(game.press("")))
  }

  expect lit[0] == 0 and lit.is_sorted() and 0 < lit[4] < lit[7]
  expect lit_cells(game.press("l")) == 32
  expect game.session.next_timeout() is none
}

test "a find's name comes back when the cursor is on it" {
  expect status_line(screen_after("{opening_find}h")).contains("plain")
  expect not status_line(screen_after("{opening_find}l")).contains("plain")
}

test "claiming it again, from either end, scores nothing" {
  var game = Game.new()
  expect game.press("{opening_find} hhhhhhh ").text().contains("Found before: plain")
  expect game.app.hunt.score() == 10
}

test "a wrong claim is refused, and clears the mark" {
  var game = Game.new()
  expect game.press(" lll ").text().contains("That isn't the tune")
  expect game.app.mark is none and game.app.hunt.score() == 0
}

test "Esc takes a mark back, and so does marking the same note" {
  var game = Game.new()
  _ = game.press(each(" \x1b", "  "))
  expect game.app.mark is none and game.app.notice is none
}

test "a tip names a disguise and halves its points" {
  expect screen_after("t").contains("The cursor is in one: plain")
  expect screen_after("tt{find_after_tip}").contains("+5 plain")
  expect screen_after("{opening_find}t").contains("1 of 24 found, 10 points")
}

// With only a few sightings in play, one is often claimed twice, or claimed after its tip.
type Early = Int where 0 <= it < 4
type Move = find(Early) | miss(Early, is_backward: Bool) | tip | wander(u8) | resize(u8, u8) | wait
type Moves = List<Move> where it.size <= 24

test "whatever she does, the title agrees with a plain tally of her finds and misses" (
  moves: Moves,
) {
  set_time_limit(120s)
  var game = Game.new(), claimed = List<Sighting>(), tipped = List<Sighting>(), points = 0
  var paid_for = List<Set<Note>>()
  for move in moves {
    var missed = Set<Note>()
    match move {
      :find(index) => {
        found = copy game.app.sightings[index]
        _ = game.press("\x7f+++++++")
        for end in [found.last(), found.first()] {
          walk_to(edit game.app, end)
          _ = game.press(" ")
        }

        if not claimed.has(found) {
          points += disguise.points(found) / if tipped.has(found) { 2 } else { 1 }
        }

        claimed.push_unique(found)
      }
      :miss(index, is_backward) => {
        ends = copy game.app.sightings[0].notes[index..index + 2]
        _ = game.press("\x7f+++++++")
        for end in if is_backward { ends.reversed() } else { ends } {
          walk_to(edit game.app, end)
          _ = game.press(" ")
          missed.add(end)
        }
      }
      :tip => {
        _ = game.press("t")
        some(:tip(hidden)) = copy game.app.notice else panic("there's no tip")
        tipped.push(hidden)
      }
      :wander(choice) => {
        miss = "\x7f+++++++ l "  // Two neighboring notes are never a sighting's ends.
        keys = ["h", "j", "k", "l", "[", "]", "g", "G", "+", "-", "?t", "x", "\x7f ", miss]
        from = game.app.cursor.note
        _ = game.press(keys[choice % keys.size])
        if keys[choice % keys.size] == miss { missed.extend([from, game.app.cursor.note]) }
      }
      :resize(columns, rows) => for size in [
        (40, 10),
        (72 + Int(columns) % 60, 16 + Int(rows) % 30),
      ] {
        game.session.resize(size)
        _ = game.press("")
      }
      :wait => game.session.advance(lighting_beat)
    }

    if missed.size == 2 and points > 0 and not paid_for.has(missed) {
      points = max(points - 2, 0)
      paid_for.push(missed)
    }

    score = if points == 1 { "1 point" } else { "{points} points" }
    expect title(game.press("").text()).ends_with(" {claimed.size} of 24 found, {score}")
    expect game.app.hunt.finds == claimed
    expect (game.saved?.finds else []) == claimed
    expect Set.of(game.saved?.tipped else []) == Set.of(tipped)
    expect (game.saved?.misses else []).map(miss => Set.of([miss.from, miss.to])) == paid_for
  }
}

// Piece 8119 has an accident in the tenor, whose middle note alone is the alto's.
test "on the smallest screen, a tip shows all of a sighting that leaves the cursor's voice" {
  var game = Game.new((72, 16), 8119)
  planted = composer.compose(8119).planted
  accident = copy game.app.sightings.first_where(found => not planted.has(found))
    else panic("piece 8119 no longer has an accident, so choose another")
  _ = game.press("+")
  walk_to(edit game.app, accident.first())
  _ = game.press("t")
  expect game.app.notice == :tip(accident)
  expect game.shows_whole(accident)
}

test "Backspace takes a mark back, whichever byte the terminal sends for it" {
  var game = Game.new()
  expect game.press(" ").text().contains("Now mark the other end")
  _ = game.press(each("\x7f", "\x08"))
  expect game.app.mark is none
}

test "every page says Not saved until a later save has kept everything" {
  var game = Game { ..Game.new((72, 16), 4_294_967_295), can_save: false }
  expect not game.press("").text().contains("Not saved")
  for keys in [each("t", opening_find), "l", "?", "x", "f", "q", "f", "f"] {
    expect game.press(keys).text().contains("Not saved")
  }

  game.session.resize((40, 10))
  expect game.press("").text().contains("Not saved")
  game.session.resize((72, 16))
  game.can_save = true
  expect not game.press("Gt").text().contains("Not saved") and game.saved == game.app.snapshot()
}

test "if saves fail, a tip that she's had before doesn't say Not saved, though q asks" {
  var game = Game.new()
  _ = game.press("t")
  game.can_save = false
  expect not game.press("t").text().contains("Not saved")
  expect game.press("q").text().contains("Press q again") and not game.session.has_quit()
}

// A resize would move this view, to make room beside the cursor.
test "on a screen of the same size, a resumed hunt keeps a view with the cursor at its edge" {
  var left = Game.new((72, 16), 105)
  before = left.press("t-{down}{home}")
  expect left.app.camera.following(left.app.cursor.tick) != left.app.camera

  var back = left.resumed()
  expect rows_above_status(back.press("")) == rows_above_status(before)
}

test "a miss costs 2 points, which the smallest screen says whole, and then its pair is free" {
  var game = Game.new((72, 16), 105)
  expect game.answer(opening_find + guess) == ("-2 {not_the_tune}", "8 points")
  expect game.press("").text().contains("1 of 24 found, 8 points")
  expect game.answer(" h ") == (not_the_tune, "8 points")
}

test "falling for a decoy costs 2 points" {
  var game = Game.new((72, 16), 105)
  _ = game.press(opening_find)
  tenor = game.app.hunt.piece.line(:tenor)
  walk_to(
    edit game.app,
    tenor.first_where(note => note.start == 28 * piece.ticks_per_bar)
      else panic("piece 105 has changed"),
  )
  expect game.answer(" ").0.starts_with("tenor G3, bar 29 ")
  expect game.answer("lllllll ") == ("-2 Close! The ends fit, but note 5 is wrong.", "8 points")
}

test "a miss with no points is free and forgotten" {
  var game = Game.new((72, 16), 105)
  expect game.answer(guess) == (not_the_tune, "0 points")
  expect game.answer("h{opening_find}").1 == "10 points"
  expect game.answer(home + guess) == ("-2 {not_the_tune}", "8 points")
}

test "a miss takes her last point, and she owes nothing for the next" {
  var game = Game.new((72, 16), 105)
  expect game.answer(two_finds).1 == "17 points"
  expect title(game.press(guess.repeat(8)).text()).ends_with(" 2 of 24 found, 1 point")
  expect game.answer(guess) == ("-1 {not_the_tune}", "0 points")
  expect game.answer(guess) == (not_the_tune, "0 points")
  expect game.answer("t{find_after_tip}")
    == ("+10 upside down, quickened ×2, in the alto", "10 points")

  page = game.press("f").text()
  expect logbook_rows(page).map(row => row.trim_suffix(" tip").words().last()?.to_int())
    == [10, 7, 10]
  expect page.contains("  Lost on misses: 17\n")
}

test "marking one note twice, taking a mark back and claiming a find again aren't misses" {
  var game = Game.new((72, 16), 105)
  for keys in [opening_find, "  ", " \x1b"] { expect game.answer(keys).1 == "10 points" }
  expect game.answer(" hhhhhhh ") == ("Found before: plain", "10 points")
  expect not game.press("f").text().contains("miss")
}

test "if a miss can't be saved, the title says so unless it was free, and q asks either way" {
  (keys, is_charged) = each((guess, true), (" h ", false))
  var game = Game.new()
  _ = game.press(opening_find + guess)
  game.can_save = false
  expect game.press(keys).text().contains("Not saved") == is_charged
  expect game.press("q").text().contains("Press q again") and not game.session.has_quit()
}

test "a resumed hunt's greeting says that a mark is set, though it's off the screen" {
  var game = Game { ..Game.new((72, 16), 105), has_color: each(true, false) }
  _ = game.press("{opening_find} ]]]]q")
  game = game.resumed()
  expect game.answer("").0 == "Welcome back: 1 of 24 found, 10 points. A mark is set (Esc cancels)."

  _ = game.press("\x1bq")
  game = game.resumed()
  expect game.answer("").0 == "Welcome back: 1 of 24 found, 10 points."
  expect game.answer(" ").1 == "10 points" and game.app.mark == game.app.cursor.note
}

test "the longest greeting fits the smallest screen" {
  var game = Game.new((72, 16), 105)
  game.find_all(copy game.app.sightings[1..])
  game.tap(' ')
  game = game.resumed()
  expect game.answer("").0
    == "Welcome back: 23 of 24 found, {game.app.hunt.score()} points. A mark is set (Esc cancels)."
}

type Step = key(u8) | space | come_back
type Steps = List<Step> where it.size <= 24

test "she never has a mark that the screen hasn't mentioned in this sitting" (
  steps: Steps,
  has_color: Bool,
) {
  set_time_limit(120s)
  keys = "hjkl[]gG+-t?xf\r\x7f"
  var game = Game { ..Game.new((72, 16)), has_color }, was_told = false
  _ = game.press(opening_find)
  for step in steps {
    match step {
      :key(choice) => _ = game.press("{Char(keys[choice % keys.size])}")
      :space => _ = game.press(" ")
      :come_back => game = game.resumed()
    }

    if step is :come_back or game.app.mark is none { was_told = false }
    line = status_line(game.press("").text())
    if line.ends_with("Now mark the other end, or press Esc.")
        or line.ends_with(" A mark is set (Esc cancels).") {
      was_told = true
    }

    expect was_told == (game.app.mark is not none)
  }
}
