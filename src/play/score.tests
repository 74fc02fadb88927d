// What a miss costs, and how the score adds up.
import ../disguise
import ../helpers { find_after_tip, guess, home, not_the_tune, opening_find, two_finds, walk_to }
import ../piece { Note }
import ../screen_reader { logbook_rows, title }
import ../sighting { Sighting }
import ../view
import ./session { Game }

// With only a few sightings in play, one is often claimed twice, or claimed after its tip.
type Early = Int where 0 <= it < 4
type Move = find(Early) | miss(Early, is_backward: Bool) | tip | wander(u8) | resize(u8, u8) | wait
type Moves = List<Move> where it.size <= 24

test "a wrong claim is refused, and clears the mark" {
  var game = Game.new()
  expect game.press(" lll ").text().contains("That isn't the tune")
  expect game.app.mark is none and game.app.hunt.score() == 0
}

test "a miss costs 2 points, which the smallest screen says whole, and then its pair is free" {
  var game = Game.new((72, 16), 105)
  expect game.answer(opening_find + guess) == ("-2 {not_the_tune}", "8 points")
  expect game.press("").text().contains("1 of 24 found, 8 points")
  expect game.answer(" h ") == (not_the_tune, "8 points")
}

test "falling for a decoy costs 2 points" {
  var game = Game.new((72, 16), 105)
  _ = game.press(opening_find)
  tenor = game.app.hunt.piece.line(:tenor)
  walk_to(
    edit game.app,
    tenor.first_where(note => note.start == 28 * piece.ticks_per_bar)
      else panic("piece 105 has changed"),
  )
  expect game.answer(" ").0.starts_with("tenor G3, bar 29 ")
  expect game.answer("lllllll ") == ("-2 Close! The ends fit, but note 5 is wrong.", "8 points")
}

test "a miss with no points is free and forgotten" {
  var game = Game.new((72, 16), 105)
  expect game.answer(guess) == (not_the_tune, "0 points")
  expect game.answer("h{opening_find}").1 == "10 points"
  expect game.answer(home + guess) == ("-2 {not_the_tune}", "8 points")
}

test "a miss takes her last point, and she owes nothing for the next" {
  var game = Game.new((72, 16), 105)
  expect game.answer(two_finds).1 == "17 points"
  expect title(game.press(guess.repeat(8)).text()).ends_with(" 2 of 24 found, 1 point")
  expect game.answer(guess) == ("-1 {not_the_tune}", "0 points")
  expect game.answer(guess) == (not_the_tune, "0 points")
  expect game.answer("t{find_after_tip}")
    == ("+10 upside down, quickened ×2, in the alto", "10 points")

  page = game.press("f").text()
  expect logbook_rows(page).map(row => row.trim_suffix(" tip").words().last()?.to_int())
    == [10, 7, 10]
  expect page.contains("  Lost on misses: 17\n")
}

test "marking one note twice, taking a mark back and claiming a find again aren't misses" {
  var game = Game.new((72, 16), 105)
  for keys in [opening_find, "  ", " \x1b"] { expect game.answer(keys).1 == "10 points" }
  expect game.answer(" hhhhhhh ") == ("Found before: plain", "10 points")
  expect not game.press("f").text().contains("miss")
}

test "whatever she does, the title agrees with a plain tally of her finds and misses" (
  moves: Moves,
) {
  set_time_limit(120s)
  var game = Game.new(), claimed = List<Sighting>(), tipped = List<Sighting>(), points = 0
  var paid_for = List<Set<Note>>()
  for move in moves {
    var missed = Set<Note>()
    match move {
      :find(index) => {
        found = copy game.app.sightings[index]
        _ = game.press("\x7f+++++++")
        for end in [found.last(), found.first()] {
          walk_to(edit game.app, end)
          _ = game.press(" ")
        }

        if not claimed.has(found) {
          points += disguise.points(found) / if tipped.has(found) { 2 } else { 1 }
        }

        claimed.push_unique(found)
      }
      :miss(index, is_backward) => {
        ends = copy game.app.sightings[0].notes[index..index + 2]
        _ = game.press("\x7f+++++++")
        for end in if is_backward { ends.reversed() } else { ends } {
          walk_to(edit game.app, end)
          _ = game.press(" ")
          missed.add(end)
        }
      }
      :tip => {
        _ = game.press("t")
        some(:tip(hidden)) = copy game.app.notice else panic("there's no tip")
        tipped.push(hidden)
      }
      :wander(choice) => {
        miss = "\x7f+++++++ l "  // Two neighboring notes are never a sighting's ends.
        keys = ["h", "j", "k", "l", "[", "]", "g", "G", "+", "-", "?t", "x", "\x7f ", miss]
        from = game.app.cursor.note
        _ = game.press(keys[choice % keys.size])
        if keys[choice % keys.size] == miss { missed.extend([from, game.app.cursor.note]) }
      }
      :resize(columns, rows) => for size in [
        (40, 10),
        (72 + Int(columns) % 60, 16 + Int(rows) % 30),
      ] {
        game.session.resize(size)
        _ = game.press("")
      }
      :wait => game.session.advance(view.lighting_beat)
    }

    if missed.size == 2 and points > 0 and not paid_for.has(missed) {
      points = max(points - 2, 0)
      paid_for.push(missed)
    }

    score = if points == 1 { "1 point" } else { "{points} points" }
    expect title(game.press("").text()).ends_with(" {claimed.size} of 24 found, {score}")
    expect game.app.hunt.finds == claimed
    expect (game.saved?.finds else []) == claimed
    expect Set.of(game.saved?.tipped else []) == Set.of(tipped)
    expect (game.saved?.misses else []).map(miss => Set.of([miss.from, miss.to])) == paid_for
  }
}
