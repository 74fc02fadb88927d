// A Session runs the view with no terminal.
import ./composer
import ./disguise
import ./helpers {
  claim_sighting, down, find_after_tip, guess, home, opening_find, right, two_finds, walk_to,
}
import ./piece { Note }
import ./roll
import ./screen_reader {
  bars_on_ruler, line_above_status, logbook_rows, roll_rows, rows_above_status, ruler, status_line,
  title,
}
import ./sighting { Sighting }
import ./play/session { Game, screen_after }

test "the screen shows the tune in each form, the roll and the keys" {
  screen = screen_after("", each((80, 24), (72, 16), (200, 60)))
  for part in ["THE TUNE", "upside down", "backward", "both", "▏1", "▏2", "C4", "q quit"] {
    expect screen.contains(part)
  }
}

test "the keys move the cursor, and the status says where it is" {
  expect screen_after("h").contains("alto") and screen_after("h").contains("bar 1\n")
  expect screen_after(right.repeat(8)).contains("bar 3")
  expect screen_after(down).contains("tenor") and screen_after("k").contains("soprano")
  expect screen_after("G").contains("bar 256")
}

test "the farthest zoom shows the whole piece" {
  expect ruler(screen_after("------")).words().list() == ["▏1", "▏65", "▏129", "▏193"]
}

test "a terminal that's too small gets a message, and q still quits" {
  var game = Game.new(each((71, 24), (80, 15)))
  expect game.press("").text().contains("enlarge the terminal to 72 by 16")
  _ = game.press("q")
  expect game.session.has_quit()
}

// Returns the number of cells in the roll that are drawn in gold.
fn lit_cells(frame: Frame) -> Int {
  gold = tui.Color.numbered(palette.gold.bar)
  runs = roll_rows(frame).flat_map(row => row)
  runs.filter(run => run.style.color == gold).sum(run => run.text.char_count())
}

test "marking the opening's ends lights it up a note at a time, and names it" {
  var game = Game.new()
  expect game.press(" ").text().contains("Now mark the other end")
  frame = game.press("lllllll\r")
  expect frame.text().contains("+10 plain, in the alto") and frame.text().contains("◆ plain")

  var lit: List<Int> = [lit_cells(frame)]
  for _ in 0..8 {
    game.session.advance(lighting_beat)
    lit.push(lit_cells(game.press("")))
  }

  expect lit[0] == 0 and lit.is_sorted() and 0 < lit[4] < lit[7]
  expect lit_cells(game.press("l")) == 32
  expect game.session.next_timeout() is none
}

test "a find's name comes back when the cursor is on it" {
  expect status_line(screen_after("{opening_find}h")).contains("plain")
  expect not status_line(screen_after("{opening_find}l")).contains("plain")
}

test "claiming it again, from either end, scores nothing" {
  var game = Game.new()
  expect game.press("{opening_find} hhhhhhh ").text().contains("Found before: plain")
  expect game.app.hunt.score() == 10
}

test "a wrong claim is refused, and clears the mark" {
  var game = Game.new()
  expect game.press(" lll ").text().contains("That isn't the tune")
  expect game.app.mark is none and game.app.hunt.score() == 0
}

test "Esc takes a mark back, and so does marking the same note" {
  var game = Game.new()
  _ = game.press(each(" \x1b", "  "))
  expect game.app.mark is none and game.app.notice is none
}

test "the title counts the finds, and a taller screen lists them" {
  at_first = title(screen_after(""))
  expect at_first.starts_with("Piece 1  ━·") and at_first.ends_with("0 of 24 found, 0 points")

  screen = screen_after("{opening_find}G", each((80, 25), (80, 50)))
  expect screen.contains("Piece 1  ◆·") and screen.contains("·━ ")
  expect screen.contains("1 of 24 found, 10 points")
  expect screen.contains("bar   1  plain, in the alto")
}

test "a tip names a disguise and halves its points" {
  expect screen_after("t").contains("The cursor is in one: plain")
  expect screen_after("tt{find_after_tip}").contains("+5 plain")
  expect screen_after("{opening_find}t").contains("1 of 24 found, 10 points")
}

test "the first screen says what to do" { expect screen_after("").contains("Press Space on") }

test "q quits at once if there's nothing to lose, and otherwise asks first" {
  var fresh = Game.new(), game = Game { ..Game.new(), can_save: false }
  _ = fresh.press(each("q", "tq", "{opening_find}q"))
  expect fresh.session.has_quit()

  expect game.press("{opening_find}qlqxq").text().contains("Press q again")
  expect not game.session.has_quit()
  _ = game.press("q")
  expect game.session.has_quit()
}

test "q still asks first if the terminal has shrunk since her find" {
  var game = Game { ..Game.new(), can_save: false }
  _ = game.press(opening_find)
  game.session.resize(each((71, 24), (80, 15)))
  expect game.press("").text().contains("enlarge the terminal")
  expect game.press("q").text().contains("Press q again") and not game.session.has_quit()
  _ = game.press("q")
  expect game.session.has_quit()
}

test "any keys on any size of screen can be drawn" (keys: List<u8>, columns: u8, rows: u8) {
  set_time_limit(120s)
  choices = "hjkl[]gG+-- t?xf\r"
  var game = Game.new((60 + Int(columns) % 100, 10 + Int(rows) % 50))
  for key in keys.first_items(30) {
    at = key % choices.size
    expect not game.press(choices[at..at + 1]).text().is_blank()
  }
}

test "without color, the cursor and the haze have their own characters" {
  var game = Game { ..Game.new(), has_color: false }
  near = game.press("").text()
  expect near.count("●") == 1 and game.press("-----").text().count("░") > near.count("░") + 100
}

test "without color, a find is brighter than the other notes" {
  var game = Game { ..Game.new(), has_color: false }, bright_cells = List<Int>()
  for keys in ["llllllll", "g{opening_find}l"] {
    _ = game.press(keys)
    for _ in 0..8 { game.app.light_next_note() }
    runs = roll_rows(game.press("")).flat_map(row => row)
    bright_cells.push(runs.filter(run => not run.style.dim).sum(run => run.text.char_count()))
  }

  expect bright_cells[1] == bright_cells[0] + 32
}

test "every sighting is painted whole, with its notes apart, while hidden, marked and lit" {
  set_time_limit(120s)
  var game = Game.new(each((72, 16), (80, 23), (80, 24), (140, 45)), u32(each(1..4)))
  _ = game.press("")
  for found in copy game.app.sightings {
    game.app.show_sighting(found)
    expect game.shows_whole(found)
    for end in [found.first(), found.last()] {
      walk_to(edit game.app, end)
      game.app.act(:mark)
      game.app.show_sighting(found)

      // After the second mark, this leaves it half lit.
      for _ in 0..4 { game.app.light_next_note() }
      expect game.shows_whole(found)
    }

    for _ in 0..4 { game.app.light_next_note() }
    expect found.notes.all(note => game.app.is_lit(note))
    expect game.shows_whole(found)
  }
}

// Zooms to suit the sighting, and then steps along it from its first note to its last.
fn Game.look_at(edit self, found: Sighting) {
  while @app.camera.zoom.closer() is not none { @tap('+') }
  while not roll.suits_a_walk(@app.camera.zoom, found) {
    expect @app.camera.zoom.farther() is not none
    @tap('-')
  }

  for note in found.notes { walk_to(edit @app, note) }
}

fn find_planted_by_keys(size: (Int, Int), piece_number: u32) {
  var game = Game.new(size, piece_number)
  _ = game.press("")
  planted = composer.compose(piece_number).planted.sorted_by(found => found.first().start)
  for found in planted {
    game.look_at(found)
    expect game.shows_whole(found)

    game.tap(' ')
    walk_to(edit game.app, found.first())
    game.tap(' ')
    expect game.app.notice == :verdict(:found(found))
    expect game.press("")
      .text()
      .contains("+{disguise.points(found)} {disguise.name_with_voices(found)}")
  }

  // She took no tip, so nothing was halved.
  expect game.app.hunt.score() == planted.sum(found => disguise.points(found))
}

test "on the smallest screen, the keys show each planted tune whole with no tip" (number: u32) {
  set_time_limit(120s)
  find_planted_by_keys((72, 16), number)
}

// In piece 288, a tune of six bars ends on a short note whose pitch comes again at once. One zoom
// farther out, that note is only a seam.
test "on screens of other sizes too, the keys show each planted tune whole with no tip" {
  set_time_limit(120s)
  find_planted_by_keys(each((72, 16), (73, 17), (80, 23), (80, 24), (72, 39), (140, 45)), 288)
}

// With only a few sightings in play, one is often claimed twice, or claimed after its tip.
type Early = Int where 0 <= it < 4
type Move = find(Early) | miss(Early, is_backward: Bool) | tip | wander(u8) | resize(u8, u8) | wait
type Moves = List<Move> where it.size <= 24

test "whatever she does, the title agrees with a plain tally of her finds and misses" (
  moves: Moves,
) {
  set_time_limit(120s)
  var game = Game.new(), claimed = List<Sighting>(), tipped = List<Sighting>(), points = 0
  var paid_for = List<Set<Note>>()
  for move in moves {
    var missed = Set<Note>()
    match move {
      :find(index) => {
        found = copy game.app.sightings[index]
        _ = game.press("\x7f+++++++")
        for end in [found.last(), found.first()] {
          walk_to(edit game.app, end)
          _ = game.press(" ")
        }

        if not claimed.has(found) {
          points += disguise.points(found) / if tipped.has(found) { 2 } else { 1 }
        }

        claimed.push_unique(found)
      }
      :miss(index, is_backward) => {
        ends = copy game.app.sightings[0].notes[index..index + 2]
        _ = game.press("\x7f+++++++")
        for end in if is_backward { ends.reversed() } else { ends } {
          walk_to(edit game.app, end)
          _ = game.press(" ")
          missed.add(end)
        }
      }
      :tip => {
        _ = game.press("t")
        some(:tip(hidden)) = copy game.app.notice else panic("there's no tip")
        tipped.push(hidden)
      }
      :wander(choice) => {
        miss = "\x7f+++++++ l "  // Two neighboring notes are never a sighting's ends.
        keys = ["h", "j", "k", "l", "[", "]", "g", "G", "+", "-", "?t", "x", "\x7f ", miss]
        from = game.app.cursor.note
        _ = game.press(keys[choice % keys.size])
        if keys[choice % keys.size] == miss { missed.extend([from, game.app.cursor.note]) }
      }
      :resize(columns, rows) => for size in [
        (40, 10),
        (72 + Int(columns) % 60, 16 + Int(rows) % 30),
      ] {
        game.session.resize(size)
        _ = game.press("")
      }
      :wait => game.session.advance(lighting_beat)
    }

    if missed.size == 2 and points > 0 and not paid_for.has(missed) {
      points = max(points - 2, 0)
      paid_for.push(missed)
    }

    score = if points == 1 { "1 point" } else { "{points} points" }
    expect title(game.press("").text()).ends_with(" {claimed.size} of 24 found, {score}")
    expect game.app.hunt.finds == claimed
    expect (game.saved?.finds else []) == claimed
    expect Set.of(game.saved?.tipped else []) == Set.of(tipped)
    expect (game.saved?.misses else []).map(miss => Set.of([miss.from, miss.to])) == paid_for
  }
}

test "the title says that all are found only after the last, which here is an accident" {
  var game = Game.new((72, 16), 23)
  planted = composer.compose(23).planted
  _ = game.press("+")
  for count, found in game.app.sightings.sorted_by(found => not planted.has(found)) {
    expect game.press("").text().contains(" {count} of 25 found")
    claim_sighting(edit game.app, found)
  }

  screen = game.press("t").text()
  expect screen.contains("All 25 found") and screen.contains("nothing left to find")
}

// At the right edge, "stretched ×64" used to be cut to "stretched ×6".
test "a name under the roll is never cut short, wherever it scrolls to" {
  var game = Game.new((each(72..76), 16))
  giant = composer.compose(1).planted[1]
  _ = game.press("")
  claim_sighting(edit game.app, giant)

  var labels = Set<Text>()
  _ = game.press("kkg---")
  while game.app.cursor.tick < giant.first().end() + 20 * piece.ticks_per_bar {
    labels.add(line_above_status(game.press("l").text()).trim())
  }

  expect labels == Set.of(["", "◆", "◆ {disguise.name(giant)}"])
}

test "on a narrow screen, the list of finds leaves out voices that it would cut short" {
  var game = Game.new((72, 25), 288), shortened = 0
  _ = game.press("+")
  for found in copy game.app.sightings {
    claim_sighting(edit game.app, found)
    listed = line_above_status(game.press("").text())
    if listed.ends_with("  {disguise.name_with_voices(found)}") { continue }
    expect listed.ends_with("  {disguise.name(found)}")
    shortened += 1
  }

  expect shortened > 0
}

// Piece 8119 has an accident in the tenor, whose middle note alone is the alto's.
test "on the smallest screen, a tip shows all of a sighting that leaves the cursor's voice" {
  var game = Game.new((72, 16), 8119)
  planted = composer.compose(8119).planted
  accident = copy game.app.sightings.first_where(found => not planted.has(found))
    else panic("piece 8119 no longer has an accident, so choose another")
  _ = game.press("+")
  walk_to(edit game.app, accident.first())
  _ = game.press("t")
  expect game.app.notice == :tip(accident)
  expect game.shows_whole(accident)
}

test "the ruler doesn't cut bar 129's number short at the right edge" {
  // This scrolls bar 129 to the last three columns, which have no room for its number.
  var game = Game.new((72, 16))
  _ = game.press("----")
  while game.app.camera.column_of(128 * piece.ticks_per_bar) > 66 { game.tap('l') }
  expect ruler(game.press("").text()).words().last() == "▏"
}

test "Backspace takes a mark back, whichever byte the terminal sends for it" {
  var game = Game.new()
  expect game.press(" ").text().contains("Now mark the other end")
  _ = game.press(each("\x7f", "\x08"))
  expect game.app.mark is none
}

test "each key does what README.md's table says" {
  (keys, action) = each(
    (["\x1b[D", "h"][..], Action.previous_note),
    (["\x1b[C", "l"][..], Action.next_note),
    (["\x1b[A", "k"][..], Action.voice_above),
    (["\x1b[B", "j"][..], Action.voice_below),
    (["\x1b[5~", "[", "H"][..], Action.page_back),
    (["\x1b[6~", "]", "L"][..], Action.page_forward),
    (["\x1b[H", "g"][..], Action.to_start),
    (["\x1b[F", "G"][..], Action.to_end),
    (["-"][..], Action.zoom_out),
    (["+"][..], Action.zoom_in),
    ([" ", "\r"][..], Action.mark),
    (["\x1b", "\x7f"][..], Action.unmark),
    (["t"][..], Action.tip),
    (["?"][..], Action.help),
  )

  for key in keys {
    // Away from the start and with a mark, no two actions have the same effect.
    var game = Game { ..Game.new(), can_save: false }
    _ = game.press("]]]] l")
    var expected = copy game.app
    expected.act(action)
    _ = game.press(key)
    expect game.app == expected
  }
}

// The alto rests in bars 186 to 189.
test "paging through piece 105 up close shows every bar, either way and from any voice" {
  set_time_limit(120s)
  to_voice = each("", "k", "j", "jj")
  (to_far_end, key, last_bar) = each(("[".repeat(9), "]", 256), ("G", "[", 1))
  var game = Game.new((80, 24), 105)
  var bars = Set.of(bars_on_ruler(game.press("+{to_voice}{to_far_end}").text()))
  for _ in 0..250 {
    if bars.has(last_bar) { break }
    left = game.app.camera.left
    bars.extend(bars_on_ruler(game.press(key).text()))
    expect (game.app.camera.left - left).abs() <= 38
  }

  expect bars.keys().sorted() == List.filled_by(256, index => index + 1)
}

test "scrolling back in the bass, which enters at bar 7, reaches bar 1" {
  var game = Game.new((80, 24), 105)
  expect bars_on_ruler(game.press("{down}{down}[[[[").text()).first() == 1
}

test "the status names a borrowed voice while the alto rests, and the alto as soon as it's back" {
  var game = Game.new((80, 24), 105), screens_in_rest = 0
  _ = game.press("+")
  while game.app.camera.tick_at(0) < 185 * piece.ticks_per_bar { game.tap(']') }
  while game.app.camera.end() <= 189 * piece.ticks_per_bar {
    expect status_line(game.press("").text()).starts_with("soprano ")
    screens_in_rest += 1
    game.tap(']')
  }

  expect screens_in_rest > 0 and status_line(game.press("").text()).starts_with("alto ")
}

test "a mark outlasts scrolling across a rest and back, and the tune that's shared there scores" {
  var game = Game.new((80, 24), 105)
  found = copy game.app.sightings.first_where(
    found => found.first().start == 182 * piece.ticks_per_bar
  ) else panic("piece 105 has changed")
  expect found.first().voice == :alto and found.last().end() == 188 * piece.ticks_per_bar

  _ = game.press("+")
  walk_to(edit game.app, found.first())
  game.tap(' ')
  while game.app.camera.tick_at(0) < 190 * piece.ticks_per_bar { game.tap(']') }
  while game.app.camera.tick_at(0) > found.last().start { game.tap('[') }
  expect game.app.mark == found.first()

  walk_to(edit game.app, found.last())
  expect game.press(" ").text().contains("+25 upside down, stretched ×3, shared")
}

test "Home shows bar 1 from the bass, and borrows the alto until the bass enters" {
  var game = Game.new((80, 24), 105)
  screen = game.press("{down}{down}{home}").text()
  expect ruler(screen).starts_with("   ▏1 ")
  expect game.app.cursor.note == game.app.hunt.piece.line(:alto)[0]

  next = game.press("]").text()
  expect bars_on_ruler(next).has(7) and status_line(next) == "bass A2, bar 7"
}

test "an arrow key keeps the voice that Home borrowed, even if it can't move" {
  var game = Game.new((80, 24), 105)
  _ = game.press("{down}{down}{home}{each(right, "h")}]]")
  expect game.app.cursor.note.voice == :alto
}

test "Home shows bar 1 from the tenor, whose first note is on that screen" {
  var game = Game.new(each((80, 24), (72, 16)), 105)
  screen = game.press("{down}{home}").text()
  expect ruler(screen).starts_with("   ▏1 ")
  expect screen.contains("tenor F3, bar 5")
}

test "End shows the end of the last bar from a bass that stops a bar early" {
  var game = Game.new((80, 24), 26)
  _ = game.press("+jjllllllllG")
  expect game.app.camera.end() == piece.total_ticks
  expect game.app.cursor.note == game.app.hunt.piece.line(:bass).last()
}

test "q asks first in the logbook too, and any other key only takes the question back" {
  var game = Game { ..Game.new((72, 16), 105), can_save: false }
  page = game.press("{two_finds}f").text()
  for key in ["k", "x", "\r", "f", "\x1b"] { expect game.press("q{key}").text() == page }
  expect game.press("q").text().contains("Press q again")
  expect not game.session.has_quit()
  _ = game.press("q")
  expect game.session.has_quit()
}

test "every page says Not saved until a later save has kept everything" {
  var game = Game { ..Game.new((72, 16), 4_294_967_295), can_save: false }
  expect not game.press("").text().contains("Not saved")
  for keys in [each("t", opening_find), "l", "?", "x", "f", "q", "f", "f"] {
    expect game.press(keys).text().contains("Not saved")
  }

  game.session.resize((40, 10))
  expect game.press("").text().contains("Not saved")
  game.session.resize((72, 16))
  game.can_save = true
  expect not game.press("Gt").text().contains("Not saved") and game.saved == game.app.snapshot()
}

test "if saves fail, a tip that she's had before doesn't say Not saved, though q asks" {
  var game = Game.new()
  _ = game.press("t")
  game.can_save = false
  expect not game.press("t").text().contains("Not saved")
  expect game.press("q").text().contains("Press q again") and not game.session.has_quit()
}

test "q asks first in a finished hunt that isn't saved" {
  var game = Game { ..Game.new(), can_save: false }
  game.find_all(game.app.sightings)
  expect game.press("q").text().contains("Press q again") and game.app.is_complete()
}

// A resize would move this view, to make room beside the cursor.
test "on a screen of the same size, a resumed hunt keeps a view with the cursor at its edge" {
  var left = Game.new((72, 16), 105)
  before = left.press("t-{down}{home}")
  expect left.app.camera.following(left.app.cursor.tick) != left.app.camera

  var back = left.resumed()
  expect rows_above_status(back.press("")) == rows_above_status(before)
}

const not_the_tune = "That isn't the tune. Mark the first and the last of its eight notes."

test "a miss costs 2 points, which the smallest screen says whole, and then its pair is free" {
  var game = Game.new((72, 16), 105)
  expect game.answer(opening_find + guess) == ("-2 {not_the_tune}", "8 points")
  expect game.press("").text().contains("1 of 24 found, 8 points")
  expect game.answer(" h ") == (not_the_tune, "8 points")
}

test "falling for a decoy costs 2 points" {
  var game = Game.new((72, 16), 105)
  _ = game.press(opening_find)
  tenor = game.app.hunt.piece.line(:tenor)
  walk_to(
    edit game.app,
    tenor.first_where(note => note.start == 28 * piece.ticks_per_bar)
      else panic("piece 105 has changed"),
  )
  expect game.answer(" ").0.starts_with("tenor G3, bar 29 ")
  expect game.answer("lllllll ") == ("-2 Close! The ends fit, but note 5 is wrong.", "8 points")
}

test "a miss with no points is free and forgotten" {
  var game = Game.new((72, 16), 105)
  expect game.answer(guess) == (not_the_tune, "0 points")
  expect game.answer("h{opening_find}").1 == "10 points"
  expect game.answer(home + guess) == ("-2 {not_the_tune}", "8 points")
}

test "a miss takes her last point, and she owes nothing for the next" {
  var game = Game.new((72, 16), 105)
  expect game.answer(two_finds).1 == "17 points"
  expect title(game.press(guess.repeat(8)).text()).ends_with(" 2 of 24 found, 1 point")
  expect game.answer(guess) == ("-1 {not_the_tune}", "0 points")
  expect game.answer(guess) == (not_the_tune, "0 points")
  expect game.answer("t{find_after_tip}")
    == ("+10 upside down, quickened ×2, in the alto", "10 points")

  page = game.press("f").text()
  expect logbook_rows(page).map(row => row.trim_suffix(" tip").words().last()?.to_int())
    == [10, 7, 10]
  expect page.contains("  Lost on misses: 17\n")
}

test "marking one note twice, taking a mark back and claiming a find again aren't misses" {
  var game = Game.new((72, 16), 105)
  for keys in [opening_find, "  ", " \x1b"] { expect game.answer(keys).1 == "10 points" }
  expect game.answer(" hhhhhhh ") == ("Found before: plain", "10 points")
  expect not game.press("f").text().contains("miss")
}

test "if a miss can't be saved, the title says so unless it was free, and q asks either way" {
  (keys, is_charged) = each((guess, true), (" h ", false))
  var game = Game.new()
  _ = game.press(opening_find + guess)
  game.can_save = false
  expect game.press(keys).text().contains("Not saved") == is_charged
  expect game.press("q").text().contains("Press q again") and not game.session.has_quit()
}

test "a resumed hunt's greeting says that a mark is set, though it's off the screen" {
  var game = Game { ..Game.new((72, 16), 105), has_color: each(true, false) }
  _ = game.press("{opening_find} ]]]]q")
  game = game.resumed()
  expect game.answer("").0 == "Welcome back: 1 of 24 found, 10 points. A mark is set (Esc cancels)."

  _ = game.press("\x1bq")
  game = game.resumed()
  expect game.answer("").0 == "Welcome back: 1 of 24 found, 10 points."
  expect game.answer(" ").1 == "10 points" and game.app.mark == game.app.cursor.note
}

test "the longest greeting fits the smallest screen" {
  var game = Game.new((72, 16), 105)
  game.find_all(copy game.app.sightings[1..])
  game.tap(' ')
  game = game.resumed()
  expect game.answer("").0
    == "Welcome back: 23 of 24 found, {game.app.hunt.score()} points. A mark is set (Esc cancels)."
}

type Step = key(u8) | space | come_back
type Steps = List<Step> where it.size <= 24

test "she never has a mark that the screen hasn't mentioned in this sitting" (
  steps: Steps,
  has_color: Bool,
) {
  set_time_limit(120s)
  keys = "hjkl[]gG+-t?xf\r\x7f"
  var game = Game { ..Game.new((72, 16)), has_color }, was_told = false
  _ = game.press(opening_find)
  for step in steps {
    match step {
      :key(choice) => _ = game.press("{Char(keys[choice % keys.size])}")
      :space => _ = game.press(" ")
      :come_back => game = game.resumed()
    }

    if step is :come_back or game.app.mark is none { was_told = false }
    line = status_line(game.press("").text())
    if line.ends_with("Now mark the other end, or press Esc.")
        or line.ends_with(" A mark is set (Esc cancels).") {
      was_told = true
    }

    expect was_told == (game.app.mark is not none)
  }
}

test "Enter as an answer to q's question isn't a miss, though the next Enter is" {
  var game = Game { ..Game.new((72, 16), 105), can_save: false }
  screen = game.press("{opening_find} {right}").text()
  expect game.answer("q\r")
    == ("alto E4, bar 3   Now mark the other end, or press Esc.", "10 points")
  for key in [" ", "t", "f", right, "\x1b"] { expect game.press("q{key}").text() == screen }
  expect game.answer("\r") == ("-2 {not_the_tune}", "8 points")
}
