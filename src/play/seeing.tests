// Every sighting can be seen whole, with its notes apart.
import ../composer
import ../disguise
import ../helpers { walk_to }
import ../roll
import ../sighting { Sighting }
import ./session { Game }

// Zooms to suit the sighting, and then steps along it from its first note to its last.
fn Game.look_at(edit self, found: Sighting) {
  while @app.camera.zoom.closer() is not none { @tap('+') }
  while not roll.suits_a_walk(@app.camera.zoom, found) {
    expect @app.camera.zoom.farther() is not none
    @tap('-')
  }

  for note in found.notes { walk_to(edit @app, note) }
}

fn find_planted_by_keys(size: (Int, Int), piece_number: u32) {
  var game = Game.new(size, piece_number)
  _ = game.press("")
  planted = composer.compose(piece_number).planted.sorted_by(found => found.first().start)
  for found in planted {
    game.look_at(found)
    expect game.shows_whole(found)

    game.tap(' ')
    walk_to(edit game.app, found.first())
    game.tap(' ')
    expect game.app.notice == :verdict(:found(found))
    expect game.press("")
      .text()
      .contains("+{disguise.points(found)} {disguise.name_with_voices(found)}")
  }

  // She took no tip, so nothing was halved.
  expect game.app.hunt.score() == planted.sum(found => disguise.points(found))
}

test "every sighting is painted whole, with its notes apart, while hidden, marked and lit" {
  set_time_limit(120s)
  var game = Game.new(each((72, 16), (80, 23), (80, 24), (140, 45)), u32(each(1..4)))
  _ = game.press("")
  for found in copy game.app.sightings {
    game.app.show_sighting(found)
    expect game.shows_whole(found)
    for end in [found.first(), found.last()] {
      walk_to(edit game.app, end)
      game.app.act(:mark)
      game.app.show_sighting(found)

      // After the second mark, this leaves it half lit.
      for _ in 0..4 { game.app.light_next_note() }
      expect game.shows_whole(found)
    }

    for _ in 0..4 { game.app.light_next_note() }
    expect found.notes.all(note => game.app.is_lit(note))
    expect game.shows_whole(found)
  }
}

test "on the smallest screen, the keys show each planted tune whole with no tip" (number: u32) {
  set_time_limit(120s)
  find_planted_by_keys((72, 16), number)
}

// In piece 288, a tune of six bars ends on a short note whose pitch comes again at once. One zoom
// farther out, that note is only a seam.
test "on screens of other sizes too, the keys show each planted tune whole with no tip" {
  set_time_limit(120s)
  find_planted_by_keys(each((72, 16), (73, 17), (80, 23), (80, 24), (72, 39), (140, 45)), 288)
}

// Piece 8119 has an accident in the tenor, whose middle note alone is the alto's.
test "on the smallest screen, a tip shows all of a sighting that leaves the cursor's voice" {
  var game = Game.new((72, 16), 8119)
  planted = composer.compose(8119).planted
  accident = copy game.app.sightings.first_where(found => not planted.has(found))
    else panic("piece 8119 no longer has an accident, so choose another")
  _ = game.press("+")
  walk_to(edit game.app, accident.first())
  _ = game.press("t")
  expect game.app.notice == :tip(accident)
  expect game.shows_whole(accident)
}
