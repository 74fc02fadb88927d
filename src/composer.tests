import ./disguise

test "a piece has thousands of notes, and every planted tune is a sighting" (number: u32) {
  Composition { tune, piece, planted } = compose(number)
  expect piece.notes().size >= 2000
  sightings = sighting.all(piece, tune)
  for found in planted { expect sightings.has(found) }
}

// The planting's own tests only look at its plan, and not at what the composer does with it.
test "the finished piece has every kind of disguise, and the tune in every quarter" (number: u32) {
  Composition { tune, piece, planted } = compose(number)
  expect planted.size == 24
  sightings = sighting.all(piece, tune)
  for word in ["upside down", "backward", "quickened", "stretched", "shared", "×64, in the bass"] {
    expect sightings.any(found => disguise.name_with_voices(found).contains(word))
  }

  expect Set.of(sightings.map(found => found.first().start * 4 / total_ticks)).size == 4
}

test "a voice sings one note at a time, from near the start to near the end" (number: u32) {
  notes = compose(number).piece.notes().sorted_by(note => note.start)
  for voice in Voice.all {
    line = notes.filter(note => note.voice == voice)
    for at in 1..line.size { expect line[at - 1].end() <= line[at].start }
    expect line[0].start < 16 * ticks_per_bar
    expect line[line.size - 1].end() > total_ticks - 16 * ticks_per_bar
  }
}

test "a number always gives the same piece, and the next number gives another" {
  expect compose(7) == compose(7)
  expect compose(7).tune != compose(8).tune and compose(7).piece != compose(8).piece
}
