import ./helpers { piece_of }

fn tune_and_plan(seed: u32) -> (Tune, Plan) {
  var rng = random.new(seed)
  invented = tune.invent(edit rng)
  (invented, plan(invented, edit rng))
}

test "each planted statement is a sighting in its own form, and no decoy is one" (seed: u32) {
  (invented, Plan { planted, decoys }) = tune_and_plan(seed)
  bare = piece_of(planted.flat_map(found => found.notes) + decoys.flat_map(notes => notes))
  expect planted.size == 24 and decoys.size == 6
  for found in planted {
    expect sighting.between(bare, invented, found.first(), found.last()) == found
  }

  for notes in decoys {
    expect sighting.between(bare, invented, notes[0], notes[7]) is none
    expect sighting.near_miss(bare, invented, notes[0], notes[7]) is some(2..=5)
  }
}

test "every kind of disguise is planted" (seed: u32) {
  planted = tune_and_plan(seed).1.planted
  for form in Form.all { expect planted.count(found => found.form == form) >= 5 }
  for bars in [1, 2, 4, 6, 8, 16] { expect planted.any(found => found.span() == bars * 32) }
  expect planted.count(found => found.notes.any(note => note.voice != found.first().voice)) >= 7
  expect planted.any(found => {
    found.span() > 100 * 32 and found.notes.all(note => note.voice == :bass)
  })
}

test "the upper voices have the tune in every quarter of the piece" (seed: u32) {
  upper = tune_and_plan(seed).1.planted.filter(found => found.first().voice != :bass)
  for quarter in 0..4 {
    expect upper.any(found => found.first().start * 4 / total_ticks == quarter)
  }
}
