import ./helpers { melody, piece_of, plain_statement, sample_tune }

test "a sighting scores once, whichever end is marked first" {
  notes = plain_statement(0)
  var hunt = Hunt.new(piece_of(notes), sample_tune())
  (a, b) = each((notes[0], notes[7]), (notes[7], notes[0]))
  find = Sighting { form: :upright, notes }
  expect hunt.judge(a, b) == :found(find) and hunt.score() == 10
  expect hunt.judge(a, b) == :already_found(find)
  expect hunt.judge(b, a) == :already_found(find)
  expect hunt.score() == 10
}

test "the same disguise in another place is another sighting" {
  (early, late) = (plain_statement(0), plain_statement(64))
  var hunt = Hunt.new(piece_of(early + late), sample_tune())
  expect hunt.judge(early[0], late[7]) == :missed(:not_the_tune, 0)
  expect hunt.judge(early[0], early[7]) is :found(_)
  expect hunt.find_with(early[3])?.notes == early and hunt.find_with(late[3]) is none
  expect hunt.judge(late[0], late[7]) is :found(_)
  expect hunt.score() == 20
}

test "with no points, a miss scores nothing and costs nothing" {
  var notes = plain_statement(0)
  notes[4].pitch = 10
  var hunt = Hunt.new(piece_of(notes), sample_tune())
  expect hunt.judge(notes[0], notes[7]) == :missed(:near_miss(4), 0)
  expect hunt.judge(notes[0], notes[0]) == :missed(:not_the_tune, 0)
  expect hunt.score() == 0
}

test "a pair costs once in either order, even if its notes start together" {
  notes = plain_statement(0)
  above = Note { ..notes[0], voice: :soprano, pitch: 20 }
  var hunt = Hunt.new(piece_of(notes + [above]), sample_tune())
  expect hunt.judge(notes[0], notes[7]) is :found(_)

  (a, b) = each((notes[0], above), (above, notes[0]), (notes[0], notes[1]), (notes[1], notes[0]))
  expect hunt.judge(a, b) == :missed(:not_the_tune, 2)
  for (from, to) in [(a, b), (b, a), (a, a)] {
    expect hunt.judge(from, to) == :missed(:not_the_tune, 0) and hunt.score() == 8
  }

  // One note in common makes another pair.
  for end in [a, b] {
    expect hunt.judge(end, notes[2]) == :missed(:not_the_tune, 2)
  }

  expect hunt.score() == 4
}

test "finds are listed by where they start, the earlier found on a tie" {
  (low, late) = (plain_statement(0), plain_statement(64))
  high = melody(0, low.map(note => note.pitch + 10), low.map(note => Int(note.length)))
  (first, second) = each((low, high), (high, low))
  var hunt = Hunt.new(piece_of(low + high + late), sample_tune())
  for notes in [late, first, second] { expect hunt.judge(notes[0], notes[7]) is :found(_) }
  expect hunt.finds_by_start().map(find => find.notes) == [first, second, late]
}
