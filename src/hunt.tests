import ./helpers { melody, piece_of, plain_statement, sample_tune }

test "a sighting scores once, whichever end is marked first" {
  notes = plain_statement(0)
  var hunt = Hunt.new(piece_of(notes), sample_tune())
  (a, b) = each((notes[0], notes[7]), (notes[7], notes[0]))
  find = Sighting { form: :upright, notes }
  expect hunt.judge(a, b) == :found(find) and hunt.score() == 10
  expect hunt.judge(a, b) == :already_found(find)
  expect hunt.judge(b, a) == :already_found(find)
  expect hunt.score() == 10
}

test "the same disguise in another place is another sighting" {
  (early, late) = (plain_statement(0), plain_statement(64))
  var hunt = Hunt.new(piece_of(early + late), sample_tune())
  expect hunt.judge(early[0], late[7]) == :not_the_tune
  expect hunt.judge(early[0], early[7]) is :found(_)
  expect hunt.find_with(early[3])?.notes == early and hunt.find_with(late[3]) is none
  expect hunt.judge(late[0], late[7]) is :found(_)
  expect hunt.score() == 20
}

test "a miss scores nothing and costs nothing" {
  var notes = plain_statement(0)
  notes[4].pitch = 10
  var hunt = Hunt.new(piece_of(notes), sample_tune())
  expect hunt.judge(notes[0], notes[7]) == :near_miss(4)
  expect hunt.judge(notes[0], notes[0]) == :not_the_tune
  expect hunt.score() == 0
}

test "finds are listed by where they start, the earlier found on a tie" {
  (low, late) = (plain_statement(0), plain_statement(64))
  high = melody(0, low.map(note => note.pitch + 10), low.map(note => Int(note.length)))
  (first, second) = each((low, high), (high, low))
  var hunt = Hunt.new(piece_of(low + high + late), sample_tune())
  for notes in [late, first, second] { expect hunt.judge(notes[0], notes[7]) is :found(_) }
  expect hunt.finds_by_start().map(find => find.notes) == [first, second, late]
}
