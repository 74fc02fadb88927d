import ./helpers { sample_tune }

fn played(tune: Tune, form: Form) -> List<Step> {
  List.filled_by(note_count, position => tune.step(form, position))
}

test "upside down mirrors the pitches, and backward reverses the rhythm too" {
  upside_down = played(sample_tune(), :upside_down)
  expect upside_down.map(step => step.height) == [5, 1, 0, 1, 2, 3, 2, 4]
  expect upside_down.map(step => step.units) == [2, 3, 1, 1, 1, 2, 2, 4]

  backward = played(sample_tune(), :backward)
  expect backward.map(step => step.height) == [1, 3, 2, 3, 4, 5, 4, 0]
  expect backward.map(step => step.units) == [4, 2, 2, 1, 1, 1, 3, 2]
  expect played(sample_tune(), :upside_down_backward) == upside_down.reversed()
}

test "an invented tune has four different forms, and no repeated note" (seed: u32) {
  var rng = random.new(seed)
  tune = invent(edit rng)
  expect Set.of(Form.all.map(form => played(tune, form))).size == 4
  for at in 1..note_count { expect tune.steps[at].height != tune.steps[at - 1].height }
}

expect is_memorable([0, 4, 5, 4, 3, 2, 3, 1])
expect not is_memorable([0, 5, 4, 3, 2, 3, 2, 1])  // too wide a leap
expect not is_memorable([0, 4, 5, 1, 2, 3, 2, 1])  // two wide leaps
expect not is_memorable([0, 1, 2, 3, 4, 5, 4, 3])  // just a scale
