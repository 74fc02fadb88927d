// The tune, and the four ways round that it can be played.
import random { Rng }

pub const note_count = 8
pub const max_height = 5

// The lengths of a tune's notes add up to this many units. A unit is an eighth note as written.
pub const total_units = 16

// Scale steps above the lowest pitch that a tune may use.
pub type Height = Int where 0 <= it <= max_height
pub type Units = Int where 1 <= it <= 4
pub type Position = Int where 0 <= it < note_count

pub data Step { height: Height, units: Units }

pub table Form         | is_upside_down: Bool | is_backward: Bool {
  upright              | false                | false
  upside_down          | true                 | false
  backward             | false                | true
  upside_down_backward | true                 | true
}

// The two ends differ in pitch and in length, so no passage is in two forms at once, and a
// sighting's first and last notes are enough to identify it.
pub data Tune { steps: [Step; note_count] }
  where steps.sum(step => step.units) == total_units
    and steps[0].height != steps[7].height
    and steps[0].units != steps[7].units

pub spec fn is_mirror_of(a: Step, b: Step) -> Bool {
  a.units == b.units and a.height + b.height == max_height
}

// Returns the note that comes at this position when the tune is played in this form.
pub fn Tune.step(self, form: Form, position: Position) -> Step {
  claim match form {
    :upright => result == @steps[position]
    :backward => result == @steps[7 - position]
    :upside_down => is_mirror_of(result, @steps[position])
    :upside_down_backward => is_mirror_of(result, @steps[7 - position])
  }

  step = @steps[if form.is_backward { note_count - 1 - position } else { position }]
  if form.is_upside_down { Step { ..step, height: max_height - step.height } } else { step }
}

// Each rhythm is played in a random order.
const rhythms: [[Units; note_count]; 3] = [
  [1, 1, 1, 1, 2, 2, 4, 4],
  [1, 1, 1, 2, 2, 2, 3, 4],
  [1, 1, 1, 1, 2, 3, 3, 4],
]

// A tune is easy to remember if it uses its whole range, never repeats a note at once, and moves
// mostly by step. A leap wider than any in the rest of the piece would give it away.
fn is_memorable(heights: [Height; note_count]) -> Bool {
  distances = List.filled_by(note_count - 1, at => (heights[at + 1] - heights[at]).abs())
  heights.has(0)
    and heights.has(max_height)
    and distances.all(distance => 1 <= distance <= 4)
    and 1 <= distances.count(distance => distance > 1) <= 3
    and distances.count(distance => distance > 2) <= 1
}

pub fn from_parts(heights: [Height; note_count], rhythm: [Units; note_count]) -> Tune {
  var steps = [Step { height: 0, units: 1 }; note_count]
  for at in 0..note_count { steps[at] = Step { height: heights[at], units: rhythm[at] } }
  Tune { steps }
}

pub fn invent(edit rng: Rng) -> Tune {
  loop {
    var rhythm = rhythms[rng.below(rhythms.size)], heights: [Height; note_count] = [0; note_count]
    rng.shuffle(edit rhythm)
    for edit height in heights { height = rng.between(0, max_height) }
    if is_memorable(heights) and heights[0] != heights[7] and rhythm[0] != rhythm[7] {
      return from_parts(heights, rhythm)
    }
  }
}
