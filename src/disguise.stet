// What a sighting's disguise is called, and what it's worth.
import ./piece { Voice, ticks_per_bar }
import ./sighting { Sighting }

// As written, the tune lasts two bars.
const written_span = 2 * ticks_per_bar

const points_for_a_find = 10
const points_for_each_change = 5

// Returns `larger / smaller` in its lowest terms, such as 4 or 3/2.
fn ratio(larger: Int, smaller: Int) -> Text {
  divisor = larger.gcd(smaller)
  if divisor == smaller { "{larger / divisor}" } else { "{larger / divisor}/{smaller / divisor}" }
}

// In the order that they enter.
fn voices(found: Sighting) -> List<Voice> {
  var entered = List<Voice>()
  for note in found.notes { entered.push_unique(note.voice) }
  entered
}

// Returns each thing that was done to the tune, apart from moving it to another pitch.
fn changes(found: Sighting) -> List<Text> {
  var names = List<Text>()
  if found.form.is_upside_down { names.push("upside down") }
  if found.form.is_backward { names.push("backward") }

  span = found.span()
  if span > written_span { names.push("stretched ×{ratio(span, written_span)}") }
  if span < written_span { names.push("quickened ×{ratio(written_span, span)}") }
  if voices(found).size > 1 { names.push("shared") }
  names
}

// Such as "backward, stretched ×2, shared".
pub fn name(found: Sighting) -> Text {
  names = changes(found)
  if names.is_empty() { "plain" } else { names.join(", ") }
}

// Such as "backward, stretched ×2, shared by alto and tenor".
pub fn name_with_voices(found: Sighting) -> Text {
  singers = voices(found).map(voice => voice.name)
  last = singers[singers.size - 1]
  if singers.size == 1 { return "{name(found)}, in the {last}" }
  "{name(found)} by {singers[..singers.size - 1].join(", ")} and {last}"
}

pub fn points(found: Sighting) -> Int {
  claim result >= points_for_a_find

  points_for_a_find + points_for_each_change * changes(found).size
}
