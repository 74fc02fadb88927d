// What a sighting's disguise is called, and what it's worth.
import ./piece { Voice, ticks_per_bar }
import ./sighting { Sighting, plays }
import ./tune { Position, Tune }

// As written, the tune lasts two bars.
const written_span = 2 * ticks_per_bar

const points_for_a_find = 10
const points_for_each_change = 5

data Ratio { numerator: Int, denominator: Int }

// Something that was done to the tune. Moving it to another pitch isn't counted.
type Change = upside_down | backward | stretched(Ratio) | quickened(Ratio) | shared

// Returns `larger / smaller` in its lowest terms.
fn ratio(larger: Int, smaller: Int) -> Ratio {
  require larger > smaller > 0
  claim result.numerator > result.denominator > 0
  claim result.numerator * smaller == result.denominator * larger

  divisor = larger.gcd(smaller)
  Ratio { numerator: larger / divisor, denominator: smaller / divisor }
}

// Such as 4 or 3/2.
fn Ratio.text(self) -> Text {
  if @denominator == 1 { "{@numerator}" } else { "{@numerator}/{@denominator}" }
}

pub spec fn is_shared(found: Sighting) -> Bool {
  any note in found.notes { note.voice != found.notes[0].voice }
}

// In the order that they enter.
fn voices(found: Sighting) -> List<Voice> {
  claim every voice: Voice {
    result.has(voice) == found.notes.any(note => note.voice == voice)
  }

  claim result.all_distinct(voice => voice)
  claim (result.size > 1) == is_shared(found)

  var entered = List<Voice>()
  for note in found.notes { entered.push_unique(note.voice) }
  entered
}

fn changes(found: Sighting) -> List<Change> {
  claim result.has(:upside_down) == (found.form is :upside_down | :upside_down_backward)
  claim result.has(:backward) == (found.form is :backward | :upside_down_backward)
  claim result.has(:shared) == is_shared(found)

  var made = List<Change>()
  if found.form.is_upside_down { made.push(:upside_down) }
  if found.form.is_backward { made.push(:backward) }

  span = found.span()
  if span > written_span { made.push(:stretched(ratio(span, written_span))) }
  if span < written_span { made.push(:quickened(ratio(written_span, span))) }
  if voices(found).size > 1 { made.push(:shared) }
  made
}

// The ratio that's named is true of each note, and if none is named, each note is as written.
pub proof fn speed_is_named_truly(found: Sighting, tune: Tune, at: Position) {
  require plays(found.notes, tune, found.form)

  // A unit of the tune is written as an eighth note.
  spec written = tune.step(found.form, at).units * (ticks_per_bar / 8)
  spec length = found.notes[at].length
  claim changes(found).any(change => change is :stretched(_)) == (length > written)
  claim changes(found).any(change => change is :quickened(_)) == (length < written)
  claim every change in changes(found) {
    match change {
      :stretched(times) => length * times.denominator == written * times.numerator
      :quickened(times) => length * times.numerator == written * times.denominator
      :upside_down | :backward | :shared => true
    }
  }

  sighting.takes_its_share(found, tune, at)
}

// What the logbook counts sightings by. One sighting may be of several kinds.
pub table Kind | label: Str {
  plain        | "plain"
  upside_down  | "upside down"
  backward     | "backward"
  stretched    | "stretched"
  quickened    | "quickened"
  shared       | "shared"
}

pub fn is_of_kind(found: Sighting, kind: Kind) -> Bool {
  claim result == match kind {
    :plain => found.form is :upright and found.span() == 2 * ticks_per_bar and not is_shared(found)
    :upside_down => found.form is :upside_down | :upside_down_backward
    :backward => found.form is :backward | :upside_down_backward
    :stretched => found.span() > 2 * ticks_per_bar
    :quickened => found.span() < 2 * ticks_per_bar
    :shared => is_shared(found)
  }

  made = changes(found)
  match kind {
    :plain => made.is_empty()
    :upside_down => made.has(:upside_down)
    :backward => made.has(:backward)
    :stretched => made.any(change => change is :stretched(_))
    :quickened => made.any(change => change is :quickened(_))
    :shared => made.has(:shared)
  }
}

fn words(change: Change) -> Text {
  match change {
    :upside_down => "upside down"
    :backward => "backward"
    :stretched(times) => "stretched ×{times.text()}"
    :quickened(times) => "quickened ×{times.text()}"
    :shared => "shared"
  }
}

// Such as "backward, stretched ×2, shared".
pub fn name(found: Sighting) -> Text {
  names = changes(found).map(change => words(change))
  if names.is_empty() { "plain" } else { names.join(", ") }
}

// Such as "backward, stretched ×2, shared by alto and tenor".
pub fn name_with_voices(found: Sighting) -> Text {
  singers = voices(found).map(voice => voice.name)
  last = singers[singers.size - 1]
  if singers.size == 1 { return "{name(found)}, in the {last}" }
  "{name(found)} by {singers[..singers.size - 1].join(", ")} and {last}"
}

// Leaves out the voices if they wouldn't fit, since half a name could be taken for another.
pub fn name_within(found: Sighting, columns: Int) -> Text {
  longer = name_with_voices(found)
  if longer.char_count() <= columns { longer } else { name(found) }
}

// What README.md promises for a find.
pub spec fn worth(found: Sighting) -> Int {
  form_points = match found.form {
    :upright => 10
    :upside_down | :backward => 15
    :upside_down_backward => 20
  }

  form_points
    + (if found.span() == 2 * ticks_per_bar { 0 } else { 5 })
    + (if is_shared(found) { 5 } else { 0 })
}

pub fn points(found: Sighting) -> Int {
  claim result >= points_for_a_find
  claim result == worth(found)

  points_for_a_find + points_for_each_change * changes(found).size
}
