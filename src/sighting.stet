// Recognizing the tune in a piece.
import ./piece { Note, Piece, Pitch, ticks_per_bar }
import ./tune { Form, Position, Tune, note_count, total_units }

pub data Sighting { form: Form, notes: List<Note> } where notes.size == note_count

pub fn Sighting.first(self) -> Note { @notes[0] }
pub fn Sighting.last(self) -> Note { @notes[note_count - 1] }

// The bar that it starts in, counting from 1.
pub fn Sighting.bar(self) -> Int { @first().start / ticks_per_bar + 1 }

// The number of ticks that it lasts.
pub fn Sighting.span(self) -> Int { @last().end() - @first().start }

// Its lowest and highest pitch.
pub fn Sighting.pitch_range(self) -> (Pitch, Pitch) {
  claim every note in @notes { result.0 <= note.pitch <= result.1 }
  claim @notes.any(note => note.pitch == result.0) and @notes.any(note => note.pitch == result.1)

  lowest = @notes.min_by(note => note.pitch) else panic("a sighting has notes")
  highest = @notes.max_by(note => note.pitch) else panic("a sighting has notes")
  (lowest.pitch, highest.pitch)
}

// The rule of the game. The notes follow one another, their intervals are the tune's in this form,
// and their lengths are in proportion to the tune's. Their voices don't matter.
pub spec fn plays(notes: [Note], tune: Tune, form: Form) -> Bool {
  notes.size == note_count and every at in 1..note_count {
    notes[at].start == notes[at - 1].start + notes[at - 1].length
      and notes[at].pitch - notes[0].pitch == tune.step(form, at).height - tune.step(form, 0).height
      and notes[at].length * tune.step(form, 0).units == notes[0].length * tune.step(form, at).units
  }
}

pub spec fn is_sighting(notes: [Note], piece: Piece, tune: Tune, form: Form) -> Bool {
  plays(notes, tune, form) and every note in notes { piece.has(note) }
}

// Returns whether the note has the pitch and the length that this position calls for, in a passage
// that begins with `first`.
fn fits(note: Note, position: Position, first: Note, tune: Tune, form: Form) -> Bool {
  opening = tune.step(form, 0)
  step = tune.step(form, position)
  note.pitch - first.pitch == step.height - opening.height
    and note.length * opening.units == first.length * step.units
}

// Returns the note that starts at `start` and fits this position, if the piece has one.
fn next_note(
  piece: Piece,
  tune: Tune,
  form: Form,
  first: Note,
  position: Position,
  start: Int,
) -> Note? {
  claim every note: Note {
    (result == note)
      == (piece.has(note) and note.start == start and fits(note, position, first, tune, form))
  }

  pitch = try Pitch.of(first.pitch + tune.step(form, position).height - tune.step(form, 0).height)
  note = try piece.note_at(pitch, start)
  if note.start == start and fits(note, position, first, tune, form) { note } else { none }
}

// Follows the tune from `first` for as long as the piece plays it, and returns the notes so far.
fn follow(piece: Piece, tune: Tune, form: Form, first: Note) -> List<Note> {
  claim 1 <= result.size <= note_count and result[0] == first
  claim if result.size == note_count and piece.has(first) { is_sighting(result, piece, tune, form) }
  claim every passage: List<Note> {
    if is_sighting(passage, piece, tune, form) and passage[0] == first { result == passage }
  }

  var notes: List<Note> = [first]
  for position in 1..note_count {
    next = next_note(piece, tune, form, first, position, notes[position - 1].end())

    // No two notes cover each other, so a true sighting has no other way to go on.
    prove every passage: List<Note> {
      if is_sighting(passage, piece, tune, form) and passage[0] == first {
        next == passage[position]
      }
    }

    notes.push(next else break)
  }

  notes
}

// Returns the only form that could begin and end with these notes.
fn form_for_ends(tune: Tune, first: Note, last: Note) -> Form? {
  claim every form: Form {
    if fits(last, 7, first, tune, form) { result == form }
  }

  Form.all.first_where(form => fits(last, note_count - 1, first, tune, form))
}

// Returns the sighting that begins and ends with these notes of the piece.
pub fn between(piece: Piece, tune: Tune, first: Note, last: Note) -> Sighting? {
  require piece.has(first)

  // Nothing else counts.
  claim if result is some(found) {
    is_sighting(found.notes, piece, tune, found.form)
      and found.notes[0] == first
      and found.notes[7] == last
  }

  // Every true sighting counts, under its own form.
  claim every form: Form, notes: List<Note> {
    if is_sighting(notes, piece, tune, form) and notes[0] == first and notes[7] == last {
      result is some(found) and found.notes == notes and found.form == form
    }
  }

  form = try form_for_ends(tune, first, last)
  notes = follow(piece, tune, form, first)
  if notes.size == note_count and notes[7] == last { Sighting { form, notes } } else { none }
}

// If the two ends suit the tune but a note between them doesn't, returns that note's position.
pub fn near_miss(piece: Piece, tune: Tune, first: Note, last: Note) -> Position? {
  form = try form_for_ends(tune, first, last)
  span = last.end() - first.start
  if span * tune.step(form, 0).units != first.length * total_units { return none }
  Position.of(follow(piece, tune, form, first).size)
}

// The list has every sighting in the piece, each just once, and nothing else.
pub spec fn lists_all(list: [Sighting], piece: Piece, tune: Tune) -> Bool {
  list.all_distinct(found => found.notes)
    and (every found in list { is_sighting(found.notes, piece, tune, found.form) })
    and every found: Sighting {
      if is_sighting(found.notes, piece, tune, found.form) { list.has(found) }
    }
}

// Returns the sightings that begin with this note.
fn starting_with(piece: Piece, tune: Tune, first: Note) -> List<Sighting> {
  proved require piece.has(first)
  claim result.all_distinct(found => found.notes)
  claim every found: Sighting {
    result.has(found)
      == (is_sighting(found.notes, piece, tune, found.form) and found.first() == first)
  }

  var sightings = List<Sighting>()
  for at, form in Form.all {
    invariant every found: Sighting {
      sightings.has(found)
        == (is_sighting(found.notes, piece, tune, found.form)
          and found.first() == first
          and Int(found.form) < at)
    }

    notes = follow(piece, tune, form, first)
    if notes.size == note_count {
      prove every other in sightings { other.notes != notes } by {
        has_one_form(notes, tune, form, other.form)
      }

      sightings.push(Sighting { form, notes })
    }
  }

  sightings
}

// Returns every sighting in the piece, planted or not, in order of time.
pub fn all(piece: Piece, tune: Tune) -> List<Sighting> {
  claim lists_all(result, piece, tune)

  firsts = piece.notes().sorted_by(note => note.start)
  var sightings = List<Sighting>()
  for at, first in firsts {
    invariant sightings.all_distinct(found => found.notes)
    invariant every found: Sighting {
      sightings.has(found)
        == (is_sighting(found.notes, piece, tune, found.form) and firsts[..at].has(found.first()))
    }

    new = starting_with(piece, tune, first)

    // These begin with another note than any so far, so none of them is listed yet.
    prove not firsts[..at].has(first)
    prove every other in sightings { other.first() != first }
    sightings.append(new)
  }

  sightings
}

// No passage is the tune in two forms, since the tune's ends differ in pitch and in length.
pub proof fn has_one_form(notes: [Note], tune: Tune, a: Form, b: Form) {
  claim if plays(notes, tune, a) and plays(notes, tune, b) { a == b }

  if plays(notes, tune, a) and plays(notes, tune, b) {
    prove fits(notes[7], 7, notes[0], tune, a) and fits(notes[7], 7, notes[0], tune, b)
  }
}

// Each note takes the same share of a sighting's time as of the tune's, from a sixteenth to a
// quarter.
pub proof fn takes_its_share(found: Sighting, tune: Tune, at: Position) {
  require plays(found.notes, tune, found.form)
  claim total_units * found.notes[at].length == tune.step(found.form, at).units * found.span()
  claim 0 < found.span() <= total_units * found.notes[at].length
  claim 4 * found.notes[at].length <= found.span()

  spec notes = found.notes
  spec opening = tune.step(found.form, 0).units
  prove found.span()
    == notes[0].length
      + notes[1].length
      + notes[2].length
      + notes[3].length
      + notes[4].length
      + notes[5].length
      + notes[6].length
      + notes[7].length

  // For each length that the first note may have, the proportions are plain sums.
  prove found.span() * opening == total_units * notes[0].length by { cases opening }
}
