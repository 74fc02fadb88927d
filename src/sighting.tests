import ./composer
import ./helpers { melody, piece_of, plain_statement, sample_tune }

fn form_of(notes: [Note]) -> Form? {
  between(piece_of(notes), sample_tune(), notes[0], notes[notes.size - 1])?.form
}

test "each form is recognized, at any pitch" {
  forward = [8, 12, 4, 4, 4, 8, 8, 16]
  backward = forward.reversed()
  expect form_of(melody(0, [0, 4, 5, 4, 3, 2, 3, 1], forward)) == :upright
  expect form_of(melody(3, [29, 25, 24, 25, 26, 27, 26, 28], forward)) == :upside_down
  expect form_of(melody(9, [11, 13, 12, 13, 14, 15, 14, 10], backward)) == :backward
  expect form_of(melody(8128, [9, 7, 8, 7, 6, 5, 6, 10], backward)) == :upside_down_backward
}

test "any proportional rhythm counts, even one that the composer never uses" {
  unit = each(2, 3, 5, 7, 512)
  lengths = [2, 3, 1, 1, 1, 2, 2, 4].map(units => units * unit)
  expect form_of(melody(0, [0, 4, 5, 4, 3, 2, 3, 1], lengths)) == :upright
}

test "backward pitches don't count in the forward rhythm" {
  expect form_of(melody(0, [1, 3, 2, 3, 4, 5, 4, 0], [8, 12, 4, 4, 4, 8, 8, 16])) is none
}

test "it may pass between any voices, while other notes sound" {
  var notes = plain_statement(0)
  notes[1].voice = :soprano
  notes[4].voice = :bass
  piece = piece_of(notes + melody(0, [16, 9], [30, 30]))
  expect between(piece, sample_tune(), notes[0], notes[7]) == Sighting { form: :upright, notes }
}

test "one wrong pitch, short note or late entry spoils it" {
  var notes = plain_statement(0)
  edit note = notes[each(0..8)]
  match each(0..3) {
    0 => note.pitch += 7
    1 => note.length -= 1
    else => note = Note { ..note, start: note.start + 1, length: note.length - 1 }
  }

  expect form_of(notes) is none
}

test "the marks have to be on its own ends" {
  notes = plain_statement(0) + melody(64, [12], [8])
  piece = piece_of(notes)
  expect between(piece, sample_tune(), notes[0], notes[each(0, 6, 8)]) is none
  expect between(piece, sample_tune(), notes[1], notes[7]) is none
}

test "a near miss gives the position of the first wrong note" {
  var notes = plain_statement(0)
  wrong = each(1..7)
  notes[wrong].pitch += 7
  expect near_miss(piece_of(notes), sample_tune(), notes[0], notes[7]) == wrong
  expect near_miss(piece_of(notes), sample_tune(), notes[0], notes[6]) is none
}

test "two sightings that share a note are both listed" {
  upright = plain_statement(0)
  backward = melody(48, [11, 13, 12, 13, 14, 15, 14, 10], [16, 8, 8, 4, 4, 4, 12, 8])
  expect all(piece_of(upright + backward[1..]), sample_tune())
    == [Sighting { form: :upright, notes: upright }, Sighting { form: :backward, notes: backward }]
}

// A plain model, from the spec's words. It grows every chain of notes that follow one another, and
// keeps those in which each note has the right interval from the one before, and the right ratio.
fn model_passages(notes: [Note], tune: Tune) -> Set<List<Note>> {
  var starting_at = Map<Int, List<Note>>(), passages = Set<List<Note>>()
  for note in notes { starting_at.get_or_insert(note.start, []).push(note) }
  for steps in [copy tune.steps[..], tune.steps.reversed()] {
    for direction in [1, -1] {
      var chains = notes.map(note => List.filled(1, note))
      for at in 1..8 {
        var longer = List<List<Note>>()
        for chain in chains {
          before = chain[at - 1]
          for note in starting_at.get(before.start + before.length) else continue {
            interval = direction * (steps[at].height - steps[at - 1].height)
            if note.pitch - before.pitch == interval
                and note.length * steps[at - 1].units == before.length * steps[at].units {
              longer.push(chain + [note])
            }
          }
        }

        chains = longer
      }

      passages.extend(chains)
    }
  }

  passages
}

test "the list of a piece's sightings has just what the model finds, once each" (number: u32) {
  set_time_limit(120s)
  composition = composer.compose(each(number, 23))
  listed = all(composition.piece, composition.tune).map(found => found.notes)
  expected = model_passages(composition.piece.notes(), composition.tune)
  expect Set.of(listed) == expected and listed.size == expected.size
}
