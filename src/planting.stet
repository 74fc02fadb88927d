// Deciding where the tune hides, and in which disguises.
import random { Rng }
import ./piece { Note, Pitch, Voice, ticks_per_bar, total_ticks }
import ./sighting { Sighting }
import ./tune { Form, Tune, max_height, note_count, total_units }

// The lowest and highest pitch. The upper voices overlap, so a change of color gives nothing away.
// The bass is apart from them, so that nothing can get in the way of its long statement.
pub table register(voice: Voice) -> (Pitch, Pitch) {
  :bass    => (0, 6)
  :tenor   => (8, 16)
  :alto    => (13, 23)
  :soprano => (20, 29)
}

// A statement's pace is the number of ticks in one unit of the tune.
pub const written_pace = 4
const giant_pace = 8 * ticks_per_bar  // so it lasts 128 bars

// These are the statements other than the opening one and the giant.
const hidden_paces = [2, 2, 2, 2, 2, 2, 2, 4, 4, 4, 4, 4, 4, 8, 8, 8, 8, 12, 12, 16, 16, 32]
const decoy_paces = [2, 2, 4, 4, 4, 8]

const ticks_per_beat = ticks_per_bar / 4

// A decoy is the tune with one wrong note.
pub data Plan { planted: List<Sighting>, decoys: List<List<Note>> }

data Entry { form: Form, pace: Int, is_shared: Bool, is_decoy: Bool }

fn statement(
  tune: Tune,
  form: Form,
  voice: Voice,
  base: Pitch,
  start: Int,
  pace: Int,
) -> List<Note> {
  var notes = List<Note>(), tick = start
  for position in 0..note_count {
    step = tune.step(form, position)
    notes.push(Note { voice, pitch: base + step.height, start: tick, length: step.units * pace })
    tick += step.units * pace
  }

  notes
}

fn solo(tune: Tune, form: Form, voice: Voice, start: Int, pace: Int, edit rng: Rng) -> List<Note> {
  (low, high) = register(voice)
  statement(tune, form, voice, rng.between(low, high - max_height), start, pace)
}

// Two neighboring voices meet where their registers overlap. One begins, the other takes over, and
// sometimes it hands the tune back.
fn duet(tune: Tune, form: Form, start: Int, pace: Int, edit rng: Rng) -> List<Note> {
  var pair: [Voice; 2] = if rng.chance(0.5) { [:tenor, :alto] } else { [:alto, :soprano] }
  base = register(pair[1]).0 - 1
  rng.shuffle(edit pair)

  var notes = statement(tune, form, pair[0], base, start, pace)
  (from, to) = if rng.chance(0.3) { (3, 6) } else { (rng.between(3, 5), note_count) }
  for edit note in notes[from..to] { note.voice = pair[1] }
  notes
}

// Moves an inner note far enough that a careful eye can tell, but not out of the tune's range.
fn spoil(edit notes: [Note], edit rng: Rng) {
  base = notes.map(note => note.pitch).min() else panic("a statement has notes")
  edit note = notes[rng.between(2, 5)]
  note.pitch = base + (note.pitch - base + 3) % (max_height + 1)
}

// Deals out the forms in turn, so that each of them comes up at several paces.
fn shuffled_entries(edit rng: Rng) -> List<Entry> {
  var entries = List<Entry>()
  offset = rng.below(12)
  for index, pace in hidden_paces[..] + decoy_paces {
    entries.push(Entry {
      form: Form.all[(index + offset) % 4],
      pace,
      is_shared: (index + offset) % 3 == 0,
      is_decoy: index >= hidden_paces.size,
    })
  }

  rng.shuffle(edit entries)
  entries
}

pub fn plan(tune: Tune, edit rng: Rng) -> Plan {
  // As in a fugue, the piece opens with the plain tune, which makes an easy first find.
  opening = Sighting {
    form: :upright,
    notes: solo(tune, :upright, :alto, 0, written_pace, edit rng),
  }

  giant_form = Form.all[rng.below(4)]
  giant_start = 8 * rng.between(5, 11) * ticks_per_bar
  giant = Sighting {
    form: giant_form,
    notes: solo(tune, giant_form, :bass, giant_start, giant_pace, edit rng),
  }

  // The rest take turns in the upper voices. Each has an equal share of the spare time, and lies
  // anywhere within it.
  entries = shuffled_entries(edit rng)
  var slot_start = 2 * opening.span(), planted: List<Sighting> = [opening, giant]
  var decoys = List<List<Note>>()
  spare_ticks = total_ticks - slot_start - entries.sum(entry => entry.pace * total_units)
  spare_beats = spare_ticks / entries.size / ticks_per_beat
  for Entry { form, pace, is_shared, is_decoy } in entries {
    start = slot_start + rng.below(spare_beats) * ticks_per_beat
    slot_start += pace * total_units + spare_beats * ticks_per_beat
    var notes = if is_shared {
      duet(tune, form, start, pace, edit rng)
    } else {
      solo(tune, form, Voice.all[rng.between(1, 3)], start, pace, edit rng)
    }

    if is_decoy {
      spoil(edit notes, edit rng)
      decoys.push(notes)
    } else {
      planted.push(Sighting { form, notes })
    }
  }

  Plan { planted, decoys }
}
