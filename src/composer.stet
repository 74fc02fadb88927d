// Writing the rest of the piece around the planted statements, so that they don't stand out.
import random { Rng }
import ./piece { Note, Piece, Pitch, Voice, bar_count, pitch_count, ticks_per_bar, total_ticks }
import ./planting { register }
import ./sighting { Sighting }
import ./tune { Tune, total_units }

pub data Composition { tune: Tune, piece: Piece, planted: List<Sighting> }

// The alto has the opening statement to itself.
table entry_bar(voice: Voice) -> Int {
  :alto    => 0
  :soprano => 2
  :tenor   => 4
  :bass    => 6
}

// Each choice in these lists is equally likely, so the common ones are repeated.
const upper_paces = [2, 2, 2, 2, 4, 4, 4, 4, 4, 4, 8, 8, 8, 16, 32]
const bass_paces = [4, 8, 8, 16, 32]
const note_units = [1, 1, 1, 1, 2, 2, 2, 3, 4]
const rest_chance = 0.06

// A voice keeps a statement's pace for this many units on each side of it.
const cover_units = 3

// Returns the voice's pace in each bar. It changes every few bars, and near a statement it's that
// statement's own.
fn paces_by_bar(voice: Voice, statements: [List<Note>], edit rng: Rng) -> List<Int> {
  var paces = List<Int>()
  while paces.size < bar_count {
    pace = rng.choice(if voice is :bass { bass_paces[..] } else { upper_paces[..] })
      else panic("there are paces to choose from")
    paces.grow_by(rng.between(2, 4) + pace / 4, pace)
  }

  for notes in statements {
    if not notes.any(note => note.voice == voice) { continue }
    pace = notes.sum(note => note.length) / total_units
    cover = max(cover_units * pace, ticks_per_bar)
    from = max(notes[0].start - cover, 0)
    to = min(notes[notes.size - 1].end() + cover, total_ticks)
    for bar in from / ticks_per_bar..to.ceil_div(ticks_per_bar) { paces[bar] = pace }
  }

  paces
}

// Returns the lowest and highest pitch that keep the voice in its register, and at least a third
// away from the voices above and below it, throughout `from..to`.
fn room(piece: Piece, voice: Voice, from: Int, to: Int) -> (Int, Int) {
  var low: Int = register(voice).0, high: Int = register(voice).1
  for lane in piece.lanes[max(low - 1, 0)..min(high + 2, pitch_count)] {
    for note in lane {
      if not note.sounds_during(from, to) { continue }
      if Int(note.voice) < Int(voice) { low = max(low, note.pitch + 2) }
      if Int(note.voice) > Int(voice) { high = min(high, note.pitch - 2) }
    }
  }

  (low, high)
}

// Like the tune, a voice moves mostly by step and seldom repeats a note.
table appeal(distance: Int) -> F64 {
  1     => 12.0
  2     => 3.0
  3..=4 => 1.0
  else  => 0.02
}

fn next_pitch(previous: Pitch, low: Int, high: Int, edit rng: Rng) -> Pitch {
  weights = List.filled_by(high - low + 1, offset => appeal((low + offset - previous).abs()))
  low + (rng.weighted(weights) else panic("every pitch has some appeal"))
}

fn place(edit piece: Piece, note: Note) {
  if not piece.add(note) { panic("the composer put one note on another") }
}

// Fills the time in which the voice has no part in a statement.
fn fill_voice(edit piece: Piece, voice: Voice, statements: [List<Note>], edit rng: Rng) {
  paces = paces_by_bar(voice, statements, edit rng)
  fixed = piece.line(voice)
  var tick = entry_bar(voice) * ticks_per_bar, previous = register(voice).0 + 3
  while tick < total_ticks {
    next_fixed = fixed.first_where(note => note.end() > tick)
    if next_fixed is some(note) and note.start <= tick {
      (tick, previous) = (note.end(), note.pitch)
      continue
    }

    // A note is cut short by a statement, or by a change of pace.
    bar = tick / ticks_per_bar
    pace = paces[bar]
    bars_at_pace = paces[bar..].find_where(other => other != pace) else (paces.size - bar)
    limit = min(next_fixed?.start else total_ticks, (bar + bars_at_pace) * ticks_per_bar)

    // A rest that's chosen here lasts a bar at most. The voice is also silent wherever its
    // neighbors leave it no room, which may be for several bars.
    is_rest = pace <= ticks_per_bar / 2 and rng.chance(rest_chance)
    units = if is_rest { 2 } else { note_units[rng.below(note_units.size)] }
    end = min(tick + units * pace, limit)
    (low, high) = room(piece, voice, tick, end)
    if not is_rest and low <= high {
      previous = next_pitch(previous, low, high, edit rng)
      place(edit piece, Note { voice, pitch: previous, start: tick, length: end - tick })
    }

    tick = end
  }
}

// The same number always gives the same composition.
pub fn compose(piece_number: u32) -> Composition {
  var rng = random.new(piece_number), piece = Piece.new()
  invented = tune.invent(edit rng)
  plan = planting.plan(invented, edit rng)
  statements = plan.planted.map(found => found.notes) + plan.decoys
  for notes in statements {
    for note in notes { place(edit piece, note) }
  }

  // The alto goes before its neighbors, which could otherwise leave it no room between them.
  for voice in [Voice.bass, Voice.alto, Voice.tenor, Voice.soprano] {
    fill_voice(edit piece, voice, statements, edit rng)
  }

  Composition { tune: invented, piece, planted: plan.planted }
}
