// A piece of music: notes by pitch and time, each sung by one of four voices.

pub const ticks_per_bar = 32
pub const bar_count = 256
pub const total_ticks = bar_count * ticks_per_bar
pub const pitch_count = 30

// Steps of the C major scale above C2.
pub type Pitch = Int where 0 <= it < pitch_count
pub type Tick = Int where 0 <= it < total_ticks

// The shortest note is a sixteenth.
pub const min_length = 2
pub type Length = Int where min_length <= it <= total_ticks

pub type Voice = bass | tenor | alto | soprano

pub data Note { voice: Voice, pitch: Pitch, start: Tick, length: Length }
  where start + length <= total_ticks

// This is the first tick after the note.
pub fn Note.end(self) -> Int { @start + @length }

// Returns whether the note sounds at any time in `from..to`.
pub fn Note.sounds_during(self, from: Int, to: Int) -> Bool { @start < to and from < @end() }

pub fn pitch_name(pitch: Pitch) -> Text { "{Char("CDEFGAB"[pitch % 7])}{2 + pitch / 7}" }

// A lane has all the notes of one pitch, in no order.
pub type Piece { pub readonly lanes: List<List<Note>> }
  claim @lanes.size == pitch_count
  claim every pitch, lane in @lanes {
    every note in lane { note.pitch == pitch }
  }

  // No note is there twice.
  claim every lane in @lanes { lane.all_distinct(note => note) }

  // No note covers another, even in a different voice.
  claim every lane in @lanes {
    every a in lane {
      every b in lane { a == b or a.end() <= b.start or b.end() <= a.start }
    }
  }

pub fn Piece.new() -> Piece { Piece { lanes: List.filled(pitch_count, List<Note>()) } }

pub fn Piece.has(self, note: Note) -> Bool { @lanes[note.pitch].has(note) }

pub spec fn Piece.is_silent(self, from: Int, to: Int) -> Bool {
  every note: Note {
    if @has(note) { note.end() <= from or to <= note.start }
  }
}

// Returns false, and leaves the note out, if it would cover another.
pub fn Piece.add(edit self, note: Note) -> Bool {
  claim result == every other in old @lanes[note.pitch] {
    other.end() <= note.start or note.end() <= other.start
  }

  claim if result { @has(note) } else { self == old self }
  claim every other: Note {
    if other != note { @has(other) == (old self).has(other) }
  }

  if @lanes[note.pitch].any(other => other.sounds_during(note.start, note.end())) { return false }
  @lanes[note.pitch].push(note)
  true
}

pub fn Piece.note_at(self, pitch: Pitch, tick: Int) -> Note? {
  claim if result is some(note) {
    @has(note) and note.pitch == pitch and note.start <= tick < note.end()
  }

  claim every note in @lanes[pitch] {
    if note.start <= tick < note.end() { result == note }
  }

  @lanes[pitch].first_where(note => note.start <= tick < note.end())
}

pub fn Piece.notes(self) -> List<Note> {
  claim every note: Note { result.has(note) == @has(note) }
  claim result.all_distinct(note => note)

  var notes = List<Note>()
  for pitch, lane in @lanes {
    invariant every note: Note { notes.has(note) == (note.pitch < pitch and @has(note)) }

    notes.extend(lane)
  }

  notes
}

// Returns one voice's notes in order of time.
pub fn Piece.line(self, voice: Voice) -> List<Note> {
  @notes().filter(note => note.voice == voice).sorted_by(note => note.start)
}
