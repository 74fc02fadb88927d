import ./composer
import ./helpers { melody, piece_of }

const near = Camera { zoom: :thirty_second, left: 0, columns: 64 }
const far = Camera { zoom: :bar, left: 0, columns: 64 }

test "it steps through a voice's notes, and stops at the ends" {
  notes = melody(0, [10, 12, 11], [2, 4, 2])
  piece = piece_of(notes)
  expect on(notes[0]).next(piece, near).note == notes[1]
  expect on(notes[2]).next(piece, near).note == notes[2]
  expect on(notes[2]).previous(piece, near).note == notes[1]
  expect on(notes[0]).previous(piece, near).note == notes[0]
}

test "from far away it skips haze in its column, but not a bar that starts there" {
  notes = melody(0, [10, 12, 11, 13, 12, 10], [2, 2, 64, 2, 30, 2])
  piece = piece_of(notes)
  expect on(notes[0]).next(piece, far).note == notes[2]
  expect on(notes[3]).next(piece, far).note == notes[5]
  expect on(notes[4]).previous(piece, far).note == notes[2]
}

test "it keeps its place when it passes through a held note in another voice" {
  notes = melody(0, [14, 15, 16], [8, 8, 8])
  held = Note { voice: :tenor, pitch: 9, start: 0, length: 64 }
  piece = piece_of(notes + [held])
  below = on(notes[2]).in_neighbor(piece, :below)
  expect below.note == held and below.in_neighbor(piece, :above) == on(notes[2])
}

test "up close, it can reach every note of a piece" {
  piece = composer.compose(1).piece
  line = piece.line(each(Voice.all))
  var cursor = on(line[0])
  for note in line {
    expect cursor.note == note
    cursor = cursor.next(piece, near)
  }
}

test "it lands on its voice's nearest note in view, though others are nearer" {
  notes = melody(0, [10], [4]) + melody(30, [11], [4]) + melody(64, [12], [4])
  piece = piece_of(notes + [Note { voice: :soprano, pitch: 20, start: 0, length: 64 }])
  expect nearest_in_view(piece, near, :alto, 10) == Cursor { note: notes[0], tick: 3 }
  expect nearest_in_view(piece, near, :alto, 20) == on(notes[1])
  expect nearest_in_view(piece, near, :alto, 32) == Cursor { note: notes[1], tick: 32 }
  expect nearest_in_view(piece, near, :alto, 63) == Cursor { note: notes[1], tick: 33 }
}

test "with none of its own in view, it borrows the nearest, and the higher voice's on a tie" {
  bass = Note { voice: :bass, pitch: 0, start: 0, length: 64 }
  tenor = Note { voice: :tenor, pitch: 16, start: 10, length: 20 }
  alto = Note { voice: :alto, pitch: 13, start: 20, length: 10 }
  piece = piece_of([bass, tenor, alto, Note { voice: :soprano, pitch: 20, start: 64, length: 8 }])
  (tick, note) = each((9, bass), (10, tenor), (20, alto), (63, bass))
  expect nearest_in_view(piece, near, :soprano, tick) == Cursor { note, tick }
}
