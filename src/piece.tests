const held = Note { voice: :alto, pitch: 14, start: 8, length: 8 }

test "a note can't cover another, but it can follow at once or be at the next pitch" {
  var piece = Piece.new()
  expect piece.add(held)
  expect not piece.add(Note { ..held, voice: :tenor })
  expect not piece.add(Note { ..held, start: 15 })
  expect not piece.add(Note { ..held, start: 0, length: 32 })
  expect piece.add(Note { ..held, start: 16 })
  expect piece.add(Note { ..held, voice: :tenor, pitch: 13 })
  expect piece.notes().size == 3
}

test "a note sounds from its start until just before its end" {
  var piece = Piece.new()
  expect piece.add(held)
  expect piece.note_at(14, each(8, 15)) == held
  expect piece.note_at(14, each(7, 16)) is none
}

expect [0, 6, 14, 29].map(pitch => pitch_name(pitch)) == ["C2", "B2", "C4", "D6"]
