import ./helpers { melody, piece_of, sample_tune }

test "the narrowest screen has room for a whole row, at any speed" {
  for length in 2..=1024 {
    var hunt = Hunt.new(piece_of([]), sample_tune())
    var found = Sighting { form: :upside_down_backward, notes: melody(0, [10; 8], [length; 8]) }
    found.notes[7].voice = :soprano
    hunt.tip_off(found)
    row = entry(hunt, found)
    expect row.char_count() == 70 and row.contains("{disguise.name(found)} ")
  }
}
