import ./camera { Zoom }
import ./composer
import ./helpers { melody, piece_of }

fn lane_text(piece: Piece, camera: Camera, pitch: Pitch) -> Text {
  symbols = List.filled_by(camera.columns, column => match cell(piece, camera, pitch, column) {
    :empty => " "
    :haze(_) => "."
    :bar(_) => "="
    :seam(_) => "|"
  })

  symbols.join("").trim_end()
}

fn lane_at(zoom: Zoom, notes: [Note]) -> Text {
  lane_text(piece_of(notes), Camera { zoom, left: 0, columns: 64 }, 10)
}

test "a seam parts two notes of one pitch" {
  expect lane_at(:thirty_second, melody(2, [10, 10, 11, 10], [4, 2, 2, 3])) == "  ===|==  ==="
}

test "from farther away, short notes fade into a haze and long ones stay" {
  notes = melody(0, [10, 11, 10, 11, 10], [2, 2, 2, 10, 16])
  expect lane_at(:sixteenth, notes) == "= =     ========"
  expect lane_at(:eighth, notes) == "..  ===="
  expect lane_at(:half, notes) == ".="
}

test "each planted tune has eight separate bars in its best view" (number: u32) {
  composition = composer.compose(number)
  for found in composition.planted {
    view = best_view(found, 64)
    for note in found.notes {
      (from, to) = (view.column_of(note.start), view.column_of(note.end()))
      expect 0 <= from and to <= 64
      expect cell(composition.piece, view, note.pitch, from) == :bar(note)
      expect cell(composition.piece, view, note.pitch, from - 1) is not :bar(_)
    }
  }
}

test "quick tunes show only up close, and the giant only from far away" {
  composition = composer.compose(1)
  for found in composition.planted {
    zooms = Zoom.all.filter(zoom => {
      view = Camera { zoom, left: 0, columns: 77 }
      found.span() <= view.tick_at(view.columns) and found.notes.all(note => is_legible(note, view))
    })

    if found.span() == 32 { expect zooms == [:thirty_second, :sixteenth] }
    if found.first().voice is :bass { expect zooms == [:two_bars, :four_bars] }
  }
}
