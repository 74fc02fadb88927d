import ./helpers { melody, piece_of }

const wide = Camera { zoom: :sixteenth, left: 100, columns: 72 }

test "the camera scrolls only when the tick nears an edge" {
  expect wide.following(each(224, 270, 319)) == wide
  expect wide.following(223).left == 99 and wide.following(320).left == 101
}

test "the camera stops at the ends of the piece" {
  expect wide.following(0).left == 0
  expect wide.following(total_ticks - 1).column_of(total_ticks - 1) == 71
}

test "a bar is framed up close, and 128 bars from far away" {
  expect framing(320, 352, 72) == Camera { zoom: :thirty_second, left: 300, columns: 72 }
  expect framing(2048, 6144, 72) == Camera { zoom: :two_bars, left: 28, columns: 72 }
  expect framing(0, total_ticks, 72) == Camera { zoom: :four_bars, left: 0, columns: 72 }
}

expect Zoom.thirty_second.closer() is none and Zoom.four_bars.farther() is none
expect Zoom.bar.closer() == :half and Zoom.bar.farther() == :two_bars

test "a scroll takes half a screen, or less to make room behind the cursor" {
  expect wide.scrolled(270, :forward) == (Camera { ..wide, left: 136 }, 342)
  expect wide.scrolled(270, :back) == (Camera { ..wide, left: 64 }, 198)
  expect wide.scrolled(200, :forward).0.left == 124 and wide.scrolled(200, :back).0.left == 64
  expect wide.scrolled(343, :forward).0.left == 136 and wide.scrolled(343, :back).0.left == 76
}

test "a screen with no note goes just past the silence, or back if there's nothing past it" {
  (early, late) = (melody(40, [10], [20]), melody(1000, [10], [20]))
  (end_of_early, start_of_late) = (Camera { ..wide, left: 29 }, Camera { ..wide, left: 429 })
  expect wide.past_silence(piece_of(early + late), :forward) == start_of_late
  expect wide.past_silence(piece_of(early + late), :back) == end_of_early

  direction = each(Direction.all)
  expect wide.past_silence(piece_of(early), direction) == end_of_early
  expect wide.past_silence(piece_of(late), direction) == start_of_late
  expect wide.past_silence(piece_of(early + late + melody(each(199, 343), [10], [2])), direction)
    == wide
}
