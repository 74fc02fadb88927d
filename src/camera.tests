const wide = Camera { zoom: :sixteenth, left: 100, columns: 72 }

test "the camera scrolls only when the tick nears an edge" {
  expect wide.following(each(224, 270, 319)) == wide
  expect wide.following(223).left == 99 and wide.following(320).left == 101
}

test "the camera stops at the ends of the piece" {
  expect wide.following(0).left == 0
  expect wide.following(total_ticks - 1).column_of(total_ticks - 1) == 71
}

test "a bar is framed up close, and 128 bars from far away" {
  expect framing(320, 352, 72) == Camera { zoom: :thirty_second, left: 300, columns: 72 }
  expect framing(2048, 6144, 72) == Camera { zoom: :two_bars, left: 28, columns: 72 }
  expect framing(0, total_ticks, 72) == Camera { zoom: :four_bars, left: 0, columns: 72 }
}

expect Zoom.thirty_second.closer() is none and Zoom.four_bars.farther() is none
expect Zoom.bar.closer() == :half and Zoom.bar.farther() == :two_bars
