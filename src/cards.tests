import ./helpers { sample_tune }

test "each card draws its form, with a column for each unit" {
  var frame = Frame.new((columns_needed, rows))
  draw(edit frame, 0, sample_tune())
  expect frame.text().lines().map(line => line.trim_end()) == [
    " THE TUNE          upside down       backward          both",
    "   ▄▄▄▀▄           ▀▀          ▄▄▄▄           ▄▀▄▄▄    ▄▄▄▄          ▀▀",
    "        ▀▄▄▀▀             ▄▀▀▄▄          ▀▀▄▄▀             ▄▄▀▀▄",
    " ▄▄          ▀▀▀▀    ▀▀▀▄▀           ▀▀▀▀          ▄▄           ▀▄▀▀▀",
  ]
}
