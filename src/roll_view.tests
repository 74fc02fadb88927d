import ./camera { Zoom }

test "at any zoom, width and scroll, a number on the ruler is the bar that starts there" {
  (zoom, columns) = (each(Zoom.all), each(69, 70, 77, 133))
  var app = App.new(1)
  app.resize(columns)
  for _ in Zoom.all { app.act(:zoom_in) }
  while app.camera.zoom != zoom { app.act(:zoom_out) }

  // From here on, the numbers have two digits and then three.
  while app.cursor.tick < 80 * ticks_per_bar { app.act(:page_forward) }
  for _ in 0..200 {
    app.act(:next_note)
    var frame = Frame.new((gutter + columns, 1))
    draw_ruler(edit frame, 0, app)
    ruler = frame.text().char_list()[gutter..]
    expect ruler.count(char => char == '▏') >= 2
    for column, char in ruler {
      if char != '▏' { continue }
      number = "{app.camera.tick_at(column) / ticks_per_bar + 1}"
      written = ruler[column + 1..].first_items(4).map(digit => "{digit}").join("").trim_end()
      expect written == if column + number.size < columns { number } else { "" }
    }
  }
}
