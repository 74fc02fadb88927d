// A Session runs the view with no terminal.

test "the screen shows the tune in each form" {
  var app = App.new(1), session = ui.Session.new((80, 24))
  frame = session.render((edit provider) => with ui.View = edit provider { show(edit app) })
  for caption in ["THE TUNE", "upside down", "backward", "both"] {
    expect frame.text().contains(caption)
  }
}
