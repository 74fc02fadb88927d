// A Session runs the view with no terminal.

const right = "\x1b[C"
const down = "\x1b[B"

type Game { app: App, session: ui.Session }

fn Game.new(size: (Int, Int) = (80, 24), piece_number: u32 = 1) -> Game {
  Game { app: App.new(piece_number), session: ui.Session.new(size) }
}

fn Game.press(edit self, keys: Str) -> Frame {
  @session.send_keys(keys, uses_alt: false)
  @session.render((edit provider) => with ui.View = edit provider { show(edit @app) })
}

fn screen_after(keys: Str, size: (Int, Int) = (80, 24)) -> Text {
  var game = Game.new(size)
  game.press(keys).text()
}

test "the screen shows the tune in each form, the roll and the keys" {
  screen = screen_after("", each((80, 24), (72, 16), (200, 60)))
  for part in ["THE TUNE", "upside down", "backward", "both", "▏1", "▏2", "C4", "q quit"] {
    expect screen.contains(part)
  }
}

test "the keys move the cursor, and the status says where it is" {
  expect screen_after("").contains("alto") and screen_after("").contains("bar 1")
  expect screen_after(right.repeat(8)).contains("bar 3")
  expect screen_after(down).contains("tenor") and screen_after("k").contains("soprano")
  expect screen_after("G").contains("bar 256")
}

test "the farthest zoom shows the whole piece" {
  expect screen_after("------").lines()[roll_top - 1].words().list()
    == ["▏1", "▏65", "▏129", "▏193"]
}

test "a terminal that's too small gets a message, and q still quits" {
  var game = Game.new(each((71, 24), (80, 15)))
  expect game.press("").text().contains("enlarge the terminal to 72 by 16")
  _ = game.press("q")
  expect game.session.has_quit()
}
