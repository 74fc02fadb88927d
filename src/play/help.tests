// The help, which ? opens and any key closes.
import extra/tui { Key }
import ../view
import ./session { Game, screen_after }

test "? opens the help, and keeps her place and her mark" {
  var game = Game.new()
  _ = game.press("]]]] l")
  var expected = copy game.app
  expected.open_help()
  _ = game.press("?")
  expect game.app == expected
}

test "the help fits the smallest screen, and the key that closes it does nothing else" {
  var game = Game.new((72, 16))
  screen = game.press("?").text()
  for line in view.help_lines { expect screen.contains(line) }
  expect game.press(each(" ", "q", "x")).text().contains("THE TUNE")
  expect game.app.mark is none and not game.session.has_quit()
}

test "on the smallest screen, the help says how intervals are counted, and has all its keys" {
  screen = screen_after("?", (72, 16))
  expect screen.contains("Intervals are counted in scale steps")
  for keys in [
    "← → or h l",
    "↑ ↓ or k j",
    "[ ] or PgUp PgDn",
    "Home and End",
    "- +",
    "Space or Enter",
    "Esc",
    "\n  t ",
    "\n  f ",
    "f log",
    view.key_line,
    "Press any key to go back.",
  ] {
    expect screen.contains(keys)
  }
}

test "on the smallest screen, the help says what a miss costs" {
  expect screen_after("?", (72, 16)).contains("A miss costs 2 points")
}

test "every key closes the help and does nothing else, but for Ctrl-C, Ctrl-Z and Ctrl-L" {
  var game = Game.new((72, 16))
  _ = game.press(" l")
  before = copy game.app
  keys = List.filled_by(26, at => Key.char(Char(u8(Int('a') + at))))
    + [:char(' '), :char('?'), :enter, :tab, :backspace, :escape, :left, :end, :function(1)]
  mods = each(tui.Mods.plain, tui.Mods.shift, tui.Mods.ctrl, tui.Mods.alt, tui.Mods.ctrl_shift)
  for key in keys {
    if mods is :ctrl and key is :char('c' | 'z' | 'l') { continue }
    expect game.press("?").text().contains("Press any key")
    game.session.send_event(:key(key, mods))
    expect game.press("").text().contains("THE TUNE")
    expect game.app == before
  }
}

test "Shift and an arrow close the help, as it says that any key does" {
  expect screen_after("?\x1b[1;2C").contains("THE TUNE")
}
