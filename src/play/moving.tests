// The keys that move the cursor, scroll and jump.
import ../app { Action }
import ../helpers { down, home, right, walk_to }
import ../piece
import ../screen_reader { bars_on_ruler, ruler, status_line }
import ./session { Game, screen_after }

test "each key does what README.md's table says" {
  (keys, action) = each(
    (["\x1b[D", "h"][..], Action.previous_note),
    (["\x1b[C", "l"][..], Action.next_note),
    (["\x1b[A", "k"][..], Action.voice_above),
    (["\x1b[B", "j"][..], Action.voice_below),
    (["\x1b[5~", "[", "H"][..], Action.page_back),
    (["\x1b[6~", "]", "L"][..], Action.page_forward),
    (["\x1b[H", "g"][..], Action.to_start),
    (["\x1b[F", "G"][..], Action.to_end),
    (["-"][..], Action.zoom_out),
    (["+"][..], Action.zoom_in),
    ([" ", "\r"][..], Action.mark),
    (["\x1b", "\x7f"][..], Action.unmark),
    (["t"][..], Action.tip),
  )

  for key in keys {
    // Away from the start and with a mark, no two actions have the same effect.
    var game = Game { ..Game.new(), can_save: false }
    _ = game.press("]]]] l")
    var expected = copy game.app
    expected.act_and_save(action, _ => false)
    _ = game.press(key)
    expect game.app == expected
  }
}

test "the keys move the cursor, and the status says where it is" {
  expect screen_after("h").contains("alto") and screen_after("h").contains("bar 1\n")
  expect screen_after(right.repeat(8)).contains("bar 3")
  expect screen_after(down).contains("tenor") and screen_after("k").contains("soprano")
  expect screen_after("G").contains("bar 256")
}

test "_ and = zoom as - and + do" {
  var game = Game.new((72, 16), 105)
  (zoom_out, zoom_in) = each(("_", "="), ("-", "+"))
  expect bars_on_ruler(game.press(zoom_out).text()) == [1, 3, 5, 7, 9]
  expect bars_on_ruler(game.press(zoom_in).text()) == [1, 2, 3, 4, 5]
}

// The alto rests in bars 186 to 189.
test "paging through piece 105 up close shows every bar, either way and from any voice" {
  set_time_limit(120s)
  to_voice = each("", "k", "j", "jj")
  (to_far_end, key, last_bar) = each(("[".repeat(9), "]", 256), ("G", "[", 1))
  var game = Game.new((80, 24), 105)
  var bars = Set.of(bars_on_ruler(game.press("+{to_voice}{to_far_end}").text()))
  for _ in 0..250 {
    if bars.has(last_bar) { break }
    left = game.app.camera.left
    bars.extend(bars_on_ruler(game.press(key).text()))
    expect (game.app.camera.left - left).abs() <= 38
  }

  expect bars.keys().sorted() == List.filled_by(256, index => index + 1)
}

test "scrolling back in the bass, which enters at bar 7, reaches bar 1" {
  var game = Game.new((80, 24), 105)
  expect bars_on_ruler(game.press("{down}{down}[[[[").text()).first() == 1
}

test "the status names a borrowed voice while the alto rests, and the alto as soon as it's back" {
  var game = Game.new((80, 24), 105), screens_in_rest = 0
  _ = game.press("+")
  while game.app.camera.tick_at(0) < 185 * piece.ticks_per_bar { game.tap(']') }
  while game.app.camera.end() <= 189 * piece.ticks_per_bar {
    expect status_line(game.press("").text()).starts_with("soprano ")
    screens_in_rest += 1
    game.tap(']')
  }

  expect screens_in_rest > 0 and status_line(game.press("").text()).starts_with("alto ")
}

test "a mark outlasts scrolling across a rest and back, and the tune that's shared there scores" {
  var game = Game.new((80, 24), 105)
  found = copy game.app.sightings.first_where(
    found => found.first().start == 182 * piece.ticks_per_bar
  ) else panic("piece 105 has changed")
  expect found.first().voice == :alto and found.last().end() == 188 * piece.ticks_per_bar

  _ = game.press("+")
  walk_to(edit game.app, found.first())
  game.tap(' ')
  while game.app.camera.tick_at(0) < 190 * piece.ticks_per_bar { game.tap(']') }
  while game.app.camera.tick_at(0) > found.last().start { game.tap('[') }
  expect game.app.mark == found.first()

  walk_to(edit game.app, found.last())
  expect game.press(" ").text().contains("+25 upside down, stretched ×3, shared")
}

test "Home shows bar 1 from the bass, and borrows the alto until the bass enters" {
  var game = Game.new((80, 24), 105)
  screen = game.press("{down}{down}{home}").text()
  expect ruler(screen).starts_with("   ▏1 ")
  expect game.app.cursor.note == game.app.hunt.piece.line(:alto)[0]

  next = game.press("]").text()
  expect bars_on_ruler(next).has(7) and status_line(next) == "bass A2, bar 7"
}

test "Home shows bar 1 from the tenor, whose first note is on that screen" {
  var game = Game.new(each((80, 24), (72, 16)), 105)
  screen = game.press("{down}{home}").text()
  expect ruler(screen).starts_with("   ▏1 ")
  expect screen.contains("tenor F3, bar 5")
}

test "an arrow key keeps the voice that Home borrowed, even if it can't move" {
  var game = Game.new((80, 24), 105)
  _ = game.press("{down}{down}{home}{each(right, "h")}]]")
  expect game.app.cursor.note.voice == :alto
}

test "End shows the end of the last bar from a bass that stops a bar early" {
  var game = Game.new((80, 24), 26)
  _ = game.press("+jjllllllllG")
  expect game.app.camera.end() == piece.total_ticks
  expect game.app.cursor.note == game.app.hunt.piece.line(:bass).last()
}
