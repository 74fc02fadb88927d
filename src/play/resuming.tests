// What she comes back to, and how it greets her.
import server/scenarios
import ../helpers { down, guess, home, opening_find, reminder, two_finds }
import ../screen_reader { rows_above_status, status_line }
import ./machine { listed, on_a_machine, play }
import ./session { Game }

type Step = key(u8) | space | come_back
type Steps = List<Step> where it.size <= 24

test "a hunt comes back with the same view and its finds lit, and they don't score again"
    with scenarios {
  on_a_machine(() => {
    first = play("--piece 105", two_finds, "+7 quickened ×2")
    scenarios.wait(1s)
    left = rows_above_status(first.frame())
    first.quit()
    expect first.process.stdout().contains("Piece 105: 2 of 24 found, 17 points.")

    second = play(each("", "--piece 105"), "", "Welcome back: 2 of 24 found, 17 points.")
    expect rows_above_status(second.frame()) == left
    second.press(" hhhhhhh ", "Found before: quickened ×2")
    second.press("", "2 of 24 found, 17 points")
  })
}

// A resize would move this view, to make room beside the cursor.
test "on a screen of the same size, a resumed hunt keeps a view with the cursor at its edge" {
  var left = Game.new((72, 16), 105)
  before = left.press("t-{down}{home}")
  expect left.app.camera.following(left.app.cursor.tick) != left.app.camera

  var back = left.resumed()
  expect rows_above_status(back.press("")) == rows_above_status(before)
}

test "misses are taken off each score that's printed, and their pairs are free when she's back"
    with scenarios {
  (keys, summary) = each(
    ("{opening_find}{guess} h ", "1 of 24 found, 8 points."),
    ("{two_finds}{guess.repeat(8)}h", "2 of 24 found, 1 point."),
  )

  on_a_machine(() => {
    expect play("--piece 105", "{keys}q", "Piece 105: {summary}").exit_code() == 0
    expect listed() == ["Piece 105: {summary}"]
    play("", "", "Welcome back: {summary}").press("{guess}q", "Piece 105: {summary}")
  })
}

test "a resumed hunt's greeting says that a mark is set, though it's off the screen" {
  var game = Game { ..Game.new((72, 16), 105), has_color: each(true, false) }
  _ = game.press("{opening_find} ]]]]q")
  game = game.resumed()
  expect game.answer("").0 == "Welcome back: 1 of 24 found, 10 points. A mark is set (Esc cancels)."

  _ = game.press("\x1bq")
  game = game.resumed()
  expect game.answer("").0 == "Welcome back: 1 of 24 found, 10 points."
  expect game.answer(" ").1 == "10 points" and game.app.mark == game.app.cursor.note
}

test "the longest greeting fits the smallest screen" {
  var game = Game.new((72, 16), 105)
  game.find_all(copy game.app.sightings[1..])
  game.tap(' ')
  game = game.resumed()
  expect game.answer("").0
    == "Welcome back: 23 of 24 found, {game.app.hunt.score()} points. A mark is set (Esc cancels)."
}

test "she never has a mark that the screen hasn't mentioned in this sitting" (
  steps: Steps,
  has_color: Bool,
) {
  set_time_limit(120s)
  keys = "hjkl[]gG+-t?xf\r\x7f"
  var game = Game { ..Game.new((72, 16)), has_color }, was_told = false
  _ = game.press(opening_find)
  for step in steps {
    match step {
      :key(choice) => _ = game.press("{Char(keys[choice % keys.size])}")
      :space => _ = game.press(" ")
      :come_back => game = game.resumed()
    }

    if step is :come_back or game.app.mark is none { was_told = false }
    line = status_line(game.press("").text())
    if line.ends_with(reminder) or line.ends_with(" A mark is set (Esc cancels).") {
      was_told = true
    }

    expect was_told == (game.app.mark is not none)
  }
}
