// Marks, finds and tips.
import extra/tui { Frame }
import server/scenarios
import ../helpers { find_after_tip, home, opening_find, reminder, right }
import ../palette
import ../screen_reader { roll_rows, status_line, title }
import ../view
import ./machine { on_a_machine, play }
import ./session { Game, screen_after }

// Returns the number of cells in the roll that are drawn in gold.
fn lit_cells(frame: Frame) -> Int {
  gold = tui.Color.numbered(palette.gold.bar)
  runs = roll_rows(frame).flat_map(row => row)
  runs.filter(run => run.style.color == gold).sum(run => run.text.char_count())
}

test "README.md's first hunt goes as it says" with scenarios {
  on_a_machine(() => {
    game = play("--piece 105 --saves tmp/first-hunt", opening_find, "+10 plain, in the alto")
    expect game.shows("1 of 24 found, 10 points")
    game.press("t", "The cursor is in one: quickened ×2")
    game.press(find_after_tip, "+7 quickened ×2, in the soprano")
    game.press("q", "Piece 105: 2 of 24 found, 17 points.")
  })
}

test "Esc takes a mark back, and so does marking the same note" {
  var game = Game.new()
  _ = game.press(each(" \x1b", "  "))
  expect game.app.mark is none and game.app.notice is none
}

test "Backspace takes a mark back, whichever byte the terminal sends for it" {
  var game = Game.new()
  expect game.press(" ").text().contains("Now mark the other end")
  _ = game.press(each("\x7f", "\x08"))
  expect game.app.mark is none
}

test "marking the opening's ends lights it up a note at a time, and names it" {
  var game = Game.new()
  expect game.press(" ").text().contains("Now mark the other end")
  frame = game.press("lllllll\r")
  expect frame.text().contains("+10 plain, in the alto") and frame.text().contains("◆ plain")

  var lit: List<Int> = [lit_cells(frame)]
  for _ in 0..8 {
    game.session.advance(view.lighting_beat)
    lit.push(lit_cells(game.press("")))
  }

  expect lit[0] == 0 and lit.is_sorted() and 0 < lit[4] < lit[7]
  expect lit_cells(game.press("l")) == 32
  expect game.session.next_timeout() is none
}

test "a find's name comes back when the cursor is on it" {
  expect status_line(screen_after("{opening_find}h")).contains("plain")
  expect not status_line(screen_after("{opening_find}l")).contains("plain")
}

test "claiming it again, from either end, scores nothing" {
  var game = Game.new()
  expect game.press("{opening_find} hhhhhhh ").text().contains("Found before: plain")
  expect game.app.hunt.score() == 10
}

test "a tip names a disguise and halves its points" {
  expect screen_after("t").contains("The cursor is in one: plain")
  expect screen_after("tt{find_after_tip}").contains("+5 plain")
  expect screen_after("{opening_find}t").contains("1 of 24 found, 10 points")
}

test "in a finished hunt, t says so and leaves her mark, which can still be a miss" {
  var game = Game.new((72, 16), 105)
  game.find_all(game.app.sightings)
  expect game.answer("+++++++{home} t") == ("There's nothing left to find. Bravo!", "485 points")
  expect game.answer(right).0.ends_with(reminder)
  expect title(game.press(" ").text()).ends_with("All 24 found, 483 points")
}
