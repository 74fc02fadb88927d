// A piece is open in just one game at a time.
import server/scenarios { CommandResult, run_command, write_file }
import ../helpers { opening_find, two_finds }
import ./machine { listed, on_a_machine, play, start }

const open_elsewhere = CommandResult {
  exit_code: 1,
  stderr: "hidden-tune: piece 105 is open in another game\n",
}

test "a piece can be open in just one game, and other pieces and folders stay free" with scenarios {
  on_a_machine(() => {
    first = play("--piece 105", "", "The piece opens")
    expect run_command("--piece 105") == open_elsewhere
    play("--piece 23", opening_find, "+10 plain").quit()
    expect listed() == ["Piece 23: 1 of 25 found, 10 points."]
    play("--piece 105 --saves replay", opening_find, "+10 plain").quit()
    first.press(two_finds, "17 points")
    expect run_command("--piece 105") == open_elsewhere and run_command("") == open_elsewhere
    first.quit()
    _ = play("--piece 105", "", "Welcome back: 2 of 24")
  })
}

test "of several games that start at once, just one gets the piece" with scenarios {
  on_a_machine(() => {
    games = simulate(only: [], () => {
      started = List.filled_by(3, _ => start("--piece 105"))
      scenarios.wait(10s)
      started
    })

    expect games.count(game => game.process.exit_code() is none) == 1
    expect games.count(game => game.process.exit_code() == 1) == 2
  })
}

test "a game takes its piece at the first save after the folder becomes usable" with scenarios {
  on_a_machine(() => {
    write_file("notes", "mine")
    game = play("--piece 105 --saves notes", opening_find, "Not saved")
    scenarios.remove_file("notes")
    game.press("t", "The cursor is in one")
    game.press("l", "soprano")
    expect not game.shows("Not saved")
    expect run_command("--piece 105 --saves notes") == open_elsewhere
  })
}

test "a game can't save a piece that another took while the folder was unusable" with scenarios {
  on_a_machine(() => {
    write_file("notes", "mine")
    first = play("--piece 105 --saves notes", "t", "Not saved")
    scenarios.remove_file("notes")
    second = play("--piece 105 --saves notes", "", "The piece opens")
    first.press("qq", "piece 105 is open in another game")
    second.press(opening_find, "+10 plain")
    second.quit()
  })
}
