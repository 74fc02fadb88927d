// What's saved during play, and when the screen says "Not saved". The save that q makes is in
// quitting.tests.
import server/scenarios { becomes_true, main_host, read_file }
import ../helpers { cant_reach, find_after_tip, guess, opening_find, two_finds }
import ./machine { Sitting, hunt_after_power_loss, on_a_machine, play, saved_105, start }
import ./session { Game }

fn shows_as_saved(game: Sitting, keys: Str, text: Str) -> Bool {
  game.process.type_text(keys)
  becomes_true(1s, () => game.shows(text)) and not game.shows("Not saved")
}

test "a hunt with no find and no tip isn't saved, and --saves keeps hunts apart" with scenarios {
  on_a_machine(() => {
    play("--piece 105 --saves deep/down", "t", "The cursor is in one").quit()
    game = play("--piece 105", "", "The piece opens")
    game.press("]] ", "Now mark")
    game.quit()
    expect read_file(saved_105) is none and read_file("deep/down/piece-105.hunt") is not none
  })
}

test "a tip outlasts a kill, and still halves its points" with scenarios {
  on_a_machine(() => {
    first = play("--piece 105", "t", "The cursor is in one")
    first.kill()
    second = play("--piece 105", "", "Welcome back: 0 of 24 found, 0 points.")
    second.press(find_after_tip, "+5 plain, in the alto")
  })
}

test "a miss outlasts a kill, and its pair stays free" with scenarios {
  on_a_machine(() => {
    first = play("--piece 105", opening_find + guess, "-2 That isn't the tune")
    first.kill()
    second = play("--piece 105", "", "Welcome back: 1 of 24 found, 8 points.")
    second.press(" h ", "\nThat isn't the tune")
    second.press("", "1 of 24 found, 8 points")
  })
}

test "every page says Not saved until a later save has kept everything" {
  var game = Game { ..Game.new((72, 16), 4_294_967_295), can_save: false }
  expect not game.press("").text().contains("Not saved")
  for keys in [each("t", opening_find), "l", "?", "x", "f", "q", "f", "f"] {
    expect game.press(keys).text().contains("Not saved")
  }

  game.session.resize((40, 10))
  expect game.press("").text().contains("Not saved")
  game.session.resize((72, 16))
  game.can_save = true
  expect not game.press("Gt").text().contains("Not saved") and game.saved == game.app.snapshot()
}

test "if saves fail, a tip that she's had before doesn't say Not saved, though q asks" {
  var game = Game.new()
  _ = game.press("t")
  game.can_save = false
  expect not game.press("t").text().contains("Not saved")
  expect game.press("q").text().contains("Press q again") and not game.session.has_quit()
}

test "if a miss can't be saved, the title says so unless it was free, and q asks either way" {
  (keys, is_charged) = each((guess, true), (" h ", false))
  var game = Game.new()
  _ = game.press(opening_find + guess)
  game.can_save = false
  expect game.press(keys).text().contains("Not saved") == is_charged
  expect game.press("q").text().contains("Press q again") and not game.session.has_quit()
}

test "after a full disk, the next save keeps everything" with scenarios {
  (keys, expected) = each(("q", "Piece 105: 2 of"), ("xt", "The cursor is in one"))
  on_a_machine(() => {
    main_host().edit_disk(disk => disk.free_bytes = 0)
    first = play("--piece 105", "{two_finds}q", "Press q again")
    main_host().edit_disk(disk => disk.free_bytes = 1_000_000)
    first.press(keys, expected)
    first.kill()
    _ = play("--piece 105", "", "Welcome back: 2 of 24 found, 17 points.")
  })
}

test "a hunt that was out of reach at the start isn't replaced by the one she began"
    with scenarios {
  on_a_machine(() => {
    play("--piece 105", two_finds, "17 points").quit()
    saved = read_file(saved_105)
    main_host().edit_disk(disk => disk.denied = ["/home/ann/.hidden-tune", saved_105])
    game = play("--piece 105", "", cant_reach)
    main_host().edit_disk(disk => disk.denied = [])
    game.press(opening_find, "Not saved")
    game.process.type_text("qq")
    expect game.exit_code() == 1 and game.has_printed("holds another hunt")
    expect read_file(saved_105) == saved
  })
}

test "whatever fails, she comes back to all that the screen showed without Not saved"
    with scenarios {
  set_time_limit(120s)
  on_a_machine(() => {
    play("--piece 105", opening_find, "+10 plain").quit()
    var was_tipped = false, has_found = false
    simulate(() => {
      game = start("--piece 105")
      was_tipped = shows_as_saved(game, "t", "The cursor is in one: quickened")
      has_found = shows_as_saved(game, find_after_tip, "+7 quickened")
      game.process.type_text("\x03")
      _ = game.process.wait_for_exit(1h)
    })

    hunt = hunt_after_power_loss()
    expect hunt.score() == 17
      or (hunt.score() == 10 and not has_found)
      or (hunt.score() == 8 and not was_tipped and not has_found)  // With no tip, those keys miss.
    expect hunt.tipped.size == 1 or not was_tipped
  })
}

test "whatever fails, a miss that the screen showed without Not saved is kept" with scenarios {
  set_time_limit(120s)
  on_a_machine(() => {
    play("--piece 105", "{opening_find} l", "Now mark").quit()
    var has_missed = false
    simulate(() => {
      game = start("--piece 105")
      has_missed = shows_as_saved(game, " ", "-2 That isn't the tune")
      game.process.type_text("\x03")
      _ = game.process.wait_for_exit(1h)
    })

    score = hunt_after_power_loss().score()
    expect score == 8 or (score == 10 and not has_missed)
  })
}
