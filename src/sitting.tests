// These tests run the real main, several times over, on a simulated machine.
import file_details
import server/scenarios {
  CommandResult, becomes_true, main_host, read_file, run_command, write_file,
}
import ./helpers { after_finds, cant_reach, find_after_tip, guess, opening_find, two_finds }
import ./screen_reader { rows_above_status }
import ./play/machine {
  Sitting, block_folder, change_files, cut_hunt_in_half, hunt_after_power_loss, is_a_link,
  leave_link, listed, on_a_machine, play, put_folder_back, saved_105, saves_folder, start,
  store_hunt,
}

test "a hunt comes back with the same view and its finds lit, and they don't score again"
    with scenarios {
  on_a_machine(() => {
    first = play("--piece 105", two_finds, "+7 quickened ×2")
    scenarios.wait(1s)
    left = rows_above_status(first.frame())
    first.quit()
    expect first.process.stdout().contains("Piece 105: 2 of 24 found, 17 points.")

    second = play(each("", "--piece 105"), "", "Welcome back: 2 of 24 found, 17 points.")
    expect rows_above_status(second.frame()) == left
    second.press(" hhhhhhh ", "Found before: quickened ×2")
    second.press("", "2 of 24 found, 17 points")
  })
}

test "misses are taken off each score that's printed, and their pairs are free when she's back"
    with scenarios {
  (keys, summary) = each(
    ("{opening_find}{guess} h ", "1 of 24 found, 8 points."),
    ("{two_finds}{guess.repeat(8)}h", "2 of 24 found, 1 point."),
  )

  on_a_machine(() => {
    expect play("--piece 105", "{keys}q", "Piece 105: {summary}").exit_code() == 0
    expect listed() == ["Piece 105: {summary}"]
    play("", "", "Welcome back: {summary}").press("{guess}q", "Piece 105: {summary}")
  })
}

test "a hunt with no find and no tip isn't saved, and --saves keeps hunts apart" with scenarios {
  on_a_machine(() => {
    play("--piece 105 --saves deep/down", "t", "The cursor is in one").quit()
    game = play("--piece 105", "", "The piece opens")
    game.press("]] ", "Now mark")
    game.quit()
    expect read_file(saved_105) is none and read_file("deep/down/piece-105.hunt") is not none
  })
}

test "a damaged hunt is named and left as it is" with scenarios {
  on_a_machine(() => {
    play("--piece 105", two_finds, "17 points").quit()
    half = cut_hunt_in_half()
    warning = "hidden-tune: the saved hunt {saved_105} is damaged: it's cut short or garbled\n"
    expect run_command("--piece 105") == CommandResult { exit_code: 1, stderr: warning }
    expect run_command("--list") == CommandResult { stdout: "No saved hunts.\n", stderr: warning }

    other = play("", "", "The piece opens")
    expect other.has_printed(warning.trim())
    expect not other.shows("Piece 105 ")
    other.quit()
    expect read_file(saved_105) == half
  })
}

test "a tip outlasts a kill, and still halves its points" with scenarios {
  on_a_machine(() => {
    first = play("--piece 105", "t", "The cursor is in one")
    first.kill()
    second = play("--piece 105", "", "Welcome back: 0 of 24 found, 0 points.")
    second.press(find_after_tip, "+5 plain, in the alto")
  })
}

test "a miss outlasts a kill, and its pair stays free" with scenarios {
  on_a_machine(() => {
    first = play("--piece 105", opening_find + guess, "-2 That isn't the tune")
    first.kill()
    second = play("--piece 105", "", "Welcome back: 1 of 24 found, 8 points.")
    second.press(" h ", "\nThat isn't the tune")
    second.press("", "1 of 24 found, 8 points")
  })
}

test "after a full disk, the next save keeps everything" with scenarios {
  (keys, expected) = each(("q", "Piece 105: 2 of"), ("xt", "The cursor is in one"))
  on_a_machine(() => {
    main_host().edit_disk(disk => disk.free_bytes = 0)
    first = play("--piece 105", "{two_finds}q", "Press q again")
    main_host().edit_disk(disk => disk.free_bytes = 1_000_000)
    first.press(keys, expected)
    first.kill()
    _ = play("--piece 105", "", "Welcome back: 2 of 24 found, 17 points.")
  })
}

test "a hunt that was out of reach at the start isn't replaced by the one she began"
    with scenarios {
  on_a_machine(() => {
    play("--piece 105", two_finds, "17 points").quit()
    saved = read_file(saved_105)
    main_host().edit_disk(disk => disk.denied = ["/home/ann/.hidden-tune", saved_105])
    game = play("--piece 105", "", cant_reach)
    main_host().edit_disk(disk => disk.denied = [])
    game.press(opening_find, "Not saved")
    game.process.type_text("qq")
    expect game.exit_code() == 1 and game.has_printed("holds another hunt")
    expect read_file(saved_105) == saved
  })
}

const open_elsewhere = CommandResult {
  exit_code: 1,
  stderr: "hidden-tune: piece 105 is open in another game\n",
}

test "a piece can be open in just one game, and other pieces and folders stay free" with scenarios {
  on_a_machine(() => {
    first = play("--piece 105", "", "The piece opens")
    expect run_command("--piece 105") == open_elsewhere
    play("--piece 23", opening_find, "+10 plain").quit()
    expect listed() == ["Piece 23: 1 of 25 found, 10 points."]
    play("--piece 105 --saves replay", opening_find, "+10 plain").quit()
    first.press(two_finds, "17 points")
    expect run_command("--piece 105") == open_elsewhere and run_command("") == open_elsewhere
    first.quit()
    _ = play("--piece 105", "", "Welcome back: 2 of 24")
  })
}

test "of several games that start at once, just one gets the piece" with scenarios {
  on_a_machine(() => {
    games = simulate(only: [], () => {
      started = List.filled_by(3, _ => start("--piece 105"))
      scenarios.wait(10s)
      started
    })

    expect games.count(game => game.process.exit_code() is none) == 1
    expect games.count(game => game.process.exit_code() == 1) == 2
  })
}

test "a game takes its piece at the first save after the folder becomes usable" with scenarios {
  on_a_machine(() => {
    write_file("notes", "mine")
    game = play("--piece 105 --saves notes", opening_find, "Not saved")
    scenarios.remove_file("notes")
    game.press("t", "The cursor is in one")
    game.press("l", "soprano")
    expect not game.shows("Not saved")
    expect run_command("--piece 105 --saves notes") == open_elsewhere
  })
}

test "a game can't save a piece that another took while the folder was unusable" with scenarios {
  on_a_machine(() => {
    write_file("notes", "mine")
    first = play("--piece 105 --saves notes", "t", "Not saved")
    scenarios.remove_file("notes")
    second = play("--piece 105 --saves notes", "", "The piece opens")
    first.press("qq", "piece 105 is open in another game")
    second.press(opening_find, "+10 plain")
    second.quit()
  })
}

test "hunts are listed last saved first, and a plain start resumes the last unfinished one"
    with scenarios {
  on_a_machine(() => {
    expect listed() == ["No saved hunts."]
    expect not main_host().edit_disk(disk => disk.is_folder("/home/ann/.hidden-tune"))
    play("--piece 105", two_finds, "17 points").quit()
    play("--piece 23", opening_find, "10 points").quit()
    play("--piece 7", "]", "Piece 7").quit()
    expect listed()
      == ["Piece 23: 1 of 25 found, 10 points.", "Piece 105: 2 of 24 found, 17 points."]
    play("", "", "Piece 23 ").quit()
    play("--new", "", "The piece opens").quit()

    finished = after_finds(23, List.filled_by(25, index => index)).snapshot()
    store_hunt(finished)
    play("--piece 23", "", "Welcome back: All 25 found").quit()
    play("", "", "Piece 105 ").quit()
  })
}

test "the last hunt saved comes first, even if the clock has been set back" with scenarios {
  on_a_machine(() => {
    games = [
      play("--piece 1", "t", "in one"),
      play("--piece 3", "t", "in one"),
      play("--piece 2", "t", "in one"),
    ]
    for game in games.reversed() {
      scenarios.move_clock(-24h)
      game.quit()
    }

    expect listed().map(line => copy line.first_bytes(7)) == ["Piece 1", "Piece 3", "Piece 2"]
  })
}

test "any two of --piece, --new and --list are a usage error" with scenarios {
  on_a_machine(() => {
    for arguments in ["--new --piece 7", "--list -p 7", "--new --list", "--new --list --piece 7"] {
      refusal = run_command(arguments)
      expect refusal.exit_code == 2 and refusal.stderr.contains("give just one of")
    }
  })
}

test "--list doesn't take an unusable folder for an empty one" with scenarios {
  on_a_machine(() => {
    write_file("notes", "mine")
    listing = run_command("--list --saves notes")
    expect listing.exit_code == 1 and listing.stdout == "" and listing.stderr.contains("notes")
  })
}

test "whatever fails, she comes back to all that the screen showed without Not saved"
    with scenarios {
  set_time_limit(120s)
  on_a_machine(() => {
    play("--piece 105", opening_find, "+10 plain").quit()
    var was_tipped = false, has_found = false
    simulate(() => {
      game = start("--piece 105")
      was_tipped = shows_as_saved(game, "t", "The cursor is in one: quickened")
      has_found = shows_as_saved(game, find_after_tip, "+7 quickened")
      game.process.type_text("\x03")
      _ = game.process.wait_for_exit(1h)
    })

    hunt = hunt_after_power_loss()
    expect hunt.score() == 17
      or (hunt.score() == 10 and not has_found)
      or (hunt.score() == 8 and not was_tipped and not has_found)  // With no tip, those keys miss.
    expect hunt.tipped.size == 1 or not was_tipped
  })
}

test "whatever fails, a miss that the screen showed without Not saved is kept" with scenarios {
  set_time_limit(120s)
  on_a_machine(() => {
    play("--piece 105", "{opening_find} l", "Now mark").quit()
    var has_missed = false
    simulate(() => {
      game = start("--piece 105")
      has_missed = shows_as_saved(game, " ", "-2 That isn't the tune")
      game.process.type_text("\x03")
      _ = game.process.wait_for_exit(1h)
    })

    score = hunt_after_power_loss().score()
    expect score == 8 or (score == 10 and not has_missed)
  })
}

fn shows_as_saved(game: Sitting, keys: Str, text: Str) -> Bool {
  game.process.type_text(keys)
  becomes_true(1s, () => game.shows(text)) and not game.shows("Not saved")
}

test "a start with the folder blocked says so, and the hunt resumes once it's back" with scenarios {
  on_a_machine(() => {
    play("--piece 105", two_finds, "17 points", (72, 16)).quit()
    block_folder()
    for arguments in ["--piece 105", "--new", ""] {
      play(arguments, "", cant_reach, (72, 16)).quit()
    }

    put_folder_back()
    play("--piece 105", "", "Welcome back: 2 of 24 found, 17 points.", (72, 16)).quit()
    play("--piece 105 --saves not/yet", "", "The piece opens", (72, 16)).quit()
  })
}

// `mode` sets the folder's permissions, and `home_mode` those of a home that has no such folder.
type Obstacle = mode(Int) | home_mode(Int) | link_to_nothing | full_disk

fn put_up(obstacle: Obstacle) {
  change_files(() => io.make_folders("/home/ann"))
  match obstacle {
    :mode(mode) => change_files(() => {
      io.make_folders(saves_folder)
      file_details.chmod(saves_folder, mode)
    })
    :home_mode(mode) => change_files(() => file_details.chmod("/home/ann", mode))
    :link_to_nothing => change_files(() => file_details.make_symlink("/mnt/gone", saves_folder))
    :full_disk => main_host().edit_disk(disk => disk.free_bytes = 0)
  }
}

test "however she starts, a new hunt has the usual welcome just if the folder can be made and read"
    with scenarios {
  arguments = each("--piece 105", "--new", "")
  (obstacle, can_look) = each(
    (Obstacle.mode(0o000), false),
    (Obstacle.mode(0o300), false),
    (Obstacle.mode(0o600), false),
    (Obstacle.mode(0o500), true),
    (Obstacle.home_mode(0o000), false),
    (Obstacle.home_mode(0o500), false),
    (Obstacle.home_mode(0o700), true),
    (Obstacle.link_to_nothing, false),
    (Obstacle.full_disk, true),
  )

  on_a_machine(() => {
    put_up(obstacle)
    play(arguments, "", if can_look { "The piece opens" } else { cant_reach }, (72, 16)).quit()
  })
}

test "whichever call to the disk fails at the start, she gets her saved hunt or a warning"
    with scenarios {
  set_time_limit(120s)
  arguments = each("--piece 105", "")
  on_a_machine(() => {
    play("--piece 105", opening_find, "+10 plain").quit()

    // This ends once a start has made all its calls without meeting the fault.
    var calls_before = 0
    while main_host().edit_disk(disk => disk.failing_calls.is_empty()) {
      main_host().edit_disk(disk => disk.failing_calls = [calls_before])
      game = start(arguments)
      answers = ["Welcome back", cant_reach, "is damaged: it can't be read"]
      expect becomes_true(1s, () => answers.any(text => game.has_printed(text)))
      game.kill()
      calls_before += 1
    }
  })
}

test "every start names a linked hunt once and passes over it, even if its lock is linked too"
    with scenarios {
  links_lock = each(false, true)
  on_a_machine(() => {
    play("--piece 105", opening_find, "+10 plain", (72, 16)).quit()
    leave_link("piece-105.hunt")
    if links_lock { leave_link(".piece-105.lock") }
    warning = "hidden-tune: the saved hunt {is_a_link}\n"
    expect run_command("--piece 105") == CommandResult { exit_code: 1, stderr: warning }
    for arguments in ["", "--new"] {
      other = play(arguments, "", "The piece opens")
      expect not other.shows("Piece 105 ")
      other.press(opening_find, "+10 plain")
      other.quit()
      expect other.process.terminal_output().count(is_a_link) == 1
    }
  })
}
