// Which hunt a start opens, what it says if it can't, and what --list prints.
import file_details
import io
import server/scenarios {
  CommandResult, becomes_true, main_host, read_file, run_command, write_file,
}
import ../helpers { after_finds, cant_reach, opening_find, two_finds }
import ./machine {
  block_folder, change_files, cut_hunt_in_half, is_a_link, leave_link, listed, on_a_machine, play,
  put_folder_back, saved_105, saves_folder, start, store_hunt,
}

// `mode` sets the folder's permissions, and `home_mode` those of a home that has no such folder.
type Obstacle = mode(Int) | home_mode(Int) | link_to_nothing | full_disk

fn put_up(obstacle: Obstacle) {
  change_files(() => io.make_folders("/home/ann"))
  match obstacle {
    :mode(mode) => change_files(() => {
      io.make_folders(saves_folder)
      file_details.chmod(saves_folder, mode)
    })
    :home_mode(mode) => change_files(() => file_details.chmod("/home/ann", mode))
    :link_to_nothing => change_files(() => file_details.make_symlink("/mnt/gone", saves_folder))
    :full_disk => main_host().edit_disk(disk => disk.free_bytes = 0)
  }
}

test "any two of --piece, --new and --list are a usage error" with scenarios {
  on_a_machine(() => {
    for arguments in ["--new --piece 7", "--list -p 7", "--new --list", "--new --list --piece 7"] {
      refusal = run_command(arguments)
      expect refusal.exit_code == 2 and refusal.stderr.contains("give just one of")
    }
  })
}

test "hunts are listed last saved first, and a plain start resumes the last unfinished one"
    with scenarios {
  on_a_machine(() => {
    expect listed() == ["No saved hunts."]
    expect not main_host().edit_disk(disk => disk.is_folder("/home/ann/.hidden-tune"))
    play("--piece 105", two_finds, "17 points").quit()
    play("--piece 23", opening_find, "10 points").quit()
    play("--piece 7", "]", "Piece 7").quit()
    expect listed()
      == ["Piece 23: 1 of 25 found, 10 points.", "Piece 105: 2 of 24 found, 17 points."]
    play("", "", "Piece 23 ").quit()
    play("--new", "", "The piece opens").quit()

    finished = after_finds(23, List.filled_by(25, index => index)).snapshot()
    store_hunt(finished)
    play("--piece 23", "", "Welcome back: All 25 found").quit()
    play("", "", "Piece 105 ").quit()
  })
}

test "the last hunt saved comes first, even if the clock has been set back" with scenarios {
  on_a_machine(() => {
    games = [
      play("--piece 1", "t", "in one"),
      play("--piece 3", "t", "in one"),
      play("--piece 2", "t", "in one"),
    ]
    for game in games.reversed() {
      scenarios.move_clock(-24h)
      game.quit()
    }

    expect listed().map(line => copy line.first_bytes(7)) == ["Piece 1", "Piece 3", "Piece 2"]
  })
}

test "--list doesn't take an unusable folder for an empty one" with scenarios {
  on_a_machine(() => {
    write_file("notes", "mine")
    listing = run_command("--list --saves notes")
    expect listing.exit_code == 1 and listing.stdout == "" and listing.stderr.contains("notes")
  })
}

test "a damaged hunt is named and left as it is" with scenarios {
  on_a_machine(() => {
    play("--piece 105", two_finds, "17 points").quit()
    half = cut_hunt_in_half()
    warning = "hidden-tune: the saved hunt {saved_105} is damaged: it's cut short or garbled\n"
    expect run_command("--piece 105") == CommandResult { exit_code: 1, stderr: warning }
    expect run_command("--list") == CommandResult { stdout: "No saved hunts.\n", stderr: warning }

    other = play("", "", "The piece opens")
    expect other.has_printed(warning.trim())
    expect not other.shows("Piece 105 ")
    other.quit()
    expect read_file(saved_105) == half
  })
}

test "every start names a linked hunt once and passes over it, even if its lock is linked too"
    with scenarios {
  links_lock = each(false, true)
  on_a_machine(() => {
    play("--piece 105", opening_find, "+10 plain", (72, 16)).quit()
    leave_link("piece-105.hunt")
    if links_lock { leave_link(".piece-105.lock") }
    warning = "hidden-tune: the saved hunt {is_a_link}\n"
    expect run_command("--piece 105") == CommandResult { exit_code: 1, stderr: warning }
    for arguments in ["", "--new"] {
      other = play(arguments, "", "The piece opens")
      expect not other.shows("Piece 105 ")
      other.press(opening_find, "+10 plain")
      other.quit()
      expect other.process.terminal_output().count(is_a_link) == 1
    }
  })
}

test "a start with the folder blocked says so, and the hunt resumes once it's back" with scenarios {
  on_a_machine(() => {
    play("--piece 105", two_finds, "17 points", (72, 16)).quit()
    block_folder()
    for arguments in ["--piece 105", "--new", ""] {
      play(arguments, "", cant_reach, (72, 16)).quit()
    }

    put_folder_back()
    play("--piece 105", "", "Welcome back: 2 of 24 found, 17 points.", (72, 16)).quit()
    play("--piece 105 --saves not/yet", "", "The piece opens", (72, 16)).quit()
  })
}

test "however she starts, a new hunt has the usual welcome just if the folder can be made and read"
    with scenarios {
  arguments = each("--piece 105", "--new", "")
  (obstacle, can_look) = each(
    (Obstacle.mode(0o000), false),
    (Obstacle.mode(0o300), false),
    (Obstacle.mode(0o600), false),
    (Obstacle.mode(0o500), true),
    (Obstacle.home_mode(0o000), false),
    (Obstacle.home_mode(0o500), false),
    (Obstacle.home_mode(0o700), true),
    (Obstacle.link_to_nothing, false),
    (Obstacle.full_disk, true),
  )

  on_a_machine(() => {
    put_up(obstacle)
    play(arguments, "", if can_look { "The piece opens" } else { cant_reach }, (72, 16)).quit()
  })
}

test "whichever call to the disk fails at the start, she gets her saved hunt or a warning"
    with scenarios {
  set_time_limit(120s)
  arguments = each("--piece 105", "")
  on_a_machine(() => {
    play("--piece 105", opening_find, "+10 plain").quit()

    // This ends once a start has made all its calls without meeting the fault.
    var calls_before = 0
    while main_host().edit_disk(disk => disk.failing_calls.is_empty()) {
      main_host().edit_disk(disk => disk.failing_calls = [calls_before])
      game = start(arguments)
      answers = ["Welcome back", cant_reach, "is damaged: it can't be read"]
      expect becomes_true(1s, () => answers.any(text => game.has_printed(text)))
      game.kill()
      calls_before += 1
    }
  })
}
