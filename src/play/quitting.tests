// q, its question, and the other ways to leave. main.tests has what they do to the terminal.
import file_details
import io
import server/scenarios { main_host, read_file, write_file }
import ../helpers {
  after_finds, cant_reach, guess, not_the_tune, opening_find, question, reminder, right, two_finds,
}
import ../screen_reader { status_line }
import ./machine {
  block_folder, change_files, cut_hunt_in_half, hunt_after_power_loss, is_a_link, leave_link,
  listed, on_a_machine, play, put_folder_back, saved_105, saves_folder, start, store_hunt,
}
import ./session { Game }

type Mishap =
  | nothing
  | file_cut
  | file_removed
  | older_copy
  | other_hunt
  | folder_removed
  | folder_blocked
  | folder_denied
  | disk_full

fn cause(mishap: Mishap) {
  match mishap {
    :nothing => {}
    :file_cut => _ = cut_hunt_in_half()
    :file_removed => scenarios.remove_file(saved_105)
    :older_copy | :other_hunt => {
      hunt = after_finds(105, [if mishap is :older_copy { 0 } else { 2 }]).snapshot()
      scenarios.remove_file(saved_105)
      store_hunt(hunt)
    }
    :folder_removed => change_files(() => io.remove_tree(saves_folder))
    :folder_blocked => block_folder()
    :folder_denied => main_host().edit_disk(disk => disk.denied = ["/home/ann/.hidden-tune"])
    :disk_full => main_host().edit_disk(disk => disk.free_bytes = 0)
  }
}

test "q saves and quits, or asks first if that save fails" {
  var fresh = Game.new(), game = Game { ..Game.new(), can_save: false }
  _ = fresh.press(each("q", "tq", "{opening_find}q"))
  expect fresh.session.has_quit()

  expect game.press("{opening_find}qlqxq").text().contains("Press q again")
  expect not game.session.has_quit()
  _ = game.press("q")
  expect game.session.has_quit()
}

test "q asks first in a finished hunt that isn't saved" {
  var game = Game { ..Game.new(), can_save: false }
  game.find_all(game.app.sightings)
  expect game.press("q").text().contains("Press q again") and game.app.is_complete()
}

test "q asks first in the logbook too, and any other key only takes the question back" {
  var game = Game { ..Game.new((72, 16), 105), can_save: false }
  page = game.press("{two_finds}f").text()
  for key in ["k", "x", "\r", "f", "\x1b"] { expect game.press("q{key}").text() == page }
  expect game.press("q").text().contains("Press q again")
  expect not game.session.has_quit()
  _ = game.press("q")
  expect game.session.has_quit()
}

test "a terminal that's too small gets a message, and q still quits" {
  var game = Game.new(each((71, 24), (80, 15)))
  expect game.press("").text().contains("enlarge the terminal to 72 by 16")
  _ = game.press("q")
  expect game.session.has_quit()
}

test "q still asks first if the terminal has shrunk since her find" {
  var game = Game { ..Game.new(), can_save: false }
  _ = game.press(opening_find)
  game.session.resize(each((71, 24), (80, 15)))
  expect game.press("").text().contains("enlarge the terminal")
  expect game.press("q").text().contains("Press q again") and not game.session.has_quit()
  _ = game.press("q")
  expect game.session.has_quit()
}

test "a screen that's too small ignores the other keys, so q's question stays" with scenarios {
  on_a_machine(() => {
    write_file("notes", "mine")
    var game = play("--piece 105 --saves notes", "{opening_find}q", question, (72, 16))
    game.resize((71, 16))
    scenarios.wait(1s)
    game.process.type_text("t\r\x1b")
    scenarios.wait(1s)
    for text in ["Not saved", question, "Please enlarge the terminal"] { expect game.shows(text) }

    game.resize((72, 16))
    scenarios.wait(1s)
    expect status_line(game.frame().text()) == question and game.shows("1 of 24 found, 10 points")
    game.process.type_text("q")
    expect game.exit_code() == 1
  })
}

test "q asks on a screen that's too small for the help, which is then closed" {
  var game = Game { ..Game.new(), can_save: false }
  _ = game.press("t?")
  game.session.resize((71, 24))
  expect game.press("q").text().contains(question)
  game.session.resize((80, 24))
  screen = game.press("").text()
  expect screen.contains("THE TUNE") and status_line(screen) == question
  expect game.press("x").text().contains("THE TUNE")
}

test "Enter as an answer to q's question isn't a miss, though the next Enter is" {
  var game = Game { ..Game.new((72, 16), 105), can_save: false }
  screen = game.press("{opening_find} {right}").text()
  expect game.answer("q\r") == ("alto E4, bar 3   {reminder}", "10 points")
  for key in [" ", "t", "f", right, "\x1b"] { expect game.press("q{key}").text() == screen }
  expect game.answer("\r") == ("-2 {not_the_tune}", "8 points")
}

test "if the folder is an ordinary file, she plays on, and q asks and then says why"
    with scenarios {
  on_a_machine(() => {
    write_file("notes", "mine")
    play("--saves notes", "", cant_reach).quit()

    game = play("--piece 105 --saves notes", opening_find, "+10 plain")
    game.press("", "Not saved")
    game.press("q", "Press q again")
    game.press("q", "Piece 105: 1 of 24 found, 10 points.")
    expect game.exit_code() == 1
    expect game.has_printed("hidden-tune: couldn't save the hunt: \"notes")
    expect read_file("notes") == "mine"
  })
}

test "once the folder is back, one q saves and leaves, though the screen said Not saved"
    with scenarios {
  on_a_machine(() => {
    game = play("--piece 105", opening_find, "+10 plain", (72, 16))
    block_folder()
    game.quit_is_questioned()
    game.press("\x1b{guess}", "8 points")
    game.press("", "Not saved")
    put_folder_back()
    game.quit()
    expect listed() == ["Piece 105: 1 of 24 found, 8 points."]
  })
}

test "q asks if the file was damaged during play, and saves once that's been moved away"
    with scenarios {
  on_a_machine(() => {
    game = play("--piece 105", two_finds, "17 points", (72, 16))
    _ = cut_hunt_in_half()
    game.quit_is_questioned()
    scenarios.remove_file(saved_105)
    game.quit()
    expect listed() == ["Piece 105: 2 of 24 found, 17 points."]
  })
}

test "a second q leaves a damaged file as it is, and says why it couldn't save" with scenarios {
  on_a_machine(() => {
    game = play("--piece 105", two_finds, "17 points", (72, 16))
    half = cut_hunt_in_half()
    game.quit_is_questioned()
    game.press("q", "Piece 105: 2 of 24 found, 17 points.")
    expect game.exit_code() == 1 and read_file(saved_105) == half
    reason = "couldn't save the hunt: the saved hunt {saved_105} is damaged"
    expect game.has_printed(reason)
  })
}

test "if the hunt or its lock becomes a link during play, q asks and then names it" with scenarios {
  (name, reason) = each(("piece-105.hunt", is_a_link), (".piece-105.lock", ".piece-105.lock"))
  on_a_machine(() => {
    game = play("--piece 105", opening_find, "+10 plain")
    leave_link(name)
    game.quit_is_questioned()
    game.process.type_text("q")
    expect game.exit_code() == 1 and game.has_printed(reason)
  })
}

test "a hunt with a linked lock resumes, and a second q saves it once the link is gone"
    with scenarios {
  on_a_machine(() => {
    play("--piece 105", opening_find, "+10 plain", (72, 16)).quit()
    lock: Path = "{saves_folder}/.piece-105.lock"
    change_files(() => {
      io.rename(lock, "{saves_folder}/moved")
      file_details.make_symlink("moved", lock)
    })

    game = play("--piece 105", "", "Welcome back: 1 of 24 found, 10 points.", (72, 16))
    game.quit_is_questioned()
    change_files(() => io.remove(lock))
    game.quit()
  })
}

test "whatever became of her last save, one q on any page either keeps all of her hunt or asks"
    with scenarios {
  set_time_limit(120s)
  mishap = each(Mishap.all)
  (keys, columns, page) = each(("", 72, "THE TUNE"), ("f", 72, "FOUND"), ("", 71, "enlarge"))
  on_a_machine(() => {
    var game = play("--piece 105", "{two_finds}{guess}t", "15 points", (72, 16))
    game.resize((columns, 16))
    scenarios.wait(1s)
    game.press(keys, page)
    cause(mishap)
    if mishap is :nothing | :file_removed | :older_copy | :folder_removed {
      game.quit()
      hunt = hunt_after_power_loss()
      expect (hunt.finds.size, hunt.tipped.size, hunt.misses.size) == (2, 2, 1)
    } else {
      game.quit_is_questioned()
    }
  })
}

test "whatever fails, one q leaves only with her hunt saved" with scenarios {
  set_time_limit(120s)
  on_a_machine(() => {
    game = play("--piece 105", opening_find, "+10 plain")
    scenarios.wait(1s)
    scenarios.remove_file(saved_105)
    simulate(() => {
      game.process.type_text("q")
      _ = game.process.wait_for_exit(1h)
    })

    // The score is printed unless the game is still open or was killed.
    if game.has_printed("Piece 105: 1 of 24 found") {
      expect not game.has_printed("couldn't save")
      expect hunt_after_power_loss().score() == 10
    }
  })
}

test "if only her place can't be saved, q asks and Ctrl-C doesn't, and both say why"
    with scenarios {
  (key, exit_code) = each(("q", 1), ("\x03", 130))
  on_a_machine(() => {
    game = play("--piece 105", opening_find, "+10 plain")
    main_host().edit_disk(disk => disk.free_bytes = 0)
    if key == "q" { game.quit_is_questioned() }
    game.press(key, "couldn't save the hunt")
    expect game.exit_code() == exit_code
  })
}

test "Ctrl-C leaves a damaged file as it is without asking, and says why it couldn't save"
    with scenarios {
  on_a_machine(() => {
    game = play("--piece 105", opening_find, "+10 plain", (72, 16))
    half = cut_hunt_in_half()
    game.press("\x03", "Piece 105: 1 of 24 found, 10 points.")
    expect game.exit_code() == 130 and read_file(saved_105) == half
    reason = "the saved hunt {saved_105} is damaged: it's cut short or garbled"
    expect game.has_printed("couldn't save the hunt: {reason}") and not game.has_printed(question)
  })
}

test "Ctrl-C and SIGTERM save her place and her mark, which suit a smaller screen too"
    with scenarios {
  by_signal = each(false, true)
  on_a_machine(() => {
    first = play("--piece 105", "{opening_find}thhhh ll", "Now mark the other end")
    if by_signal { first.process.signal(:term) } else { first.process.type_text("\x03") }
    expect first.exit_code() == if by_signal { 143 } else { 130 }

    second = start("--piece 105", (72, 16))
    second.press("lllll ", "+7 quickened ×2, in the soprano")
  })
}
