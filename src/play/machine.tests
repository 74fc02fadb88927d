// Helpers that run the real main, several times over, on a simulated machine.
import file_details
import io
import system
import extra/tui { Dimension, Frame }
import server/scenarios {
  HostProcess, becomes_true, main_host, read_file, run_command, start_command, write_file,
}
import ../helpers { question }
import ../hunt { Hunt }
import ../main
import ../saves
import ../snapshot { Snapshot }

pub const saves_folder: Path = "/home/ann/.hidden-tune"
pub const saved_105 = "/home/ann/.hidden-tune/piece-105.hunt"
pub const is_a_link = "{saved_105} is a link: put the file itself there, or link the whole folder"

pub fn on_a_machine(scene: fn()) {
  scenarios.run(main.main, autostart: false, settings: ["HOME=/home/ann"], scene)
}

// One run of the game, with the size that its terminal has now.
pub data Sitting { process: HostProcess, size: (Dimension, Dimension) }

pub fn start(arguments: Str, size: (Dimension, Dimension) = (80, 24)) -> Sitting {
  process = start_command(arguments, has_terminal: true)
  process.resize(size.0, size.1)
  Sitting { process, size }
}

pub fn play(
  arguments: Str,
  keys: Str,
  expected: Str,
  size: (Dimension, Dimension) = (80, 24),
) -> Sitting {
  game = start(arguments, size)
  game.press(keys, expected)
  game
}

pub fn Sitting.resize(edit self, size: (Dimension, Dimension)) {
  @size = size
  @process.resize(size.0, size.1)
}

pub fn Sitting.frame(self) -> Frame {
  var pane = tui.Pane.new(@size.0, @size.1, 0)
  _ = pane.push(@process.terminal_output().bytes)
  pane.frame(0)
}

pub fn Sitting.shows(self, text: Str) -> Bool { @frame().text().contains(text) }

// This also finds what has left the screen, or is wrapped on it.
pub fn Sitting.has_printed(self, text: Str) -> Bool { @process.terminal_output().contains(text) }

// Types the keys, and waits for the screen to show the text.
pub fn Sitting.press(self, keys: Str, expected: Str) {
  @process.type_text(keys)
  _ = becomes_true(1s, () => @shows(expected))
  expect @frame().text().contains(expected)  // A failure prints the screen.
}

// Returns none if the game is still running after a second.
pub fn Sitting.exit_code(self) -> Int? { @process.wait_for_exit(1s) }

pub fn Sitting.quit(self) {
  @process.type_text("q")
  expect @exit_code() == 0
}

pub fn Sitting.quit_is_questioned(self) {
  @press("q", question)
  expect @shows("Not saved") and @exit_code() is none
}

pub fn Sitting.kill(self) {
  @process.signal(:kill)
  _ = @exit_code()
}

pub fn listed() -> List<Text> {
  listing = run_command("--list")
  expect listing.exit_code == 0 and listing.stderr == ""
  listing.stdout.lines().map(line => copy line)
}

pub fn hunt_after_power_loss() -> Hunt {
  scenarios.power_loss()
  saved = main_host().run_function(() => saves.load(saves_folder, 105) catch e { panic("{e}") })
  saved?.hunt else panic("the hunt is gone")
}

pub fn store_hunt(hunt: Snapshot) {
  main_host().run_function(() => saves.store(saves_folder, hunt) catch e { panic("{e}") })
}

pub fn change_files(change: fn() fails io.Error) {
  main_host().run_function(() => change() catch e { panic("{e}") })
}

// Moves the folder away, and puts an ordinary file in its place.
pub fn block_folder() {
  change_files(() => {
    io.rename(saves_folder, "/home/ann/away")
    io.save(saves_folder, "mine")
  })
}

pub fn put_folder_back() {
  change_files(() => {
    io.remove(saves_folder)
    io.rename("/home/ann/away", saves_folder)
  })
}

// Returns what's left of piece 105's file.
pub fn cut_hunt_in_half() -> Text {
  whole = read_file(saved_105) else panic("it wasn't saved")
  half = whole.first_bytes(whole.size / 2)
  write_file(saved_105, half)
  half
}

// Moves a file out of the folder, and leaves a link to it.
pub fn leave_link(name: Str) {
  change_files(() => {
    io.rename("{saves_folder}/{name}", "/home/ann/{name}")
    file_details.make_symlink(system.any_path("/home/ann/{name}"), "{saves_folder}/{name}")
  })
}
