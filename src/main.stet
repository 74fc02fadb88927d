// hidden-tune [--piece NUMBER | --new | --list] [--saves FOLDER]
//
// A hunt for one short tune, which hides in disguise throughout a long piece.
import cli
import io
import screen_io { ScreenIo }
import settings
import terminal
import extra/term_ui as ui
import ./app { App }
import ./piece_lock
import ./progress
import ./saves
import ./sitting
import ./snapshot { Snapshot }
import ./view

// Find a tune of eight notes that hides in disguise throughout a long piece.
data Options {
  piece: u32?,       // resume or begin this piece, and not the unfinished hunt that was saved last
  new: Bool,         // begin a random piece that has nothing saved
  list: Bool,        // print the score of each saved hunt
  saves: cli.File?,  // keep hunts in this folder, and not in .hidden-tune in your home folder
}
  where [piece is not none, new, list].count(is_given => is_given) <= 1,
    "give just one of --piece, --new and --list"

Options is cli.Cli { piece as "-p --piece NUMBER", saves as "--saves FOLDER" }

// A hunt is only written by the one function that checks it first.
claim never uses files except [files.read, io.make_folders, piece_lock.hold, saves.store]

// No file in the folder is opened or saved until it has been seen not to be a link.
claim before io.read(path, _) inside saves.read { was_no_link(path) }
claim before io.save(path, _, _) inside saves.store { was_no_link(path) }
claim before io.open_to_write(path, _, _) inside piece_lock.hold { was_no_link(path) }

claim never uses files except [
  io.stat_no_follow,
  io.list_names,
  io.make_folders,
  io.read,
  io.save,
  io.open_to_write,
  io.File.lock,
  io.File.stat,
]

spec fn was_no_link(path: Path) -> Bool {
  last io.stat_no_follow(path) returned stat and stat?.kind != :link
}

// How long the program has to finish after a signal such as SIGTERM.
const time_to_stop = 5s

// Why the latest save failed, if it did, is kept until it can be printed.
data Game { app: App, save_failure: LogLine? = none }

// Returns why it failed, if it did.
fn try_save(folder: Path?, hunt: Snapshot) -> LogLine? {
  sitting.save(folder, hunt) catch e { return "hidden-tune: couldn't save the hunt: {e}" }
  none
}

// Takes over the terminal, runs the view until it ends, and then puts the terminal back.
fn run_on_screen(edit game: Game, folder: Path?) -> ui.Ending {
  options = ui.Options { uses_mouse: false, uses_alt: false }
  has_color = terminal.palette(:output) is :ansi16 | :ansi256 | :true_color
  (ending, received) = terminal.full_screen(time_to_stop, screen => with ScreenIo = screen.io() {
    ui.run(edit game, options, (edit draft, edit provider) => with ui.View = edit provider {
      view.show(edit draft.app, has_color, hunt => {
        draft.save_failure = try_save(folder, hunt)
        draft.save_failure is none
      })
    })
  })

  // If a signal stopped the program, it exits by that signal once main has returned.
  if received is some(signal) { Signals.exit_with_signal(signal) }
  ending
}

fn saves_folder(options: Options) -> Path? {
  options.saves?.path() else (settings.path("HOME/.hidden-tune") catch _ { none })
}

pub fn main() -> u8 {
  options = cli.read<Options>("hidden-tune") catch e { return cli.report(e) }
  folder = saves_folder(options)
  if options.list {
    list_hunts(folder) catch e {
      return io.report(1, "hidden-tune: can't list the hunts: {e}")
    }

    return 0
  }

  play(folder, options)
}

fn play(folder: Path?, options: Options) -> u8 {
  app = sitting.begin(folder, options.piece, options.new) catch e {
    return io.report(1, "hidden-tune: {e}")
  }

  var game = Game { app }
  ending = run_on_screen(edit game, folder) catch e {
    return io.report(1, "hidden-tune: can't use the terminal: {e}")
  }

  // Unlike q, Ctrl-C and signals never reach the view. Their save comes before the score, since a
  // terminal that has closed can't be printed to.
  if ending is :interrupted { game.save_failure = try_save(folder, game.app.snapshot()) }
  Console.print(score_line(game.app))
  if game.save_failure is some(reason) { Log.line(reason) }
  match ending {
    :quit => if game.save_failure is none { 0 } else { 1 }
    :interrupted => 130  // as a shell reports Ctrl-C
  }
}

fn list_hunts(folder: Path?) {
  claim never uses files except [files.read]

  path = folder else fail sitting.NoFolder {}
  var lines = List<Text>()
  sitting.each_hunt(path, saves.last_saved_first(path), app => lines.push(score_line(app)))
  Console.print(if lines.is_empty() { "No saved hunts." } else { lines.join("\n") })
}

fn score_line(app: App) -> Text { "Piece {app.piece_number}: {progress.summary(app)}." }
