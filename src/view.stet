// What the screen shows, and what each key does.
import extra/term_ui as ui
import extra/tui { Frame, Key, Mods }
import ./app { Action, App }
import ./cards
import ./logbook
import ./palette { ink }
import ./progress
import ./roll
import ./roll_view
import ./snapshot { Snapshot }
import ./status

// Above the roll are the title, the cards and the ruler.
pub const roll_top = 2 + cards.rows
pub const rows_below_roll = 3
const min_rows = roll_top + roll_view.min_rows + rows_below_roll
const min_columns = cards.min_columns

// The smallest screen is as wide as the proofs about the roll suppose.
claim min_columns - roll_view.gutter >= roll.narrowest

pub table action_for(key: Key) -> Action? {
  :right or :char('l')                   => :next_note
  :left or :char('h')                    => :previous_note
  :up or :char('k')                      => :voice_above
  :down or :char('j')                    => :voice_below
  :page_down or :char(']') or :char('L') => :page_forward
  :page_up or :char('[') or :char('H')   => :page_back
  :home or :char('g')                    => :to_start
  :end or :char('G')                     => :to_end
  :char('+') or :char('=')               => :zoom_in
  :char('-') or :char('_')               => :zoom_out
  :char(' ') or :enter                   => :mark
  :escape or :backspace                  => :unmark
  :char('t')                             => :tip
  :char('?')                             => :help
  else                                   => none
}

fn action_with(key: Key, mods: Mods) -> Action? {
  match (key, mods) {
    (_, :plain) => action_for(key)
    (:char('h'), :ctrl) => action_for(:backspace)  // Some terminals send this for Backspace.
    else => none
  }
}

pub const key_line = "←↑↓→ move  [] scroll  -+ zoom  space mark  t tip  f log  ? help  q quit"
pub const logbook_key_line = "↑↓ choose  enter show it  esc or f go back  q quit"
pub const lighting_beat = 70ms

pub const help_lines = [
  "The tune hides all through the piece: at any pitch, upside down,",
  "backward, quickened, stretched, or passed between voices. Zoom in",
  "for the quick ones, and far out for the slow ones. Beware of fakes.",
  "A miss costs 2 points, once per pair of notes. Your score stops at 0.",
  "Intervals are counted in scale steps: a minor third matches a major.",
  "",
  "← → or h l        the previous or next note",
  "↑ ↓ or k j        the voice above or below",
  "[ ] or PgUp PgDn  scroll; Home and End jump to the ends",
  "- +               zoom out or in",
  "Space or Enter    mark the first note, then the last; Esc cancels",
  "t                 show the nearest one, for half its points",
  "f                 the logbook: your finds, and what's left to find",
]

// This runs again after every key or timer. `save` returns whether it succeeded.
pub fn show(edit app: App, has_color: Bool, save: fn(Snapshot) -> Bool) {
  // App's own claims are about its methods, and wouldn't stop a key from replacing all of it.
  claim app.hunt.keeps(old app.hunt)
  claim never uses ui.quit except [press_quit, save]

  ui.with_size((columns, rows) => {
    if columns < min_columns or rows < min_rows {
      if app.is_unsaved { ui.text(progress.not_saved) }
      if app.notice == :confirm_quit { ui.text(status.quit_question) }
      ui.text("Please enlarge the terminal to {min_columns} by {min_rows}, or press q to quit.")
      if ui.is_pressed(:char('q')) { press_quit(edit app, save) }
      return
    }

    roll_columns = columns - roll_view.gutter
    if roll_columns != app.camera.columns { app.resize(roll_columns) }
    ui.intercept_keys(event => {
      :key(key, mods) = event else return false

      // Ctrl-C, Ctrl-Z and Ctrl-L keep their usual meanings.
      if mods is :ctrl and key is :char('c' | 'z' | 'l') { return false }
      press(edit app, key, mods, save)
      true
    })

    ui.canvas((edit frame) => draw(edit frame, app, has_color))
  })

  if app.notes_to_light > 0 and ui.every("lighting", lighting_beat) { app.light_next_note() }
}

fn press(edit app: App, key: Key, mods: Mods, save: fn(Snapshot) -> Bool) {
  claim app.hunt.keeps(old app.hunt)

  // A new find, tip or miss is saved before this returns, and so before it's drawn.
  claim if app.hunt != old app.hunt { App.save_with called }

  // A key that closes the help or takes q's question back does nothing else.
  claim if old app.notice == :help
      or (old app.notice == :confirm_quit and (key, mods) != (:char('q'), :plain)) {
    app.notice is none
      and app.snapshot() == (old app).snapshot()
      and app.logbook_row == old app.logbook_row
      and app.is_unsaved == old app.is_unsaved
      and press_quit never called
  }

  is_quit = key is :char('q') and mods is :plain
  if app.notice == :help or (app.notice == :confirm_quit and not is_quit) {
    app.dismiss_notice()
  } else if is_quit {
    press_quit(edit app, save)
  } else if app.logbook_row is not none {
    if mods is :plain { press_in_logbook(edit app, key) }
  } else if key is :char('f') and mods is :plain {
    app.open_logbook()
  } else if action_with(key, mods) is some(action) {
    app.act(action)
    has_new_score = app.notice is some(:verdict(verdict)) and verdict.changes_score()
    if has_new_score or app.notice is some(:tip(_)) { _ = app.save_with(save) }
  } else {
    app.dismiss_notice()
  }
}

// After a second q, main tries once more to save, since it can then say why that fails.
fn press_quit(edit app: App, save: fn(Snapshot) -> Bool) {
  // One q ends the game only if her hunt, as it is now, was saved after she pressed it.
  claim before ui.quit() {
    old app.notice == :confirm_quit
      or (last App.save_with(saved, _) returned true and saved.hunt == old app.hunt)
  }

  // She's kept only by a first q whose save failed, and then she's warned and asked.
  claim ui.quit called
    or (old app.notice != :confirm_quit
      and last App.save_with returned false
      and app.is_unsaved
      and app.notice == :confirm_quit)

  claim app.snapshot() == (old app).snapshot()

  if app.notice == :confirm_quit or app.save_with(save) {
    ui.quit()
  } else {
    app.ask_before_quitting()
  }
}

fn press_in_logbook(edit app: App, key: Key) {
  // Nothing here costs her points, or her mark.
  claim app.hunt == old app.hunt
  claim app.mark == old app.mark

  match key {
    :up | :char('k') => app.choose_find(:back)
    :down | :char('j') => app.choose_find(:forward)
    :enter => app.revisit_chosen_find()
    :escape | :char('f') => app.close_logbook()
    else => {}
  }
}

fn draw(edit frame: Frame, app: App, has_color: Bool) {
  for row in 0..frame.rows {
    frame.put(0, row, " ".repeat(frame.columns), ink(palette.text))
  }

  status_row = frame.rows - 2
  if app.notice == :help {
    draw_help(edit frame, app)
  } else if app.logbook_row is some(chosen) {
    progress.draw_title(edit frame, 0, app)
    logbook.draw(edit frame, 2, status_row - 2, app, chosen)
  } else {
    draw_hunt(edit frame, app, has_color)
  }

  status.draw(edit frame, status_row, app)
  keys = if app.logbook_row is none { key_line } else { logbook_key_line }
  frame.put(0, frame.rows - 1, keys, ink(palette.quiet))
}

fn draw_hunt(edit frame: Frame, app: App, has_color: Bool) {
  progress.draw_title(edit frame, 0, app)
  cards.draw(edit frame, 1, app.hunt.tune)

  roll_rows = roll_view.rows_within(frame.rows - roll_top - rows_below_roll)
  roll_view.draw_ruler(edit frame, roll_top - 1, app)
  roll_view.draw(edit frame, roll_top, roll_rows, app, has_color)
  roll_view.draw_names(edit frame, roll_top + roll_rows, app)

  // Any rows that are left over list the finds.
  spare_rows = frame.rows - roll_top - roll_rows - rows_below_roll
  progress.draw_finds(edit frame, roll_top + roll_rows + 1, spare_rows, app)
}

fn draw_help(edit frame: Frame, app: App) {
  frame.put(2, 0, "Find the Hidden Tune", palette.bright(palette.gold))
  frame.append(progress.warning(app), palette.bright(palette.mark))
  for index, line in help_lines { frame.put(2, 1 + index, line, ink(palette.text)) }
}
