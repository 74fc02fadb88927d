// What the screen shows, and what each key does.
import extra/term_ui as ui
import extra/tui { Frame, Key, Mods }
import ./app { Action, App, Page }
import ./cards
import ./logbook
import ./palette { ink }
import ./progress
import ./roll
import ./roll_view
import ./snapshot { Snapshot }
import ./status

// Above the roll are the title, the cards and the ruler.
pub const roll_top = 2 + cards.rows
pub const rows_below_roll = 3
const min_screen_rows = roll_top + roll_view.min_rows + rows_below_roll
const min_screen_columns = cards.columns_needed

// The smallest screen is as wide as the proofs about the roll suppose.
claim min_screen_columns - roll_view.gutter >= roll.columns_on_smallest_screen

// What she sees. The page waits out of sight while the terminal is too small for it.
type Screen = page(Page) | too_small

fn screen_of(app: App, has_room: Bool) -> Screen {
  if has_room { :page(app.page) } else { :too_small }
}

pub table action_for(key: Key) -> Action? {
  :right or :char('l')                   => :next_note
  :left or :char('h')                    => :previous_note
  :up or :char('k')                      => :voice_above
  :down or :char('j')                    => :voice_below
  :page_down or :char(']') or :char('L') => :page_forward
  :page_up or :char('[') or :char('H')   => :page_back
  :home or :char('g')                    => :to_start
  :end or :char('G')                     => :to_end
  :char('+') or :char('=')               => :zoom_in
  :char('-') or :char('_')               => :zoom_out
  :char(' ') or :enter                   => :mark
  :escape or :backspace                  => :unmark
  :char('t')                             => :tip
  else                                   => none
}

fn action_with(key: Key, mods: Mods) -> Action? {
  match (key, mods) {
    (_, :plain) => action_for(key)
    (:char('h'), :ctrl) => action_for(:backspace)  // Some terminals send this for Backspace.
    else => none
  }
}

pub const key_line = "←↑↓→ move  [] scroll  -+ zoom  space mark  t tip  f log  ? help  q quit"
pub const logbook_key_line = "↑↓ choose  enter show it  esc or f go back  q quit"
const quit_question = "Some or all of this hunt isn't saved. Press q again to quit."
pub const lighting_beat = 70ms

pub const help_lines = [
  "The tune hides all through the piece: at any pitch, upside down,",
  "backward, quickened, stretched, or passed between voices. Zoom in",
  "for the quick ones, and far out for the slow ones. Beware of fakes.",
  "A miss costs 2 points, once per pair of notes. Your score stops at 0.",
  "Intervals are counted in scale steps: a minor third matches a major.",
  "",
  "← → or h l        the previous or next note",
  "↑ ↓ or k j        the voice above or below",
  "[ ] or PgUp PgDn  scroll; Home and End jump to the ends",
  "- +               zoom out or in",
  "Space or Enter    mark the first note, then the last; Esc cancels",
  "t                 show the nearest one, for half its points",
  "f                 the logbook: your finds, and what's left to find",
]

// This runs again after every key or timer. `save` returns whether it succeeded.
pub fn show(edit app: App, has_color: Bool, save: fn(Snapshot) -> Bool) {
  // App's own claims are about its methods, and wouldn't stop a key from replacing all of it.
  claim app.hunt.keeps(old app.hunt)
  claim never uses ui.quit except [press_quit, save]

  ui.with_size((columns, rows) => {
    has_room = columns >= min_screen_columns and rows >= min_screen_rows
    roll_columns = columns - roll_view.gutter
    if has_room and roll_columns != app.camera.columns { app.resize(roll_columns) }
    ui.intercept_keys(event => {
      :key(key, mods) = event else return false

      // Ctrl-C, Ctrl-Z and Ctrl-L keep their usual meanings.
      if mods is :ctrl and key is :char('c' | 'z' | 'l') { return false }
      press(edit app, has_room, key, mods, save)
      true
    })

    match screen_of(app, has_room) {
      :page(page) => ui.canvas((edit frame) => draw(edit frame, app, page, has_color))
      :too_small => ask_for_room(app)
    }
  })

  if app.notes_to_light > 0 and ui.every("lighting", lighting_beat) { app.light_next_note() }
}

fn press(edit app: App, has_room: Bool, key: Key, mods: Mods, save: fn(Snapshot) -> Bool) {
  claim app.hunt.keeps(old app.hunt)

  // A new find, tip or miss is saved before this returns, and so before it's drawn.
  claim if app.hunt != old app.hunt { App.save_with called }

  // A key that closes the help or takes q's question back does nothing else.
  claim if has_room and page_closed_to(old app.page, key, mods) is some(behind) {
    app.page == behind
      and app.notice == old app.notice
      and app.snapshot() == (old app).snapshot()
      and app.is_unsaved == old app.is_unsaved
      and press_quit never called
  }

  match screen_of(app, has_room) {
    :page(:help) => app.close_page()  // Even q only closes it.
    _ if key is :char('q') and mods is :plain => press_quit(edit app, save)
    :page(:quit_question(_)) => app.close_page()
    :page(:logbook(_)) => if mods is :plain { press_in_logbook(edit app, key) }
    :page(:hunt) => press_in_hunt(edit app, key, mods, save)
    :too_small => {}
  }
}

// Returns the page that she goes back to, if this key closes the help or q's question.
spec fn page_closed_to(page: Page, key: Key, mods: Mods) -> Page? {
  match page {
    :help => :hunt
    :quit_question(behind) if (key, mods) != (:char('q'), :plain) => behind
    else => none
  }
}

fn press_in_hunt(edit app: App, key: Key, mods: Mods, save: fn(Snapshot) -> Bool) {
  if key is :char('?') and mods is :plain {
    app.open_help()
  } else if key is :char('f') and mods is :plain {
    app.open_logbook()
  } else if action_with(key, mods) is some(action) {
    app.act_and_save(action, save)
  } else {
    app.dismiss_notice()
  }
}

fn press_quit(edit app: App, save: fn(Snapshot) -> Bool) {
  // One q ends the game only if her hunt, as it is now, was saved after she pressed it.
  claim before ui.quit() {
    old app.page is :quit_question(_)
      or (last App.save_with(saved, _) returned true and saved.hunt == old app.hunt)
  }

  // A second q tries to save too.
  claim before ui.quit() { App.save_with called }

  // She's kept only by a first q whose save failed, and then she's warned and asked.
  claim ui.quit called
    or (old app.page is not :quit_question(_)
      and last App.save_with returned false
      and app.is_unsaved
      and app.page is :quit_question(_))

  claim app.snapshot() == (old app).snapshot()

  if app.save_to_quit(save) { ui.quit() }
}

fn press_in_logbook(edit app: App, key: Key) {
  // Nothing here costs her points, or her mark.
  claim app.hunt == old app.hunt
  claim app.mark == old app.mark

  match key {
    :up | :char('k') => app.choose_find(:back)
    :down | :char('j') => app.choose_find(:forward)
    :enter => app.revisit_chosen_find()
    :escape | :char('f') => app.close_page()
    else => {}
  }
}

fn ask_for_room(app: App) {
  if app.is_unsaved { ui.text(progress.not_saved) }
  if app.page is :quit_question(_) { ui.text(quit_question) }
  ui.text(
    "Please enlarge the terminal to {min_screen_columns} by {min_screen_rows}, or press q to quit."
  )
}

fn draw(edit frame: Frame, app: App, page: Page, has_color: Bool) {
  for row in 0..frame.rows {
    frame.put(0, row, " ".repeat(frame.columns), ink(palette.text))
  }

  draw_page(edit frame, app, page, has_color)
}

fn draw_page(edit frame: Frame, app: App, page: Page, has_color: Bool) {
  match page {
    :hunt => draw_hunt(edit frame, app, has_color)
    :help => draw_help(edit frame, app)
    :logbook(chosen_row) => draw_logbook(edit frame, app, chosen_row)
    :quit_question(behind) => {
      draw_page(edit frame, app, behind, has_color)
      draw_status(edit frame, quit_question)
    }
  }
}

fn draw_hunt(edit frame: Frame, app: App, has_color: Bool) {
  progress.draw_title(edit frame, 0, app)
  cards.draw(edit frame, 1, app.hunt.tune)

  roll_rows = roll_view.rows_within(frame.rows - roll_top - rows_below_roll)
  roll_view.draw_ruler(edit frame, roll_top - 1, app)
  roll_view.draw(edit frame, roll_top, roll_rows, app, has_color)
  roll_view.draw_names(edit frame, roll_top + roll_rows, app)

  // Any rows that are left over list the finds.
  spare_rows = frame.rows - roll_top - roll_rows - rows_below_roll
  progress.draw_finds(edit frame, roll_top + roll_rows + 1, spare_rows, app)

  status.draw(edit frame, status_row(frame), app)
  draw_keys(edit frame, key_line)
}

fn draw_help(edit frame: Frame, app: App) {
  frame.put(2, 0, "Find the Hidden Tune", palette.bright(palette.gold))
  frame.append(progress.warning(app), palette.bright(palette.mark))
  for index, line in help_lines { frame.put(2, 1 + index, line, ink(palette.text)) }
  draw_status(edit frame, "Press any key to go back.")
  draw_keys(edit frame, key_line)
}

fn draw_logbook(edit frame: Frame, app: App, chosen_row: Size) {
  progress.draw_title(edit frame, 0, app)
  logbook.draw(edit frame, 2, status_row(frame) - 2, app, chosen_row)
  draw_status(edit frame, logbook.status_text(app.hunt, chosen_row))
  draw_keys(edit frame, logbook_key_line)
}

fn status_row(frame: Frame) -> Int { frame.rows - 2 }

// It covers whatever was on that row.
fn draw_status(edit frame: Frame, text: Str) {
  frame.put(0, status_row(frame), text.pad_end(frame.columns), ink(palette.text))
}

fn draw_keys(edit frame: Frame, keys: Str) {
  frame.put(0, frame.rows - 1, keys, ink(palette.quiet))
}
