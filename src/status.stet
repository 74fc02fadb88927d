// The hunt's status line, which tells the player where she is, or how her claim went.
import extra/tui { Frame }
import ./app { App, Notice }
import ./disguise
import ./hunt { Refusal }
import ./palette { bright, ink }
import ./piece { pitch_name, ticks_per_bar }
import ./progress

fn refusal_text(refusal: Refusal) -> Text {
  match refusal {
    :near_miss(position) => "Close! The ends fit, but note {position + 1} is wrong."
    :not_the_tune => "That isn't the tune. Mark the first and the last of its eight notes."
  }
}

// Returns none if the usual line says enough.
fn notice_text(notice: Notice, app: App, columns: Int) -> Text? {
  match notice {
    :welcome => "The piece opens with the tune. Press Space on its first and last notes."
    :welcome_back => {
      reminder = if app.mark is none { "" } else { " A mark is set (Esc cancels)." }
      "Welcome back: {progress.summary(app)}.{reminder}"
    }
    :out_of_reach => "Can't reach your saved hunts. This new one may never be saved."
    :verdict(:found(find)) => {
      points = "+{app.hunt.points(find)} "
      points + disguise.name_within(find, columns - points.size)
    }
    :verdict(:already_found(find)) => "Found before: {disguise.name(find)}"
    :verdict(:missed(refusal, 0)) => refusal_text(refusal)
    :verdict(:missed(refusal, cost)) => "-{cost} {refusal_text(refusal)}"
    :tip(hidden) => "The cursor is in one: {disguise.name(hidden)}"
    :revisit(_) => none
    :nothing_left => "There's nothing left to find. Bravo!"
  }
}

pub fn draw(edit frame: Frame, row: Int, app: App) {
  if app.notice is some(notice) and notice_text(notice, app, frame.columns) is some(text) {
    style = if notice is :verdict(:found(_)) { bright(palette.gold) } else { ink(palette.text) }
    return frame.put(0, row, text, style)
  }

  note = app.cursor.note
  place = "{note.voice.name} {pitch_name(note.pitch)}, bar {app.cursor.tick / ticks_per_bar + 1}   "
  frame.put(0, row, place, bright(palette.shades_of(note.voice)))
  if app.mark is not none {
    frame.append("Now mark the other end, or press Esc.", bright(palette.mark))
  } else if app.hunt.find_with(note) is some(find) {
    frame.append(disguise.name(find), bright(palette.gold))
  }
}
