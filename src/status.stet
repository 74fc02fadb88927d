// The line that tells the player where she is, or how her claim went.
import extra/tui { Frame }
import ./app { App }
import ./disguise
import ./hunt { Verdict }
import ./palette { bright, ink }
import ./piece { pitch_name, ticks_per_bar }

fn verdict_text(verdict: Verdict) -> Text {
  match verdict {
    :found(find) => "+{disguise.points(find)} {disguise.name_with_voices(find)}"
    :already_found(find) => "Found before: {disguise.name(find)}"
    :near_miss(position) => "Close! The ends fit, but note {position + 1} is wrong."
    :not_the_tune => "That isn't the tune. Mark the first and the last of its eight notes."
  }
}

pub fn draw(edit frame: Frame, row: Int, app: App) {
  if app.verdict is some(verdict) {
    style = if verdict is :found(_) { bright(palette.gold) } else { ink(palette.text) }
    return frame.put(0, row, verdict_text(verdict), style)
  }

  note = app.cursor.note
  place = "{note.voice.name} {pitch_name(note.pitch)}, bar {app.cursor.tick / ticks_per_bar + 1}   "
  frame.put(0, row, place, bright(palette.shades_of(note.voice)))
  if app.mark is not none {
    frame.append("Now mark the other end, or press Esc.", bright(palette.mark))
  } else if app.hunt.find_with(note) is some(find) {
    frame.append(disguise.name(find), bright(palette.gold))
  }
}
