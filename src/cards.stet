// The cards that show the player the tune in each of its four forms.
import extra/tui { Color, Frame, Style }
import ./palette
import ./tune { Form, Tune, max_height, note_count, total_units }

// A caption, and then two pitches in each row.
pub const rows = 1 + (max_height + 1) / 2

// Four cards, with a column for each unit and a margin on either side.
pub const columns_needed = 4 * (total_units + 2)

table caption(form: Form) -> Str {
  :upright              => "THE TUNE"
  :upside_down          => "upside down"
  :backward             => "backward"
  :upside_down_backward => "both"
}

pub fn draw(edit frame: Frame, top: Int, tune: Tune) {
  card_columns = frame.columns / 4
  columns_per_unit = if card_columns >= 2 * total_units + 2 { 2 } else { 1 }
  for index, form in Form.all {
    left = index * card_columns + (card_columns - total_units * columns_per_unit) / 2
    color = if form is :upright { Color.numbered(palette.gold.bar) } else { palette.text }
    style = Style { color, background: palette.card }
    for row in top..top + rows {
      frame.put(left, row, " ".repeat(total_units * columns_per_unit), style)
    }

    frame.put(left, top, caption(form), Style { ..style, color: palette.quiet })

    var column = left
    for position in 0..note_count {
      step = tune.step(form, position)
      depth = max_height - step.height
      width = step.units * columns_per_unit
      half_block = if depth % 2 == 0 { "▀" } else { "▄" }
      frame.put(column, top + 1 + depth / 2, half_block.repeat(width), style)
      column += width
    }
  }
}
