// Showing two pixels, one above the other, in one character of the screen.
import extra/tui { Color, Style }
import ./palette { Shades }

pub type Pixel = blank | faint(Shades) | solid(Shades) | highlighted(Shades) | cursor

fn color_of(pixel: Pixel) -> Color? {
  match pixel {
    :blank => none
    :faint(shades) => :numbered(shades.faint)
    :solid(shades) | :highlighted(shades) => :numbered(shades.bar)
    :cursor => :numbered(palette.cursor.bar)
  }
}

pub fn in_color(upper: Pixel, lower: Pixel, background: Color) -> (Str, Style) {
  match (color_of(upper), color_of(lower)) {
    (none, none) => (" ", Style { background })
    (some(color), none) => ("▀", Style { color, background })
    (none, some(color)) => ("▄", Style { color, background })
    (some(color), some(other)) if color == other => ("█", Style { color, background })
    (some(color), some(other)) => ("▀", Style { color, background: other })
  }
}

// With no color, as under NO_COLOR, bars are dim unless they're highlighted.
pub fn without_color(upper: Pixel, lower: Pixel) -> (Str, Style) {
  if upper is :cursor or lower is :cursor { return ("●", Style { bold: true }) }
  text = match (upper is :solid(_) | :highlighted(_), lower is :solid(_) | :highlighted(_)) {
    (true, true) => "█"
    (true, false) => "▀"
    (false, true) => "▄"
    (false, false) => if upper is :blank and lower is :blank { " " } else { "░" }
  }

  (text, Style { dim: not (upper is :highlighted(_) or lower is :highlighted(_)) })
}
