import colors { ColorSupport }
import ./screen_reader { all_shades, as_displayed, bar_colors, read_lane }

const alto = palette.shades_of(:alto)
const tenor = palette.shades_of(:tenor)

test "two voices in one character both keep their colors" {
  expect in_color(:solid(alto), :faint(tenor), palette.night)
    == ("▀", Style { color: :numbered(alto.bar), background: :numbered(tenor.faint) })
}

test "without color, neither of two bars is lost, and a seam is never solid" {
  expect without_color(:solid(alto), :solid(tenor)) == ("█", Style { dim: true })
  expect without_color(:faint(alto), :highlighted(palette.gold)) == ("▄", Style {})
  expect without_color(:faint(alto), :blank).0 == "░"
}

// A pitch is seldom repeated in a piece, so the tests of whole screens meet few kinds of seam.
test "in any shade, on any terminal, a seam parts two bars, whatever shares their row" {
  support = each(ColorSupport.no_color, ColorSupport.ansi16, ColorSupport.ansi256)
  (shades, half_block) = (each(all_shades()), each('▀', '▄'))
  for bar in [Pixel.solid(shades), :highlighted(shades)] {
    for other in [Pixel.blank, :faint(shades), bar, :faint(tenor), :solid(tenor)] {
      for backdrop in [palette.night, palette.stripe, palette.selection, palette.cursor_beam] {
        runs = [Pixel.blank, bar, :faint(shades), bar].map(pixel => {
          (upper, lower) = if half_block == '▀' { (pixel, other) } else { (other, pixel) }
          (text, style) = if support is :no_color {
            without_color(upper, lower)
          } else {
            in_color(upper, lower, backdrop)
          }

          tui.Run { text, style }
        })

        expect read_lane(as_displayed(runs, support), half_block, bar_colors(support)).trim_end()
          == " # #"
      }
    }
  }
}
