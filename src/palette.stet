// The colors. The game paints its own dark background, so they suit a light terminal too.
import extra/tui { Color, Style }
import ./piece { Voice }

pub const night = Color.numbered(16)
pub const text = Color.numbered(252)
pub const quiet = Color.numbered(244)
pub const card = Color.numbered(235)
pub const stripe = Color.numbered(233)
pub const cursor_beam = Color.numbered(238)
pub const selection = Color.numbered(235)

// The colors of a note's bar, of the seam that may end it, and of its haze.
pub data Shades { bar: u8, seam: u8, haze: u8 }

pub const cursor = Shades { bar: 231, seam: 248, haze: 231 }
pub const mark = Shades { bar: 202, seam: 130, haze: 202 }
pub const gold = Shades { bar: 220, seam: 136, haze: 178 }

pub table shades_of(voice: Voice) -> Shades {
  :soprano => Shades { bar: 44, seam: 30, haze: 23 }
  :alto    => Shades { bar: 205, seam: 125, haze: 53 }
  :tenor   => Shades { bar: 71, seam: 28, haze: 22 }
  :bass    => Shades { bar: 69, seam: 25, haze: 18 }
}

pub fn ink(color: Color) -> Style { Style { color, background: night } }
pub fn bright(shades: Shades) -> Style { ink(:numbered(shades.bar)) }
