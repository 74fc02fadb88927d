// The colors. The game paints its own dark background, so they suit a light terminal too.
import extra/tui { Color, Style }
import ./piece { Voice }

pub const night = Color.numbered(16)
pub const text = Color.numbered(252)
pub const quiet = Color.numbered(244)
pub const card = Color.numbered(235)
pub const stripe = Color.numbered(233)
pub const cursor_beam = Color.numbered(238)
pub const selection = Color.numbered(235)

// The colors of a note's bar, and of its seam or its haze. Each pair stays two different colors
// when it's reduced for a terminal that only has sixteen.
pub data Shades { bar: u8, faint: u8 }

pub const cursor = Shades { bar: 231, faint: 244 }
pub const mark = Shades { bar: 202, faint: 88 }
pub const gold = Shades { bar: 220, faint: 100 }

pub table shades_of(voice: Voice) -> Shades {
  :soprano => Shades { bar: 44, faint: 23 }
  :alto    => Shades { bar: 207, faint: 53 }
  :tenor   => Shades { bar: 83, faint: 22 }
  :bass    => Shades { bar: 69, faint: 18 }
}

pub fn ink(color: Color) -> Style { Style { color, background: night } }
pub fn bright(shades: Shades) -> Style { ink(:numbered(shades.bar)) }
