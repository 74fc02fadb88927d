// The state of a game, and what the player can do to it. This module knows nothing about keys.
import random
import ./tune { Tune }

pub type App { pub readonly piece_number: u32, pub readonly tune: Tune }

// The same number always gives the same game.
pub fn App.new(piece_number: u32) -> App {
  var rng = random.new(piece_number)
  App { piece_number, tune: tune.invent(edit rng) }
}
