// What the tests of several modules share.
import arrays
import ./tune { Height, Step, Tune, Units }

pub fn sample_tune() -> Tune {
  heights: [Height; 8] = [0, 4, 5, 4, 3, 2, 3, 1]
  units: [Units; 8] = [2, 3, 1, 1, 1, 2, 2, 4]
  Tune { steps: arrays.filled_by(at => Step { height: heights[at], units: units[at] }) }
}
