// The errors that the search will accept at each pitch. Levels are in hundredths of a dB.
import ./device { Step }
import ./gains { Gains }

// No error is below this, so it stands for having no lower bound. An optional made the search's
// inner loop slower.
const unbounded = Int.min_value()

pub type Bounds { pub readonly quietest: List<Int>, pub readonly loudest: List<Int> }
  claim @quietest.size == @loudest.size

pub spec fn Bounds.is_below(self, at: Int, error: Int) -> Bool {
  @quietest.get(at) is some(quietest) and quietest != unbounded and error < quietest
}

pub spec fn Bounds.is_above(self, at: Int, error: Int) -> Bool {
  @loudest.get(at) is some(loudest) and error > loudest
}

// By the table, the setting is within the bounds at every pitch.
pub spec fn Bounds.admits(self, gains: Gains, steps: [Step]) -> Bool {
  every at in 0..gains.base_errors.size {
    not @is_below(at, gains.error(steps, at)) and not @is_above(at, gains.error(steps, at))
  }
}

// Admits the settings that stay under the ceiling and within `max_error` of every target.
pub fn Bounds.of(gains: Gains, max_error: Int) -> Bounds {
  claim result.loudest.size == gains.base_errors.size
  claim every steps: List<Step> {
    result.admits(gains, steps) == (gains.is_safe(steps) and gains.is_within(steps, max_error))
  }

  var quietest = List.filled(gains.base_errors.size, unbounded), loudest = copy gains.ceiling_errors
  for at, has_target in gains.has_target {
    if has_target {
      (quietest[at], loudest[at]) = (-max_error, min(loudest[at], max_error))
    }
  }

  Bounds { quietest, loudest }
}
