// The errors that the search will accept at each pitch. Levels are in hundredths of a dB.
import ./device { Step }
import ./gains { Gains }

pub type Bounds { pub readonly quietest: List<Int>, pub readonly loudest: List<Int> }
  claim @quietest.size == @loudest.size

pub spec fn Bounds.is_below(self, at: Int, error: Int) -> Bool {
  @quietest.get(at) is some(quietest) and error < quietest
}

pub spec fn Bounds.is_above(self, at: Int, error: Int) -> Bool {
  @loudest.get(at) is some(loudest) and error > loudest
}

// By the table, the setting is within the bounds at every pitch.
pub spec fn Bounds.admits(self, gains: Gains, steps: [Step]) -> Bool {
  every at in 0..gains.base_errors.size {
    not @is_below(at, gains.error(steps, at)) and not @is_above(at, gains.error(steps, at))
  }
}

// Admits the settings that stay under the ceiling and within `max_error` of the target.
pub fn Bounds.of(gains: Gains, max_error: Int) -> Bounds {
  claim result.loudest.size == gains.base_errors.size
  claim every steps: List<Step> {
    result.admits(gains, steps) == (gains.is_safe(steps) and gains.is_within(steps, max_error))
  }

  Bounds {
    quietest: gains.ceiling_errors.map(_ => -max_error),
    loudest: gains.ceiling_errors.map(ceiling => min(ceiling, max_error)),
  }
}
