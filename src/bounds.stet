// The errors that the search will accept at each pitch. Levels are in hundredths of a dB.
import ./device { Step }
import ./gains { Gains }

// No error is below this, so it stands for having no lower bound. An optional made the search's
// inner loop slower.
const unbounded = Int.min_value()

pub type Bounds { pub readonly quietest: List<Int>, pub readonly loudest: List<Int> }
  claim @quietest.size == @loudest.size

pub spec fn Bounds.is_below(self, at: Int, error: Int) -> Bool {
  @quietest.get(at) is some(quietest) and quietest != unbounded and error < quietest
}

pub spec fn Bounds.is_above(self, at: Int, error: Int) -> Bool {
  @loudest.get(at) is some(loudest) and error > loudest
}

// By the table, the setting is within the bounds at every pitch.
pub spec fn Bounds.admits(self, gains: Gains, steps: [Step]) -> Bool {
  every at in 0..gains.base_errors.size {
    not @is_below(at, gains.error(steps, at)) and not @is_above(at, gains.error(steps, at))
  }
}

// The setting stays under the ceiling, and keeps to `max_miss` and to any `max_error`.
pub spec fn is_good(gains: Gains, steps: [Step], max_miss: Int, max_error: Int?) -> Bool {
  gains.is_under_ceiling(steps)
    and gains.misses_by_at_most(steps, max_miss)
    and if max_error is some(limit) { gains.is_within(steps, limit) }
}

pub fn Bounds.of(gains: Gains, max_miss: Int, max_error: Int?) -> Bounds {
  require max_miss >= 0
  claim result.loudest.size == gains.base_errors.size
  claim every steps: List<Step> {
    result.admits(gains, steps) == is_good(gains, steps, max_miss, max_error)
  }

  var bounds = Bounds {
    quietest: List.filled(gains.base_errors.size, unbounded),
    loudest: gains.ceiling_errors,
  }

  for at in 0..gains.base_errors.size {
    if gains.tolerances[at] is some(tolerance) { bounds.limit(at, tolerance + max_miss) }
    if gains.has_target[at] and max_error is some(limit) { bounds.limit(at, limit) }
  }

  bounds
}

// Keeps the error at one pitch within `limit` of 0.
fn Bounds.limit(edit self, at: Size, limit: Int) {
  @quietest[at] = max(@quietest[at], -limit)
  @loudest[at] = min(@loudest[at], limit)
}
