// The prototype on the bench: its controls, and the curve that it should follow.
import csv

pub type Decibels = Decimal(2)
pub type Hertz = Decimal(2)
pub type Octaves = Decimal(3)

// No hearing aid comes near this. It keeps the C module's powers of ten and the sums in range.
const max_level: Decibels = 200

pub type Level = Decibels where -max_level <= it <= max_level, "must be from -200 to 200 dB"
pub type Tolerance = Decibels where 0 <= it <= max_level, "must be from 0 to 200 dB"
pub type StepSize = Decibels where 0 < it <= max_level, "must be above 0 and at most 200 dB"
pub type Frequency = Hertz where it > 0, "must be above 0"
pub type Width = Octaves where it > 0, "must be above 0"

// This is as far as the finest step can go before it passes max_level.
pub type Step = Int where -20_000 <= it <= 20_000, "must be from -20000 to 20000"

// One control. At step n, it adds n times step_db at its center, and less to either side.
pub data Band {
  name: Text,
  center_hz: Frequency,
  width_octaves: Width,
  step_db: StepSize,
  min_step: Step,
  max_step: Step,
}
  where min_step <= max_step, "min_step is above max_step",
    step_db * min_step >= -max_level and step_db * max_step <= max_level,
    "the control's range must be within -200 to 200 dB"

Band is csv.Csv

// One measured pitch. base_db is the device's gain there with every control at step 0. Without a
// target, it only guards its ceiling.
pub data Pitch {
  hz: Frequency,
  base_db: Level,
  target_db: Level?,
  ceiling_db: Level,
  tolerance_db: Tolerance? = none,
} where tolerance_db is none or target_db is not none, "a tolerance needs a target"

Pitch is csv.Csv

pub type Bands = List<Band> where it.size > 0
pub type Curve = List<Pitch> where it.any(pitch => pitch.target_db is not none)

// Two bands are neighbors if they're next to each other in `bands`.
pub data Device { bands: Bands, curve: Curve }

// The rows that the old module makes its setting from.
pub fn Device.targeted_pitches(self) -> List<Pitch> {
  @curve.filter(pitch => pitch.target_db is not none)
}

pub fn Device.has_tolerances(self) -> Bool { @curve.any(pitch => pitch.tolerance_db is not none) }
