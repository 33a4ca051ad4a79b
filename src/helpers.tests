// Devices, plain models and fake C modules for the other tests.
import random
import ./device { Band, Decibels, Device, Frequency, Hertz, Level, Octaves, Pitch, Step, Tolerance }
import ./old_module { OldModule, Response }

// Enough effort to settle any device whose settings a test can list.
pub const plenty = 1_000_000

// A band that's two octaves wide, with steps of 1 dB.
pub fn band_at(hz: Frequency, min_step: Step = -12, max_step: Step = 12) -> Band {
  Band {
    name: "b{hz.to_int(:down)}",
    center_hz: hz,
    width_octaves: 2,
    step_db: 1,
    min_step,
    max_step,
  }
}

pub fn pitch_at(
  hz: Frequency,
  target_db: Level? = 0,
  ceiling_db: Level = 100,
  tolerance_db: Tolerance? = none,
) -> Pitch {
  Pitch { hz, base_db: 0, target_db, ceiling_db, tolerance_db }
}

// Generated devices are built from these. They're small enough to try every setting, and their
// bands are close enough to overlap, coincide, and compete with the ceiling.
type Semitones = Int where 0 <= it <= 36
type HalfDecibels = Int where -24 <= it <= 24
type QuarterDecibels = Int where 0 <= it <= 32

pub data BandSketch {
  center: Semitones,
  quarter_octaves: Int where 1 <= it <= 12,
  half_decibels_a_step: Int where 1 <= it <= 6,
  min_step: Int where -4 <= it <= 1,
  steps_above_min: Int where 0 <= it <= 5,
}

pub data PitchSketch {
  pitch: Semitones,
  base: Int where -300 <= it <= 300,
  target: HalfDecibels,
  tolerance: QuarterDecibels?,
  // The first pitch keeps its target, since a curve needs one.
  is_guard: Bool,
  ceiling: Int where -8 <= it <= 40,
}

pub data Sketch {
  bands: List<BandSketch> where 1 <= it.size <= 5,
  curve: List<PitchSketch> where 1 <= it.size <= 10,
  has_tolerances: Bool,
}

fn hz_above_500(semitones: Int) -> Frequency {
  Hertz.from_float(500.0 * F64(2).pow(F64(semitones) / 12.0), :half_even) else panic("it's small")
}

pub fn Sketch.device(self) -> Device { sketched_device(@bands, @curve, @has_tolerances) }

fn sketched_device(bands: [BandSketch], curve: [PitchSketch], has_tolerances: Bool) -> Device {
  Device {
    bands: bands
      .map(band => Band {
        name: "b{band.center}",
        center_hz: hz_above_500(band.center),
        width_octaves: Octaves.units(250 * band.quarter_octaves),
        step_db: Decibels.units(50 * band.half_decibels_a_step),
        min_step: band.min_step,
        max_step: band.min_step + band.steps_above_min,
      })
      .sorted_by(band => band.center_hz),
    curve: List.filled_by(curve.size, at => sketched_pitch(curve[at], at == 0, has_tolerances)),
  }
}

fn sketched_pitch(sketch: PitchSketch, is_first: Bool, has_tolerances: Bool) -> Pitch {
  pitch = Pitch {
    hz: hz_above_500(sketch.pitch),
    base_db: Decibels.units(sketch.base),
    target_db: Decibels.units(50 * sketch.target),
    ceiling_db: Decibels.units(50 * sketch.ceiling),
  }

  if sketch.is_guard and not is_first { return Pitch { ..pitch, target_db: none } }
  if has_tolerances and sketch.tolerance is some(quarters) {
    return Pitch { ..pitch, tolerance_db: Decibels.units(25 * quarters) }
  }

  pitch
}

// A device of 9 to 11 bands, which is wider than the search's window of neighbors. The bands are
// broad and the pitches are few, so far-apart controls can be traded against each other. Most have
// two steps, which keeps it small enough to try every setting.
pub fn wide_device(seed: u64) -> Device {
  var rng = random.new(seed)
  bands = List.filled_by(9 + rng.below(3), i => BandSketch {
    center: rng.below(37),
    quarter_octaves: 4 + rng.below(9),
    half_decibels_a_step: 1 + rng.below(6),
    min_step: -rng.below(2),
    steps_above_min: if i == 0 { 2 } else { 1 },
  })

  curve = List.filled_by(2 + rng.below(5), _ => PitchSketch {
    pitch: rng.below(37),
    base: rng.below(201) - 100,
    target: rng.below(13) - 6,
    tolerance: if rng.below(3) == 0 { none } else { rng.below(9) },
    is_guard: rng.below(5) == 0,
    ceiling: rng.below(21) - 4,
  })

  sketched_device(bands, curve, rng.below(2) == 0)
}

// A device of 10 to 32 broad bands, which has too many settings to try. One of them meets every
// target exactly, and the middle pitches have a tolerance of 0.05 to 0.5 dB.
pub fn crowded_device(seed: u64) -> Device {
  var rng = random.new(seed)
  band_count = 10 + rng.below(23)
  bands = List.filled_by(band_count, i => band_at(hz_above_500(48 * i / (band_count - 1)), -6, 6))
  exact: List<Step> = List.filled_by(band_count, _ => rng.below(7) - 3)
  tolerance = Decibels.units(5 + rng.below(46))
  var curve = List.filled_by(17, at => pitch_at(hz_above_500(3 * at)))
  for at, gain in OldModule.response(bands, exact, curve) {
    curve[at].target_db = gain
    if 4 <= at <= 12 { curve[at].tolerance_db = tolerance }
  }

  Device { bands, curve }
}

pub fn every_setting(bands: [Band]) -> List<List<Step>> {
  var settings: List<List<Step>> = [[]]
  for band in bands {
    var longer = List<List<Step>>()
    for setting in settings {
      for step in band.min_step..=band.max_step { longer.push(setting + [step]) }
    }

    settings = longer
  }

  settings
}

// The worst miss, the worst error and the sum of the squared errors, which count in that order.
pub data PlainScore { miss: Decibels, worst: Decibels, squares: Int }

PlainScore is Ordered

pub fn PlainScore.ties(self, other: PlainScore) -> Bool {
  @miss == other.miss and @worst == other.worst
}

// The plain way to judge a setting, which shares no code with the search. Returns none if the
// setting whistles.
pub fn plain_score(device: Device, steps: [Step]) -> PlainScore? {
  score_of(device.curve, OldModule.response(device.bands, steps, device.curve))
}

fn score_of(curve: [Pitch], response: [Decibels]) -> PlainScore? {
  var miss = Decibels(0), worst = Decibels(0), squares = 0
  for at, gain in response {
    if gain > curve[at].ceiling_db { return none }
    target = curve[at].target_db else continue
    error = gain - target
    if curve[at].tolerance_db is some(tolerance) and error.abs() > tolerance {
      miss = max(miss, error.abs() - tolerance)
    }

    worst = max(worst, error.abs())
    squares += error.units * error.units
  }

  PlainScore { miss, worst, squares }
}

// Tries every setting. Returns none if they all whistle.
pub fn plain_best_score(device: Device) -> PlainScore? {
  every_setting(device.bands).filter_map(steps => plain_score(device, steps)).min()
}

pub data Scored { steps: List<Step>, score: PlainScore }

// Every setting that doesn't whistle. It adds up the bands' own gains, since a wide device has too
// many settings to call the C module for each.
pub fn safe_settings(device: Device) -> List<Scored> {
  var partial: List<(List<Step>, List<Decibels>)> = [([], device.curve.map(pitch => pitch.base_db))]
  for band in device.bands {
    var longer = List<(List<Step>, List<Decibels>)>()
    for step in band.min_step..=band.max_step {
      alone = OldModule.response([band], [step], device.curve)
      for (steps, response) in partial {
        var louder = response
        for at, pitch in device.curve { louder[at] += alone[at] - pitch.base_db }
        longer.push((steps + [step], louder))
      }
    }

    partial = longer
  }

  partial.filter_map(((steps, response)) => {
    Scored { steps, score: try score_of(device.curve, response) }
  })
}

// A C module for two bands that can misbehave. Each step adds `step_db` at every pitch.
pub shared type OddModule {
  pub step_db: Decibels = 1,
  // What it adds on top when two or more controls are away from 0.
  pub resonance: Decibels = 0,
  pub old_steps: List<Step> = [0, 0],
}

pub OddModule is OldModule {
  fn response(self, _bands: [Band], steps: [Step], curve: [Pitch]) -> List<Response> {
    resonance = if steps.count(step => step != 0) > 1 { @resonance } else { 0 }
    curve.map(pitch => pitch.base_db + @step_db * steps.sum() + resonance)
  }

  fn adjust(self, _bands: [Band], _curve: [Pitch]) -> List<Step> { @old_steps }
}

// A band's gain in hundredths of a dB, with no rounding and no C. It's the textbook peaking filter,
// H(s) = (s^2 + s A / Q + 1) / (s^2 + s / (A Q) + 1), which legacy/ works out another way.
pub fn exact_gain(band: Band, step: Step, pitch: Pitch) -> F64 {
  a = F64(10).pow(F64(band.step_db.units * step) / 4000.0)
  upper_edge = F64(2).pow(F64(band.width_octaves.units) / 2000.0)
  ratio = F64(pitch.hz.units) / F64(band.center_hz.units)
  real = 1.0 - ratio * ratio
  imaginary = ratio * (upper_edge - 1.0 / upper_edge)
  2000.0 * (real.hypot(imaginary * a) / real.hypot(imaginary / a)).log10()
}

// Like the stand-in, but it rounds the total and not each band's part, so its bands only nearly
// add.
pub data RoundingModule {}

pub RoundingModule is OldModule {
  fn response(self, bands: [Band], steps: [Step], curve: [Pitch]) -> List<Response> {
    curve.map(pitch => {
      var total = 0.0
      for i, band in bands { total += exact_gain(band, steps[i], pitch) }
      pitch.base_db + Decibels.units(total.round().to_int() else panic("it's small"))
    })
  }

  fn adjust(self, bands: [Band], _curve: [Pitch]) -> List<Step> { bands.map(band => band.min_step) }
}
