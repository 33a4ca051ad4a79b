// Devices for the other tests.
import ./device { Band, Decibels, Device, Frequency, Hertz, Level, Octaves, Pitch, Step }
import ./old_module { OldModule }

// A band that's two octaves wide, with steps of 1 dB.
pub fn band_at(hz: Frequency, min_step: Step = -12, max_step: Step = 12) -> Band {
  Band {
    name: "b{hz.to_int(:down)}",
    center_hz: hz,
    width_octaves: 2,
    step_db: 1,
    min_step,
    max_step,
  }
}

pub fn pitch_at(hz: Frequency, target_db: Level = 0, ceiling_db: Level = 100) -> Pitch {
  Pitch { hz, base_db: 0, target_db, ceiling_db }
}

// Generated devices are built from these. They're small enough to try every setting, and their
// bands are close enough to overlap, coincide, and compete with the ceiling.
type Semitones = Int where 0 <= it <= 36
type HalfDecibels = Int where -24 <= it <= 24

pub data BandSketch {
  center: Semitones,
  quarter_octaves: Int where 1 <= it <= 12,
  half_decibels_a_step: Int where 1 <= it <= 6,
  min_step: Int where -4 <= it <= 1,
  steps_above_min: Int where 0 <= it <= 5,
}

pub data PitchSketch {
  pitch: Semitones,
  base: Int where -300 <= it <= 300,
  target: HalfDecibels,
  ceiling: Int where -8 <= it <= 40,
}

pub data Sketch {
  bands: List<BandSketch> where 1 <= it.size <= 5,
  curve: List<PitchSketch> where 1 <= it.size <= 10,
}

fn hz_above_500(semitones: Int) -> Frequency {
  Hertz.from_float(500.0 * F64(2).pow(F64(semitones) / 12.0), :half_even) else panic("it's small")
}

pub fn Sketch.device(self) -> Device {
  Device {
    bands: @bands
      .map(band => Band {
        name: "b{band.center}",
        center_hz: hz_above_500(band.center),
        width_octaves: Octaves.units(250 * band.quarter_octaves),
        step_db: Decibels.units(50 * band.half_decibels_a_step),
        min_step: band.min_step,
        max_step: band.min_step + band.steps_above_min,
      })
      .sorted_by(band => band.center_hz),
    curve: @curve.map(pitch => Pitch {
      hz: hz_above_500(pitch.pitch),
      base_db: Decibels.units(pitch.base),
      target_db: Decibels.units(50 * pitch.target),
      ceiling_db: Decibels.units(50 * pitch.ceiling),
    }),
  }
}

pub fn every_setting(bands: [Band]) -> List<List<Step>> {
  var settings: List<List<Step>> = [[]]
  for band in bands {
    var longer = List<List<Step>>()
    for setting in settings {
      for step in band.min_step..=band.max_step { longer.push(setting + [step]) }
    }

    settings = longer
  }

  settings
}

// The plain way to judge a setting, which shares no code with the search. Returns the worst error
// and the sum of the squared errors, or none if the setting whistles.
pub fn plain_score(device: Device, steps: [Step]) -> (Decibels, Int)? {
  var worst = Decibels(0), squares = 0
  for at, gain in OldModule.response(device.bands, steps, device.curve) {
    if gain > device.curve[at].ceiling_db { return none }
    error = gain - device.curve[at].target_db
    worst = max(worst, error.abs())
    squares += error.units * error.units
  }

  (worst, squares)
}

// Tries every setting. Returns none if they all whistle.
pub fn plain_best_score(device: Device) -> (Decibels, Int)? {
  every_setting(device.bands).filter_map(steps => plain_score(device, steps)).min()
}
