// These tests call the real C code, in its sandbox.
import ./device { Hertz, Octaves }
import ./helpers { Sketch, band_at, every_setting, exact_gain, pitch_at }

test "a band has its full gain at its center, and half at its edges" {
  curve = [pitch_at(500), pitch_at(1000), pitch_at(2000), pitch_at(1_000_000)]
  expect OldModule.response([band_at(1000)], [12], curve) == [6, 12, 6, 0]
  expect OldModule.response([Band { ..band_at(1000), step_db: 1.5 }], [-3], curve)
    == [-2.25, -4.5, -2.25, 0]
}

test "overlapping bands add to the base gain" {
  curve = [Pitch { ..pitch_at(1000), base_db: 20.25 }]
  expect OldModule.response([band_at(500), band_at(1000), band_at(2000)], [4, 3, -10], curve)
    == [20.25]
  expect OldModule.response([band_at(500), band_at(1000)], [4, 3], curve) == [25.25]
}

test "any band's gain is between nothing and its full gain" (band: Band, pitch: Pitch) {
  step = each(band.min_step, band.max_step)
  gain = OldModule.response([band], [step], [pitch])[0] - pitch.base_db
  expect min(band.step_db * step, 0) <= gain <= max(band.step_db * step, 0)
}

test "the adjustment looks only at the nearest pitch, and ignores the ceiling" {
  curve = [pitch_at(500, -9), pitch_at(900, 5, ceiling_db: 1), pitch_at(2000, -9)]
  expect OldModule.adjust([band_at(1000)], curve) == [5]
}

test "the adjustment stays in range" {
  expect OldModule.adjust([band_at(1000, 2, 6)], [pitch_at(1000, 30)]) == [6]
  expect OldModule.adjust([band_at(1000, 2, 6)], [pitch_at(1000, 0)]) == [2]
}

// [8, -4] would be exact, but neither control gets any closer by moving alone.
test "the adjustment allows for the other bands, but moves one at a time" {
  curve = [pitch_at(500, 6), pitch_at(1000, 0)]
  expect OldModule.adjust([band_at(500), band_at(1000)], curve) == [7, -3]
}

// These came from a complex-number calculation outside this project.
test "a band's gain is known away from its center and edges, at any width" {
  curve = [pitch_at(31.5), pitch_at(800), pitch_at(1200), pitch_at(1400.25), pitch_at(8000)]
  narrow = Band { ..band_at(1250.5), width_octaves: 0.333, step_db: 0.75 }
  expect OldModule.response([narrow], [13], curve) == [0, 0.68, 8.49, 4.96, 0.02]
  expect OldModule.response([Band { ..narrow, width_octaves: 1, step_db: 2 }], [-9], curve)
    == [-0.01, -7.22, -17.56, -15.46, -0.41]
  expect OldModule.response([Band { ..narrow, width_octaves: 4.5, step_db: 5 }], [12], curve)
    == [11.5, 43.74, 58.76, 54.58, 27.25]
}

// A band and a pitch anywhere in or near the range of hearing, at up to 200 dB either way.
data Probe {
  center: Int where 1_000 <= it <= 2_000_000,
  width: Int where 1 <= it <= 12_000,
  step_size: Int where 1 <= it <= 500,
  step: Int where -40 <= it <= 40,
  // The pitch, in thousandths of the center.
  ratio: Int where 50 <= it <= 20_000,
}

test "a band's gain is the textbook filter's, to the nearest hundredth of a dB" (probe: Probe) {
  band = Band {
    ..band_at(Hertz.units(probe.center), -40, 40),
    width_octaves: Octaves.units(probe.width),
    step_db: Decibels.units(probe.step_size),
  }

  pitch = pitch_at(Hertz.units(probe.center * probe.ratio / 1000))
  gain = OldModule.response([band], [probe.step], [pitch])[0]
  expect (F64(gain.units) - exact_gain(band, probe.step, pitch)).abs() <= 0.500001
}

// Each band's part is rounded. At its edges that may be a tie, which could go either way.
test "a device's response is its base gain and its textbook filters" (sketch: Sketch) {
  device = sketch.device()
  for steps in every_setting(device.bands) {
    for at, gain in OldModule.response(device.bands, steps, device.curve) {
      var exact = F64(device.curve[at].base_db.units)
      for i, band in device.bands { exact += exact_gain(band, steps[i], device.curve[at]) }
      expect (F64(gain.units) - exact).abs() <= 0.500001 * F64(steps.size)
    }
  }
}

// The adjustment as NOTES.md gives it. Of two pitches that are as near, it takes the first.
fn plain_adjust(bands: [Band], curve: [Pitch]) -> List<Step> {
  var steps: List<Step> = bands.map(band => 0.clamp(band.min_step, band.max_step))
  for _ in 0..4 {
    for i, band in bands {
      nearest = curve.min_by(pitch => {
        F64(max(pitch.hz, band.center_hz).units) / F64(min(pitch.hz, band.center_hz).units)
      }) else panic("a curve has a pitch")

      for step in band.min_step..=band.max_step {
        var tried = steps
        tried[i] = step
        if error_size(bands, tried, nearest) < error_size(bands, steps, nearest) { steps = tried }
      }
    }
  }

  steps
}

fn error_size(bands: [Band], steps: [Step], pitch: Pitch) -> Decibels {
  target = pitch.target_db else panic("it's only given pitches with a target")
  (OldModule.response(bands, steps, [pitch])[0] - target).abs()
}

test "the adjustment agrees with a plain version" (sketch: Sketch) {
  device = sketch.device()
  curve = device.targeted_pitches()
  expect OldModule.adjust(device.bands, curve) == plain_adjust(device.bands, curve)
}
