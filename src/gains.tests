import ./helpers { Sketch, band_at, every_setting, pitch_at }

test "the table gives the C module's errors for every setting" (sketch: Sketch) {
  device = sketch.device()
  gains = Gains.measure(device)
  for steps in every_setting(device.bands) {
    errors = gains.errors(steps)
    for at, gain in OldModule.response(device.bands, steps, device.curve) {
      expect errors[at] == (gain - (device.curve[at].target_db else 0)).units
    }
  }
}

test "the ceiling is measured from the target" {
  curve = [pitch_at(500, 10, ceiling_db: 12.5), pitch_at(1000, 10, ceiling_db: 9)]
  expect Gains.measure(Device { bands: [band_at(1000)], curve }).ceiling_errors == [250, -100]
}

test "a band whose gain falls as it's turned up is refused" {
  OldModule.response.answer_next([0, 0.01])
  OldModule.response.answer_next([1, 0])
  device = Device { bands: [band_at(500, 0, 1)], curve: [pitch_at(500), pitch_at(8000)] }
  expect Gains.measure(device) fails FallingGain { band: "b500" }
}
