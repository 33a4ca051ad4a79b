// These tests call the real C code, in its sandbox.
import ./helpers { band_at, pitch_at }

test "a band has its full gain at its center, and half at its edges" {
  curve = [pitch_at(500), pitch_at(1000), pitch_at(2000), pitch_at(1_000_000)]
  expect OldModule.response([band_at(1000)], [12], curve) == [6, 12, 6, 0]
  expect OldModule.response([Band { ..band_at(1000), step_db: 1.5 }], [-3], curve)
    == [-2.25, -4.5, -2.25, 0]
}

test "overlapping bands add to the base gain" {
  curve = [Pitch { ..pitch_at(1000), base_db: 20.25 }]
  expect OldModule.response([band_at(500), band_at(1000), band_at(2000)], [4, 3, -10], curve)
    == [20.25]
  expect OldModule.response([band_at(500), band_at(1000)], [4, 3], curve) == [25.25]
}

test "any band's gain is between nothing and its full gain" (band: Band, pitch: Pitch) {
  step = each(band.min_step, band.max_step)
  gain = OldModule.response([band], [step], [pitch])[0] - pitch.base_db
  expect min(band.step_db * step, 0) <= gain <= max(band.step_db * step, 0)
}

test "the adjustment looks only at the nearest pitch, and ignores the ceiling" {
  curve = [pitch_at(500, -9), pitch_at(900, 5, ceiling_db: 1), pitch_at(2000, -9)]
  expect OldModule.adjust([band_at(1000)], curve) == [5]
}

test "the adjustment stays in range" {
  expect OldModule.adjust([band_at(1000, 2, 6)], [pitch_at(1000, 30)]) == [6]
  expect OldModule.adjust([band_at(1000, 2, 6)], [pitch_at(1000, 0)]) == [2]
}

// [8, -4] would be exact, but neither control gets any closer by moving alone.
test "the adjustment allows for the other bands, but moves one at a time" {
  curve = [pitch_at(500, 6), pitch_at(1000, 0)]
  expect OldModule.adjust([band_at(500), band_at(1000)], curve) == [7, -3]
}
