import ./device { Band, Curve, Decibels, Pitch, Step }
import ./helpers {
  OddModule, RoundingModule, Sketch, band_at, crowded_device, every_setting, pitch_at,
  plain_best_score, plain_score, plenty, safe_settings, wide_device,
}
import ./old_module { Response }

test "a small device gets its best setting, or is refused if it has none" (sketch: Sketch) {
  device = sketch.device()
  if plain_best_score(device) is some(best) {
    fitted = fit(device, plenty)
    expect plain_score(device, fitted.found_setting.steps) == best
      and fitted.verdict == :best_possible
  } else {
    expect fit(device, plenty) fails NoSafeSetting { is_certain: true, .. }
  }
}

test "a wide device gets the least worst miss and error whenever it's told so" (seed: u64) {
  device = wide_device(seed)
  best = safe_settings(device).map(safe => safe.score).min() else {
    expect fit(device, plenty) fails NoSafeSetting { is_certain: true, .. }
    return
  }

  // With little effort the neighbors aren't settled, so more is left to the search of all bands.
  for effort in [1, 10, 30, 100, 300, plenty] {
    fitted = fit(device, effort)
    score = plain_score(device, fitted.found_setting.steps) else panic("it whistles")
    expect (fitted.verdict == :best_possible and score.ties(best))
      or (fitted.verdict is :least_miss | :unsettled and effort < plenty)
    expect (fitted.verdict.has_least_miss() and score.miss == best.miss)
      or (fitted.verdict == :unsettled and effort < plenty)
  }
}

// How many neighboring controls it takes to cover every difference between two settings.
fn span_of_change(from: [Step], to: [Step]) -> Int {
  var changed = List<Int>()
  for i, step in from {
    if step != to[i] { changed.push(i) }
  }

  if changed.is_empty() { 0 } else { changed[changed.size - 1] - changed[0] + 1 }
}

test "no change to eight neighbors gives a wide device a smaller sum of squares" (seed: u64) {
  device = wide_device(seed)
  chosen = fit(device, plenty).found_setting.steps catch NoSafeSetting { .. } { return }
  score = plain_score(device, chosen) else panic("it whistles")
  for other in safe_settings(device) {
    if other.score < score { expect span_of_change(chosen, other.steps) > 8 }
  }
}

test "the ceiling comes before an old setting's smaller error" {
  device = Device { bands: [band_at(1000)], curve: [pitch_at(1000, 8, ceiling_db: 5)] }
  fitted = fit(device, plenty)
  expect fitted.old_setting.steps == [8] and fitted.found_setting.steps == [5]
}

test "a row without a target guards its ceiling, and the old setting doesn't aim at it" {
  curve = [pitch_at(500, 4), pitch_at(1000, none, ceiling_db: 6)]
  fitted = fit(Device { bands: [band_at(1000)], curve }, plenty)
  expect fitted.old_setting.steps == [8] and fitted.found_setting.steps == [6]
}

test "a tolerance never buys a whistle" {
  guard = pitch_at(1000, each(none, some(0)), ceiling_db: 6)
  device = Device { bands: [band_at(1000)], curve: [pitch_at(500, 5, tolerance_db: 0), guard] }
  expect fit(device, each(1, plenty)).found_setting.steps[0] <= 6
}

test "a safe old setting is never better, however small the effort" (sketch: Sketch) {
  device = sketch.device()
  old_steps = OldModule.adjust(device.bands, device.targeted_pitches())
  old_score = plain_score(device, old_steps) else return
  for effort in 1..=10 {
    expect plain_score(device, fit(device, effort).found_setting.steps) is some(score)
      and score <= old_score
  }
}

test "the lowest setting may be the only safe one" {
  device = Device { bands: [band_at(1000)], curve: [pitch_at(1000, 8, ceiling_db: -12)] }
  expect fit(device, plenty).found_setting.steps == [-12]
}

test "an old setting that's out of range isn't kept" {
  device = Device { bands: [band_at(1000)], curve: [pitch_at(1000, 20)] }
  OldModule.adjust.answer_next([each(20, -20)])
  expect fit(device, each(1, plenty)).found_setting.is_in_range(device.bands)
}

test "a band that works backward isn't mistaken for having no safe setting" {
  device = Device { bands: [band_at(1000, 0, 1)], curve: [pitch_at(1000, 0, ceiling_db: 1)] }
  OldModule.response.answer_next([2])
  OldModule.response.answer_next([0])
  expect fit(device, plenty) fails FallingGain { band: "b1000" }
}

test "a proposal that really whistles, or is really worse, is turned down"
    with OldModule = OddModule { resonance: 3 } {
  (pitch, highest) = each((pitch_at(1000, 4, ceiling_db: 4), 2), (pitch_at(1000, 2), 1))
  device = Device { bands: [band_at(500, 0, highest), band_at(1000, 0, highest)], curve: [pitch] }
  fitted = fit(device, plenty)
  expect fitted.found_setting.steps == [0, 0] and fitted.verdict == :bands_do_not_add
}

// By the table, 14 steps in all are right at the ceiling. They really give 14.01 dB.
test "the search isn't wasted if its proposal passes the ceiling by a rounding error"
    with OldModule = OddModule { resonance: 0.01 } {
  curve = [pitch_at(1000, 14, ceiling_db: 14)]
  fitted = fit(Device { bands: [band_at(500), band_at(1000)], curve }, plenty)
  expect fitted.found_setting.response == [13.01] and fitted.verdict == :bands_do_not_add
}

// Puts the target and the ceiling where the bands' own gains add up to for these steps.
fn aimed_at(device: Device, steps: [Step]) -> Device {
  var aimed = copy device
  for edit pitch in aimed.curve {
    var level = pitch.base_db
    for i, band in device.bands {
      level += OldModule.response([band], [steps[i]], [pitch])[0] - pitch.base_db
    }

    (pitch.target_db, pitch.ceiling_db) = (level, level)
  }

  aimed
}

// Rounding can cost a hundredth of a dB for each band, once in the table and once in the margin.
test "a module that rounds differently costs no more than its rounding" (sketch: Sketch, pick: Size)
    with OldModule = RoundingModule {} {
  settings = every_setting(sketch.device().bands)
  device =
    aimed_at(Sketch { ..sketch, has_tolerances: false }.device(), settings[pick % settings.size])
  slack = Decibels.units(2 * device.bands.size)
  lower_curve = device.curve.map(pitch => Pitch { ..pitch, ceiling_db: pitch.ceiling_db - slack })
  best = plain_best_score(Device { ..device, curve: lower_curve }) else return

  score = plain_score(device, fit(device, plenty).found_setting.steps) else panic("it whistles")
  expect score.worst <= best.worst + slack
}

// The old setting is exact at 1000 Hz. By the table, 8 steps in all are just within the tolerance.
test "the search isn't wasted if its proposal misses a tolerance by a rounding error"
    with OldModule = OddModule { resonance: 0.01, old_steps: [4, 0] } {
  curve = [pitch_at(500, 20), pitch_at(1000, 4, tolerance_db: 4)]
  fitted = fit(Device { bands: [band_at(500, 0, 4), band_at(1000, 0, 4)], curve }, plenty)
  expect fitted.found_setting.response == [7.01, 7.01] and fitted.verdict == :bands_do_not_add
}

test "a proposal that really misses by more is turned down, though its worst error is smaller"
    with OldModule = OddModule { resonance: 3, old_steps: [4, 0] } {
  curve = [pitch_at(500, 20), pitch_at(1000, 4, tolerance_db: 4)]
  fitted = fit(Device { bands: [band_at(500, 0, 4), band_at(1000, 0, 4)], curve }, plenty)
  expect fitted.found_setting.steps == [4, 0] and fitted.verdict == :bands_do_not_add
}

test "a proposal that helps less than expected isn't called the best"
    with OldModule = OddModule { resonance: 3 } {
  device = Device { bands: [band_at(500, 0, 4), band_at(1000, 0, 4)], curve: [pitch_at(1000, 8)] }
  fitted = fit(device, plenty)
  expect fitted.found_setting.steps == [4, 4] and fitted.verdict == :bands_do_not_add
}

test "nothing is called the best if the old setting showed that the bands don't add"
    with OldModule = OddModule { resonance: 3, old_steps: [1, 1] } {
  curve = [pitch_at(1000, 3, ceiling_db: 4)]
  fitted = fit(Device { bands: [band_at(500, 0, 3), band_at(1000, 0, 3)], curve }, plenty)
  expect fitted.found_setting.steps == [3, 0] and fitted.verdict == :bands_do_not_add
}

// The old setting, the start and the proposal all add up. The lowest setting doesn't, and is exact.
test "nothing is called the best if a setting on the way down showed that the bands don't add"
    with OldModule = OddModule { resonance: 2.5, old_steps: [0, 2] } {
  pitch = pitch_at(1000, 0.5, ceiling_db: 0.5)
  device = Device { bands: [band_at(500, -1, 0), band_at(1000, -1, 2)], curve: [pitch] }
  fitted = fit(device, plenty)
  expect plain_score(device, [-1, -1])?.worst == 0
    and fitted.found_setting.worst_error(device.curve) == 0.5
  expect fitted.verdict == :bands_do_not_add
}

test "a lowest setting that whistles settles nothing if the bands don't add"
    with OldModule = OddModule { resonance: 3 } {
  pitch = pitch_at(1000, 0, ceiling_db: -1)
  device = Device { bands: [band_at(500, -1, 0), band_at(1000, -1, 0)], curve: [pitch] }
  expect plain_score(device, [-1, 0]) is not none
  expect fit(device, plenty) fails NoSafeSetting { response: 1, is_certain: false, .. }
}

type Drift = Int where -10 <= it <= 10
type Drifts = List<Drift> where 1 <= it.size <= 10

// A C module for one band, which keeps state between calls. Each answer is off by the next of its
// drifts, in dB, and the last one stays. The table's calls have no base gain, and are spared.
shared type DriftingModule { drifts: Drifts, calls: Size = 0 }

DriftingModule is OldModule {
  fn response(edit self, _bands: [Band], steps: [Step], curve: [Pitch]) -> List<Response> {
    if curve[0].base_db == 0 { return [Decibels(steps[0])] }
    if @calls == 100 { panic("it's still being asked") }
    drift = @drifts[min(@calls, @drifts.size - 1)]
    @calls += 1
    [curve[0].base_db + Decibels(steps[0] + drift)]
  }

  fn adjust(self, bands: [Band], _curve: [Pitch]) -> List<Step> { [bands[0].max_step] }
}

const one_band = Device {
  bands: [band_at(1000, 0, 3)],
  curve: [Pitch { ..pitch_at(1000, 0, ceiling_db: 6), base_db: 5 }],
}

// The lowest setting would be safe as the second answer, but at no later time.
test "a module whose answers drift isn't asked forever"
    with OldModule = DriftingModule { drifts: [0, 1, 2] } {
  expect fit(one_band, plenty) fails NoSafeSetting { is_certain: false, .. }
}

test "a fit ends with a safe response or a refusal, however the answers drift" (drifts: Drifts) {
  with OldModule = DriftingModule { drifts } {
    fitted = fit(one_band, plenty) catch NoSafeSetting { response, .. } {
      expect response > 6
      return
    }

    expect fitted.found_setting.response[0] <= 6
  }
}

// The test runner can't record a call for each of 40,001 steps, so this keeps the top of one band's
// range and the bottom of the other's. test/extremes.sh tries the whole range.
test "a device at the ends of what the files allow is fitted or refused" (
  first: Band,
  second: Band,
  curve: Curve,
) {
  bands: List<Band> = [
    Band { ..first, min_step: max(first.min_step, first.max_step - 40) },
    Band { ..second, max_step: min(second.max_step, second.min_step + 40) },
  ]
  device = Device { bands, curve }
  if plain_score(device, bands.map(band => band.min_step)) is none {
    expect fit(device, 50) fails NoSafeSetting { is_certain: true, .. }
  } else {
    fitted = fit(device, 50)
    expect plain_score(device, fitted.found_setting.steps) is not none
    expect fitted.verdict != :bands_do_not_add
  }
}

// Fits the device with its tolerances and with them blank, and judges both settings by them.
fn does_as_well_as_blank(device: Device, effort: Effort) -> Bool {
  blank_curve = device.curve.map(pitch => Pitch { ..pitch, tolerance_db: none })
  blank = fit(Device { ..device, curve: blank_curve }, effort) catch NoSafeSetting { .. } {
    return true
  }

  to_match = plain_score(device, blank.found_setting.steps) else panic("it whistles")
  score = plain_score(device, fit(device, effort).found_setting.steps) else panic("it whistles")
  (score.miss, score.worst) <= (to_match.miss, to_match.worst)
}

test "tolerances never make a setting worse, at any effort" (sketch: Sketch, seed: u64) {
  for device in [sketch.device(), wide_device(seed), crowded_device(seed)] {
    for effort in [1, 10, 100, 1000] { expect does_as_well_as_blank(device, effort) }
  }
}

// "The least possible" takes it that the bands add, and nothing more is tried once it's reached.
fn check_unsettled_fits(device: Device) {
  for effort in [1, 10, 100, 1000] {
    verdict = fit(device, effort).verdict catch NoSafeSetting { .. } { return }
    if verdict != :best_possible { expect does_as_well_as_blank(device, effort) }
  }
}

test "tolerances never make an unsettled fit worse, with a module that rounds its total" (
  sketch: Sketch,
  seed: u64,
) with OldModule = RoundingModule {} {
  for device in [sketch.device(), wide_device(seed), crowded_device(seed)] {
    check_unsettled_fits(device)
  }
}

test "tolerances never make an unsettled fit worse, with a module whose bands are far from adding" (
  sketch: Sketch,
  resonance: Drift,
) {
  device = sketch.device()
  old_steps = device.bands.map(band => band.min_step)
  with OldModule = OddModule { resonance: Decibels(resonance), old_steps } {
    check_unsettled_fits(device)
  }
}

test "a setting with no error is called the least possible, whichever search found it" (seed: u64) {
  device = crowded_device(seed)
  fitted = fit(device, each(1, 1000, 10_000))
  if fitted.found_setting.worst_error(device.curve) == 0 { expect fitted.verdict == :best_possible }
}
