import ./device { Device }
import ./helpers { Sketch, band_at, pitch_at, plain_best_score, plain_score }

const plenty = 1_000_000

fn lowest(device: Device) -> List<Step> { device.bands.map(band => band.min_step) }

test "two controls move together where neither could move alone" {
  device = Device {
    bands: [band_at(500), band_at(1000)],
    curve: [pitch_at(500, 6), pitch_at(1000, 0)],
  }

  expect improve(Gains.measure(device), [7, -3], plenty) == [8, -4]
}

test "a pitch that can't be helped doesn't excuse errors elsewhere" {
  device = Device {
    bands: [band_at(100), band_at(100_000)],
    curve: [pitch_at(100, 5), pitch_at(100_000, 20, ceiling_db: 10)],
  }

  expect improve(Gains.measure(device), [0, 0], plenty) == [5, 10]
}

test "a small device gets the best of all its settings" (sketch: Sketch) {
  device = sketch.device()
  best = plain_best_score(device) else return
  expect plain_score(device, improve(Gains.measure(device), lowest(device), plenty)) == best
}

test "a search that's cut short is still safe, and no worse" (sketch: Sketch, effort: u8) {
  device = sketch.device()
  start = plain_score(device, lowest(device)) else return
  steps = improve(Gains.measure(device), lowest(device), 1 + Int(effort) % 40)
  expect plain_score(device, steps) is some(score) and score <= start
}
