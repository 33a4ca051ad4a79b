import ./helpers { Sketch, band_at, every_setting, pitch_at }
import ./device { Device }

fn whole_range(device: Device, gains: Gains) -> Region {
  var region = Region.of(gains, device.bands.map(band => band.min_step))
  for i, band in device.bands { region.set_high(gains, i, band.max_step) }
  region
}

fn Region.has(self, steps: [Step]) -> Bool {
  for band, step in steps {
    if step < @low[band] or step > @high[band] { return false }
  }

  true
}

test "the target, the ceiling and the other bands all narrow a band's range" {
  device = Device {
    bands: [band_at(1000), band_at(1000, 0, 2)],
    curve: [pitch_at(1000, 5, ceiling_db: 6)],
  }

  gains = Gains.measure(device)
  var region = whole_range(device, gains)
  expect region.narrow(gains, Bounds.of(gains, 0, 200))
  expect region.low == [1, 0] and region.high == [6, 2]
}

test "narrowing keeps every setting that's good enough" (sketch: Sketch) {
  device = sketch.device()
  gains = Gains.measure(device)
  for steps in every_setting(device.bands) {
    errors = gains.errors(steps)
    var is_under_ceiling = true, miss = 0, worst = 0, squares = i128(0)
    for at, error in errors {
      is_under_ceiling = is_under_ceiling and error <= gains.ceiling_errors[at]
      if device.curve[at].target_db is none { continue }
      if device.curve[at].tolerance_db is some(tolerance) {
        miss = max(miss, error.abs() - tolerance.units)
      }

      worst = max(worst, error.abs())
      squares += error * error
    }

    var alone = Region.of(gains, steps), region = whole_range(device, gains)
    expect alone.best_case(gains) == Score { miss, worst, squares }
    expect alone.narrow(gains, Bounds.of(gains, miss, worst)) == is_under_ceiling
    expect not alone.narrow(gains, Bounds.of(gains, miss, worst - 1))
    if miss > 0 {
      expect not alone.narrow(gains, Bounds.of(gains, miss - 1, none))
    }

    if is_under_ceiling {
      expect region.narrow(gains, Bounds.of(gains, miss, worst)) and region.has(steps)
      expect region.best_case(gains) <= alone.best_case(gains)
    }
  }
}

test "a ceiling that's too far below the target rules out a region at once" {
  device = Device {
    bands: [band_at(1000), band_at(1000)],
    curve: [pitch_at(1000, 5, ceiling_db: 3)],
  }

  gains = Gains.measure(device)
  var region = whole_range(device, gains)
  expect region.narrow(gains, Bounds.of(gains, 0, 200))
  expect not region.narrow(gains, Bounds.of(gains, 0, 199))
}
