// What each control adds at each pitch, at each of its steps. The C module is asked once for each
// step, so the search can try millions of settings by adding rows. Levels are in hundredths of a
// dB.
part proofs/gains

import ./device { Band, Device, Level, Pitch, Step }
import ./old_module { OldModule, Response }

type BandGains { min_step: Step, max_step: Step, rows: List<List<Int>> }
  claim @min_step <= @max_step and @rows.size == @max_step - @min_step + 1

pub type Gains {
  // The error at each pitch before any band adds to it.
  pub readonly base_errors: List<Int>,
  // The error at each pitch when the response is right at the ceiling.
  pub readonly ceiling_errors: List<Int>,
  // Where this is false, the error is measured from 0 dB, and only the ceiling limits it.
  pub readonly has_target: List<Bool>,
  pub readonly tolerances: List<Int?>,
  bands: List<BandGains>,
}
  claim @ceiling_errors.size == @has_target.size == @tolerances.size == @base_errors.size
  claim any at in 0..@has_target.size { @has_target[at] }
  claim every at, tolerance in @tolerances {
    if tolerance is not none { @has_target[at] }
  }
  claim every band in @bands { is_rising(band.rows, @base_errors.size) }

// Each row has a gain for every pitch, and none is below the one in the row before.
spec fn is_rising(rows: [List<Int>], pitch_count: Int) -> Bool {
  (every row in rows { row.size == pitch_count }) and every i in 1..rows.size {
    every at in 0..pitch_count { rows[i - 1][at] <= rows[i][at] }
  }
}

// What the table says that one band adds at one pitch.
pub spec fn Gains.gain(self, band: Int, step: Int, at: Int) -> Int {
  if @has_step(band, step) and 0 <= at < @base_errors.size {
    @bands[band].rows[step - @bands[band].min_step][at]
  } else {
    0
  }
}

pub spec fn Gains.has_step(self, band: Int, step: Int) -> Bool {
  0 <= band < @bands.size and @bands[band].min_step <= step <= @bands[band].max_step
}

// There's a step for each band, within its range.
pub spec fn Gains.allows(self, steps: [Step]) -> Bool {
  steps.size == @bands.size and every band, step in steps { @has_step(band, step) }
}

// What all the bands add at one pitch, if their gains add up.
pub spec fn Gains.total(self, steps: [Step], at: Int) -> Int {
  range_list(0, steps.size).sum(band => @gain(band, steps.get(band) else 0, at))
}

pub spec fn Gains.error(self, steps: [Step], at: Int) -> Int {
  opaque
  (@base_errors.get(at) else 0) + @total(steps, at)
}

// By the table, the setting is under the ceiling at every pitch.
pub spec fn Gains.is_under_ceiling(self, steps: [Step]) -> Bool {
  every at in 0..@base_errors.size { @error(steps, at) <= @ceiling_errors[at] }
}

// By the table, the setting is within `limit` of every target.
pub spec fn Gains.is_within(self, steps: [Step], limit: Int) -> Bool {
  every at in 0..@base_errors.size {
    if @has_target[at] { -limit <= @error(steps, at) <= limit }
  }
}

// By the table, the setting's worst miss is at most `miss`.
pub spec fn Gains.misses_by_at_most(self, steps: [Step], miss: Int) -> Bool {
  miss >= 0 and every at in 0..@base_errors.size {
    if @tolerances[at] is some(tolerance) {
      -(tolerance + miss) <= @error(steps, at) <= tolerance + miss
    }
  }
}

// By the table, the setting's worst miss is less than `miss`, or is the same and goes with a worst
// error of at most `worst`.
pub spec fn Gains.does_as_well_as(self, steps: [Step], miss: Int, worst: Int) -> Bool {
  @misses_by_at_most(steps, miss - 1)
    or (@misses_by_at_most(steps, miss) and @is_within(steps, worst))
}

// Turning this band up made some pitch quieter. The search relies on that never happening.
pub data FallingGain { band: Text }

// A call with these `bands` and `pitches` asks about this band alone, with no base gain.
spec fn is_alone(curve: [Pitch], band: Band, bands: [Band], pitches: [Pitch]) -> Bool {
  bands == [band] and pitches == curve.map(pitch => Pitch { ..pitch, base_db: 0 })
}

// The C module gave `row` for this band alone, at this step.
spec fn was_measured(curve: [Pitch], band: Band, step: Int, row: [Int]) -> Bool {
  any OldModule.response(bands, steps, pitches) returned response {
    is_alone(curve, band, bands, pitches)
      and steps == [step]
      and row == response.map(gain => gain.units)
  }
}

// By the C module's answers, turning this band up one step within its range made a pitch quieter.
pub spec fn was_seen_to_fall(curve: [Pitch], band: Band) -> Bool {
  any OldModule.response(bands, steps, pitches) returned above {
    is_alone(curve, band, bands, pitches)
      and steps.size == 1
      and band.min_step < steps[0] <= band.max_step
      and any OldModule.response(bands_below, steps_below, pitches_below) returned below {
        is_alone(curve, band, bands_below, pitches_below)
          and steps_below == [steps[0] - 1]
          and below.size == above.size
          and any at, gain in above { gain < below[at] }
      }
  }
}

// The level that the table measures a pitch's errors from.
pub fn origin(pitch: Pitch) -> Level { pitch.target_db else 0 }

// The table has the device's ranges, targets, ceilings and tolerances.
pub spec fn Gains.describes(self, device: Device) -> Bool {
  @bands.size == device.bands.size
    and @base_errors.size == device.curve.size
    and (every i, band in device.bands {
      @bands[i].min_step == band.min_step and @bands[i].max_step == band.max_step
    })
    and every at, pitch in device.curve {
      @base_errors[at] == pitch.base_db.units - origin(pitch).units
        and @ceiling_errors[at] == pitch.ceiling_db.units - origin(pitch).units
        and @has_target[at] == (pitch.target_db is not none)
        and @tolerances[at] == pitch.tolerance_db?.units
    }
}

pub fn Gains.measure(device: Device) -> Gains {
  claim if succeeds { result.describes(device) }

  // Every row is the C module's answer for that band and step.
  claim if succeeds {
    every i, band in device.bands {
      every step in band.min_step..=band.max_step {
        was_measured(device.curve, band, step, result.bands[i].rows[step - band.min_step])
      }
    }
  }

  claim if fails FallingGain(falling) {
    any band in device.bands {
      band.name == falling.band and was_seen_to_fall(device.curve, band)
    }
  }

  flat_curve = device.curve.map(pitch => Pitch { ..pitch, base_db: 0 })

  var bands = List<BandGains>()
  for done, band in device.bands {
    invariant bands.size == done
    invariant every i in 0..done {
      bands[i].min_step == device.bands[i].min_step
        and bands[i].max_step == device.bands[i].max_step
    }

    invariant every measured in bands { is_rising(measured.rows, device.curve.size) }
    invariant every i in 0..done {
      every step in device.bands[i].min_step..=device.bands[i].max_step {
        was_measured(
          device.curve,
          device.bands[i],
          step,
          bands[i].rows[step - device.bands[i].min_step],
        )
      }
    }

    var rows = List<List<Int>>()
    for step in band.min_step..band.max_step + 1 {
      invariant rows.size == step - band.min_step
      invariant is_rising(rows, device.curve.size)
      invariant every earlier in band.min_step..step {
        was_measured(device.curve, band, earlier, rows[earlier - band.min_step])
      }

      row = OldModule.response([band], [step], flat_curve).map(gain => gain.units)
      prove was_measured(device.curve, band, step, row)
      if rows.last() is some(below) and falls(below, row) {
        prove was_measured(device.curve, band, step - 1, below)
        prove was_seen_to_fall(device.curve, band)
        fail FallingGain { band: band.name }
      }

      rows.push(row)
    }

    bands.push(BandGains { min_step: band.min_step, max_step: band.max_step, rows })
  }

  Gains {
    base_errors: device.curve.map(pitch => (pitch.base_db - origin(pitch)).units),
    ceiling_errors: device.curve.map(pitch => (pitch.ceiling_db - origin(pitch)).units),
    has_target: device.curve.map(pitch => pitch.target_db is not none),
    tolerances: device.curve.map(pitch => pitch.tolerance_db?.units),
    bands,
  }
}

fn falls(below: [Int], above: [Int]) -> Bool {
  require below.size == above.size
  claim result == any at, gain in above { gain < below[at] }

  for at, gain in above {
    if gain < below[at] { return true }
  }

  false
}

// The same table, with every ceiling and tolerance `margin` lower. A tolerance may then be below 0.
pub fn Gains.with_margin(self, margin: Size) -> Gains {
  claim every steps: List<Step> { result.allows(steps) == @allows(steps) }

  Gains {
    ..self,
    ceiling_errors: @ceiling_errors.map(error => error - margin),
    tolerances: @tolerances.map(tolerance => tolerance.map(size => size - margin)),
  }
}

// The same table, with the tolerances of a curve that has the same targets.
pub fn Gains.with_tolerances_of(self, curve: [Pitch]) -> Gains {
  proved require curve.size == @has_target.size,
    every at, pitch in curve { @has_target[at] == (pitch.target_db is not none) }
  claim every steps: List<Step>, at: Int { result.total(steps, at) == @total(steps, at) }

  Gains { ..self, tolerances: curve.map(pitch => pitch.tolerance_db?.units) }
}

pub fn Gains.band_count(self) -> Size { @bands.size }
pub fn Gains.min_step(self, band: Size) -> Step { @bands[band].min_step }
pub fn Gains.max_step(self, band: Size) -> Step { @bands[band].max_step }

// What one band adds at each pitch.
pub fn Gains.row(self, band: Size, step: Step) -> [Int] {
  claim result.size == @base_errors.size
  claim every at in 0..result.size { result[at] == @gain(band, step, at) }

  @bands[band].rows[step - @bands[band].min_step]
}

// The error at each pitch, with each band at its step.
pub fn Gains.errors(self, steps: [Step]) -> List<Int> {
  claim result.size == @base_errors.size
  claim every at in 0..result.size { result[at] == @error(steps, at) }

  var errors = copy @base_errors
  for band, step in steps {
    invariant every at in 0..errors.size { errors[at] == @error(steps[..band], at) }

    for at, gain in @row(band, step) { errors[at] += gain }

    prove every at in 0..errors.size { errors[at] == @error(steps[..band + 1], at) } by {
      one_more_band(self, steps, band, at)
    }
  }

  errors
}
