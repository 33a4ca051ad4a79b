// What each control adds at each pitch, at each of its steps. The C module is asked once for each
// step, so the search can try millions of settings by adding rows. Levels are in hundredths of a
// dB.
import ./device { Device, Pitch, Step }
import ./old_module { OldModule }

type BandGains { min_step: Step, max_step: Step, rows: List<List<Int>> }

pub type Gains {
  // The error at each pitch before any band adds to it.
  pub readonly base_errors: List<Int>,
  // The error at each pitch when the response is right at the ceiling.
  pub readonly ceiling_errors: List<Int>,
  bands: List<BandGains>,
}

// Turning this band up made some pitch quieter. The search relies on that never happening.
pub data FallingGain { band: Text }

pub fn Gains.measure(device: Device) -> Gains {
  flat_curve = device.curve.map(pitch => Pitch { ..pitch, base_db: 0 })

  var bands = List<BandGains>()
  for band in device.bands {
    var rows = List<List<Int>>()
    for step in band.min_step..=band.max_step {
      row = OldModule.response([band], [step], flat_curve).map(gain => gain.units)
      if rows.last() is some(below) and falls(below, row) { fail FallingGain { band: band.name } }
      rows.push(row)
    }

    bands.push(BandGains { min_step: band.min_step, max_step: band.max_step, rows })
  }

  Gains {
    base_errors: device.curve.map(pitch => (pitch.base_db - pitch.target_db).units),
    ceiling_errors: device.curve.map(pitch => (pitch.ceiling_db - pitch.target_db).units),
    bands,
  }
}

fn falls(below: [Int], above: [Int]) -> Bool {
  for at, gain in above {
    if gain < below[at] { return true }
  }

  false
}

pub fn Gains.band_count(self) -> Size { @bands.size }
pub fn Gains.min_step(self, band: Size) -> Step { @bands[band].min_step }
pub fn Gains.max_step(self, band: Size) -> Step { @bands[band].max_step }

// What one band adds at each pitch.
pub fn Gains.row(self, band: Size, step: Step) -> [Int] {
  @bands[band].rows[step - @bands[band].min_step]
}

// The error at each pitch, with each band at its step.
pub fn Gains.errors(self, steps: [Step]) -> List<Int> {
  var errors = copy @base_errors
  for band, step in steps {
    for at, gain in @row(band, step) { errors[at] += gain }
  }

  errors
}
