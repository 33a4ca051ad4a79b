// The old C module in legacy/. old_module.c answers the port.
import ./device { Band, Curve, Decibels, Pitch, Step }

// A billion bands at full gain wouldn't reach this, and errors can be worked out without overflow.
pub type Response = Decibels where -1_000_000_000_000 <= it <= 1_000_000_000_000

pub port OldModule {
  // The device's gain at each pitch, with each band at its step.
  response(bands: [Band], steps: [Step], curve: [Pitch]) readonly -> List<Response>
    require steps.size == bands.size
    guarded claim result.size == curve.size

  // The step that the band-by-band adjustment picks for each band. It ignores the ceiling.
  adjust(bands: [Band], curve: [Pitch]) readonly -> List<Step>
    require curve.size > 0, curve.all(pitch => pitch.target_db is not none)
    guarded claim result.size == bands.size
}
