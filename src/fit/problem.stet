// What a search works on. Only this module can make one, so its parts stay in step.
import ../device { Device, Pitch, Step }
import ../gains { Gains }

pub type Problem {
  // The C module is always asked about this one.
  pub readonly device: read Device,
  // Settings are judged by this one. It's the device, with its tolerances or without.
  pub readonly aim: Device,
  pub readonly gains: Gains,
}
  claim has_same_limits(@device, @aim) and @gains.describes(@aim)

// `aim` allows the same settings as the device, and gets the same responses from a table.
spec fn has_same_limits(device: Device, aim: Device) -> Bool {
  aim.bands == device.bands
    and aim.curve.size == device.curve.size
    and every at, pitch in aim.curve {
      pitch.base_db == device.curve[at].base_db and pitch.ceiling_db == device.curve[at].ceiling_db
    }
}

pub fn Problem.new(device: Device, take gains: Gains) -> Problem {
  proved require gains.describes(device)

  Problem { device, aim: device, gains }
}

// The problem that the same files would pose if every tolerance were blank.
pub fn Problem.without_tolerances(self) -> Problem {
  claim result.device == @device
  claim result.aim.bands == @aim.bands and result.aim.curve.size == @aim.curve.size
  claim every at, pitch in @aim.curve {
    result.aim.curve[at] == Pitch { ..pitch, tolerance_db: none }
  }

  claim every steps: List<Step>, at: Int {
    result.gains.total(steps, at) == @gains.total(steps, at)
  }

  aim = Device { ..@aim, curve: @aim.curve.map(pitch => Pitch { ..pitch, tolerance_db: none }) }
  Problem { device: @device, gains: @gains.with_tolerances_of(aim.curve), aim }
}
