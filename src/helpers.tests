// Devices for the other tests.
import ./device { Band, Frequency, Level, Pitch, Step }

// A band that's two octaves wide, with steps of 1 dB.
pub fn band_at(hz: Frequency, min_step: Step = -12, max_step: Step = 12) -> Band {
  Band {
    name: "b{hz.to_int(:down)}",
    center_hz: hz,
    width_octaves: 2,
    step_db: 1,
    min_step,
    max_step,
  }
}

pub fn pitch_at(hz: Frequency, target_db: Level = 0, ceiling_db: Level = 100) -> Pitch {
  Pitch { hz, base_db: 0, target_db, ceiling_db }
}
