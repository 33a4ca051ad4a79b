// The C side of old_module.stet. It only converts types, and leaves the work to legacy/.
// files: legacy
// cc: -Ilegacy legacy/bands.c -lm
#include "bands.h"
#include "stet.h"

static struct band *to_bands(BandList bands) {
  struct band *converted = stet_allocate(bands.size * sizeof *converted);
  for (size_t i = 0; i < bands.size; i++) {
    const Band *band = &bands.data[i];
    converted[i] = (struct band){
        .center_hz = band->center_hz.units / 100.0,
        .width_octaves = band->width_octaves.units / 1000.0,
        .step_db = band->step_db.units / 100.0,
        .min_step = band->min_step,
        .max_step = band->max_step,
    };
  }
  return converted;
}

// The units of Decibels are the module's millibels. Only the adjustment reads the target, and it
// isn't given a pitch without one.
static struct pitch to_pitch(Pitch pitch) {
  return (struct pitch){
      .hz = pitch.hz.units / 100.0,
      .base_mb = pitch.base_db.units,
      .target_mb = pitch.target_db.is_some ? pitch.target_db.value.units : 0,
  };
}

static DecibelsList old_module_response(BandList bands, IntList steps, PitchList curve) {
  struct band *set_bands = to_bands(bands);
  for (size_t i = 0; i < bands.size; i++) set_bands[i].step = steps.data[i];

  DecibelsList response = {0};
  for (size_t i = 0; i < curve.size; i++) {
    struct pitch pitch = to_pitch(curve.data[i]);
    stet_push(&response, (Decibels){bands_response(set_bands, bands.size, &pitch)});
  }
  return response;
}

static IntList old_module_adjust(BandList bands, PitchList curve) {
  struct pitch *pitches = stet_allocate(curve.size * sizeof *pitches);
  for (size_t i = 0; i < curve.size; i++) pitches[i] = to_pitch(curve.data[i]);

  struct band *set_bands = to_bands(bands);
  bands_adjust(set_bands, bands.size, pitches, curve.size);

  IntList steps = {0};
  for (size_t i = 0; i < bands.size; i++) stet_push(&steps, set_bands[i].step);
  return steps;
}
