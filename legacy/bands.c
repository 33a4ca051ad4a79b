#include "bands.h"

#include <math.h>
#include <stdlib.h>

enum { ADJUST_PASSES = 4 };

/* Each band is a second-order peaking filter. */
static int64_t band_gain(const struct band *band, double hz) {
  double peak = pow(10, band->step * band->step_db / 20);
  double octaves = log2(hz / band->center_hz);
  double detuning = sinh(log(2) * octaves) / sinh(log(2) * band->width_octaves / 2);
  double square = detuning * detuning;
  return llround(1000 * log10((square + peak) / (square + 1 / peak)));
}

/* The filters are in series, so their gains add. */
int64_t bands_response(const struct band *bands, size_t band_count, const struct pitch *pitch) {
  int64_t total = pitch->base_mb;
  for (size_t i = 0; i < band_count; i++) total += band_gain(&bands[i], pitch->hz);
  return total;
}

static const struct pitch *nearest_pitch(const struct pitch *pitches, size_t count, double hz) {
  const struct pitch *nearest = pitches;
  for (size_t i = 1; i < count; i++) {
    if (fabs(log2(pitches[i].hz / hz)) < fabs(log2(nearest->hz / hz))) nearest = &pitches[i];
  }
  return nearest;
}

/* Turns one control to the step that best meets the target at one pitch. It only moves for a
 * smaller error. */
static void adjust_band(struct band *bands, size_t band_count, struct band *band,
                        const struct pitch *pitch) {
  int64_t error = bands_response(bands, band_count, pitch) - pitch->target_mb;
  int64_t error_without_band = error - band_gain(band, pitch->hz);
  struct band tried = *band;
  for (tried.step = band->min_step; tried.step <= band->max_step; tried.step++) {
    int64_t tried_error = error_without_band + band_gain(&tried, pitch->hz);
    if (llabs(tried_error) < llabs(error)) {
      error = tried_error;
      band->step = tried.step;
    }
  }
}

/* Starts each control as near to 0 as it goes. Each pass then sets one band at a time, and looks
 * only at the measured pitch that's nearest to that band's center. */
void bands_adjust(struct band *bands, size_t band_count, const struct pitch *pitches,
                  size_t pitch_count) {
  for (struct band *band = bands; band < bands + band_count; band++) {
    band->step = band->min_step > 0 ? band->min_step : band->max_step < 0 ? band->max_step : 0;
  }

  for (int pass = 0; pass < ADJUST_PASSES; pass++) {
    for (struct band *band = bands; band < bands + band_count; band++) {
      adjust_band(bands, band_count, band, nearest_pitch(pitches, pitch_count, band->center_hz));
    }
  }
}
