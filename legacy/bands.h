/* The old gain module: the response calculation, and the band-by-band adjustment.
 *
 * This is a stand-in, written from the description in SPEC.md. See NOTES.md.
 *
 * Levels are in millibels, which are hundredths of a decibel. */
#ifndef BANDS_H
#define BANDS_H

#include <stddef.h>
#include <stdint.h>

struct band {
  double center_hz;
  double width_octaves; /* between the two pitches that get half of the center's gain in dB */
  double step_db;
  int min_step, max_step;
  int step; /* where the control is set */
};

struct pitch {
  double hz;
  int base_mb; /* the gain with every control at step 0 */
  int target_mb;
};

/* Returns the device's gain at one pitch. */
int64_t bands_response(const struct band *bands, size_t band_count, const struct pitch *pitch);

/* Sets each band's step. There has to be at least one pitch. It knows of no ceiling. */
void bands_adjust(struct band *bands, size_t band_count, const struct pitch *pitches,
                  size_t pitch_count);

#endif
