# Notes

## Open questions
- **Where is the old C module?** SPEC.md speaks of one, but none came with it. legacy/ holds a
  stand-in that was written from the spec's description, so its numbers aren't the prototype's.
  Put the real module there before anyone relies on a result.
- **Should the ceiling also hold between the measured pitches?** SPEC.md only asks for those, so the
  search turns a band between two of them as far up as helps. With bands at 1000, 1414 and 2000 Hz,
  measured only at the outer two under a 6 dB ceiling, it gave 12 dB at 1414 Hz (the old setting gave
  7) to gain 0.01 dB. Measure at every band's center, or the ceiling could be interpolated.
- **Should there be a margin under the ceiling?** There's none. The stand-in rounds each band's part,
  and unrounded, a new setting of eight bands was 0.02 dB over.
- **Do the real module's bands add, to the hundredth of a dB?** Rule 5 rests on that, and only a few
  settings are checked on each run. If they don't, even by rounding, the program will nearly always
  say "maybe not the least", or exit with 4 where it would have exited with 1. Rounding costs little
  else. But if they're further off, as with compression, the new setting may be no more than the old
  one turned down, and the search would have to call the module for each setting in place of a table.
- **Can the real module's gain fall at some pitch as a control is turned up?** If it does, even by
  0.01 dB, the device is refused with exit code 4. A valid old setting could be printed instead.
- **What makes an old setting "valid"?** It's taken to mean that every step is in range and the
  response is at or under the ceiling. An old setting that whistles is still printed, but the new
  one may then have a larger worst error, since the ceiling comes first.

## Rules that must always hold
1. I can dial in the new setting: it has a whole step for each control, within that control's range.
2. The new setting never makes the device whistle: its response is at or under the ceiling at every
   measured pitch.
3. I'm never worse off: the worst error is no larger than that of a valid old setting.
4. The responses that I'm shown are the C module's own, for the settings that I'm shown.
5. I'm only told that nothing stays under the ceiling, or that nothing has a smaller worst error,
   when that's so.

## Other rules
- Of two settings with the same worst error, the search prefers the smaller sum of squared errors,
  but it only looks for one by changing up to eight neighboring controls together, and only while its
  effort lasts. So with nine bands or more, or too small an `--effort`, another setting may have the
  same worst error and a smaller sum. "The least possible" speaks only of the worst error, and is
  printed in those cases too.
- The same files and `--effort` always give the same setting. A larger effort takes another path, so
  it sometimes ends with a larger worst error, unless it gets as far as "the least possible".
- A response is worked out to a hundredth of a dB, with each band's part rounded to the nearest.
- If the C module shows that the search's proposal whistles or is worse than its start, the search
  runs once more, and stays under the ceiling by 0.01 dB for each band. If that fails too, the new
  setting is the old one, with every control turned down until it's safe.
- A target may be above its ceiling. The gap then counts as error.
- Levels, and a control's gain at either end of its range, are from -200 to 200 dB. Levels and
  pitches have at most two decimal places, and widths three. Anything else is refused, not rounded.
- Every column is required, and others are ignored, but no two may have the same name. Each file has
  to be UTF-8, and needs at least one row. Bands' names may be blank or repeated.
- Rows may come in any order, and go to the C module and the report from low pitch to high. A pitch
  may be listed twice, and both rows then count.
- The stand-in's old setting comes from four passes over the bands. Each band is set for the
  measured pitch nearest to its center, with no regard for the ceiling. Of two that are equally
  near, it may take either.
