# Notes

## Open questions
- If the real C module's bands don't quite add, should rule 10 cost the settled runs their speed? A run
  whose first search reaches "the least possible" worst error has to keep its answer and its speed, so
  it makes no search without tolerances. There rule 10 takes it that the bands add, as that verdict
  does. The stand-in's do.

## Rules that must always hold
A setting is *safe* if it's in range and under the ceiling, and *valid* if it also meets every
tolerance. A pitch's *miss* is how far the size of its error passes its tolerance.

1. I can dial in the new setting: it has a whole step for each control, within that control's range.
2. The new setting never makes the device whistle: its response is at or under the ceiling at every
   row of the curve, with a target or without, whatever the tolerances.
3. I'm never worse off: my worst miss is no larger than that of a safe old setting, and my worst
   error is no larger than that of a valid one.
4. The responses that I'm shown are the C module's own, for the settings that I'm shown.
5. I'm only told that nothing stays under the ceiling, or that a worst miss or a worst error is the
   least possible, when that's so.
6. I'm told that the tolerances are met, with exit code 0, just when the printed setting meets every
   one.
7. With `--keep-within DB`, my worst error is never more than DB above what I'd get without it, and
   my worst miss is never larger.
8. I'm only told "old setting kept" when every new step is the old one.
9. No line of my files is swallowed by another row's cell: the file is refused instead.
10. Adding tolerances never finds me a setting that's worse, by those tolerances, than the one found
    without them at the same `--effort`: it has a smaller worst miss, or the same one and no larger a
    worst error.
11. A number in my files means the same with an exponent as without.

## Other rules
- Of the safe settings, the search seeks the least worst miss, and then the least worst error over
  the rows with a target. So the new worst error may be larger than that of an old setting that
  isn't valid.
- Of two settings that tie on both, the search prefers the smaller sum of squared errors, but it only
  looks for one by changing up to eight neighboring controls together, and only while its effort
  lasts. So with nine bands or more, or too small an `--effort`, another setting may tie and have a
  smaller sum. "The least possible" doesn't speak of that sum, and is printed in those cases too.
- The same files and options always give the same setting. A larger effort takes another path, so
  it sometimes ends with a larger worst miss or error, unless it gets as far as "the least possible".
- With tolerances and up to eight bands, ruling out the other settings gets five times the `--effort`.
- If the searches from the old setting and from the one without tolerances tie on the worst miss and
  the worst error, the first one's setting is taken.
- `--keep-within` reads its number by its value, with an exponent of up to three digits. So 0.500 and
  5e-1 both mean 0.5, and 0.125 is refused.
- When `--keep-within` passes over an old setting that isn't safe, only its "not valid" says why.
- Every number in the files is read by its value, and the limits go by that. So `1.20E+01`, `12.0` and
  `12.` are each a whole step, and `0e999999999` is 0. A band's name is kept as it's written.
- The ceiling holds only at the curve's rows, and with no margin.
- A row without a target only guards its ceiling. The old module makes its setting without it.
- If the new setting misses a tolerance, the whole report is printed and the exit code is 5, unless
  output was lost.
- Help that can't be written is lost output too, with exit code 3, whether the disk is full or the
  reader has gone.
- A response is worked out to a hundredth of a dB, with each band's part rounded to the nearest.
- If any response shows that the C module's bands don't add, even by rounding, both verdicts are
  "maybe not the least". A gain that falls as a control is turned up, even by 0.01 dB, refuses the
  device.
- If the C module shows that the search's proposal whistles or is worse than its start, the search
  runs once more, and aims inside the ceiling and the tolerances by 0.01 dB for each band. If that
  fails too, it keeps its start. For the first search, that's the old setting, with every control
  turned down until it's safe.
- A target may be above its ceiling. The gap then counts as error.
- Levels, and a control's gain at either end of its range, are from -200 to 200 dB, and tolerances
  from 0 to 200. Levels, tolerances and pitches have at most two decimal places, and widths three.
  Anything else is refused, not rounded, and so is a tolerance on a row without a target.
- Every column but `tolerance_db` is required, and no two may have the same name. Each file has to be
  UTF-8. There has to be a band, and a row with a target. Bands' names may be blank or repeated.
- A curve that's refused for a heading with "tol" in it is refused even if that column is empty. Of
  several such headings, the message gives the first.
- A carriage return that isn't followed by a line feed counts as a line break in a cell, with quotes
  or without. So does the end of a line on which a quote is left open.
- Rows may come in any order, and go to the C module and the report from low pitch to high. A pitch
  may be listed twice, and both rows then count.
- The stand-in's old setting comes from four passes over the bands. Each band is set for the
  row with a target that's nearest to its center, with no regard for the ceiling or the tolerances.
  Of two that are equally near, it may take either.
