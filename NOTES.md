# Notes

## Rules that must always hold
A setting is *safe* if it's in range and under the ceiling, and *valid* if it also meets every
tolerance. A pitch's *miss* is how far the size of its error passes its tolerance.

1. I can dial in the new setting: it has a whole step for each control, within that control's range.
2. The new setting never makes the device whistle: its response is at or under the ceiling at every
   row of the curve, with a target or without, whatever the tolerances.
3. I'm never worse off: my worst miss is no larger than that of a safe old setting, and my worst
   error is no larger than that of a valid one.
4. The responses that I'm shown are the C module's own, for the settings that I'm shown.
5. I'm only told that nothing stays under the ceiling, or that a worst miss or a worst error is the
   least possible, when that's so.
6. I'm told that the tolerances are met, with exit code 0, just when the printed setting meets every
   one.
7. With `--keep-within DB`, my worst error is never more than DB above what I'd get without it, and
   my worst miss is never larger.
8. I'm only told "old setting kept" when every new step is the old one.
9. No line of my files is swallowed by another row's cell: a file with a line break in a cell is
   refused instead. A carriage return that isn't followed by a line feed counts as one, with quotes
   or without, and so does the end of a line on which a quote is left open.
10. Adding tolerances never finds me a setting that's worse, by those tolerances, than the one found
    without them at the same `--effort`: it has a smaller worst miss, or the same one and no larger a
    worst error. A run whose first search reaches "the least possible" worst error makes no search
    without tolerances, so that it stays fast. For such a run, this rule assumes that the bands add.
11. A number in my files is read by its value, with an exponent or without, and the limits go by that
    value. So `1.20E+01`, `12.0` and `12.` are each a whole step, and `0e999999999` is 0.

## Other rules

### The files
- Each file has to be UTF-8, and no two of its columns may have the same name. There has to be a band,
  and a row with a target.
- A band's name is kept as it's written, even if it looks like a number. It may be blank or repeated.
- Levels, and a control's gain at either end of its range, are from -200 to 200 dB. Levels, tolerances
  and pitches have at most two decimal places, and widths three. Anything else is refused, not rounded,
  and so is a tolerance on a row without a target.
- A target may be above its ceiling. The gap then counts as error.
- Rows may come in any order, and go to the C module and the report from low pitch to high. A pitch
  may be listed twice, and both rows then count.
- A curve that's refused for a heading with "tol" in it is refused even if that column is empty. Of
  several such headings, the message gives the first.
- Only one of a file's flaws is reported. A line break in a cell comes first, then a stray quote, then
  a bad column or row, then a heading with "tol" in it, and last the lack of any band or target.

### The search
- Of two settings that tie on the worst miss and the worst error, a search prefers the smaller sum of
  squared errors, but it only looks for one by changing up to eight neighboring controls together, and
  only while its effort lasts. So with nine bands or more, or too small an `--effort`, another setting
  may tie and have a smaller sum, even when the report says "the least possible". If a run's first
  search ties with its last, the first one's setting is taken, whatever their sums.
- The same files and options always give the same setting. A larger effort takes another path, so
  it sometimes ends with a larger worst miss or error, unless it gets as far as "the least possible".
- With tolerances and up to eight bands, ruling out the other settings gets five times the `--effort`.

### `--keep-within`
- Its number is read by its value, with an exponent of up to three digits. So 0.500 and 5e-1 both
  mean 0.5, and 0.125 is refused.
- When it passes over an old setting that isn't safe, only that setting's "not valid" says why.

### The C module
- If any response shows that the bands don't add, even by rounding, the report says "maybe not the
  least" of both the worst error and the worst miss. A gain that falls as a control is turned up, even
  by 0.01 dB, refuses the device.
- If the module shows that a search's proposal whistles or is worse than its start, the search runs
  once more, and aims inside the ceiling and the tolerances by 0.01 dB for each band. If that fails
  too, it keeps its start. For the first search, that's the old setting, with every control turned
  down until it's safe.
- The stand-in works out a response to a hundredth of a dB, with each band's part rounded to the
  nearest.
- The stand-in's old setting comes from four passes over the bands. Each band is set for the row with
  a target that's nearest to its center, with no regard for the ceiling or the tolerances. Of two that
  are equally near, it may take either.
