# Notes

## Open questions
- **Where is the old C module?** SPEC.md speaks of one, but none came with it. legacy/ holds a
  stand-in that was written from the spec's description, so its numbers aren't the prototype's.
  Put the real module there before anyone relies on a result.
- **What makes an old setting "valid"?** It's taken to mean that every step is in range and the
  response is at or under the ceiling. An old setting that whistles is still printed, but the new
  one may then have a larger worst error, since the ceiling comes first.

## Rules that must always hold
1. I can dial in the new setting: it has a whole step for each control, within that control's range.
2. The new setting never makes the device whistle: its response is at or under the ceiling at every
   measured pitch.
3. I'm never worse off: the worst error is no larger than that of a valid old setting.
4. The responses that I'm shown are the C module's own, for the settings that I'm shown.
5. I'm only told that nothing stays under the ceiling, or that nothing has a smaller worst error,
   when that's so.
