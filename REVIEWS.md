# Reviews

## 2027-01-09, a second review, at 2dbb9f0
**One small bug, which gives no wrong setting.** I looked where the review below didn't. The code is
the same, so its five gaps are still open.

### Bug
1. **The files refuse a number whose exponent is zero or positive, and give a false reason.**

       sed 's/^250,14,/250,1.40E+01,/' examples/curve.csv > c.csv
       tmp/main examples/bands.csv c.csv

   The right answer is the report in examples/report.txt. NOTES.md says that the files' levels and
   `--keep-within` are read alike, by value, and this value is 14. The program exits with 2, and says
   "base_db: must be a number with at most 2 decimal places, on line 2". It also refuses `14e0`,
   `0.00E+00`, and `1e3` as a pitch or a center. Yet it reads `140e-1` and `14e-0` as 14, and accepts
   `--keep-within 1.40E+01`. So a curve that an instrument or a script wrote with `%e` can't be read.

### For the owner to decide, worst first
1. **A row without a target has no floor, so a control may be cut far for almost nothing.** Blank the
   four targets under 1000 Hz in examples/curve.csv. The new setting has `low` and `low-mid` at -12,
   and 250 Hz falls from a base gain of 14 dB to -2.29, with no remark. With both held to -5 or more,
   it gets 10.47 dB, and the worst error only goes from 1.10 dB to 1.12. README.md warns of a band
   that's turned up, but not of one that's turned down. Should the report flag a control at its limit?
2. **Eight bands aren't always settled when they're evenly spaced in Hz.** The tolerances' ticket
   asked that ordinary devices of up to eight be settled at the default effort. Of about 360 with 1 dB
   steps and centers 900 Hz apart, 26 weren't, and 24 of those had a range of -20 to 20. All of about
   800 with centers spaced by octaves or at audiogram pitches were. The report does say "the least
   found", and 25 times the effort changed no pass or fail, but once took the worst error from
   12.18 dB to 3.60. The files below give 2.76 dB, and 2.47 with `--effort 5000000`. Is such a device
   ordinary?

       awk 'BEGIN { print "name,center_hz,width_octaves,step_db,min_step,max_step"
         for (i = 0; i < 8; i++) printf "b%d,%d,2,1,-20,20\n", i, 500 + 900*i }' > b.csv
       awk 'BEGIN { print "hz,base_db,target_db,ceiling_db,tolerance_db"
         for (i = 0; i < 16; i++) { x = i / 3
           printf "%.0f,20,%.2f,40,%s\n", 250 * 2^x, 20 + 6*sin(1.1*x + 10) + 2*sin(2.7*x + 20),
             (x >= 1 && x <= 4 ? 1 : "") } }' > c.csv

3. **With a pitch listed twice, the rows' order changes the old setting.** Add `1000,18.5,26,44` to
   examples/curve.csv. The old worst error is 4.11 dB if it comes last, and 4.47 if it comes first. So
   `--keep-within 2.2` keeps the old setting for one order only. NOTES.md lets the stand-in take
   either row. Should order matter?

### What I tried
- 600 devices of 4 to 16 bands, built from a setting with no error. "The least possible" was only said
  of 0.00 dB. Eleven with 10 bands or more exited with 5 and "the least found", as in gap 4 below.
- 2,000 devices of 6 to 8 bands, with each "no setting" checked by a separate calculation. On 281 of
  them I shifted the levels and pitches, shuffled the rows, added slack rows, wide tolerances or a fixed
  band, and lowered the ceiling to the answer. No settled worst miss or error changed.
- 200 devices with a pitch out of reach, a notch in the ceiling or two targets at one pitch. And 100
  with fine steps, twin controls or a volume control, at up to 256 pitches. The slowest of those took
  23 seconds.
- About 100 spellings of numbers and layouts from spreadsheets: `#N/A`, overflowing values, lone CRs,
  blank rows and columns, and moved columns. A blank tolerance heading acts as in gap 1 below.
- The program linked, moved, run 40 times at once and interrupted, and its curve replaced or its C
  process killed during a run. Without its .foreign folder it says so, but exits with 2, as for bad
  input.
- In a scratch copy, a C module that prints, exits or aborts. Its print goes to standard error, and
  the others exit with 101 and no report.

## 2027-01-09, at 0b8308e
**No bug found.** The gaps below are within the written rules, but could hurt a user.

### For the owner to decide, worst first
1. **A mistyped tolerance heading turns every tolerance off, and the run passes.** Write
   `tolerance_dB` in the header of examples/tolerances.csv. With examples/bands.csv it exits with 0
   and no warning, though four rows miss their 1 dB, and 4000 Hz is off by 2.56. The only sign is
   that the report doesn't speak of tolerances. `tolerance` and a trailing no-break space do the
   same. NOTES.md says that other columns are ignored. Should a near miss be refused?
2. **Ditto marks in a notes column drop a row, with its ceiling.** Add a last column `note` to that
   file, blank but for a lone `"` at 6000 and at 8000 Hz. That's valid CSV for one cell of two lines,
   so the guard row is lost. It prints "Tolerances: met" and exits with 0, for a setting that gives
   28.32 dB at 8000 Hz, where the ceiling was 24. Should a line break in a cell be refused?
3. **Nothing warns of a band whose center has no row.** Deleting that 8000 Hz row gives the same
   setting, with `high` at its top step. README.md warns of this. Should the report?
4. **A wide device can fail tolerances that it would meet if they were left out.** The files below
   exit with 5, "missed by 0.11 dB", and a worst error of 6.94 dB, against the old setting's 4.13.
   With `tol=` blank, the worst error is 0.09 dB, which meets them all. The report does say "the
   least found", and `--effort 2000000` meets them in 2 seconds, but the exit code is that of a
   device that can't pass. This hit 4 of 144 devices with tight tolerances, all four of 24 or 32
   bands, and none of 1,200 with up to 20 bands and 0.25 dB or more. Is that good enough for a fail?

       awk 'BEGIN { print "name,center_hz,width_octaves,step_db,min_step,max_step"
         for (i = 0; i < 32; i++) printf "b%d,%.0f,2,1,-12,12\n", i, 250 * 2^(5*i/31) }' > b.csv
       awk -v tol=0.1 'BEGIN { print "hz,base_db,target_db,ceiling_db,tolerance_db"
         for (i = 0; i <= 30; i++) { x = i / 6
           printf "%.0f,20,%.2f,40,%s\n", 250 * 2^x, 20 + 5*sin(1.1*x + 1) + 2*sin(2.7*x + 2),
             (x >= 1 && x <= 4 ? tol : "") } }' > c.csv

5. **"Old setting kept" hides the search's doubts,** as its ticket asks. With a copy of the C module
   that rounds its total, the first example says that the bands don't add up. With `--keep-within 1`
   it doesn't. The notice that effort ran out has the same place. Should they still be shown?

### What I tried
- 3,000 random devices of up to 10 bands, against a separate program that tries every setting. They
  had ties, repeated and unsorted rows, guard rows, tolerances, tiny efforts and no safe setting, and
  `--keep-within` at 0, 200, the boundary and 0.01 under it. Gains, verdicts and exit codes all agreed.
- Files with a BOM, CRLF, UTF-16, decimal commas, short rows, stray quotes, control characters, and
  extreme widths and centers. Files doubled, linked, piped and cut short, a full or closed output,
  and odd option values. A file that's cut inside its last number is read as it stands.
- Up to 64 bands, 40,001 steps and 100,000 rows. The slowest at the default effort was 16 bands at
  4,096 pitches, at about 80 seconds.
- Slips in a scratch copy. The proofs catch a stray print. They don't catch guard rows dropped on
  reading, swapped headings, wrong Hz labels or a wrong error message. README.md calls those tested.
