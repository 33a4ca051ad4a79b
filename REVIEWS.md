# Reviews

## 2027-01-09, at 0b8308e
**No bug found.** The gaps below are within the written rules, but could hurt a user.

### For the owner to decide, worst first
1. **A mistyped tolerance heading turns every tolerance off, and the run passes.** Write
   `tolerance_dB` in the header of examples/tolerances.csv. With examples/bands.csv it exits with 0
   and no warning, though four rows miss their 1 dB, and 4000 Hz is off by 2.56. The only sign is
   that the report doesn't speak of tolerances. `tolerance` and a trailing no-break space do the
   same. NOTES.md says that other columns are ignored. Should a near miss be refused?
2. **Ditto marks in a notes column drop a row, with its ceiling.** Add a last column `note` to that
   file, blank but for a lone `"` at 6000 and at 8000 Hz. That's valid CSV for one cell of two lines,
   so the guard row is lost. It prints "Tolerances: met" and exits with 0, for a setting that gives
   28.32 dB at 8000 Hz, where the ceiling was 24. Should a line break in a cell be refused?
3. **Nothing warns of a band whose center has no row.** Deleting that 8000 Hz row gives the same
   setting, with `high` at its top step. README.md warns of this. Should the report?
4. **A wide device can fail tolerances that it would meet if they were left out.** The files below
   exit with 5, "missed by 0.11 dB", and a worst error of 6.94 dB, against the old setting's 4.13.
   With `tol=` blank, the worst error is 0.09 dB, which meets them all. The report does say "the
   least found", and `--effort 2000000` meets them in 2 seconds, but the exit code is that of a
   device that can't pass. This hit 4 of 144 devices with tight tolerances, all four of 24 or 32
   bands, and none of 1,200 with up to 20 bands and 0.25 dB or more. Is that good enough for a fail?

       awk 'BEGIN { print "name,center_hz,width_octaves,step_db,min_step,max_step"
         for (i = 0; i < 32; i++) printf "b%d,%.0f,2,1,-12,12\n", i, 250 * 2^(5*i/31) }' > b.csv
       awk -v tol=0.1 'BEGIN { print "hz,base_db,target_db,ceiling_db,tolerance_db"
         for (i = 0; i <= 30; i++) { x = i / 6
           printf "%.0f,20,%.2f,40,%s\n", 250 * 2^x, 20 + 5*sin(1.1*x + 1) + 2*sin(2.7*x + 2),
             (x >= 1 && x <= 4 ? tol : "") } }' > c.csv

5. **"Old setting kept" hides the search's doubts,** as its ticket asks. With a copy of the C module
   that rounds its total, the first example says that the bands don't add up. With `--keep-within 1`
   it doesn't. The notice that effort ran out has the same place. Should they still be shown?

### What I tried
- 3,000 random devices of up to 10 bands, against a separate program that tries every setting. They
  had ties, repeated and unsorted rows, guard rows, tolerances, tiny efforts and no safe setting, and
  `--keep-within` at 0, 200, the boundary and 0.01 under it. Gains, verdicts and exit codes all agreed.
- Files with a BOM, CRLF, UTF-16, decimal commas, short rows, stray quotes, control characters, and
  extreme widths and centers. Files doubled, linked, piped and cut short, a full or closed output,
  and odd option values. A file that's cut inside its last number is read as it stands.
- Up to 64 bands, 40,001 steps and 100,000 rows. The slowest at the default effort was 16 bands at
  4,096 pitches, at about 80 seconds.
- Slips in a scratch copy. The proofs catch a stray print. They don't catch guard rows dropped on
  reading, swapped headings, wrong Hz labels or a wrong error message. README.md calls those tested.
