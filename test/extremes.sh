#!/bin/sh
# Runs the widest range of the finest steps that the files allow.
set -eu

cat > bands.csv <<END
name,center_hz,width_octaves,step_db,min_step,max_step
low,500,2,0.01,-20000,20000
high,1000,2,0.01,-20000,20000
END

# Each band gives half its gain at the other's center, so 200 dB and -200 dB meet this exactly.
printf 'hz,base_db,target_db,ceiling_db\n500,0,100,100\n1000,0,-100,-100\n' > curve.csv
"$PROGRAM" bands.csv curve.csv > out
grep -qx 'New worst error: 0.00 dB (the least possible)' out

# The widest tolerance is still missed, since the ceiling is 400 dB under the target.
printf 'hz,base_db,target_db,ceiling_db,tolerance_db\n500,0,200,-200,200\n1000,0,,200,\n' > curve.csv
code=0
"$PROGRAM" bands.csv curve.csv > out || code=$?
test "$code" = 5
grep -qx 'Tolerances: missed by 200.00 dB (the least possible)' out

# Even with both at -200 dB, this is 100 dB over the ceiling.
printf 'hz,base_db,target_db,ceiling_db\n500,200,200,-200\n' > curve.csv
code=0
"$PROGRAM" bands.csv curve.csv > out 2> err || code=$?
test "$code" = 1
test ! -s out
grep -q 'the lowest gives -100.00 dB' err
