band      center Hz  dB/step      range  old step  new step
low             250     1.00  -12 to 12        -3        -1
low-mid         500     1.00  -12 to 12        -4        -5
mid            1000     1.00  -12 to 12         3         4
high-mid       2000     1.00  -12 to 12         7         7
presence       4000     1.00  -12 to 12         4         6
high           8000     1.00  -12 to 12        12         7

  Hz  target  tolerance  ceiling  old gain  old error  new gain  new error
 250   10.00          -    45.00      9.60      -0.40     11.24      +1.24
 500   14.00       1.00    45.00     13.74      -0.26     14.25      +0.25
1000   22.00       1.00    44.00     22.16      +0.16     22.95      +0.95
1500   28.00       1.00    42.00     26.91      -1.09     27.60      -0.40  old misses
2000   31.00       1.00    38.00     31.38      +0.38     31.94      +0.94
3000   35.00       1.00    36.00     34.42      -0.58     34.97      -0.03
4000   33.00       1.00    36.00     33.07      +0.07     33.29      +0.29
6000   32.00          -    36.00     30.68      -1.32     28.36      -3.64
8000       -          -    24.00     28.04          -     23.78          -  old whistles

Old worst error: 1.32 dB (not valid: it passes the ceiling)
New worst error: 3.64 dB (the least possible for these tolerances)
Tolerances: met
