band      center Hz  dB/step      range  old step  new step
low             250     1.00  -12 to 12        -3        -2
low-mid         500     1.00  -12 to 12        -4        -5
mid            1000     1.00  -12 to 12         3         3
high-mid       2000     1.00  -12 to 12         6         7
presence       4000     1.00  -12 to 12         7         7
high           8000     1.00  -12 to 12         6         7

  Hz  target  ceiling  old gain  old error  new gain  new error
 250   10.00    45.00      9.59      -0.41     10.11      +0.11
 350   11.00    45.00     10.92      -0.08     11.01      +0.01
 500   14.00    45.00     13.66      -0.34     13.27      -0.73
 750   19.00    45.00     18.38      -0.62     18.10      -0.90
1000   22.00    44.00     21.89      -0.11     21.91      -0.09
1500   28.00    42.00     26.37      -1.63     27.00      -1.00
2000   31.00    38.00     30.78      -0.22     31.77      +0.77
3000   35.00    36.00     34.69      -0.31     35.48      +0.48
4000   33.00    36.00     33.45      +0.45     34.14      +1.14
6000   30.00    36.00     28.00      -2.00     28.90      -1.10
8000   23.00    38.00     23.01      +0.01     24.11      +1.11

Old worst error: 2.00 dB
New worst error: 1.14 dB (the least possible)
