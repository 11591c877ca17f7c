#!/bin/sh
# Tests which sections the built program, $PROGRAM, puts in a report, and in what order.
set -eu
. "$(dirname "$0")/helpers.sh"

# Only the two largest sizes decide the last line, so it doesn't blame the smaller pair's stuck
# domain.
expect_report --seed 79 --shape cubic --sizes 4,8,9 --start random T=1..3/0.5 <<'END'
Ising model: cubic lattice, periodic edges, couplings 1,1,1, vacancies 0
Start random, seed 79. Each step discards 500 sweeps and measures 5,000.

Size 4, 64 arrows, Metropolis
  T  h       m          |m|   energy    heat cap.  suscept.         Binder  domains  largest  tau  samples
  1  0   0.000  0.001±0.000  -1.9968  0.026±0.004      0.00  -17.742±3.054      2.0      50%  1.6     1563
1.5  0  -0.999  0.999±0.000  -2.9954  0.024±0.003      0.00    0.667±0.000      1.0     100%  1.1     2182
  2  0  -0.994  0.994±0.000  -2.9673  0.101±0.005      0.01    0.666±0.000      1.2     100%  1.1     2277
2.5  0  -0.980  0.980±0.001  -2.8832  0.246±0.012      0.02    0.666±0.000      1.6      99%  1.5     1658
  3  0  -0.945  0.945±0.001  -2.7023  0.477±0.019      0.06    0.663±0.000      2.3      97%  1.8     1370

Size 8, 512 arrows, Metropolis
  T  h      m          |m|   energy    heat cap.  suscept.       Binder  domains  largest    tau  samples
  1  0  0.250  0.250±0.000  -2.4987  0.011±0.001      0.00  0.667±0.000      2.0      63%    1.2     2122
1.5  0  0.250  0.250±0.000  -2.4735  0.109±0.004      0.01  0.666±0.000      2.1      63%    2.0     1255
  2  0  0.845  0.845±0.131  -2.8440  7.953±5.121     22.81  0.596±0.075      2.4      92%  478.5       *5
2.5  0  0.979  0.979±0.000  -2.8826  0.251±0.006      0.02  0.667±0.000      5.6      99%    1.2     2025
  3  0  0.946  0.946±0.000  -2.7055  0.472±0.013      0.06  0.666±0.000     11.1      97%    1.5     1674

Size 9, 729 arrows, Metropolis
  T  h       m          |m|   energy    heat cap.  suscept.       Binder  domains  largest  tau  samples
  1  0  -1.000  1.000±0.000  -2.9999  0.001±0.000      0.00  0.667±0.000      1.0     100%  1.9     1325
1.5  0  -0.999  0.999±0.000  -2.9955  0.025±0.001      0.00  0.667±0.000      1.3     100%  1.2     2082
  2  0  -0.995  0.995±0.000  -2.9695  0.093±0.003      0.01  0.667±0.000      2.8     100%  1.2     2120
2.5  0  -0.979  0.979±0.000  -2.8820  0.256±0.006      0.02  0.667±0.000      7.4      99%  1.3     1854
  3  0  -0.946  0.946±0.000  -2.7077  0.465±0.014      0.06  0.666±0.000     15.6      97%  1.7     1492

m, energy, heat capacity and susceptibility are per arrow. ± is one standard error.
domains: how many groups of matching arrows. largest: the biggest one's share of the arrows.
tau: the autocorrelation time, in sweeps. samples: how many were effectively independent.
* marks fewer than 100 samples. Don't trust that row's errors.

Transition, Metropolis
Sizes 4 and 8: the Binder cumulants cross between T = 1 and 1.5, but cross back by T = 2.5
Sizes 8 and 9: the Binder cumulants don't clearly cross
Left out, with fewer than 100 independent samples: T = 2
No estimate. If there's a transition, try more sweeps or other temperatures.
END

# With one size, each method's peak comes from its own averaged rows and left-out temperatures.
expect_report --seed 2 --method both --sizes 12 --edges open --vacancies 0.05 --placings 2 \
  --sweeps 3030 T=3..1.2/0.3 <<'END'
Ising model: square lattice, open edges, couplings 1,1, vacancies 0.05
Start up, seed 2. Each step discards 500 sweeps and measures 3,030. Wolff discards 32 more.
Averages over 2 placings of the vacancies, with seeds 2 to 1002 in strides of 1000.

Size 12, 137 arrows, Metropolis
  T  h       m          |m|   energy    heat cap.  suscept.       Binder  domains  largest    tau  samples
  3  0   0.010  0.171±0.004  -0.6639  0.278±0.012      0.72  0.056±0.031     13.8      46%    3.1      487
2.7  0   0.013  0.193±0.005  -0.7580  0.369±0.009      1.01  0.093±0.026     12.6      50%    3.7      408
2.4  0   0.007  0.273±0.010  -0.9038  0.561±0.018      2.03  0.205±0.029     11.2      57%    9.6      158
2.1  0   0.048  0.391±0.016  -1.0885  0.790±0.029      3.41  0.371±0.028      8.9      66%   16.9      *89
1.8  0  -0.222  0.653±0.037  -1.3457  0.943±0.044      4.27  0.567±0.024      6.6      82%  115.6      *13
1.5  0  -0.897  0.897±0.013  -1.5764  0.518±0.033      0.87  0.654±0.003      3.9      95%   30.2      *50
1.2  0  -0.970  0.970±0.002  -1.6788  0.237±0.014      0.18  0.665±0.000      2.1      99%   10.5      143

Size 12, 137 arrows, Wolff
  T  h       m          |m|   energy    heat cap.  suscept.       Binder  domains  largest  tau  samples
  3  0   0.000  0.169±0.003  -0.6683  0.282±0.005      0.70  0.086±0.014     13.8      45%  0.8     1993
2.7  0   0.004  0.198±0.002  -0.7598  0.394±0.007      1.04  0.114±0.013     12.6      50%  0.8     1987
2.4  0   0.003  0.267±0.011  -0.9008  0.537±0.016      1.82  0.228±0.033     11.1      55%  0.9     1643
2.1  0   0.008  0.408±0.021  -1.0951  0.758±0.059      3.42  0.397±0.019      8.9      67%  1.0     1513
1.8  0   0.004  0.672±0.029  -1.3568  0.876±0.023      3.88  0.579±0.018      6.4      83%  1.2     1242
1.5  0  -0.005  0.890±0.007  -1.5717  0.525±0.030      1.08  0.653±0.002      3.9      94%  0.8     1786
1.2  0   0.010  0.970±0.001  -1.6797  0.224±0.011      0.19  0.665±0.000      2.1      99%  0.6     2381

m, energy, heat capacity and susceptibility are per arrow. ± is one standard error.
domains: how many groups of matching arrows. largest: the biggest one's share of the arrows.
tau: the autocorrelation time, in sweeps. samples: how many were effectively independent.
* marks fewer than 100 samples. Don't trust that row's errors.
± also covers the scatter between placings. tau and samples are the worst placing's.

Single flips against cluster flips, size 12
  T  Metropolis |m|    Wolff |m|  errors apart  Metropolis samples  Wolff samples   gain
  3     0.171±0.004  0.169±0.003           0.6                 487           1993   4.1x
2.7     0.193±0.005  0.198±0.002           1.0                 408           1987   4.9x
2.4     0.273±0.010  0.267±0.011           0.6                 158           1643  10.4x
2.1     0.391±0.016  0.408±0.021           1.0                 *89           1513  16.9x
1.8     0.653±0.037  0.672±0.029           0.5                 *13           1242  94.8x
1.5     0.897±0.013  0.890±0.007           0.8                 *50           1786  35.7x
1.2     0.970±0.002  0.970±0.001           0.2                 143           2381  16.6x

Transition, Metropolis
Size 12: the susceptibility peaks somewhere between T = 1.2 and 2.7
Left out, with fewer than 100 independent samples: T = 1.5, 1.8, 2.1
Rough range: Tc is between 1.2 and 2.7, from one size.
Temperatures in that range were left out, so there's no closer estimate. Try more sweeps.
A small lattice shifts the peak. For an estimate with an error, compare sizes, as in --sizes 8,16,32.
Careful: fewer than 5 placings give only a rough idea of their scatter. Try more.

Transition, Wolff
Size 12: the susceptibility peaks at T = 1.8, between T = 1.5 and 2.4
Rough estimate: Tc is near 1.8, from one size.
A small lattice shifts the peak. For an estimate with an error, compare sizes, as in --sizes 8,16,32.
Careful: fewer than 5 placings give only a rough idea of their scatter. Try more.
END

# Sizes are reported in rising order, each with a picture for each method and a table of the two.
expect_report --picture --shape honeycomb --method both --sizes 3,2 --vacancies 0.15 \
  --placings 3 --sweeps 330 T=1.5 <<'END'
Ising model: honeycomb lattice, periodic edges, couplings 1,1,1, vacancies 0.15
Start up, seed 1. Each step discards 500 sweeps and measures 330. Wolff discards 32 more.
Averages over 3 placings of the vacancies, with seeds 1 to 2001 in strides of 1000.

Size 2, 7 arrows, Metropolis
  T  h       m          |m|   energy    heat cap.  suscept.       Binder  domains  largest  tau  samples
1.5  0  -0.025  0.838±0.019  -1.0153  0.525±0.050      0.33  0.600±0.010      1.4      91%  3.4      *48

Size 2, 7 arrows, Wolff
  T  h      m          |m|   energy    heat cap.  suscept.       Binder  domains  largest  tau  samples
1.5  0  0.009  0.829±0.009  -0.9885  0.559±0.028      0.33  0.597±0.005      1.3      92%  0.7      238

Size 3, 16 arrows, Metropolis
  T  h       m          |m|   energy    heat cap.  suscept.       Binder  domains  largest  tau  samples
1.5  0  -0.123  0.767±0.029  -1.0098  0.694±0.056      0.72  0.580±0.016      1.9      88%  5.2      *31

Size 3, 16 arrows, Wolff
  T  h       m          |m|   energy    heat cap.  suscept.       Binder  domains  largest  tau  samples
1.5  0  -0.002  0.765±0.016  -1.0134  0.691±0.036      0.74  0.578±0.008      1.8      88%  1.0      162

m, energy, heat capacity and susceptibility are per arrow. ± is one standard error.
domains: how many groups of matching arrows. largest: the biggest one's share of the arrows.
tau: the autocorrelation time, in sweeps. samples: how many were effectively independent.
* marks fewer than 100 samples. Don't trust that row's errors.
± also covers the scatter between placings. tau and samples are the worst placing's.

Last state, size 2, Metropolis, first placing: ██ up, ░░ down
  ░░░░░░
  ░░░░░░░░

Last state, size 2, Wolff, first placing: ██ up, ░░ down
  ░░░░░░
  ░░░░░░░░

Last state, size 3, Metropolis, first placing: ██ up, ░░ down
    ░░██████
  ████████████
    ████████████

Last state, size 3, Wolff, first placing: ██ up, ░░ down
    ████████
  ████████████
    ████████████

Single flips against cluster flips, size 2
  T  Metropolis |m|    Wolff |m|  errors apart  Metropolis samples  Wolff samples  gain
1.5     0.838±0.019  0.829±0.009           0.5                 *48            238  4.9x

Single flips against cluster flips, size 3
  T  Metropolis |m|    Wolff |m|  errors apart  Metropolis samples  Wolff samples  gain
1.5     0.767±0.029  0.765±0.016           0.1                 *31            162  5.1x
END

# A field sweep has a memory table for each size, and its steps with no field still give a crossing.
expect_report --sizes 4,6 --sweeps 2030 T=1.5,h=1..0..-1..0..1/0.5 T=3.5 h=1..-1..1/1 <<'END'
Ising model: square lattice, periodic edges, couplings 1,1, vacancies 0
Start up, seed 1. Each step discards 500 sweeps and measures 2,030.

Size 4, 16 arrows, Metropolis
  T     h       m          |m|   energy    heat cap.  suscept.       Binder  domains  largest    tau  samples
1.5     1   0.997  0.997±0.000  -2.9868  0.058±0.010      0.00  0.666±0.000      1.0     100%    0.7     1396
1.5   0.5   0.994  0.994±0.001  -2.4731  0.122±0.033      0.01  0.666±0.000      1.0     100%    2.0      509
1.5     0   0.988  0.988±0.001  -1.9548  0.167±0.019      0.02  0.665±0.000      1.1      99%    1.1      891
1.5  -0.5  -0.654  0.992±0.002  -2.2983  1.245±0.833      0.02  0.665±0.000      1.1      99%  156.7       *6
1.5    -1  -0.997  0.997±0.001  -2.9829  0.075±0.014      0.00  0.666±0.000      1.0     100%    1.0     1012
1.5  -0.5  -0.994  0.994±0.001  -2.4741  0.107±0.018      0.01  0.666±0.000      1.0     100%    1.2      832
1.5     0  -0.988  0.988±0.002  -1.9546  0.186±0.029      0.02  0.664±0.000      1.1     100%    1.4      743
1.5   0.5   0.995  0.995±0.001  -2.4768  0.094±0.015      0.01  0.666±0.000      1.0     100%    1.0      968
1.5     1   0.997  0.997±0.001  -2.9880  0.060±0.017      0.00  0.666±0.000      1.0     100%    1.1      903
3.5     1   0.781  0.787±0.010  -2.1456  0.746±0.038      0.23  0.604±0.005      1.9      90%    2.0      506
3.5     1   0.801  0.803±0.008  -2.1995  0.688±0.032      0.19  0.611±0.004      1.8      91%    1.7      596
3.5     0  -0.091  0.512±0.013  -0.8153  0.389±0.015      0.39  0.407±0.014      2.2      76%    2.0      506
3.5    -1  -0.797  0.800±0.008  -2.1855  0.701±0.032      0.20  0.609±0.004      1.9      90%    1.6      616
3.5     0   0.062  0.493±0.011  -0.7861  0.369±0.015      0.38  0.389±0.015      2.3      75%    1.6      641
3.5     1   0.792  0.795±0.009  -2.1671  0.706±0.035      0.20  0.608±0.004      1.9      89%    2.0      515

Size 6, 36 arrows, Metropolis
  T     h       m          |m|   energy    heat cap.  suscept.       Binder  domains  largest  tau  samples
1.5     1   0.997  0.997±0.000  -2.9848  0.068±0.009      0.00  0.666±0.000      1.1     100%  1.1      896
1.5   0.5   0.995  0.995±0.001  -2.4775  0.098±0.014      0.01  0.666±0.000      1.1     100%  1.4      726
1.5     0   0.986  0.986±0.001  -1.9498  0.212±0.022      0.03  0.665±0.000      1.2      99%  1.4      724
1.5  -0.5  -0.993  0.993±0.001  -2.4709  0.132±0.016      0.01  0.666±0.000      1.1     100%  1.3      753
1.5    -1  -0.998  0.998±0.000  -2.9880  0.053±0.008      0.00  0.666±0.000      1.0     100%  0.9     1077
1.5  -0.5  -0.995  0.995±0.001  -2.4794  0.080±0.008      0.01  0.666±0.000      1.1     100%  1.0     1019
1.5     0  -0.988  0.988±0.001  -1.9572  0.170±0.016      0.02  0.666±0.000      1.1     100%  1.4      743
1.5   0.5   0.994  0.994±0.001  -2.4722  0.110±0.011      0.01  0.666±0.000      1.1     100%  1.3      795
1.5     1   0.997  0.997±0.000  -2.9849  0.067±0.009      0.00  0.666±0.000      1.0     100%  1.1      912
3.5     1   0.796  0.796±0.006  -2.1738  0.669±0.028      0.20  0.634±0.002      3.2      89%  1.6      622
3.5     1   0.792  0.792±0.006  -2.1701  0.741±0.033      0.23  0.630±0.002      3.0      90%  1.8      548
3.5     0   0.058  0.347±0.010  -0.6863  0.302±0.018      0.52  0.269±0.021      3.4      66%  2.1      478
3.5    -1  -0.791  0.791±0.007  -2.1580  0.676±0.040      0.21  0.632±0.003      3.1      90%  2.2      456
3.5     0  -0.037  0.342±0.010  -0.6853  0.299±0.015      0.53  0.259±0.020      3.3      66%  2.0      512
3.5     1   0.793  0.793±0.007  -2.1740  0.720±0.042      0.22  0.631±0.003      3.1      89%  2.3      435

m, energy, heat capacity and susceptibility are per arrow. ± is one standard error.
domains: how many groups of matching arrows. largest: the biggest one's share of the arrows.
tau: the autocorrelation time, in sweeps. samples: how many were effectively independent.
* marks fewer than 100 samples. Don't trust that row's errors.

Memory of past fields, size 4
  T  from h  to h  remanence  coercive field  loop area
1.5       1    -1      0.988          -0.301          -
1.5      -1     1     -0.988           0.249      1.157
3.5       1    -1     -0.091           0.102          -
3.5      -1     1      0.062          -0.072     -0.148

Memory of past fields, size 6
  T  from h  to h  remanence  coercive field  loop area
1.5       1    -1      0.986          -0.249          -
1.5      -1     1     -0.988           0.249      0.989
3.5       1    -1      0.058          -0.068          -
3.5      -1     1     -0.037           0.044      0.094

Transition, Metropolis
Sizes 4 and 6: the Binder cumulants cross at 2.697±0.134, between T = 1.5 and 3.5
Estimate: Tc = 2.697±0.134, from the two largest sizes.
The error covers noise, but not the bias from small sizes or wide strides.
END

# With one size, a negative coupling rules out a peak as it does a crossing.
expect_report --sizes 4 --couplings -1 --sweeps 230 T=3 T=0.1 <<'END'
Ising model: square lattice, periodic edges, couplings -1,-1, vacancies 0
Start up, seed 1. Each step discards 500 sweeps and measures 230.

Size 4, 16 arrows, Metropolis
  T  h      m          |m|   energy    heat cap.  suscept.       Binder  domains  largest    tau  samples
  3  0  0.007  0.082±0.007  -1.1163  0.626±0.042      0.03  0.002±0.117      8.5      36%    3.0      *38
0.1  0  0.000  0.000±0.000  -2.0000  0.000±0.000      0.00            -     16.0       6%  115.0       *1

m, energy, heat capacity and susceptibility are per arrow. ± is one standard error.
domains: how many groups of matching arrows. largest: the biggest one's share of the arrows.
tau: the autocorrelation time, in sweeps. samples: how many were effectively independent.
* marks fewer than 100 samples. Don't trust that row's errors.

Transition, Metropolis
No estimate: with a negative coupling, magnetization doesn't measure order.
END

# So does a chain.
expect_report --shape chain --method wolff --sizes 20 --sweeps 1030 T=2..0.5/0.5 <<'END'
Ising model: chain lattice, periodic edges, couplings 1, vacancies 0
Start up, seed 1. Each step discards 500 sweeps and measures 1,030. Wolff discards 32 more.

Size 20, 20 arrows, Wolff
  T  h       m          |m|   energy    heat cap.  suscept.       Binder  domains  largest  tau  samples
  2  0  -0.001  0.284±0.007  -0.4594  0.198±0.009      0.44  0.116±0.031      5.3      41%  0.7      737
1.5  0  -0.003  0.357±0.009  -0.5821  0.289±0.014      0.83  0.203±0.025      4.1      53%  0.9      576
  1  0  -0.008  0.513±0.011  -0.7647  0.441±0.020      2.05  0.355±0.014      2.4      72%  0.9      598
0.5  0   0.013  0.976±0.004  -0.9895  0.159±0.023      0.55  0.658±0.001      1.0      99%  0.7      744

m, energy, heat capacity and susceptibility are per arrow. ± is one standard error.
domains: how many groups of matching arrows. largest: the biggest one's share of the arrows.
tau: the autocorrelation time, in sweeps. samples: how many were effectively independent.
* marks fewer than 100 samples. Don't trust that row's errors.

Transition, Wolff
No estimate: a large magnet of this kind is only lines or islands, which never order.
END

# The CSV has a row for each size and step, even if the magnet is frozen.
expect_report --csv --sizes 4,2 --sweeps 20 T=0.01 h=-5 h=0 <<'END'
size,method,arrows,temperature,field,m,m_error,abs_m,abs_m_error,energy,energy_error,heat_capacity,heat_capacity_error,susceptibility,susceptibility_error,binder,binder_error,domains,largest_domain,tau,samples
2,metropolis,4,0.01,0,1,0,1,0,-2,0,0,0,0,0,0.6666666666666667,0,1,1,10,1
2,metropolis,4,0.01,-5,-1,0,1,0,-7,0,0,0,0,0,0.6666666666666667,0,1,1,10,1
2,metropolis,4,0.01,0,-1,0,1,0,-2,0,0,0,0,0,0.6666666666666667,0,1,1,10,1
4,metropolis,16,0.01,0,1,0,1,0,-2,0,0,0,0,0,0.6666666666666667,0,1,1,10,1
4,metropolis,16,0.01,-5,-1,0,1,0,-7,0,0,0,0,0,0.6666666666666667,0,1,1,10,1
4,metropolis,16,0.01,0,-1,0,1,0,-2,0,0,0,0,0,0.6666666666666667,0,1,1,10,1
END
