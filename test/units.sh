#!/bin/sh
# Tests the decimals that the built program, $PROGRAM, prints for small and large couplings.
set -eu
. "$(dirname "$0")/helpers.sh"

# A small coupling gives the energy and Tc more decimals.
expect_report --method wolff --sizes 8,16 --couplings 0.001 T=0.0026..0.002/0.0001 <<'END'
Ising model: square lattice, periodic edges, couplings 0.001,0.001, vacancies 0
Start up, seed 1. Each step discards 500 sweeps and measures 5,000. Wolff discards 32 more.

Size 8, 64 arrows, Wolff
     T  h       m          |m|      energy    heat cap.  suscept.       Binder  domains  largest  tau  samples
0.0026  0   0.000  0.534±0.005  -0.0011223  0.959±0.019   1705.53  0.476±0.005      3.8      77%  1.0     2613
0.0025  0   0.001  0.604±0.005  -0.0012235  1.122±0.021   1752.36  0.524±0.004      3.7      80%  1.1     2179
0.0024  0   0.007  0.684±0.005  -0.0013435  1.157±0.029   1586.47  0.572±0.003      3.6      84%  1.3     1992
0.0023  0  -0.005  0.767±0.004  -0.0014698  1.083±0.028   1176.99  0.611±0.002      3.3      88%  1.2     2038
0.0022  0   0.009  0.817±0.004  -0.0015630  1.099±0.033   1004.12  0.627±0.002      3.1      91%  1.2     2100
0.0021  0   0.006  0.873±0.003  -0.0016628  0.864±0.026    583.58  0.646±0.001      2.8      93%  0.9     2635
 0.002  0  -0.015  0.912±0.002  -0.0017445  0.691±0.023    321.11  0.655±0.001      2.5      96%  0.9     2734

Size 16, 256 arrows, Wolff
     T  h       m          |m|      energy    heat cap.  suscept.       Binder  domains  largest  tau  samples
0.0026  0  -0.001  0.305±0.003  -0.0010439  0.780±0.019   3794.18  0.281±0.008     10.6      65%  1.1     2369
0.0025  0   0.016  0.399±0.004  -0.0011396  1.125±0.032   5413.36  0.386±0.006     10.4      69%  1.1     2265
0.0024  0  -0.008  0.508±0.006  -0.0012466  1.393±0.033   6178.56  0.493±0.005     10.4      75%  1.7     1438
0.0023  0  -0.010  0.667±0.005  -0.0014051  1.543±0.045   4929.82  0.592±0.003     10.0      83%  2.1     1201
0.0022  0  -0.003  0.793±0.004  -0.0015513  1.290±0.049   2510.24  0.638±0.002      9.1      90%  1.6     1517
0.0021  0   0.013  0.869±0.002  -0.0016609  0.960±0.027    839.88  0.657±0.000      8.2      94%  1.0     2444
 0.002  0   0.009  0.913±0.001  -0.0017485  0.720±0.019    358.76  0.663±0.000      6.8      96%  0.8     3133

m, energy, heat capacity and susceptibility are per arrow. ± is one standard error.
domains: how many groups of matching arrows. largest: the biggest one's share of the arrows.
tau: the autocorrelation time, in sweeps. samples: how many were effectively independent.
* marks fewer than 100 samples. Don't trust that row's errors.

Transition, Wolff
Sizes 8 and 16: the Binder cumulants cross at 0.002252±0.000007, between T = 0.0022 and 0.0023
Estimate: Tc = 0.002252±0.000007, from the two largest sizes.
The error covers noise, but not the bias from small sizes or wide strides.
END

# So it does the coercive field and the loop area, but not the remanence.
expect_report --couplings 0.001 --sweeps 2030 T=0.0015,h=0.001..0..-0.001..0.001/0.0003 <<'END'
Ising model: square lattice, periodic edges, couplings 0.001,0.001, vacancies 0
Start up, seed 1. Each step discards 500 sweeps and measures 2,030.

Size 16, 256 arrows, Metropolis
     T        h       m          |m|      energy    heat cap.  suscept.       Binder  domains  largest   tau  samples
0.0015    0.001   0.997  0.997±0.000  -0.0029856  0.068±0.005      4.28  0.667±0.000      1.3     100%   1.3      777
0.0015   0.0007   0.996  0.996±0.000  -0.0026801  0.084±0.004      6.20  0.667±0.000      1.6     100%   1.1      923
0.0015   0.0004   0.993  0.993±0.000  -0.0023715  0.118±0.006     10.47  0.667±0.000      1.8     100%   1.2      818
0.0015   0.0001   0.988  0.988±0.000  -0.0020559  0.183±0.010     22.03  0.666±0.000      2.4      99%   1.5      698
0.0015        0   0.986  0.986±0.001  -0.0019490  0.200±0.012     27.65  0.666±0.000      2.4      99%   1.9      522
0.0015  -0.0003  -0.939  0.979±0.013  -0.0022412  2.359±2.108   1101.52  0.662±0.004      2.0      99%  36.0      *28
0.0015  -0.0006  -0.995  0.995±0.000  -0.0025774  0.097±0.006      7.59  0.667±0.000      1.7     100%   1.4      719
0.0015  -0.0009  -0.997  0.997±0.000  -0.0028836  0.073±0.005      4.95  0.667±0.000      1.4     100%   1.2      858
0.0015   -0.001  -0.997  0.997±0.000  -0.0029873  0.062±0.005      3.97  0.667±0.000      1.4     100%   1.1      890
0.0015  -0.0007  -0.995  0.995±0.000  -0.0026789  0.093±0.006      6.83  0.667±0.000      1.5     100%   1.2      840
0.0015  -0.0004  -0.993  0.993±0.000  -0.0023724  0.122±0.007     11.10  0.667±0.000      1.6     100%   1.3      804
0.0015  -0.0001  -0.989  0.989±0.000  -0.0020565  0.181±0.009     20.68  0.667±0.000      2.2      99%   1.6      618
0.0015   0.0002  -0.977  0.977±0.001  -0.0017271  0.304±0.023     70.79  0.666±0.000      3.2      99%   3.3      304
0.0015   0.0005   0.994  0.994±0.000  -0.0024747  0.116±0.007      9.64  0.667±0.000      1.6     100%   1.2      846
0.0015   0.0008   0.996  0.996±0.000  -0.0027812  0.085±0.006      6.00  0.667±0.000      1.5     100%   1.2      847
0.0015    0.001   0.997  0.997±0.000  -0.0029860  0.070±0.005      4.46  0.667±0.000      1.3     100%   1.3      811

m, energy, heat capacity and susceptibility are per arrow. ± is one standard error.
domains: how many groups of matching arrows. largest: the biggest one's share of the arrows.
tau: the autocorrelation time, in sweeps. samples: how many were effectively independent.
* marks fewer than 100 samples. Don't trust that row's errors.

Memory of past fields, size 16
     T  from h    to h  remanence  coercive field  loop area
0.0015   0.001  -0.001      0.986       -0.000154          -
0.0015  -0.001   0.001          -        0.000349   0.001001
A stride stepped over h = 0, so a remanence is missing. Stop there, as in h=1..0..-1/0.3.
END

# A large coupling gives the susceptibility more.
expect_report --method wolff --couplings 460 T=1400..800/100 <<'END'
Ising model: square lattice, periodic edges, couplings 460,460, vacancies 0
Start up, seed 1. Each step discards 500 sweeps and measures 5,000. Wolff discards 32 more.

Size 16, 256 arrows, Wolff
   T  h       m          |m|     energy    heat cap.  suscept.       Binder  domains  largest  tau  samples
1400  0   0.000  0.166±0.002  -368.6526  0.374±0.008    0.0027  0.082±0.016     11.8      56%  0.7     3391
1300  0   0.005  0.210±0.002  -412.8874  0.512±0.012    0.0043  0.145±0.013     11.0      58%  1.1     2212
1200  0   0.007  0.297±0.003  -473.1876  0.797±0.018    0.0081  0.269±0.009     10.5      64%  0.8     3080
1100  0  -0.009  0.523±0.005  -581.1928  1.393±0.033    0.0134  0.505±0.005     10.0      74%  1.4     1791
1000  0  -0.002  0.815±0.003  -725.9950  1.222±0.047    0.0045  0.645±0.001      9.2      91%  1.9     1297
 900  0  -0.016  0.924±0.001  -816.2628  0.641±0.017    0.0006  0.664±0.000      6.5      96%  0.8     3284
 800  0   0.012  0.966±0.000  -867.1762  0.376±0.008    0.0002  0.666±0.000      4.1      98%  0.6     4260

m, energy, heat capacity and susceptibility are per arrow. ± is one standard error.
domains: how many groups of matching arrows. largest: the biggest one's share of the arrows.
tau: the autocorrelation time, in sweeps. samples: how many were effectively independent.
* marks fewer than 100 samples. Don't trust that row's errors.

Transition, Wolff
Size 16: the susceptibility peaks at T = 1100, between T = 1000 and 1200
Rough estimate: Tc is near 1100, from one size.
A small lattice shifts the peak. For an estimate with an error, compare sizes, as in --sizes 8,16,32.
END

# An error that would print as 0.000 takes another decimal, and so does its value.
expect_report --method wolff --couplings 1,0.1 --sizes 4,16 --sweeps 170030 T=0.6 T=1 <<'END'
Ising model: square lattice, periodic edges, couplings 1,0.1, vacancies 0
Start up, seed 1. Each step discards 500 sweeps and measures 170,030. Wolff discards 32 more.

Size 4, 16 arrows, Wolff
  T  h      m          |m|   energy    heat cap.  suscept.       Binder  domains  largest  tau  samples
0.6  0  0.000  0.798±0.001  -1.0642  0.168±0.002      2.94  0.577±0.000      1.3      90%  0.7   128373
  1  0  0.001  0.583±0.001  -0.9469  0.417±0.002      2.05  0.422±0.001      1.8      79%  0.8   101427

Size 16, 256 arrows, Wolff
  T  h      m          |m|   energy    heat cap.  suscept.       Binder  domains  largest  tau  samples
0.6  0  0.003  0.992±0.000  -1.0933  0.093±0.001      0.74  0.666±0.000      1.3     100%  0.6   154299
  1  0  0.001  0.361±0.001  -0.8663  0.852±0.004     14.62  0.275±0.001      6.8      65%  1.2    68714

m, energy, heat capacity and susceptibility are per arrow. ± is one standard error.
domains: how many groups of matching arrows. largest: the biggest one's share of the arrows.
tau: the autocorrelation time, in sweeps. samples: how many were effectively independent.
* marks fewer than 100 samples. Don't trust that row's errors.

Transition, Wolff
Sizes 4 and 16: the Binder cumulants cross at 0.9617±0.0005, between T = 0.6 and 1
Estimate: Tc = 0.9617±0.0005, from the two largest sizes.
The error covers noise, but not the bias from small sizes or wide strides.
END

# The same run in every unit that its temperatures can be written in.
for power in -5 -4 -3 -2 -1 0 1 2 3 4 5 6 7 8 9 10 11; do
  "$PROGRAM" --method wolff --sizes 4,8 --sweeps 2000 --couplings "1e$power" \
    "T=2.6e$power..1.8e$power/0.4e$power" > out
  sed -n 's/^Estimate: Tc = \(.*\)±\([0-9.]*\),.*/\1 \2/p' out |
    awk -v unit="1e$power" '{ printf "%.3f %.3f\n", $1 / unit, $2 / unit }'
done > estimates
[ "$(wc -l < estimates)" -eq 17 ]
[ "$(sort -u estimates | wc -l)" -eq 1 ] || { cat estimates; exit 1; }
