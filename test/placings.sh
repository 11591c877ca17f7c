#!/bin/sh
# Tests the whole report of the built program, $PROGRAM, in real runs with --placings.
set -eu
. "$(dirname "$0")/helpers.sh"

# Ten placings give one row for each size and step, and an error that covers their scatter.
expect_report --method wolff --sizes 8,16 --vacancies 0.2 --placings 10 \
  --sweeps 1030 T=2..1/0.2 <<'END'
Ising model: square lattice, periodic edges, couplings 1,1, vacancies 0.2
Start up, seed 1. Each step discards 500 sweeps and measures 1,030. Wolff discards 32 more.
Averages over 10 placings of the vacancies, with seeds 1 to 9001 in strides of 1000.

Size 8, 52 arrows, Wolff
  T  h       m          |m|   energy    heat cap.  suscept.       Binder  domains  largest  tau  samples
  2  0  -0.002  0.536±0.013  -1.0362  0.730±0.017      1.73  0.478±0.011      4.5      76%  1.3      398
1.8  0   0.004  0.677±0.013  -1.1999  0.816±0.018      1.67  0.567±0.007      3.8      83%  1.8      286
1.6  0  -0.006  0.812±0.009  -1.3583  0.720±0.020      1.10  0.625±0.003      3.0      91%  1.6      323
1.4  0   0.002  0.900±0.006  -1.4734  0.493±0.018      0.53  0.651±0.001      2.4      95%  1.2      427
1.2  0  -0.015  0.953±0.004  -1.5508  0.279±0.013      0.18  0.662±0.001      1.8      98%  0.7      699
  1  0   0.015  0.979±0.002  -1.5927  0.138±0.007      0.07  0.665±0.000      1.4      99%  0.8      649

Size 16, 205 arrows, Wolff
  T  h       m          |m|   energy    heat cap.  suscept.       Binder  domains  largest  tau  samples
  2  0  -0.004  0.286±0.009  -0.9753  0.625±0.011      3.62  0.252±0.018     14.8      60%  1.2      423
1.8  0   0.000  0.434±0.011  -1.1208  0.797±0.016      6.15  0.428±0.012     12.4      70%  2.1      250
1.6  0   0.003  0.665±0.010  -1.2906  0.838±0.022      6.01  0.585±0.006      9.6      82%  1.5      350
1.4  0  -0.007  0.861±0.006  -1.4368  0.552±0.019      1.73  0.652±0.001      7.0      93%  1.3      393
1.2  0   0.001  0.940±0.005  -1.5227  0.312±0.008      0.39  0.664±0.000      4.6      97%  0.9      546
  1  0   0.011  0.974±0.004  -1.5690  0.158±0.005      0.12  0.666±0.000      2.9      99%  1.0      515

m, energy, heat capacity and susceptibility are per arrow. ± is one standard error.
domains: how many groups of matching arrows. largest: the biggest one's share of the arrows.
tau: the autocorrelation time, in sweeps. samples: how many were effectively independent.
* marks fewer than 100 samples. Don't trust that row's errors.
± also covers the scatter between placings. tau and samples are the worst placing's.

Transition, Wolff
Sizes 8 and 16: the Binder cumulants cross at 1.419±0.033, between T = 1.2 and 1.6
Estimate: Tc = 1.419±0.033, from the two largest sizes.
The error covers noise and where the vacancies fell, but not the bias from small sizes or wide strides.
END

# Both methods have the same placings, and four are too few to go without a warning.
expect_report --method both --sizes 4,8 --vacancies 0.1 --placings 4 \
  --sweeps 2030 T=3 T=2.2 T=1.4 <<'END'
Ising model: square lattice, periodic edges, couplings 1,1, vacancies 0.1
Start up, seed 1. Each step discards 500 sweeps and measures 2,030. Wolff discards 32 more.
Averages over 4 placings of the vacancies, with seeds 1 to 3001 in strides of 1000.

Size 4, 15 arrows, Metropolis
  T  h       m          |m|   energy    heat cap.  suscept.       Binder  domains  largest  tau  samples
  3  0  -0.008  0.559±0.006  -0.8764  0.478±0.009      0.43  0.445±0.006      2.2      78%  2.0      504
2.2  0  -0.107  0.797±0.009  -1.3775  0.795±0.019      0.44  0.595±0.004      1.7      90%  2.8      361
1.4  0  -0.118  0.982±0.001  -1.8109  0.223±0.015      0.04  0.663±0.000      1.1      99%  1.7      597

Size 4, 15 arrows, Wolff
  T  h       m          |m|   energy    heat cap.  suscept.       Binder  domains  largest  tau  samples
  3  0  -0.004  0.544±0.004  -0.8546  0.469±0.006      0.44  0.429±0.004      2.2      77%  1.0     1055
2.2  0   0.013  0.799±0.004  -1.3783  0.770±0.015      0.42  0.597±0.002      1.7      90%  0.9     1107
1.4  0   0.006  0.982±0.001  -1.8125  0.215±0.010      0.04  0.663±0.000      1.1      99%  0.7     1411

Size 8, 58 arrows, Metropolis
  T  h      m          |m|   energy    heat cap.  suscept.       Binder  domains  largest  tau  samples
  3  0  0.006  0.288±0.006  -0.7094  0.331±0.010      0.77  0.197±0.015      5.2      63%  4.6      222
2.2  0  0.086  0.613±0.019  -1.1709  0.976±0.023      1.72  0.531±0.013      3.9      80%  8.8      115
1.4  0  0.000  0.970±0.001  -1.7374  0.274±0.016      0.09  0.664±0.000      1.6      98%  4.2      239

Size 8, 58 arrows, Wolff
  T  h       m          |m|   energy    heat cap.  suscept.       Binder  domains  largest  tau  samples
  3  0   0.002  0.281±0.002  -0.7017  0.313±0.005      0.74  0.195±0.008      5.2      62%  0.7     1424
2.2  0  -0.001  0.606±0.004  -1.1660  0.956±0.015      1.76  0.527±0.004      4.0      81%  1.3      780
1.4  0  -0.015  0.971±0.001  -1.7386  0.278±0.007      0.09  0.664±0.000      1.6      99%  0.7     1519

m, energy, heat capacity and susceptibility are per arrow. ± is one standard error.
domains: how many groups of matching arrows. largest: the biggest one's share of the arrows.
tau: the autocorrelation time, in sweeps. samples: how many were effectively independent.
* marks fewer than 100 samples. Don't trust that row's errors.
± also covers the scatter between placings. tau and samples are the worst placing's.

Single flips against cluster flips, size 4
  T  Metropolis |m|    Wolff |m|  errors apart  Metropolis samples  Wolff samples  gain
  3     0.559±0.006  0.544±0.004           2.1                 504           1055  2.1x
2.2     0.797±0.009  0.799±0.004           0.3                 361           1107  3.1x
1.4     0.982±0.001  0.982±0.001           0.3                 597           1411  2.4x

Single flips against cluster flips, size 8
  T  Metropolis |m|    Wolff |m|  errors apart  Metropolis samples  Wolff samples  gain
  3     0.288±0.006  0.281±0.002           1.0                 222           1424  6.4x
2.2     0.613±0.019  0.606±0.004           0.6                 115            780  6.7x
1.4     0.970±0.001  0.971±0.001           0.4                 239           1519  6.3x

Transition, Metropolis
Sizes 4 and 8: the Binder cumulants don't clearly cross
No estimate. If there's a transition, try more placings, more sweeps or other temperatures.

Transition, Wolff
Sizes 4 and 8: the Binder cumulants cross at 1.650±0.054, between T = 1.4 and 2.2
Estimate: Tc = 1.650±0.054, from the two largest sizes.
The error covers noise and where the vacancies fell, but not the bias from small sizes or wide strides.
Careful: fewer than 5 placings give only a rough idea of their scatter. Try more.
END

# A temperature that's short in the worst placing is left out for all five.
expect_report --seed 56 --sizes 4,8 --vacancies 0.1 --placings 5 T=2.6..1.4/0.3 <<'END'
Ising model: square lattice, periodic edges, couplings 1,1, vacancies 0.1
Start up, seed 56. Each step discards 500 sweeps and measures 5,000.
Averages over 5 placings of the vacancies, with seeds 56 to 4056 in strides of 1000.

Size 4, 15 arrows, Metropolis
  T  h       m          |m|   energy    heat cap.  suscept.       Binder  domains  largest  tau  samples
2.6  0  -0.034  0.654±0.004  -1.0731  0.662±0.005      0.49  0.516±0.003      2.0      83%  2.4     1060
2.3  0  -0.041  0.763±0.004  -1.3038  0.766±0.008      0.46  0.579±0.002      1.8      88%  4.5      552
  2  0  -0.010  0.871±0.003  -1.5357  0.687±0.013      0.30  0.628±0.001      1.5      93%  2.9      849
1.7  0  -0.028  0.945±0.002  -1.7127  0.448±0.018      0.13  0.653±0.001      1.3      97%  3.5      721
1.4  0  -0.521  0.982±0.001  -1.8120  0.222±0.010      0.04  0.663±0.000      1.1      99%  1.9     1311

Size 8, 58 arrows, Metropolis
  T  h       m          |m|   energy    heat cap.  suscept.       Binder  domains  largest   tau  samples
2.6  0  -0.005  0.381±0.009  -0.8661  0.538±0.022      1.26  0.323±0.014      4.6      68%   6.1      408
2.3  0   0.027  0.518±0.013  -1.0645  0.843±0.020      1.81  0.456±0.013      4.1      75%  18.4      135
  2  0  -0.022  0.741±0.011  -1.3564  1.009±0.021      1.52  0.595±0.006      3.3      87%  12.4      201
1.7  0  -0.218  0.909±0.004  -1.6073  0.615±0.027      0.43  0.653±0.002      2.4      95%  27.8      *89
1.4  0  -0.582  0.970±0.001  -1.7333  0.284±0.010      0.10  0.664±0.000      1.6      99%   6.4      392

m, energy, heat capacity and susceptibility are per arrow. ± is one standard error.
domains: how many groups of matching arrows. largest: the biggest one's share of the arrows.
tau: the autocorrelation time, in sweeps. samples: how many were effectively independent.
* marks fewer than 100 samples. Don't trust that row's errors.
± also covers the scatter between placings. tau and samples are the worst placing's.

Transition, Metropolis
Sizes 4 and 8: the Binder cumulants cross somewhere between T = 1.4 and 2
Left out, with fewer than 100 independent samples: T = 1.7
Range: Tc is between 1.4 and 2, from the two largest sizes.
Temperatures in that range were left out, so there's no closer estimate. Try more sweeps.
END

# The picture is of the first placing, and the memory table is of the averaged m.
expect_report --picture --sizes 6 --vacancies 0.15 --placings 3 --warmup 0 \
  --sweeps 70 T=1,h=1..-1..1/0.5 <<'END'
Ising model: square lattice, periodic edges, couplings 1,1, vacancies 0.15
Start up, seed 1. Each step discards 0 sweeps and measures 70.
Averages over 3 placings of the vacancies, with seeds 1 to 2001 in strides of 1000.

Size 6, 31 arrows, Metropolis
T     h       m          |m|   energy     heat cap.  suscept.       Binder  domains  largest   tau  samples
1     1   0.999  0.999±0.001  -2.7161   0.030±0.021      0.00  0.667±0.000      1.0     100%  35.0       *1
1   0.5   0.997  0.997±0.001  -2.2104   0.058±0.025      0.01  0.666±0.000      1.0     100%   1.0      *35
1     0   0.993  0.993±0.004  -1.7054   0.086±0.043      0.02  0.666±0.000      1.1     100%  35.0       *1
1  -0.5   0.153  0.890±0.044  -1.4931   5.976±2.747      1.41  0.629±0.020      1.4      94%   9.1       *3
1    -1  -0.929  0.980±0.020  -2.6209   5.098±5.098      0.33  0.660±0.007      1.2      99%  35.0       *1
1  -0.5  -0.995  0.995±0.003  -2.2072   0.104±0.056      0.02  0.666±0.000      1.0     100%   2.5      *13
1     0  -0.988  0.988±0.004  -1.6974   0.140±0.070      0.03  0.665±0.001      1.1      99%   2.9      *11
1   0.5  -0.974  0.974±0.014  -1.1929   0.108±0.026      0.12  0.662±0.003      1.2      99%   2.6      *13
1     1   0.727  0.943±0.029  -2.3619  17.402±6.993      0.91  0.647±0.011      1.3      98%   7.2       *4

m, energy, heat capacity and susceptibility are per arrow. ± is one standard error.
domains: how many groups of matching arrows. largest: the biggest one's share of the arrows.
tau: the autocorrelation time, in sweeps. samples: how many were effectively independent.
* marks fewer than 100 samples. Don't trust that row's errors.
± also covers the scatter between placings. tau and samples are the worst placing's.

Last state, size 6, Metropolis, first placing: ██ up, ░░ down
████████  ██
██████  ████
████████████
████████  ██
████████████
    ████████

Memory of past fields, size 6
T  from h  to h  remanence  coercive field  loop area
1       1    -1      0.993          -0.571          -
1      -1     1     -0.988           0.786      2.618
END

# A second visit to a temperature isn't another placing.
expect_report --method wolff --sizes 6,12 --vacancies 0.1 --placings 7 \
  --sweeps 1030 T=2.3..1.5..2.3/0.4 <<'END'
Ising model: square lattice, periodic edges, couplings 1,1, vacancies 0.1
Start up, seed 1. Each step discards 500 sweeps and measures 1,030. Wolff discards 32 more.
Averages over 7 placings of the vacancies, with seeds 1 to 6001 in strides of 1000.

Size 6, 33 arrows, Wolff
  T  h       m          |m|   energy    heat cap.  suscept.       Binder  domains  largest  tau  samples
2.3  0   0.002  0.638±0.005  -1.1553  0.854±0.017      1.07  0.529±0.003      2.8      81%  1.1      481
1.9  0   0.028  0.860±0.005  -1.5230  0.771±0.023      0.54  0.633±0.002      2.1      93%  1.3      388
1.5  0  -0.009  0.965±0.002  -1.7400  0.330±0.018      0.11  0.662±0.000      1.4      98%  0.8      640
1.9  0   0.039  0.858±0.003  -1.5185  0.786±0.022      0.56  0.633±0.001      2.0      93%  1.5      350
2.3  0  -0.010  0.637±0.007  -1.1519  0.873±0.021      1.09  0.527±0.005      2.8      82%  1.5      353

Size 12, 130 arrows, Wolff
  T  h       m          |m|   energy    heat cap.  suscept.       Binder  domains  largest  tau  samples
2.3  0  -0.003  0.380±0.005  -1.0182  0.765±0.017      3.01  0.351±0.006      7.6      68%  1.4      359
1.9  0  -0.005  0.768±0.005  -1.4213  1.087±0.032      2.40  0.621±0.002      5.8      88%  1.6      314
1.5  0   0.001  0.951±0.001  -1.6893  0.373±0.012      0.17  0.664±0.000      3.1      97%  0.7      728
1.9  0   0.000  0.773±0.004  -1.4249  1.059±0.032      2.25  0.624±0.002      5.7      89%  1.6      314
2.3  0   0.000  0.381±0.005  -1.0165  0.762±0.016      2.95  0.354±0.009      7.6      68%  1.3      400

m, energy, heat capacity and susceptibility are per arrow. ± is one standard error.
domains: how many groups of matching arrows. largest: the biggest one's share of the arrows.
tau: the autocorrelation time, in sweeps. samples: how many were effectively independent.
* marks fewer than 100 samples. Don't trust that row's errors.
± also covers the scatter between placings. tau and samples are the worst placing's.

Transition, Wolff
Sizes 6 and 12: the Binder cumulants cross at 1.778±0.032, between T = 1.5 and 1.9
Estimate: Tc = 1.778±0.032, from the two largest sizes.
The error covers noise and where the vacancies fell, but not the bias from small sizes or wide strides.
END

# With no crossing, there's no warning about too few placings.
expect_report --method wolff --sizes 4,6 --vacancies 0.2 --placings 2 --sweeps 1030 T=4 T=3 <<'END'
Ising model: square lattice, periodic edges, couplings 1,1, vacancies 0.2
Start up, seed 1. Each step discards 500 sweeps and measures 1,030. Wolff discards 32 more.
Averages over 2 placings of the vacancies, with seeds 1 to 1001 in strides of 1000.

Size 4, 13 arrows, Wolff
T  h       m          |m|   energy    heat cap.  suscept.       Binder  domains  largest  tau  samples
4  0  -0.009  0.384±0.006  -0.4456  0.135±0.008      0.20  0.258±0.014      2.7      68%  0.6      866
3  0   0.000  0.485±0.006  -0.6493  0.297±0.009      0.35  0.368±0.009      2.4      72%  0.7      791

Size 6, 29 arrows, Wolff
T  h       m          |m|   energy    heat cap.  suscept.       Binder  domains  largest  tau  samples
4  0   0.014  0.257±0.004  -0.4422  0.126±0.004      0.24  0.132±0.019      4.5      59%  0.6      881
3  0  -0.002  0.345±0.011  -0.6309  0.271±0.016      0.51  0.243±0.024      4.0      66%  0.7      749

m, energy, heat capacity and susceptibility are per arrow. ± is one standard error.
domains: how many groups of matching arrows. largest: the biggest one's share of the arrows.
tau: the autocorrelation time, in sweeps. samples: how many were effectively independent.
* marks fewer than 100 samples. Don't trust that row's errors.
± also covers the scatter between placings. tau and samples are the worst placing's.

Transition, Wolff
Sizes 4 and 6: the Binder cumulants don't clearly cross
No estimate. If there's a transition, try more placings, more sweeps or other temperatures.
END

# One placing is reported as a plain run, and suggests more.
expect_report --seed 2 --method wolff --sizes 6,12 --vacancies 0.1 --placings 1 \
  --sweeps 1030 T=2.3..1.5/0.4 <<'END'
Ising model: square lattice, periodic edges, couplings 1,1, vacancies 0.1
Start up, seed 2. Each step discards 500 sweeps and measures 1,030. Wolff discards 32 more.

Size 6, 33 arrows, Wolff
  T  h       m          |m|   energy    heat cap.  suscept.       Binder  domains  largest  tau  samples
2.3  0  -0.039  0.635±0.013  -1.1425  0.851±0.035      1.06  0.528±0.010      2.8      81%  1.2      446
1.9  0  -0.018  0.844±0.007  -1.4863  0.783±0.046      0.61  0.628±0.003      2.1      92%  0.8      615
1.5  0  -0.001  0.964±0.002  -1.7256  0.330±0.030      0.11  0.662±0.001      1.4      98%  0.6      896

Size 12, 130 arrows, Wolff
  T  h       m          |m|   energy    heat cap.  suscept.       Binder  domains  largest  tau  samples
2.3  0  -0.002  0.354±0.007  -0.9890  0.687±0.030      2.71  0.326±0.016      7.8      66%  0.8      683
1.9  0  -0.004  0.738±0.011  -1.3855  1.106±0.068      2.80  0.607±0.006      5.7      88%  1.7      309
1.5  0  -0.007  0.951±0.002  -1.6740  0.379±0.021      0.18  0.664±0.000      3.1      98%  0.6      873

m, energy, heat capacity and susceptibility are per arrow. ± is one standard error.
domains: how many groups of matching arrows. largest: the biggest one's share of the arrows.
tau: the autocorrelation time, in sweeps. samples: how many were effectively independent.
* marks fewer than 100 samples. Don't trust that row's errors.

Transition, Wolff
Sizes 6 and 12: the Binder cumulants cross at 1.734±0.037, between T = 1.5 and 1.9
Estimate: Tc = 1.734±0.037, from the two largest sizes.
The error covers noise, but not the bias from small sizes or wide strides.
Careful: where the vacancies fell can matter more than that error. Try --placings 10.
END
