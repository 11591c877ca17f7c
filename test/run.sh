#!/bin/sh
# Tests the built program, $PROGRAM, on large runs and real output. It runs in an empty folder.
set -eu

"$PROGRAM" --help | grep -q usage

# A million arrows, in clusters that span the lattice.
"$PROGRAM" --sizes 1024 --method both --warmup 1 --sweeps 5 T=2 > out
grep -q '1,048,576 arrows, Wolff' out

# A long series, and a long schedule.
"$PROGRAM" --sizes 4 --sweeps 1000000 T=2 > out
grep -q 'measures 1,000,000' out
"$PROGRAM" --csv --sizes 2 --warmup 0 --sweeps 5 T=1..2/0.0001 > out
[ "$(wc -l < out)" -eq 10002 ]

# A long schedule of one size, with many temperatures that are kept and many that are left out. With
# few sweeps no peak stands clear of the errors, and with more, one does.
"$PROGRAM" --sizes 2 --warmup 0 --sweeps 20 --min-samples 5 T=0.1..10/0.0001 > out
grep -q '^Size 2: the susceptibility has no clear peak' out
grep -q '^Left out, with fewer than 5 ' out
"$PROGRAM" --sizes 2 --warmup 0 --sweeps 60 --min-samples 30 T=0.1..10/0.0001 > out
grep -q '^Size 2: the susceptibility peaks' out
grep -q '^Left out, with fewer than 30 ' out

# Many placings.
"$PROGRAM" --sizes 3,4 --method both --vacancies 0.2 --placings 20000 --warmup 0 --sweeps 20 \
  --min-samples 1 T=3..1/1 > out
grep -q '^Averages over 20,000 placings of the vacancies, with seeds 1 to 19999001 ' out

# Runs share the cores, and still repeat exactly.
"$PROGRAM" --csv --sizes 4,6,8,12 --method both --vacancies 0.1 --sweeps 500 T=3..1/0.5 > first
"$PROGRAM" --csv --sizes 4,6,8,12 --method both --vacancies 0.1 --sweeps 500 T=3..1/0.5 > second
cmp first second

if [ -w /dev/full ]; then
  code=0
  "$PROGRAM" T=2 > /dev/full 2> err || code=$?
  [ "$code" -eq 3 ]
  grep -q 'the output is incomplete' err
fi
