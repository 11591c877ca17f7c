#!/bin/sh
# Compares the built program, $PROGRAM, with what's known about infinite lattices.
set -eu

# Fails unless the number $2 is within $4 of $3.
expect_near() {
  awk -v got="$2" -v want="$3" -v by="$4" \
    'BEGIN { exit !(got != "" && got - want <= by && want - got <= by) }' ||
    { echo "$1: expected $3 within $4, but got '$2'"; exit 1; }
}

# Takes the known temperature, the tolerance, and the program's arguments.
expect_transition() {
  known=$1
  tolerance=$2
  shift 2
  "$PROGRAM" --method wolff "$@" > out
  expect_near "$*" "$(sed -n 's/^Estimate: Tc = \([0-9.]*\).*/\1/p' out)" "$known" "$tolerance"
}

expect_transition 2.269 0.02 --sizes 16,32 T=2.6..2/0.1
expect_transition 3.641 0.03 --sizes 16,32 --shape triangular T=3.3..4/0.1
expect_transition 1.519 0.02 --sizes 12,24 --shape honeycomb T=1.8..1.3/0.1
expect_transition 4.512 0.04 --sizes 6,10 --shape cubic T=4.8..4.2/0.1
expect_transition 1.641 0.02 --sizes 16,32 --couplings 1,0.5 T=1.9..1.4/0.1

# A chain has no transition.
"$PROGRAM" --method wolff --shape chain --sizes 32,64 T=2..0.3/0.1 > out
grep -q '^No estimate' out

# Prints a column of the only row in the file out, without its error.
column() { awk -v at="$1" '$1 ~ /^[0-9]/ { sub(/±.*/, "", $at); print $at }' out; }

# Onsager's and Yang's solution of the square lattice.
for method in metropolis wolff; do
  "$PROGRAM" --method $method --sizes 32 --sweeps 20000 T=2 > out
  expect_near "$method |m|" "$(column 4)" 0.9113 0.003
  expect_near "$method energy" "$(column 5)" -1.7456 0.004
  expect_near "$method heat capacity" "$(column 6)" 0.7249 0.05
done

# A chain in a field has m = sinh(h/T) / sqrt(sinh²(h/T) + exp(-4J/T)).
"$PROGRAM" --shape chain --sizes 1000 T=2,h=0.5 > out
expect_near "chain m" "$(column 3)" 0.5661 0.005
