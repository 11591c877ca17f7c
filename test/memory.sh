#!/bin/sh
# Tests the memory table that the built program, $PROGRAM, gives for real field sweeps.
set -eu
. "$(dirname "$0")/helpers.sh"

# The true remanence is 0.911, but the magnet turns within the stride from 0.1 to -0.1.
expect_ending Memory T=2,h=0.5..-0.5..0.5/0.2 <<'END'
Memory of past fields, size 16
T  from h  to h  remanence  coercive field  loop area
2     0.5  -0.5          -               -          -
2    -0.5   0.5          -               -     -0.001
A stride stepped over h = 0, so a remanence is missing. Stop there, as in h=1..0..-1/0.3.
END

# The same sweep, with stops at zero.
expect_ending Memory T=2,h=0.5..0..-0.5..0..0.5/0.2 <<'END'
Memory of past fields, size 16
T  from h  to h  remanence  coercive field  loop area
2     0.5  -0.5      0.906          -0.098          -
2    -0.5   0.5     -0.911           0.098      0.365
END
