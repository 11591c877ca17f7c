#!/bin/sh
# Tests the rough transition that the built program, $PROGRAM, finds in real runs of one size.
set -eu
. "$(dirname "$0")/helpers.sh"

# The peak is given with the nearest temperatures that are clearly lower.
expect_ending Transition --method wolff --sweeps 2030 T=3..1.8/0.2 <<'END'
Transition, Wolff
Size 16: the susceptibility peaks at T = 2.4, between T = 2.2 and 2.6
Rough estimate: Tc is near 2.4, from one size.
A small lattice shifts the peak. For an estimate with an error, compare sizes, as in --sizes 8,16,32.
END

# Each method has its own section, and the schedule's order doesn't matter.
expect_ending Transition --seed 2 --method both --sizes 6 T=2.5 T=4 T=1.8 T=3.2 T=2.1 <<'END'
Transition, Metropolis
Size 6: the susceptibility peaks at T = 2.5, between T = 2.1 and 3.2
Rough estimate: Tc is near 2.5, from one size.
A small lattice shifts the peak. For an estimate with an error, compare sizes, as in --sizes 8,16,32.

Transition, Wolff
Size 6: the susceptibility peaks at T = 2.5, between T = 2.1 and 3.2
Rough estimate: Tc is near 2.5, from one size.
A small lattice shifts the peak. For an estimate with an error, compare sizes, as in --sizes 8,16,32.
END

# Visits are averaged. The highest single row is at 2.5.
expect_ending Transition --seed 23 --method wolff --sizes 8 --sweeps 530 T=2.2..2.8..2.2/0.1 <<'END'
Transition, Wolff
Size 8: the susceptibility peaks at T = 2.6, between T = 2.3 and 2.8
Rough estimate: Tc is near 2.6, from one size.
A small lattice shifts the peak. For an estimate with an error, compare sizes, as in --sizes 8,16,32.
END

# The row in a field has the highest susceptibility, and is passed over.
expect_ending Transition --sizes 6 T=1.8 T=2.2 T=4.5 T=2.8,h=0.02 T=3.6,h=0 <<'END'
Transition, Metropolis
Size 6: the susceptibility peaks at T = 2.2, between T = 1.8 and 4.5
Rough estimate: Tc is near 2.2, from one size.
A small lattice shifts the peak. For an estimate with an error, compare sizes, as in --sizes 8,16,32.
END

# One placing of the vacancies has a warning, and so do three.
expect_ending Transition --method wolff --sizes 12 --vacancies 0.1 \
  --sweeps 2030 T=2.6..1.4/0.3 <<'END'
Transition, Wolff
Size 12: the susceptibility peaks at T = 2, between T = 1.7 and 2.6
Rough estimate: Tc is near 2, from one size.
A small lattice shifts the peak. For an estimate with an error, compare sizes, as in --sizes 8,16,32.
Careful: where the vacancies fell can move that peak. Try --placings 10.
END

expect_ending Transition --method wolff --shape triangular --sizes 8 --vacancies 0.1 --placings 3 \
  --sweeps 2030 T=4.5..2.5/0.5 <<'END'
Transition, Wolff
Size 8: the susceptibility peaks at T = 3.5, between T = 3 and 4
Rough estimate: Tc is near 3.5, from one size.
A small lattice shifts the peak. For an estimate with an error, compare sizes, as in --sizes 8,16,32.
Careful: fewer than 5 placings give only a rough idea of their scatter. Try more.
END

# There's no peak at the lowest temperature, or at the highest.
expect_ending Transition --method wolff --sizes 8 --vacancies 0.1 --placings 5 \
  --sweeps 1030 T=4..3/0.5 <<'END'
Transition, Wolff
Size 8: the susceptibility has no clear peak
No estimate. If there's a transition, try more placings, more sweeps or other temperatures.
END

expect_ending Transition --method wolff --sizes 8 --sweeps 1030 T=1.6..2/0.2 <<'END'
Transition, Wolff
Size 8: the susceptibility has no clear peak
No estimate. If there's a transition, try more sweeps or other temperatures.
END

# The highest row, at 2.4, has too few samples, so there's only a range.
expect_ending Transition T=3..1.8/0.2 <<'END'
Transition, Metropolis
Size 16: the susceptibility peaks somewhere between T = 2 and 2.8
Left out, with fewer than 100 independent samples: T = 2.2, 2.4
Rough range: Tc is between 2 and 2.8, from one size.
Temperatures in that range were left out, so there's no closer estimate. Try more sweeps.
A small lattice shifts the peak. For an estimate with an error, compare sizes, as in --sizes 8,16,32.
END

# A temperature that's left out elsewhere withholds nothing.
expect_ending Transition --method wolff T=3..0.2/0.4 <<'END'
Transition, Wolff
Size 16: the susceptibility peaks at T = 2.6, between T = 2.2 and 3
Left out, with fewer than 100 independent samples: T = 0.2
Rough estimate: Tc is near 2.6, from one size.
A small lattice shifts the peak. For an estimate with an error, compare sizes, as in --sizes 8,16,32.
END

# Of the kept rows, noise makes the one at 2.7 the highest. The range has to reach across Tc, 2.269.
expect_ending Transition --sizes 32 --seed 4 T=3..2/0.05 <<'END'
Transition, Metropolis
Size 32: the susceptibility peaks somewhere between T = 2.1 and 2.8
Left out, with fewer than 100 independent samples: T = 2.15, 2.2, 2.25, 2.3, 2.35, 2.4, 2.45, 2.5, 2.55, 2.6
Rough range: Tc is between 2.1 and 2.8, from one size.
Temperatures in that range were left out, so there's no closer estimate. Try more sweeps.
A small lattice shifts the peak. For an estimate with an error, compare sizes, as in --sizes 8,16,32.
END

# There's no transition here, and the row at 3.02 beats the one at 3 by less than its error.
expect_ending Transition T=3..3.5/0.02 <<'END'
Transition, Metropolis
Size 16: the susceptibility has no clear peak
No estimate. If there's a transition, try more sweeps or other temperatures.
END
