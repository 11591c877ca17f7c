#!/bin/sh
# Tests what the built program, $PROGRAM, says of the transition in real runs.
set -eu
. "$(dirname "$0")/helpers.sh"

# This is README.md's first example.
expect_ending Transition --method wolff --sizes 8,16,32 T=2.6..2/0.1 <<'END'
Transition, Wolff
Sizes 8 and 16: the Binder cumulants cross at 2.252±0.007, between T = 2.2 and 2.3
Sizes 16 and 32: the Binder cumulants cross at 2.275±0.005, between T = 2.2 and 2.3
Estimate: Tc = 2.275±0.005, from the two largest sizes.
The error covers noise, but not the bias from small sizes or wide strides.
END

# The answer is 1.519, and interpolating across the four that are left out would give 1.752±0.036.
expect_ending Transition --shape honeycomb --sizes 6,12 T=2.2..1/0.1 <<'END'
Transition, Metropolis
Sizes 6 and 12: the Binder cumulants cross somewhere between T = 1.4 and 1.9
Left out, with fewer than 100 independent samples: T = 1.5, 1.6, 1.7, 1.8
Range: Tc is between 1.4 and 1.9, from the two largest sizes.
Temperatures in that range were left out, so there's no closer estimate. Try more sweeps.
END

# Each method is judged by what was left out for it.
expect_ending Transition --sizes 8,16 --method both T=2.7..1.9/0.2 <<'END'
Transition, Metropolis
Sizes 8 and 16: the Binder cumulants cross somewhere between T = 2.1 and 2.7
Left out, with fewer than 100 independent samples: T = 2.3, 2.5
Range: Tc is between 2.1 and 2.7, from the two largest sizes.
Temperatures in that range were left out, so there's no closer estimate. Try more sweeps.

Transition, Wolff
Sizes 8 and 16: the Binder cumulants cross at 2.239±0.008, between T = 2.1 and 2.3
Estimate: Tc = 2.239±0.008, from the two largest sizes.
The error covers noise, but not the bias from small sizes or wide strides.
END

# Each pair of sizes is judged by its own range, and only the largest pair decides for Tc.
expect_ending Transition --sizes 4,6,12 --seed 42 T=3..1.8/0.2 <<'END'
Transition, Metropolis
Sizes 4 and 6: the Binder cumulants cross somewhere between T = 2 and 2.8
Sizes 6 and 12: the Binder cumulants cross at 2.272±0.056, between T = 1.8 and 2.4
Left out, with fewer than 100 independent samples: T = 2.6
Estimate: Tc = 2.272±0.056, from the two largest sizes.
The error covers noise, but not the bias from small sizes or wide strides.
END

expect_ending Transition --sizes 4,6,12 --seed 29 T=3..1.8/0.2 <<'END'
Transition, Metropolis
Sizes 4 and 6: the Binder cumulants cross at 2.186±0.064, between T = 2 and 2.4
Sizes 6 and 12: the Binder cumulants cross somewhere between T = 2 and 2.8
Left out, with fewer than 100 independent samples: T = 2.6
Range: Tc is between 2 and 2.8, from the two largest sizes.
Temperatures in that range were left out, so there's no closer estimate. Try more sweeps.
END

# A temperature that's left out elsewhere withholds nothing.
expect_ending Transition --sizes 4,8 --sweeps 2000 --seed 4 T=3..1.8/0.4 T=0.3 <<'END'
Transition, Metropolis
Sizes 4 and 8: the Binder cumulants cross at 2.366±0.083, between T = 1.8 and 2.6
Left out, with fewer than 100 independent samples: T = 0.3
Estimate: Tc = 2.366±0.083, from the two largest sizes.
The error covers noise, but not the bias from small sizes or wide strides.
END

# With vacancies, the warning is about the range.
expect_ending Transition --sizes 8,16 --vacancies 0.05 T=2.7..1.7/0.2 <<'END'
Transition, Metropolis
Sizes 8 and 16: the Binder cumulants cross somewhere between T = 1.9 and 2.5
Left out, with fewer than 100 independent samples: T = 2.1, 2.3
Range: Tc is between 1.9 and 2.5, from the two largest sizes.
Temperatures in that range were left out, so there's no closer estimate. Try more sweeps.
Careful: where the vacancies fell can move that range. Try --placings 10.
END

# Tc is 4.512. Both sizes start stuck in two domains, and the curves cross where the smaller's melt.
expect_ending Transition --shape cubic --sizes 4,8 --start random --seed 79 T=1..6/0.5 <<'END'
Transition, Metropolis
Sizes 4 and 8: the Binder cumulants cross between T = 1 and 1.5, but cross back by T = 2.5
Left out, with fewer than 100 independent samples: T = 2
No estimate. Noise or a stuck domain can do that. Try cooling, or more sweeps.
END

# A transition is looked for just below a percolation limit, and not at it.
expect_ending Transition --shape triangular --method wolff --sizes 4,6 --vacancies 0.499999 \
  --sweeps 1000 T=2 T=1 <<'END'
Transition, Wolff
Sizes 4 and 6: the Binder cumulants don't clearly cross
No estimate. If there's a transition, try more sweeps or other temperatures.
END

expect_ending Transition --shape triangular --method wolff --sizes 4,6 --vacancies 0.5 \
  --sweeps 1000 T=2 T=1 <<'END'
Transition, Wolff
No estimate: a large magnet of this kind is only lines or islands, which never order.
END
