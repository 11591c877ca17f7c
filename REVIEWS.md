# Reviews

## 2027-01-09, at b931a98
I tried the 24 given cases, which all match. I compared 96 small magnets with exact sums over their
states, for every shape, edge and method, with fields and mixed couplings, and they agree. I also tried
extreme and malformed numbers, refusals, a full or closed output, field loops, placings against their
seeds' own runs, and large runs (size 1024, 100,000 steps, 30,000 placings, 10 million sweeps). Nothing
panicked or was slow. Two bugs showed when I ran ordinary schedules over many seeds and scales.

### Bug 1: one size reports a peak far out on the tail, when the real one is left out
    magnet --sizes 32 --seed 4 T=3..2/0.05

    Size 32: the susceptibility peaks at T = 2.7, between T = 2.65 and 2.75
    Left out, with fewer than 100 independent samples: T = 2.15, 2.2, 2.25, 2.3, 2.35, 2.4, 2.45, 2.5, 2.55, 2.6
    Rough estimate: Tc is near 2.7, from one size.
    A small lattice shifts the peak. …

The report's own table has a susceptibility of 3.56 at 2.7, and 22.05 at 2.3. A long Wolff run puts this
size's peak at 2.34, and Tc is 2.269. So the value is 19% off, the range misses both, and the last line
blames the lattice. The right answer is no value, and a range that holds the peak. Of seeds 1 to 20, 18
give one, such as 2.1 to 2.6, and seeds 4 and 16 say 2.7. The ticket's rule, on every row, gives 2.3.

- With the default seed, `--sizes 32 T=2.2..3/0.02` says "Rough range: Tc is between 2.58 and 2.66",
  though its table has 22.71 at 2.3 and about 4 in that range. Seeds 4, 5, 7 and 12 give a value from
  2.56 to 2.66, so 5 of the first 12 seeds are wrong.
- `--sizes 32 --seed 4 T=3..2.35/0.05` is highest at its lowest temperature, for which the ticket says
  that there's no peak. It too says "Tc is near 2.7".

This keeps to the letter of NOTES.md, whose open question doesn't mention it. It's a wrong answer
however that question is settled.

### Bug 2: with a small coupling, Tc is rounded out of its own range, with an error of zero
    magnet --method wolff --sizes 8,16 --couplings 0.001 T=0.0026..0.002/0.0001

    Sizes 8 and 16: the Binder cumulants cross at 0.002±0.000, between T = 0.0022 and 0.0023
    Estimate: Tc = 0.002±0.000, from the two largest sizes.

The right answer is 0.002252±0.000007, since the same run in units of J, `--couplings 1 T=2.6..2/0.1`,
gives 2.252±0.007. The printed value is 11% low, and outside the range beside it. A student who works in
eV could give such numbers, NOTES.md allows them, and the CSV has no Tc to fall back on. At a coupling of
0.01 it prints 0.023±0.000, and at 0.0001, with `T=0.00026..0.0002/0.00001`, it prints "Tc = 0.000±0.000".

### For the owner to decide
- **Should noise count as a peak?** `T=3..3.5/0.02` has no transition in it, and no starred row, but says
  "Tc is near 3.02", because 1.29±0.08 beats 1.25±0.08. Nine of 20 seeds give such a value, as do nine
  for `T=1.5..2/0.02`. That's the ticket's rule, and nothing warns of it.
- **Should it say "has no peak" when the peak was left out?** `T=3..2.2/0.2` does, under a table that has
  3.75, 6.36 and 2.05 at 2.6, 2.4 and 2.2. The last two are listed as left out. Giving no estimate follows
  SPEC.md, but a student is told something that the table denies.
- **Should the report warn of errors that are too small just below Tc?** Only README.md does. For `T=2.1`,
  126 of 150 seeds have an unstarred row. Of those, 20 have a Binder cumulant, and 35 a susceptibility,
  more than three errors from a long Wolff run's.
- **Should uncoupled layers be told that there's no estimate?** `--method wolff --shape cubic --couplings
  1,1,0 T=3..1.8/0.2` gave none for 12 seeds, with `--sizes 8` or `--sizes 4,8`, and advised more sweeps
  or other temperatures. Each layer orders at 2.269, but they point independently, so that can't help.

With one placing of 20% vacancies, Tc ran from 1.18 to 1.65 over 12 seeds, with errors of about 0.02.
README.md names that gap, and the report warns of it.

## 2027-01-09, a second look, at 524f7d8
I looked where the review above didn't: the memory table on strides that miss zero, heating from a
random start, very low temperatures, open edges with vacancies, unequal couplings, pictures against the
domain columns, and memory on long schedules. Crossings ran for 24 to 400 seeds each. What held:
couplings 1,0.1 come within 2.5% of the exact Tc, the errors from repeated visits and from ten placings
cover the scatter over 40 seeds, one core gives the same report as four, and memory is about what NOTES.md
says (size 4096, 400,000 steps). Nothing panicked or was slow. Bugs 1 and 2 are still open, and there are two more.

### Bug 3: a field sweep that steps over zero reports a false remanence, even none at all
    magnet T=2,h=0.5..-0.5..0.5/0.2

    T  from h  to h  remanence  coercive field  loop area
    2     0.5  -0.5      0.000           0.000          -
    2    -0.5   0.5      0.001           0.000     -0.001

The right remanence is ±0.91, or a dash, since the run never measured it. The magnet is below Tc, its own
table has m = 0.934 at h = 0.1, and the exact value with no field is 0.911. The same sweep with a stop at
zero, `T=2,h=0.5..0..-0.5..0..0.5/0.2`, gives 0.906 and -0.911. So a student is told that an ordered magnet has
no memory. No row is starred, and neither the report, README.md nor NOTES.md warns of it.

- Seeds 1 to 8 all give a remanence within 0.13 of zero. `T=1.8,h=1..-1..1/0.4` does too, for 0.957.
- `T=2,h=1..-1..1/0.15` gives 0.212 on the way down and -0.900 on the way up. With seeds 3, 5 and 8, the
  first has the wrong sign, as in -0.244.
- The zeros for the coercive field and the loop area mislead as well. The run shows only that the magnet
  turned somewhere within one stride.

### Bug 4: heating from a random start can give a precise Tc where a stuck domain melts
    magnet --shape cubic --sizes 4,8 --start random --seed 79 T=1..6/0.5

    Sizes 4 and 8: the Binder cumulants cross at 1.400±0.004, between T = 1 and 1.5
    Estimate: Tc = 1.400±0.004, from the two largest sizes.

The right answer is about 4.5, or no estimate. Tc is 4.512, and the same command with `--start up` gives
4.521±0.061. The report's own tables have both sizes ordered at T = 2.5 to 4, and their cumulants cross
at about 4.5, in unstarred rows. At T = 1 both sizes are stuck in two domains, yet those rows count as
1,563 and 2,122 independent samples. The last line blames only small sizes and wide strides.

That's 1 seed of 400. Vacancies make it more common:
- `--sizes 8,16 --vacancies 0.2 --start random --seed 47 T=0.2..2.6/0.2` says 0.324±0.006, where Wolff
  gives 1.442±0.013 on the same vacancies, so their placing isn't to blame. Of 300 seeds, 3 give a value
  near 0.3, and 3 more give a range that ends at 0.8 or below.
- `--sizes 8,16 --edges open --vacancies 0.1 --start random --seed 20 T=0.2..2.6/0.1` says "Tc is between
  0.2 and 0.4", where Wolff gives 2.206±0.047. Of 200 seeds, 7 give a range that ends below 1.

README.md says that errors can't allow for what a run never saw, but these runs did see the ordered
magnet, and give a Tc far below it.

### For the owner to decide
- **Should a stuck magnet's row be starred?** With the default seed, `--shape cubic --sizes 8 --start random
  T=1.5` has |m| = 0.004±0.000 from 1,711 samples and no star, where Wolff gives 0.999. Four of 30 seeds
  do that. README.md warns only of errors that are two or three times too small, just below Tc.
- **Should the domain columns of a short quench match its picture?** README.md's quench example says 43.0
  domains, the largest 42%, above a picture that has 7, the largest 61%. Domains are counted on every tenth
  sweep, as NOTES.md says, but with `--sweeps 10` that's the first sweep alone, and the picture is the last.
- **Should very unequal couplings get a warning?** `--method wolff --sizes 8,16 --couplings 1,0.01 --seed 30
  T=1..0.2/0.05` says 0.247±0.016, and the exact Tc is 0.509. Longer runs say 0.25 to 0.26, so it's the bias
  from small sizes that the report mentions, but here it's a factor of two.
- **Should the fix for bug 2 cover the other columns?** `--couplings 0.001
  T=0.0015,h=0.001..-0.001..0.001/0.0001` prints both coercive fields as 0.000, and the CSV doesn't have
  them. In kelvin, `--method wolff --couplings 460 T=1400..800/100` prints every susceptibility as 0.00 or
  0.01, so its peak can't be checked against the table, as README.md advises.

## 2027-01-09, since those reviews
Bugs 1 to 4 are fixed. That also settles the questions on noise as a peak, the words "has no peak", a
stuck magnet's row, and rounding in the other columns. README.md gives the limits that remain.
