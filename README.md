# Magnet on a Lattice

`magnet` runs the Ising model, E = −Σ J s s′ − h Σ s, through a schedule of temperatures and fields,
with Metropolis single flips or Wolff cluster flips. It reports magnetization, heat capacity, domains,
the memory of past fields, and the temperature at which order disappears.

Build it with `stet build -o tmp/magnet`, and then try these. Each takes a few seconds at most.

    # Cool one size, and read a rough transition off the susceptibility's peak. It's at 2.4.
    tmp/magnet --method wolff T=3..1.8/0.2

    # Cool three sizes, and locate the transition. The exact answer is 2.269.
    tmp/magnet --method wolff --sizes 8,16,32 T=2.6..2/0.1

    # See single flips slow down near the transition, where cluster flips don't.
    tmp/magnet --method both --sizes 32 T=3..2/0.25

    # Sweep the field down and back, for the remanence, coercive field and loop area.
    tmp/magnet --sizes 32 --warmup 0 --sweeps 50 T=1.5,h=1..-1..1/0.05

    # Quench a magnet that has vacancies, and look at its domains.
    tmp/magnet --picture --sizes 32 --vacancies 0.03 --start random --warmup 0 --sweeps 10 T=1

    # Locate the transition with 20% vacancies, averaged over ten placings of them.
    tmp/magnet --method wolff --sizes 8,16 --vacancies 0.2 --placings 10 T=2..1/0.2

    # Heat and then cool a honeycomb, with every number and its error as CSV.
    tmp/magnet --csv --shape honeycomb T=1..2..1/0.1

A schedule is one or more parts, which run in order on the same arrows. A part sets `T`, `h`, or both
with a comma between them, and what it leaves out stays as it was. The field starts at 0. One of the
two may be a range, as in `FROM..TO/STRIDE`, with more turning points if you like. So
`h=0.2,T=3..1/0.5 h=0` cools in a field, and then switches it off.

`--help` lists the options. The exit code is 2 for a refused command, 3 if the results couldn't be
written, 102 if memory was refused, and 141 if a pipe's reader left early, as `head` does.

| `--shape` | Sites at size L | `--couplings`, if each is given | Transition at J = 1 |
|-|-|-|-|
| chain | L | x | none |
| square | L² | x, y | 2.269 |
| triangular | L² | x, y, diagonal | 3.641 |
| honeycomb | 2L² | its three directions | 1.519 |
| cubic | L³ | x, y, z | 4.512 |

## Reading the results
- The transition is where the Binder cumulants of two sizes cross, with no field. A temperature is
  left out, and listed, if any size had fewer than `--min-samples` independent samples there.
- If a left-out temperature is inside a crossing's range, you get that range and no value. Each method
  and each pair of sizes is judged by itself, and the two largest sizes decide for Tc. For a value, use
  more sweeps or cluster flips.
- If the larger size is again more ordered, by three errors, at a kept temperature above a crossing, that
  pair has no crossing. You're told the lowest temperature by which the curves cross back.
- A magnet can get stuck in domains, above all in a cold run from `--start random`. It can then have an
  unstarred row, and give a false Tc if no hotter row contradicts it. Try cooling instead.
- One size gives only a rough estimate: the temperature with no field at which the susceptibility is
  highest. Its range ends at the nearest ones, below and above, where it's lower by more than three
  errors of the difference. Without both, there's no clear peak. Noise can still occasionally pass for a
  peak, so try another seed. A small lattice shifts the peak, so the first example says 2.4 for 2.269.

      Transition, Wolff
      Size 16: the susceptibility peaks at T = 2.4, between T = 2.2 and 2.6
      Rough estimate: Tc is near 2.4, from one size.
      A small lattice shifts the peak. For an estimate with an error, compare sizes, as in --sizes 8,16,32.

- Temperatures with too few samples are left out of the peak too, and listed. If one is inside the
  peak's range, you get that range and no value, as the first example does with single flips.
- A remanence needs a step at h = 0. If a stride steps over zero, you get a dash for it, and for a
  coercive field that would come from the same stride, and the memory table ends by saying so. Stop at
  zero, as in `h=1..0..-1/0.3`. Coercive fields and loop areas are only as fine as the stride.
- You can give couplings, temperatures and fields in any one unit. If the strongest coupling is below 1,
  energies, coercive fields, loop areas and Tc get more decimals, and from 10 up the susceptibility does.
  The error of a crossing or Tc is never rounded to zero.
- Samples and errors are estimated from the run itself, so they can't allow for what it never saw.
  Just below the transition, single flips can miss a rare reversal of the whole magnet, and their
  errors are then two or three times too small. Use cluster flips there, or many more sweeps.
- The sample count ignores the sign of m. Below the transition, single flips keep one sign for a long
  time, so their m and its error describe that sign, and not the Boltzmann average of 0. Compare |m|.
- By default, each size has one random placing of vacancies. That can move the transition by ten times
  its error, so use `--placings N` to average over five or more. Each error is then the larger of the
  scatter between the placings and their noise, and `tau` and `samples` are the worst placing's. If one
  placing has too few samples at a temperature, it's left out for all of them.
- To rerun one placing alone, drop `--placings` and give its seed. Counting from 0, placing k has the
  seed plus 1000k, so the fourth in the example above is `--seed 3001`. Two averages can share placings
  if their seeds differ by a multiple of 1000.
- There's no estimate for a magnet that falls into lines or islands as it grows: a chain, a lattice
  with only one coupled axis, a honeycomb with only two, or one with too many vacancies. That's about
  30% for a honeycomb, 50% for a triangular lattice, 69% for a cubic one, and 41% with two coupled axes.

## What's proved and what's tested
**Proved,** for runs that finish. Reading the command line, the arithmetic of a mean, and printing the
results are only tested, for all of these rules.
- The running counts of up arrows and mismatched bonds, and the number of bonds on each axis, always
  equal a full recount. So do the sums Σ s and Σ s s′ that give the magnetization and the energy. That
  the bonds are the right ones for each shape, and the arithmetic on those sums, are only tested.
- A well-formed command is refused exactly when it asks for cluster flips and has a field at some step
  or a negative coupling. Cluster flips are never set up under such conditions.
- Each method leaves a temperature out of its transition estimate exactly when one of its readings
  there, with no field, has fewer than `--min-samples` samples, at any size or placing. Its crossings
  come only from its readings with no field at the other temperatures. Finding a crossing among them is
  only tested.
- A crossing has no value exactly when one of that method's left-out temperatures is strictly inside
  its range. Its range, and any value that it has, are what they'd be if those temperatures had never
  been measured. Taking Tc from the two largest sizes' crossing is only tested.
- A crossing that's found stands exactly when the larger size isn't more ordered by three errors at any
  kept temperature above it. Otherwise the lowest such temperature is named. Working out how much more
  ordered it is at each temperature, and with what error, is only tested.
- With one size, the peak is chosen among the kept temperatures: those with no field that aren't left
  out. It's the one with the highest mean susceptibility, or the lowest such on a tie. Its range ends at
  the nearest kept one on each side that's lower by more than three errors of the difference. There's no
  peak exactly when it lacks one of those, so a rough estimate is never the lowest or highest temperature.
  It has no value exactly when a left-out temperature is strictly inside its range. The error of a
  temperature's mean, and that this search gets the right method's rows and left-out temperatures, are
  only tested.
- A remanence is the m of a step with no field, at that row's temperature. Which such step it is, and
  that a stretch which stops at zero gets one, are only tested.
- No crossing is looked for in a chain, or with a negative coupling. Another shape with no vacancies and
  all couplings positive is never ruled out. That the same goes for one size's peak is only tested. So is
  which other magnets fall into lines or islands: at each limit on vacancies and a millionth below it,
  and against large lattices at seven shares of vacancies.
- A reading's sample count comes from the lower of the counts for |m| and the energy, or from |m|
  alone if the energy is found never to change. Recording those two series, estimating their counts
  and rounding down are only tested.
- Each size is run with each method once for each placing, and placing k is the run that the seed plus
  1000k gives alone.
- With several placings, a row averages one reading from each. Its m, |m|, energy, heat capacity,
  susceptibility and Binder cumulant are their plain means, with errors that are never below the scatter
  or the noise. Its sample count is their lowest, and it has no cumulant exactly when one of them has
  none. The rest is only tested: that the readings are all of one size and method, the other columns,
  that a single placing's values reach its row unchanged, and the averaging of cumulants for a crossing.
- Each run has one reading for each step, in the schedule's order. A step is handed the arrows that the
  last one left, and its flips are set up with its temperature and field and the chosen couplings. It
  makes as many sweeps as were asked for, plus Wolff's extra ones, and records `--sweeps` samples. It
  isn't proved that the warm-up comes before the samples, or that a run reported as Wolff uses cluster
  flips. Both are only tested.
- At each size and placing, both methods start from the same magnet, with the same bonds and first
  arrows. That it has the vacancies and the start that were asked for is only tested.

**Checked by the compiler:** nothing reads the clock or the system's random numbers, and only
src/main.stet does input or output.

**Tested:**
- That the flips give Boltzmann averages isn't proved. Both kinds are tested against the exact
  probabilities of small magnets, and from the options to the exact averages for every shape and kind
  of edge, with vacancies. Single flips' chances are tested against the exact change in energy, and
  their errors against the scatter over many seeds.
- Each shape's bonds, axis by axis, against a model of where its sites are in space.
- The transitions in the table above, and Onsager's solution.
- That a seed repeats its report, and that other sizes and methods don't change a run.
- The CSV of several placings, against averaging their seeds' own CSVs by hand.
- The peak in the report, for generated schedules with ties, errors, fields and short rows, against a
  model. On made-up curves with up to two errors of noise, a range always holds the true peak.
- The remanence and the coercive field, for generated sweeps that pause, stop at zero or step over it.
- That Tc, its error and the tables keep their digits in units from 10⁻⁵ to 10¹¹.
- Domains, field loops, schedules and the output.

**Checked at run time:** the range of each number on the command line, that a Wolff sweep has at least
one cluster, and any index or sum that the compiler couldn't prove safe.
