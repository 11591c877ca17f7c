# Magnet on a Lattice

`magnet` is a command for students of statistical physics. It simulates the Ising model, in which a
magnet is a grid of arrows that each point up or down and prefer to match their neighbors. The energy is
E = −Σ J s s′ − h Σ s, where s is an arrow, J is a coupling and h is the field.

Its main job is to locate the transition, which is the temperature Tc at which order disappears. It also
measures magnetization, heat capacity, domains and the memory of past fields. It can flip single arrows
(Metropolis) or whole clusters (Wolff).

## Locate the transition
These commands build the program, and then cool square lattices of three sizes from T = 2.6 to 2, in
strides of 0.1. Like every example here, the run takes a few seconds at most.

    stet build -o tmp/magnet
    tmp/magnet --method wolff --sizes 8,16,32 T=2.6..2/0.1

It prints a table for each size, and then its estimate of Tc.

    Ising model: square lattice, periodic edges, couplings 1,1, vacancies 0
    Start up, seed 1. Each step discards 500 sweeps and measures 5,000. Wolff discards 32 more.

    Size 8, 64 arrows, Wolff
      T  h       m          |m|   energy    heat cap.  suscept.       Binder  domains  largest  tau  samples
    2.6  0   0.000  0.534±0.005  -1.1223  0.959±0.019      1.71  0.476±0.005      3.8      77%  1.0     2613
    2.5  0   0.001  0.604±0.005  -1.2235  1.122±0.021      1.75  0.524±0.004      3.7      80%  1.1     2179
    2.4  0   0.007  0.684±0.005  -1.3435  1.157±0.029      1.59  0.572±0.003      3.6      84%  1.3     1992
    2.3  0  -0.005  0.767±0.004  -1.4698  1.083±0.028      1.18  0.611±0.002      3.3      88%  1.2     2038
    2.2  0   0.009  0.817±0.004  -1.5630  1.099±0.033      1.00  0.627±0.002      3.1      91%  1.2     2100
    2.1  0   0.006  0.873±0.003  -1.6628  0.864±0.026      0.58  0.646±0.001      2.8      93%  0.9     2635
      2  0  -0.015  0.912±0.002  -1.7445  0.691±0.023      0.32  0.655±0.001      2.5      96%  0.9     2734

    Size 16, 256 arrows, Wolff
      T  h       m          |m|   energy    heat cap.  suscept.       Binder  domains  largest  tau  samples
    2.6  0  -0.001  0.305±0.003  -1.0439  0.780±0.019      3.79  0.281±0.008     10.6      65%  1.1     2369
    2.5  0   0.016  0.399±0.004  -1.1396  1.125±0.032      5.41  0.386±0.006     10.4      69%  1.1     2265
    2.4  0  -0.008  0.508±0.006  -1.2466  1.393±0.033      6.18  0.493±0.005     10.4      75%  1.7     1438
    2.3  0  -0.010  0.667±0.005  -1.4051  1.543±0.045      4.93  0.592±0.003     10.0      83%  2.1     1201
    2.2  0  -0.003  0.793±0.004  -1.5513  1.290±0.049      2.51  0.638±0.002      9.1      90%  1.6     1517
    2.1  0   0.013  0.869±0.002  -1.6609  0.960±0.027      0.84  0.657±0.000      8.2      94%  1.0     2444
      2  0   0.009  0.913±0.001  -1.7485  0.720±0.019      0.36  0.663±0.000      6.8      96%  0.8     3133

    Size 32, 1,024 arrows, Wolff
      T  h       m          |m|   energy    heat cap.  suscept.       Binder  domains  largest  tau  samples
    2.6  0  -0.002  0.152±0.002  -1.0310  0.708±0.018      4.87  0.071±0.017     36.0      55%  1.3     1984
    2.5  0  -0.004  0.201±0.002  -1.1064  0.881±0.020      8.17  0.169±0.012     34.7      57%  1.0     2531
    2.4  0   0.001  0.310±0.004  -1.2084  1.297±0.043     15.60  0.327±0.009     34.4      64%  2.7      915
    2.3  0   0.006  0.573±0.005  -1.3762  1.801±0.054     17.42  0.573±0.003     35.2      78%  2.4     1061
    2.2  0  -0.001  0.784±0.002  -1.5461  1.426±0.044      4.65  0.652±0.001     33.8      89%  1.5     1709
    2.1  0  -0.002  0.868±0.001  -1.6609  0.956±0.023      0.94  0.664±0.000     29.5      93%  0.9     2760
      2  0   0.005  0.911±0.001  -1.7454  0.735±0.018      0.39  0.666±0.000     24.6      96%  0.9     2684

    m, energy, heat capacity and susceptibility are per arrow. ± is one standard error.
    domains: how many groups of matching arrows. largest: the biggest one's share of the arrows.
    tau: the autocorrelation time, in sweeps. samples: how many were effectively independent.
    * marks fewer than 100 samples. Don't trust that row's errors.

    Transition, Wolff
    Sizes 8 and 16: the Binder cumulants cross at 2.252±0.007, between T = 2.2 and 2.3
    Sizes 16 and 32: the Binder cumulants cross at 2.275±0.005, between T = 2.2 and 2.3
    Estimate: Tc = 2.275±0.005, from the two largest sizes.
    The error covers noise, but not the bias from small sizes or wide strides.

Below Tc a larger lattice has the higher Binder cumulant, and above Tc it has the lower, so the two
curves cross at the transition. Here size 32 is ahead of size 16 at T = 2.2, and behind it at 2.3. The
estimate is 2.275±0.005, and the exact answer is 2.269.

Each row is one step of the schedule, and averages many sweeps. A sweep tries to flip about as many
arrows as the lattice has.

| Column | What it means |
|-|-|
| `T`, `h` | These are the temperature and the field. |
| `m` | The magnetization is the mean of the arrows, from −1 if all are down to 1 if all are up. |
| `\|m\|` | This is the magnetization without its sign, which measures order. |
| `energy` | This is the energy per arrow. |
| `heat cap.` | The heat capacity per arrow comes from the variance of the energy. |
| `suscept.` | The susceptibility per arrow comes from the variance of \|m\|, and peaks near Tc. |
| `Binder` | The cumulant 1 − ⟨m⁴⟩ / 3⟨m²⟩² is 2/3 in an ordered magnet, and 0 in a disordered one. |
| `domains` | This is the number of connected groups of matching arrows. |
| `largest` | This is the biggest domain's share of the arrows. |
| `tau` | The autocorrelation time says for how many sweeps the magnet resembles itself. |
| `samples` | This many sweeps were effectively independent. A star marks a row with too few. |

## Choose a schedule and a lattice
A schedule is one or more parts, which run in order on the same arrows. A part sets `T`, `h`, or both
with a comma between them, and what it leaves out stays as it was. The field starts at 0. One of the
two may be a range, as in `FROM..TO/STRIDE`, with more turning points if you like. So
`h=0.2,T=3..1/0.5 h=0` cools in a field, and then switches it off.

| `--shape` | Sites at size L | `--couplings`, if each is given | Transition at J = 1 |
|-|-|-|-|
| chain | L | x | none |
| square | L² | x, y | 2.269 |
| triangular | L² | x, y, diagonal | 3.641 |
| honeycomb | 2L² | its three directions | 1.519 |
| cubic | L³ | x, y, z | 4.512 |

You can give couplings, temperatures and fields in any one unit. If the strongest coupling is below 1,
energies, coercive fields, loop areas and Tc get more decimals, and from 10 up the susceptibility does.
The error of a crossing or Tc is never rounded to zero.

For plotting, `--csv` prints every reading and its error in place of the report, so there's no
transition or memory table. This example heats a honeycomb and then cools it.

    tmp/magnet --csv --shape honeycomb T=1..2..1/0.1

`--help` lists the other options. The exit code is 2 for a refused command, 3 if the results couldn't be
written, 102 if memory was refused, and 141 if a pipe's reader left early, as `head` does.

## Reading the results
### When you compare sizes
Only the steps with no field count toward the transition. Each method and each pair of sizes is judged
by itself, and the two largest sizes decide for Tc.

- A temperature is left out, and listed, if any size had fewer than `--min-samples` independent samples
  there. If one is inside a crossing's range, you get that range and no value. For a value, use more
  sweeps or cluster flips.
- If the larger size is again more ordered, by three errors, at a kept temperature above a crossing, that
  pair has no crossing. You're told the lowest temperature by which the curves cross back.
- A magnet can get stuck in domains, above all in a cold run from `--start random`. It can then have an
  unstarred row, and give a false Tc if no hotter row contradicts it. Try cooling instead.

### When you run one size
    tmp/magnet --method wolff T=3..1.8/0.2

One size gives only a rough estimate, so this report ends as follows.

    Transition, Wolff
    Size 16: the susceptibility peaks at T = 2.4, between T = 2.2 and 2.6
    Rough estimate: Tc is near 2.4, from one size.
    A small lattice shifts the peak. For an estimate with an error, compare sizes, as in --sizes 8,16,32.

- The estimate is the temperature with no field at which the susceptibility is highest. A small lattice
  shifts that peak, which is why the example says 2.4 for 2.269.
- Its range ends at the nearest temperatures, below and above, where the susceptibility is lower by more
  than three errors of the difference. Without both, there's no clear peak. Noise can still occasionally
  pass for a peak, so try another seed.
- Temperatures with too few samples are left out of the peak too, and listed. If one is inside the
  peak's range, you get that range and no value, as this example does with single flips.

### When you change the shape or the couplings
- There's no estimate for a magnet that falls into lines or islands as it grows: a chain, a lattice
  with only one coupled axis, a honeycomb with only two, or one with too many vacancies. That's about
  30% for a honeycomb, 50% for a triangular lattice, 69% for a cubic one, and 41% with two coupled axes.
- Uncoupled cubic layers, as with `--couplings 1,1,0`, point independently. So expect no estimate,
  however many sweeps are made.
- Very unequal couplings need large sizes. With `--couplings 1,0.01`, sizes 8 and 16 give about 0.25,
  where Tc is 0.509.
- With a negative coupling, there's no estimate, and cluster flips are refused.

### When you compare single flips with cluster flips
    tmp/magnet --method both --sizes 32 T=3..2/0.25

This adds a table which shows that single flips slow down near the transition, where cluster flips
don't. Its `gain` is how many times more independent samples Wolff got from as many sweeps.

- Samples and errors are estimated from the run itself, so they can't allow for what it never saw.
  Just below the transition, single flips can miss a rare reversal of the whole magnet, and their
  errors are then two or three times too small. Use cluster flips there, or many more sweeps.
- The sample count ignores the sign of m. Below the transition, single flips keep one sign for a long
  time, so their m and its error describe that sign, and not the Boltzmann average of 0. Compare |m|.

### When you add vacancies
    tmp/magnet --method wolff --sizes 8,16 --vacancies 0.2 --placings 10 T=2..1/0.2

This leaves 20% of the sites empty, and averages over ten random placings of those vacancies.

- By default, each size has one placing. That can move the transition by ten times its error, so use
  `--placings N` to average over five or more.
- Each error is then the larger of the scatter between the placings and their noise, and `tau` and
  `samples` are the worst placing's. If one placing has too few samples at a temperature, it's left out
  for all of them.
- To rerun one placing alone, drop `--placings` and give its seed. Counting from 0, placing k has the
  seed plus 1000k, so the fourth in this example is `--seed 3001`. Two averages can share placings if
  their seeds differ by a multiple of 1000.

### When you sweep the field
    tmp/magnet --sizes 32 --warmup 0 --sweeps 50 T=1.5,h=1..-1..1/0.05

This adds a table of the magnet's memory. The remanence is the m that's left when the field reaches
zero, the coercive field is where m turns over, and the loop area is the work lost in going down and
back. A field needs single flips, since cluster flips are refused in one.

- A remanence needs a step at h = 0. If a stride steps over zero, you get a dash for it, and for a
  coercive field that would come from the same stride, and the memory table ends by saying so. Stop at
  zero, as in `h=1..0..-1/0.3`.
- Coercive fields and loop areas are only as fine as the stride.

### When you look at domains
    tmp/magnet --picture --sizes 32 --vacancies 0.03 --start random --warmup 0 --sweeps 10 T=1

This quenches a magnet that has vacancies, and draws its arrows. The domain columns average every tenth
sweep, from the first, while a picture shows the last. So this example says 43.0 domains above a picture
with far fewer.

## What's proved and what's tested
What's proved holds for every run that finishes. What's only tested has been tried on chosen or
generated inputs. For all of these rules, reading the command line, the arithmetic of a mean, and
printing the results are only tested.

### The running counts
- **Proved:** The running counts of up arrows and mismatched bonds, and the number of bonds on each axis,
  always equal a full recount. So do the sums Σ s and Σ s s′ that give the magnetization and the energy.
- **Only tested:** The bonds are the right ones for each shape, and the arithmetic on those sums is right.

### Refusing cluster flips
- **Proved:** A well-formed command is refused exactly when it asks for cluster flips and has a field at
  some step or a negative coupling. Cluster flips are never set up under such conditions.

### Running the schedule
- **Proved:** Each run has one reading for each step, in the schedule's order. A step is handed the arrows
  that the last one left, and its flips are set up with its temperature and field and the chosen
  couplings. It makes as many sweeps as were asked for, plus Wolff's extra ones, and records `--sweeps`
  samples.
- **Only tested:** The warm-up comes before the samples, and a run reported as Wolff uses cluster flips.

### The first magnet
- **Proved:** At each size and placing, both methods start from the same magnet, with the same bonds and
  first arrows.
- **Only tested:** That magnet has the vacancies and the start that were asked for.

### Counting samples
- **Proved:** A reading's sample count comes from the lower of the counts for |m| and the energy, or from
  |m| alone if the energy is found never to change.
- **Only tested:** Those two series are recorded correctly, and their counts are estimated and rounded
  down correctly.

### Leaving a temperature out
- **Proved:** Each method leaves a temperature out of its transition estimate exactly when one of its
  readings there, with no field, has fewer than `--min-samples` samples, at any size or placing. Its
  crossings come only from its readings with no field at the other temperatures.
- **Only tested:** The right crossing is found among those readings.

### Withholding a crossing's value
- **Proved:** A crossing has no value exactly when one of that method's left-out temperatures is strictly
  inside its range. Its range, and any value that it has, are what they'd be if those temperatures had
  never been measured.
- **Only tested:** Tc is taken from the two largest sizes' crossing.

### Curves that cross back
- **Proved:** A crossing that's found stands exactly when the larger size isn't more ordered by three
  errors at any kept temperature above it. Otherwise the lowest such temperature is named.
- **Only tested:** How much more ordered it is at each temperature, and with what error, is worked out
  correctly.

### One size's peak
- **Proved:** The peak is chosen among the kept temperatures, which are those with no field that aren't
  left out. It's the one with the highest mean susceptibility, or the lowest such on a tie. Its range
  ends at the nearest kept one on each side that's lower by more than three errors of the difference.
  There's no peak exactly when it lacks one of those, so a rough estimate is never the lowest or highest
  temperature. It has no value exactly when a left-out temperature is strictly inside its range.
- **Only tested:** The error of a temperature's mean is right, and this search gets the right method's
  rows and left-out temperatures. The report's peak is compared with a model's, for generated schedules
  with ties, errors, fields and short rows. On made-up curves with up to two errors of noise, a range
  always holds the true peak.

### Magnets with no transition
- **Proved:** No crossing is looked for in a chain, or with a negative coupling. Another shape with no
  vacancies and all couplings positive is never ruled out.
- **Only tested:** The same goes for one size's peak. The other magnets that fall into lines or islands
  are ruled out too. That's tried at each limit on vacancies and a millionth below it, and against large
  lattices at seven shares of vacancies.

### Averaging over placings
- **Proved:** Each size is run with each method once for each placing, and placing k is the run that the
  seed plus 1000k gives alone. With several placings, a row averages one reading from each. Its m, |m|,
  energy, heat capacity, susceptibility and Binder cumulant are their plain means, with errors that are
  never below the scatter or the noise. Its sample count is their lowest, and it has no cumulant exactly
  when one of them has none.
- **Only tested:** The other columns are right, a single placing's values reach its row unchanged, and
  the cumulants are averaged correctly for a crossing. The CSV of several placings is compared with
  averaging their seeds' own CSVs by hand.

### The memory of past fields
- **Proved:** A remanence is the m of a step with no field, at that row's temperature.
- **Only tested:** It comes from the right such step, and a stretch which stops at zero gets one. The
  remanence and the coercive field are tried on generated sweeps that pause, stop at zero or step over it.

### What's only tested, with no part proved
- The flips give Boltzmann averages. Both kinds are tested against the exact probabilities of small
  magnets, and from the options to the exact averages for every shape and kind of edge, with vacancies.
  Single flips' chances are tested against the exact change in energy, and their errors against the
  scatter over many seeds.
- Each shape's bonds, axis by axis, match a model of where its sites are in space.
- The results agree with the transitions in the table of shapes, and with Onsager's solution.
- A seed repeats its report, and other sizes and methods don't change a run.
- Tc, its error and the tables keep their digits in units from 10⁻⁵ to 10¹¹.
- Domains, field loops, schedules and the output have tests too.

### What's checked in other ways
The compiler checks that nothing reads the clock or the system's random numbers, and that only
src/main.stet does input or output.

As it runs, the program checks the range of each number on the command line, that a Wolff sweep has at
least one cluster, and any index or sum that the compiler couldn't prove safe.

To run the proofs and the tests yourself, use `stet prove --thorough` and `stet test --thorough --scripts`.
