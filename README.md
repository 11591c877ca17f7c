# Magnet on a Lattice

`magnet` runs the Ising model, E = −Σ J s s′ − h Σ s, through a schedule of temperatures and fields,
with Metropolis single flips or Wolff cluster flips. It reports magnetization, heat capacity, domains,
the memory of past fields, and the temperature at which order disappears.

Build it with `stet build -o tmp/magnet`, and then try these. Each takes a few seconds at most.

    # Cool three sizes, and locate the transition. The exact answer is 2.269.
    tmp/magnet --method wolff --sizes 8,16,32 T=2.6..2/0.1

    # See single flips slow down near the transition, where cluster flips don't.
    tmp/magnet --method both --sizes 32 T=3..2/0.25

    # Sweep the field down and back, for the remanence, coercive field and loop area.
    tmp/magnet --sizes 32 --warmup 0 --sweeps 50 T=1.5,h=1..-1..1/0.05

    # Quench a magnet that has vacancies, and look at its domains.
    tmp/magnet --picture --sizes 32 --vacancies 0.03 --start random --warmup 0 --sweeps 10 T=1

    # Heat and then cool a honeycomb, with every number and its error as CSV.
    tmp/magnet --csv --shape honeycomb T=1..2..1/0.1

A schedule is one or more parts, which run in order on the same arrows. A part sets `T`, `h`, or both
with a comma between them, and what it leaves out stays as it was. The field starts at 0. One of the
two may be a range, as in `FROM..TO/STRIDE`, with more turning points if you like. So
`h=0.2,T=3..1/0.5 h=0` cools in a field, and then switches it off.

`--help` lists the options. The exit code is 2 for a refused command, and 3 if output was lost.

| `--shape` | Sites at size L | `--couplings`, if each is given | Transition at J = 1 |
|-|-|-|-|
| chain | L | x | none |
| square | L² | x, y | 2.269 |
| triangular | L² | x, y, diagonal | 3.641 |
| honeycomb | 2L² | its three directions | 1.519 |
| cubic | L³ | x, y, z | 4.512 |

## Reading the results
- The transition is where the Binder cumulants of two sizes cross, with no field. A temperature is
  left out, and listed, if any size had fewer than `--min-samples` independent samples there.
- Samples and errors are estimated from the run itself, so they can't allow for what it never saw.
  Just below the transition, single flips can miss a rare reversal of the whole magnet, and their
  errors are then two or three times too small. Use cluster flips there, or many more sweeps.
- Each size has one random placing of vacancies. Compare seeds to see how much that matters.

## What's proved and what's tested
**Proved:**
- The running counts of up arrows and mismatched bonds always equal a full recount over the lattice's
  bonds. That those are the right bonds for each shape is only tested.
- An experiment is refused exactly when it asks for cluster flips and has a field at some step or a
  negative coupling, and cluster flips are never set up under such conditions. Reading the command
  line is only tested.
- Of the readings that the transition estimate is given, it lists exactly the temperatures where one
  has too few samples, and its crossings are those of the other temperatures alone. Counting the
  samples, gathering the readings and finding a crossing are only tested.

**Tested:** both kinds of flip against the exact probabilities of small magnets; single flips'
averages and errors against exact values, over many seeds; the transitions in the table above, and
Onsager's solution; domains, field loops, schedules and the output; and that a seed repeats its report.

**Checked at run time:** the range of each number on the command line, and any index or sum that the
compiler couldn't prove safe.
