# Notes

## Rules that must always hold
1. The running counts of up arrows and mismatched neighbors equal a full recount.
2. Cluster flips are refused if any step has a field, or any coupling is negative, and only then.
3. If a method has too few effectively independent samples at a temperature, at any one size, placing or
   visit with no field, it leaves that temperature out for all of them, and I'm told so. Its readings
   have no effect on any crossing, peak or range. But the value of a crossing, a peak or Tc is withheld
   exactly when a left-out temperature is strictly inside its range.
4. Given long enough, both kinds of flip give the Boltzmann averages of the lattice that I asked for.
5. The same command and seed give me the same report.
6. My schedule runs in the order that I wrote it, and each step starts from the arrows that the last
   one left.
7. Every placing of the vacancies counts once and equally, and is the run that its own seed gives
   alone. Counting from 0, placing k has the seed plus 1000k.
8. An averaged error is never below the scatter or the noise. The scatter is the standard deviation of
   the N placings' values, with N − 1, over √N. The noise is the root of the sum of their squared
   errors, over N.
9. I'm given a peak only if it stands clear of the errors on both sides. So a rough estimate is always
   one of my schedule's temperatures with no field, and never the lowest or highest of them.
10. I'm given a crossing only if no hotter kept temperature clearly contradicts it.
11. A remanence is always the m of a step with no field.
12. Giving my couplings, temperatures and fields in a unit that's a power of ten larger or smaller never
    rounds Tc away.

## Other rules
- Boltzmann's constant is 1. Temperatures are above 0. Numbers are exact, with at most 12 digits
  before the point and 6 after. They may have an exponent, as in `1e-3`.
- There's a coupling for each axis, which is a direction of bond. A negative one makes neighbors prefer
  to differ.
- A range visits each of its turning points, and its last stride is cut short if need be.
- A size is at least 2, and a lattice has fewer than 2³² sites. Sizes are reported in rising order.
  With periodic edges, size 2 joins a pair of arrows twice, except in a honeycomb.
- Nothing else limits a run but memory: about 35 bytes for each site of each size and method, 40 for
  each sweep of one step, and 1 KB for each reading. Placings run one to a core, and each that's done
  keeps a byte for each site and about 400 for each reading. Nothing is printed until the run ends.
- The number of vacancies is the share of the sites, rounded down. A placing of them lasts for the
  whole schedule. With one placing, an estimate or a range for Tc ends by suggesting `--placings 10`.
  With two to four, it ends with a warning that they give only a rough idea of their scatter.
- `--placings` is refused below 1, if the last seed wouldn't fit in a signed 64-bit number, and above 1
  if `--vacancies` is 0. A share that's above 0 is accepted even if it rounds down to no vacancies.
- With several placings, the domain columns are plain means, the memory table comes from the averaged m,
  and a picture shows the first placing.
- A Metropolis sweep tries as many random flips as there are arrows. A Wolff sweep flips a number of
  clusters that comes to about as many arrows. Either makes one more move on the toss of a coin.
- At each step, Wolff discards 32 sweeps beyond `--warmup`, to find that number of clusters. If a
  measured sweep flips eight times too many arrows, the later ones are shortened to match.
- Too few samples is fewer than 100, unless `--min-samples` gives another number. If |m| never changes,
  that's one sample.
- `errors apart` uses the noise alone, since both methods have the same placings.
- For the transition, visits to one temperature are averaged within each placing, and then the placings
  are averaged. A size has no cumulant there if one placing had none on any of its visits, or if every
  placing was frozen.
- A pair's crossing is its coldest. It counts only if the larger size is more ordered by three errors
  below it, and less ordered by three errors above it. It's interpolated in ln(2/3 − U), where U is the
  Binder cumulant. Its error combines two temperatures' weighted errors: as the root of their squares
  with one placing, and as their sum with several.
- If the two largest sizes' curves cross back, there's neither an estimate nor a range. With no crossing
  or no clear peak, there's no warning about vacancies or placings.
- For one size's peak, a temperature's susceptibility is the plain mean of its rows, before rounding, and
  with several placings those are the averaged rows. Its error is the root of the sum of those rows'
  squared errors, over their number. The error of a difference is the root of the sum of the two's
  squared errors.
- The memory table has a row for each stretch in which the field moves one way at one temperature. A
  row has a loop area, −∮ m dh, if it returns to the field where the row before began. A sweep that
  doesn't close, such as `h=0.8..-1..1/0.1` or `h=0..1..-1..0/0.1`, has none.
- A stretch's remanence is the m of its first step with no field, unless it starts there. Its coercive
  field is interpolated in the first stride where m turns to follow the field. If that stride steps over
  h = 0, it has none, even if m turns again later.
- Write the coupling of largest absolute value as a × 10ᵏ, with 1 ≤ |a| < 10, and k = 0 if all are zero.
  The energy has 4 decimals, and the coercive field, the loop area, a crossing and Tc have 3. For
  negative k, each gets −k more. The susceptibility has 2, and for positive k gets k more. A crossing or
  Tc and its error then take further decimals, until an error above zero no longer prints as zero.
