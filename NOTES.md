# Notes

## Open questions about the spec
- **What are "couplings"?** We take one for each direction of bond, so that a lattice can be
  anisotropic. A negative one makes neighbors prefer to differ.
- **Which couplings make cluster flips invalid?** Any negative one. Our clusters are made of
  matching arrows, and the chance of crossing such a bond would be below zero. (Some textbooks
  extend Wolff's method to these bonds, or to a field. We refuse both.)
- **How few samples are too few?** Fewer than 100, unless the student chooses another number. If
  one size or one visit falls short at a temperature, that temperature is left out for all sizes.

## Rules that must always hold
1. The running counts of up arrows and mismatched neighbors equal a full recount.
2. Cluster flips are refused if any step has a field, or any coupling is negative, and only then.
3. A temperature with too few effectively independent samples has no effect on the transition
   estimate, and I'm told that it was left out.
4. Given long enough, both kinds of flip give the Boltzmann averages of the lattice that I asked for.
5. The same command and seed give me the same report.
6. My schedule runs in the order that I wrote it, and each step starts from the arrows that the last
   one left.
