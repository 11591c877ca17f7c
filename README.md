# Magnet on a Lattice

Runs the Ising model from a terminal. SPEC.md describes it.
