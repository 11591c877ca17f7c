import ./exact { held_at }
import ./magnet { Magnet }
import ./space

// All that a run is told comes from the options, and all that it's compared with from the case.
test "each method gives the Boltzmann averages of the lattice that was asked for" {
  (shape, size, typed, couplings) = each(
    (Shape.chain, 8, "0.8", [Number(0.8), 0, 0]),
    (Shape.square, 3, "1,0.3", [Number(1), 0.3, 0]),
    (Shape.triangular, 3, "0.2,1,0.5", [Number(0.2), 1, 0.5]),
    (Shape.honeycomb, 2, "1,0.2,0.6", [Number(1), 0.2, 0.6]),
    (Shape.cubic, 2, "0.7", [Number(0.7), 0.7, 0.7]),
  )
  edges = each(Edges.all)
  (method, field) = each((Choice.metropolis, Number(-0.3)), (Choice.wolff, Number(0)))

  options = Options {
    schedule: ["T=4..2/2,h={field}"],
    shape,
    sizes: "{size}",
    edges,
    vacancies: "0.25",
    couplings: typed,
    method,
    sweeps: 20_000,
    picture: false,
    csv: false,
  }

  [run] = options.experiment().run() else panic("expected one run")
  occupied = run.last_sites.map(site => site is not :vacant)
  expect occupied.count(is_occupied => not is_occupied) == 2

  model = Magnet(space.lattice_of(Grid { shape, size, edges }, occupied))
  for at, temperature in [4, 2] {
    expected = exact.averages(model, held_at(Number(temperature), field, couplings))
    for quantity, estimate in exact.estimates(run.readings[at]) {
      expect estimate.value.is_near(expected[quantity], 4.0 * estimate.error)
      expect estimate.error < 0.03
    }
  }
}

test parse_couplings {
  "2", :chain          => [2, 0, 0]
  "2", :square         => [2, 2, 0]
  "-2", :honeycomb     => [-2, -2, -2]
  "1,-0.5", :square    => [1, -0.5, 0]
  "3,1,2", :triangular => [3, 1, 2]
}
