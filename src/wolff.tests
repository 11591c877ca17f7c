import ./exact { held_at }
import ./fixtures { Layout }
import ./geometry { Grid }

// Chance alone misplaces about 0.01 of the visits.
test "cluster flips visit each state as often as Boltzmann says" {
  (layout, conditions) = each(
    (Layout { shape: :chain, size: 4, edges: :open }, held_at(1.5, 0, [1, 0, 0])),
    (Layout { shape: :square, size: 2 }, held_at(3, 0, [1, 0.5, 0])),
    (Layout { shape: :triangular, size: 2, edges: :open }, held_at(2, 0, [1, 0, 0.7])),
    (Layout { shape: :cubic, size: 2, percent_vacant: 50 }, held_at(3, 0, [1, 0.2, 0.6])),
    (Layout { shape: :square, size: 2 }, held_at(1, 0, [0, 0, 0])),  // Each cluster is one arrow.
    (Layout { shape: :square, size: 2 }, held_at(0.01, 0, [1, 1, 0])),  // Each is all of them.
  )

  var magnet = layout.magnet(), rng = random.new(1), rule = Wolff(conditions)
  var visits = List.filled(1 << magnet.arrow_count(), 0)
  rule.warm_up(0, edit magnet, edit rng)
  for _ in 0..40_000 {
    rule.sweep(edit magnet, edit rng)
    visits[exact.state_of(magnet)] += 1
  }

  expect exact.misplaced_share(visits, exact.probabilities(magnet, conditions)) < 0.02
}

test "a sweep flips about as many arrows as there are" {
  (temperature, clusters) = each((Number(0.01), 1), (Number(1_000_000), 16))
  var magnet = Layout { shape: :square, size: 4 }.magnet(), rng = random.new(1)
  var rule = Wolff(held_at(temperature, 0, [1, 1, 0]))
  rule.warm_up(3, edit magnet, edit rng)
  expect rule.clusters_per_sweep == clusters
}

test "a quench with no warm-up doesn't lengthen the sweeps" {
  grid = Grid { shape: :square, size: 64, edges: :periodic }
  var magnet = Magnet(grid.lattice(List.filled(64 * 64, true))), rng = random.new(1)
  for arrow in 0..64 * 64 {
    if rng.chance(0.5) { magnet.flip(arrow) }
  }

  var rule = Wolff(held_at(1, 0, [1, 1, 0]))
  rule.warm_up(0, edit magnet, edit rng)
  expect rule.clusters_per_sweep == 1
}

test "sweeps don't stay long once a quenched chain has become one domain" {
  grid = Grid { shape: :chain, size: 30_000, edges: :periodic }
  var magnet = Magnet(grid.lattice(List.filled(30_000, true))), rng = random.new(1)
  for arrow in 0..30_000 {
    if rng.chance(0.5) { magnet.flip(arrow) }
  }

  var rule = Wolff(held_at(0.1, 0, [1, 0, 0]))
  rule.warm_up(0, edit magnet, edit rng)
  while magnet.mismatched[0] > 0 { rule.sweep(edit magnet, edit rng) }
  rule.sweep(edit magnet, edit rng)
  expect rule.clusters_per_sweep <= 8
}

test "however many clusters the warm-up chose, sweeps don't go on flipping a magnet many times over" (
  layout: Layout,
  too_many: u8,
) {
  // Each cluster is the whole magnet.
  var magnet = Layout { ..layout, percent_vacant: 0 }.magnet(), rng = random.new(layout.seed)
  var rule = Wolff { ..Wolff(held_at(0.01, 0, [1, 1, 1])), clusters_per_sweep: 9 + Int(too_many) }
  rule.sweep(edit magnet, edit rng)
  expect rule.clusters_per_sweep == 1
}

// A length that followed the clusters' sizes would bias the sample.
test "a settled magnet's sweeps keep their length" (layout: Layout, heat: u8) {
  var magnet = layout.magnet(), rng = random.new(layout.seed)
  var rule = Wolff(held_at(Number(0.05) * (1 + Int(heat)), 0, [1, 1, 1]))
  rule.warm_up(20, edit magnet, edit rng)
  chosen = rule.clusters_per_sweep
  for _ in 0..200 { rule.sweep(edit magnet, edit rng) }
  expect rule.clusters_per_sweep == chosen
}

test refusal {
  held_at(2, 0, [1, 0, 0])         => none
  held_at(2, -0.000001, [1, 1, 1]) => :in_field(-0.000001)
  held_at(2, 0, [1, 1, -0.5])      => :negative_coupling(-0.5)
}
