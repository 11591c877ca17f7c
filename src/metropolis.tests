import ./exact { held_at }
import ./samples { Sample }

// Chance alone misplaces about 0.01 of the visits.
test "single flips visit each state as often as Boltzmann says" {
  (sample, conditions) = each(
    (Sample { shape: :chain, size: 4, edges: :open }, held_at(1.5, 0.4, [1, 0, 0])),
    (Sample { shape: :square, size: 2 }, held_at(4, -0.3, [1, 0.5, 0])),
    (Sample { shape: :triangular, size: 2, edges: :open }, held_at(2, 0.5, [-1, 0.5, -0.7])),
    (Sample { shape: :cubic, size: 2, percent_vacant: 50 }, held_at(3, 0, [1, 0.2, 0.6])),
    (Sample { shape: :square, size: 2 }, held_at(1, 0, [0, 0, 0])),  // Every flip is accepted.
  )

  var magnet = sample.magnet(), rng = random.new(1)
  var visits = List.filled(1 << magnet.arrow_count(), 0)
  rule = Metropolis(conditions)
  for _ in 0..40_000 {
    rule.sweep(edit magnet, edit rng)
    visits[exact.state_of(magnet)] += 1
  }

  expect exact.misplaced_share(visits, exact.probabilities(magnet, conditions)) < 0.02
}
