import ./exact { held_at }
import ./fixtures { Layout }
import ./schedule { Number }

// Chance alone misplaces about 0.01 of the visits.
test "single flips visit each state as often as Boltzmann says" {
  (layout, conditions) = each(
    (Layout { shape: :chain, size: 4, edges: :open }, held_at(1.5, 0.4, [1, 0, 0])),
    (Layout { shape: :square, size: 2 }, held_at(4, -0.3, [1, 0.5, 0])),
    (Layout { shape: :triangular, size: 2, edges: :open }, held_at(2, 0.5, [-1, 0.5, -0.7])),
    (Layout { shape: :cubic, size: 2, percent_vacant: 50 }, held_at(3, 0, [1, 0.2, 0.6])),
    (Layout { shape: :square, size: 2 }, held_at(1, 0, [0, 0, 0])),  // Every flip is accepted.
  )

  var magnet = layout.magnet(), rng = random.new(1)
  var visits = List.filled(1 << magnet.arrow_count(), 0)
  rule = Metropolis(conditions)
  for _ in 0..40_000 {
    rule.sweep(edit magnet, edit rng)
    visits[exact.state_of(magnet)] += 1
  }

  expect exact.misplaced_share(visits, exact.probabilities(magnet, conditions)) < 0.02
}

test "a flip's chance is min(1, exp(-ΔE / T)), for the energies before and after it" (
  layout: Layout,
  flips: List<u8>,
  field: i8,
  couplings: [i8; 3],
) {
  var magnet = Layout { ..layout, size: min(layout.size, 3) }.magnet()
  conditions =
    held_at(50, Number(field), [Number(couplings[0]), Number(couplings[1]), Number(couplings[2])])
  rule = Metropolis(conditions)
  for flip in flips {
    arrow = Int(flip) % magnet.arrow_count()
    chance = rule.chance(magnet, arrow)
    before = exact.energy(magnet, conditions, exact.state_of(magnet))
    magnet.flip(arrow)
    after = exact.energy(magnet, conditions, exact.state_of(magnet))
    expect (chance / min(((before - after) / 50.0).exp(), 1.0)).is_near(1.0, 1e-12)
  }
}
