import ./exact
import ./fixtures { Layout }
import ./geometry

test "the energy from the running counts is the sum over bonds and arrows" (
  layout: Layout,
  flips: List<u8>,
  field: i8,
  couplings: [i8; 3],
) {
  var magnet = Layout { ..layout, size: min(layout.size, 3) }.magnet()
  conditions = exact.held_at(1, Number(field), [
    Number(couplings[0]),
    Number(couplings[1]),
    Number(couplings[2]),
  ])

  for flip in flips { magnet.flip(Int(flip) % magnet.arrow_count()) }
  expect conditions.energy(magnet) == exact.energy(magnet, conditions, exact.state_of(magnet))
}

type Small = Int where -2 <= it <= 2  // Small whole numbers give many ties.
type Unit = Number where 0 < it < 500_000_000_000

// Whether the energy ever changed decides how samples are counted, so rounding mustn't change it.
test "states that tie in energy still tie in any units" (
  shape: geometry.Shape,
  seed: u8,
  field: Small,
  couplings: [Small; 3],
  unit: Unit,
) {
  var magnet = Layout { shape, size: 2, percent_vacant: 20, seed }.magnet()
  whole = exact.held_at(1, Number(field), [
    Number(couplings[0]),
    Number(couplings[1]),
    Number(couplings[2]),
  ])
  scaled =
    exact.held_at(1, unit * field, [unit * couplings[0], unit * couplings[1], unit * couplings[2]])

  var levels = Map<Int, F64>()
  for state in 0..1 << magnet.arrow_count() {
    for arrow in 0..magnet.arrow_count() {
      if magnet.is_up[arrow] != (exact.spin(state, arrow) > 0.0) { magnet.flip(arrow) }
    }

    level = exact.energy(magnet, whole, state).to_int() else panic("it's a small whole number")
    energy = scaled.energy(magnet)
    if levels.get(level) is some(earlier) { expect energy == earlier }
    levels[level] = energy
  }
}

test "a flip between states that tie costs nothing" {
  expect exact.held_at(1, 0.3, [0.1, 0.2, 0]).energy_change(1, [1, 1, 0]) == 0.0
}
