// The Ising model worked out by listing every state, for magnets of a few arrows. In a state's
// number, each bit is an arrow.
import ./conditions { Conditions, Couplings }
import ./magnet { Magnet }
import ./reading { Reading }
import ./schedule { Number, Step }
import ./statistics { Estimate }

pub fn held_at(temperature: Number, field: Number, couplings: Couplings) -> Conditions {
  Conditions { step: Step { temperature, field }, couplings }
}

pub fn state_of(magnet: Magnet) -> Int {
  var state = 0
  for arrow, is_up in magnet.is_up { state += Int(is_up) << arrow }
  state
}

pub fn spin(state: Int, arrow: Int) -> F64 {
  if ((state >> arrow) & 1) == 1 { 1.0 } else { -1.0 }
}

pub fn energy(magnet: Magnet, conditions: Conditions, state: Int) -> F64 {
  var total = 0.0
  for arrow, links in magnet.lattice.links {
    total -= F64(conditions.step.field) * spin(state, arrow)
    for axis, neighbor in links.ahead {
      if neighbor == arrow { continue }
      total -= F64(conditions.couplings[axis]) * spin(state, arrow) * spin(state, neighbor)
    }
  }

  total
}

pub fn probabilities(magnet: Magnet, conditions: Conditions) -> List<F64> {
  energies = List.filled_by(1 << magnet.arrow_count(), state => energy(magnet, conditions, state))

  // Measuring from the ground state keeps a cold magnet's weights from overflowing.
  lowest = energies.min_by(e => e) else panic("there's a state")
  weights = energies.map(e => ((lowest - e) / F64(conditions.step.temperature)).exp())

  var total = 0.0
  for weight in weights { total += weight }
  weights.map(weight => weight / total)
}

// The share of the visits that would have to move to other states to match the exact probabilities.
pub fn misplaced_share(visits: [Int], exact: [F64]) -> F64 {
  total = F64(visits.sum())
  var distance = 0.0
  for state, count in visits { distance += (F64(count) / total - exact[state]).abs() }
  distance / 2.0
}

// What a reading measured, in the order of `averages`.
pub fn estimates(reading: Reading) -> List<Estimate> {
  [
    reading.magnetization,
    reading.absolute_magnetization,
    reading.energy,
    reading.heat_capacity,
    reading.susceptibility,
    reading.binder else panic("m wasn't always 0"),
  ]
}

// The textbook's formulas for m, |m|, energy, heat capacity, susceptibility and the Binder
// cumulant.
pub fn averages(magnet: Magnet, conditions: Conditions) -> List<F64> {
  n = F64(magnet.arrow_count())
  t = F64(conditions.step.temperature)
  var m1 = 0.0, abs1 = 0.0, m2 = 0.0, m4 = 0.0, e1 = 0.0, e2 = 0.0
  for state, p in probabilities(magnet, conditions) {
    var m = 0.0
    for arrow in 0..magnet.arrow_count() { m += spin(state, arrow) }
    e = energy(magnet, conditions, state)
    m1 += p * m
    abs1 += p * m.abs()
    m2 += p * m * m
    m4 += p * m * m * m * m
    e1 += p * e
    e2 += p * e * e
  }

  [
    m1 / n,
    abs1 / n,
    e1 / n,
    (e2 - e1 * e1) / (n * t * t),
    (m2 - abs1 * abs1) / (n * t),
    1.0 - m4 / (3.0 * m2 * m2),
  ]
}
