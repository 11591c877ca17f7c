// Single flips: pick an arrow at random, and flip it with the chance min(1, exp(-ΔE / T)).
import random
import ./conditions { Conditions }
import ./magnet { Magnet }

// A flip changes each axis's mismatched bonds by -2 to 2, so there are few enough cases to list.
const case_count = 2 * 5 * 5 * 5

pub type Metropolis { chances: [F64; case_count] }

fn case_of(is_up: Bool, a: Int, b: Int, c: Int) -> Int {
  ((Int(is_up) * 5 + a + 2) * 5 + b + 2) * 5 + c + 2
}

pub fn Metropolis.new(conditions: Conditions) -> Metropolis {
  var chances = [0.0; case_count]
  for is_up in [false, true] {
    for a in -2..=2 {
      for b in -2..=2 {
        for c in -2..=2 {
          cost = conditions.energy_change(if is_up { -1 } else { 1 }, [a, b, c])
          chances[case_of(is_up, a, b, c)] = min((-cost / conditions.temperature()).exp(), 1.0)
        }
      }
    }
  }

  Metropolis { chances }
}

// Tries as many flips as there are arrows, and one more on the toss of a coin. Without that, if
// every flip were accepted, a sweep might never change the up count from even to odd.
pub fn Metropolis.sweep(self, edit magnet: Magnet, edit rng: random.Rng) {
  claim (old magnet).arrow_count() <= Metropolis.chance.calls.size <= (old magnet).arrow_count() + 1

  arrow_count = magnet.arrow_count()
  for _ in 0..arrow_count + rng.below(2) {
    arrow = rng.below(arrow_count)
    if rng.float() < @chance(magnet, arrow) { magnet.flip(arrow) }
  }
}

fn Metropolis.chance(self, magnet: Magnet, arrow: Size) -> F64 {
  case = case_of(
    magnet.is_up[arrow],
    magnet.mismatch_change(arrow, 0),
    magnet.mismatch_change(arrow, 1),
    magnet.mismatch_change(arrow, 2),
  )

  @chances[case]
}
