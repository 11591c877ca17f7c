// How many decimals to print, for the numbers whose size depends on the unit of energy.
import ./conditions { Couplings }
import ./schedule { Number }

pub data Decimals {
  energy: Int,
  susceptibility: Int,
  memory: Int,    // the coercive field and the loop area
  crossing: Int,  // and Tc, at the least
}

// Energies, fields and temperatures go with the couplings, and the susceptibility with their
// inverse.
pub fn decimals_for(couplings: Couplings) -> Decimals {
  power = power_of_ten(couplings)
  (if_small, if_large) = (max(-power, 0), max(power, 0))
  Decimals {
    energy: 4 + if_small,
    susceptibility: 2 + if_large,
    memory: 3 + if_small,
    crossing: 3 + if_small,
  }
}

// The k for which the strongest coupling is a × 10^k with 1 ≤ |a| < 10, or 0 if there's none.
fn power_of_ten(couplings: Couplings) -> Int {
  strongest = couplings.map(coupling => coupling.units.abs()).max() else panic("there's an axis")
  if strongest == 0 { return 0 }

  // A whole number with d digits is a × 10^(d - 1), and `units` counts millionths. Counting the
  // digits is exact, whereas a float's logarithm could round 999999999999.999999 up to 10^12.
  digit_count = "{strongest}".size
  digit_count - 1 - Number.places
}
