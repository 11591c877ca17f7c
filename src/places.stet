// How many decimals to print, for the numbers whose size depends on the unit of energy.
import ./conditions { Couplings }
import ./schedule { Number }

pub data Places {
  energy: Int,
  susceptibility: Int,
  memory: Int,    // the coercive field and the loop area
  crossing: Int,  // and Tc, at the least
}

// Energies, fields and temperatures go with the couplings, and the susceptibility with their
// inverse.
pub fn places_for(couplings: Couplings) -> Places {
  power = power_of_ten(couplings)
  (if_small, if_large) = (max(-power, 0), max(power, 0))
  Places {
    energy: 4 + if_small,
    susceptibility: 2 + if_large,
    memory: 3 + if_small,
    crossing: 3 + if_small,
  }
}

// The k for which the strongest coupling is a × 10^k with 1 ≤ |a| < 10, or 0 if there's none.
fn power_of_ten(couplings: Couplings) -> Int {
  strongest = couplings.map(coupling => coupling.units.abs()).max() else panic("there's an axis")
  if strongest == 0 { 0 } else { "{strongest}".size - 1 - Number.places }
}
