// How a measured number is printed, and to how many decimals.
import ./conditions { Couplings }
import ./schedule { Number }
import ./statistics { Estimate }

// The decimals of the numbers whose size depends on the unit of energy.
pub data Decimals {
  energy: Int,
  susceptibility: Int,
  memory: Int,    // the coercive field and the loop area
  crossing: Int,  // and Tc, at the least
}

// Energies, fields and temperatures go with the couplings, and the susceptibility with their
// inverse.
pub fn decimals_for(couplings: Couplings) -> Decimals {
  power = power_of_ten(couplings)
  (if_small, if_large) = (max(-power, 0), max(power, 0))
  Decimals {
    energy: 4 + if_small,
    susceptibility: 2 + if_large,
    memory: 3 + if_small,
    crossing: 3 + if_small,
  }
}

// The k for which the strongest coupling is a × 10^k with 1 ≤ |a| < 10, or 0 if there's none.
fn power_of_ten(couplings: Couplings) -> Int {
  strongest = couplings.map(coupling => coupling.units.abs()).max() else panic("there's an axis")
  if strongest == 0 { return 0 }

  // A whole number with d digits is a × 10^(d - 1), and `units` counts millionths. Counting the
  // digits is exact, whereas a float's logarithm could round 999999999999.999999 up to 10^12.
  digit_count = "{strongest}".size
  digit_count - 1 - Number.places
}

pub fn with_error(estimate: Estimate, decimals: Int) -> Text {
  "{fixed(estimate.value, decimals)}±{fixed(estimate.error, decimals)}"
}

// An error of 0.000 would pass for an exact answer, so this takes as many decimals as it needs.
pub fn with_visible_error(estimate: Estimate, at_least: Int) -> Text {
  var decimals = at_least
  while estimate.error > 0.0 and fixed(estimate.error, decimals) == fixed(0.0, decimals) {
    decimals += 1
  }

  with_error(estimate, decimals)
}

pub fn fixed_or_dash(number: F64?, decimals: Int) -> Text {
  number.map(known => fixed(known, decimals)) else "-"
}

// A number that rounds to zero has no minus sign.
pub fn fixed(number: F64, decimals: Int) -> Text {
  digits = number.abs().to_fixed(decimals)
  if number < 0.0 and digits != F64(0).to_fixed(decimals) { "-{digits}" } else { digits }
}
