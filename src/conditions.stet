// What a magnet is held at during one step, and the energy that follows from that.
import ./lattice { max_axes }
import ./magnet { Magnet }
import ./schedule { Number, Step }

// One for each axis. A positive coupling makes neighbors prefer to match.
pub type Couplings = [Number; max_axes]

pub data Conditions { step: Step, couplings: Couplings }

pub fn Conditions.temperature(self) -> F64 { F64(@step.temperature) }

// What it costs to add this many up arrows, and this many mismatched bonds on each axis.
pub fn Conditions.energy_change(self, more_up: Int, more_mismatched: [Int; max_axes]) -> F64 {
  @energy_of(2 * more_up, [
    -2 * more_mismatched[0],
    -2 * more_mismatched[1],
    -2 * more_mismatched[2],
  ])
}

// The running counts are all that it takes.
pub fn Conditions.energy(self, magnet: Magnet) -> F64 {
  @energy_of(magnet.spin_sum(), [magnet.bond_sum(0), magnet.bond_sum(1), magnet.bond_sum(2)])
}

// E = -Σ J s s' - h Σ s, where an arrow s is 1 or -1. It's added up exactly before it's rounded, so
// that states with the same energy get the same float.
fn Conditions.energy_of(self, spin_sum: Int, bond_sums: [Int; max_axes]) -> F64 {
  var units = -i128(@step.field.units) * spin_sum
  for axis in 0..max_axes { units -= i128(@couplings[axis].units) * bond_sums[axis] }
  F64(units) / F64(Number(1).units)
}
