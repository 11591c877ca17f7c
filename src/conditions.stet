// What a magnet is held at during one step, and the energy that follows from that.
import ./lattice { max_axes }
import ./magnet { Magnet }
import ./schedule { Number, Step }

// One for each axis. A positive coupling makes neighbors prefer to match.
pub type Couplings = [Number; max_axes]

pub data Conditions { step: Step, couplings: Couplings }

pub fn Conditions.temperature(self) -> F64 { F64(@step.temperature) }

// What it costs to add this many up arrows, and this many mismatched bonds on each axis.
pub fn Conditions.energy_change(self, more_up: Int, more_mismatched: [Int; max_axes]) -> F64 {
  var change = -2.0 * F64(@step.field) * F64(more_up)
  for axis in 0..max_axes {
    change += 2.0 * F64(@couplings[axis]) * F64(more_mismatched[axis])
  }

  change
}

// E = -Σ J s s' - h Σ s, where an arrow s is 1 or -1. The running counts are all that it takes.
pub fn Conditions.energy(self, magnet: Magnet) -> F64 {
  var energy = -F64(@step.field) * F64(magnet.spin_sum())
  for axis in 0..max_axes { energy -= F64(@couplings[axis]) * F64(magnet.bond_sum(axis)) }
  energy
}
