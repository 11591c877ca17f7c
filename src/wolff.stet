// Cluster flips: grow a cluster from a random arrow, crossing each bond to a matching neighbor with
// the chance 1 - exp(-2J / T), and flip all of it.
import random
import ./conditions { Conditions }
import ./lattice { max_axes }
import ./magnet { Magnet }
import ./schedule { Number }

pub type Refusal = in_field(Number) | negative_coupling(Number)

// A cluster is always flipped, which would ignore a field's cost. A negative coupling would need a
// negative chance.
pub spec fn is_valid(conditions: Conditions) -> Bool {
  conditions.step.field == 0 and every axis in 0..max_axes { conditions.couplings[axis] >= 0 }
}

pub fn refusal(conditions: Conditions) -> Refusal? {
  claim (result is none) == is_valid(conditions)

  for coupling in conditions.couplings {
    if coupling < 0 { return :negative_coupling(coupling) }
  }

  if conditions.step.field != 0 { :in_field(conditions.step.field) } else { none }
}

pub type Wolff {
  bond_chances: [F64; max_axes],
  clusters_per_sweep: Int where 1 <= it = 1,
  frontier: List<u32> = [],  // kept between clusters, to save allocating it
}

pub fn Wolff.new(conditions: Conditions) -> Wolff {
  // This is the only way to get a Wolff, so no cluster is ever flipped where that's invalid.
  proved require is_valid(conditions)

  var bond_chances = [0.0; max_axes]
  for axis, coupling in conditions.couplings {
    bond_chances[axis] = -(-2.0 * F64(coupling) / conditions.temperature()).expm1()
  }

  Wolff { bond_chances }
}

// After the warm-up, this many more sweeps let the magnet settle, and as many again find how many
// clusters make a sweep. Counting the tiny ones just after a quench would make sweeps far too long.
const pilot_sweeps = 16
pub const extra_warmup = 2 * pilot_sweeps

pub fn Wolff.warm_up(edit self, sweeps: Int, edit magnet: Magnet, edit rng: random.Rng) {
  require sweeps >= 0

  // It discards the sweeps that were asked for, and then `extra_warmup` more, in two halves.
  claim Wolff.flip_at_least.calls.size == sweeps + 2
  claim before Wolff.flip_at_least(arrows: asked) {
    length = if Wolff.flip_at_least.calls.size < sweeps { 1 } else { extra_warmup / 2 }
    asked == length * (old magnet).is_up.size
  }

  for _ in 0..sweeps {
    _ = @flip_at_least(magnet.arrow_count(), edit magnet, edit rng)
  }

  _ = @flip_at_least(pilot_sweeps * magnet.arrow_count(), edit magnet, edit rng)
  clusters = @flip_at_least(pilot_sweeps * magnet.arrow_count(), edit magnet, edit rng)
  @clusters_per_sweep = clusters / pilot_sweeps
}

// Some magnets, such as a long chain, are still settling after that. A sweep that flips this many
// times too many arrows shows that, since chance alone all but never does.
const max_overshoot = 8

// Flips about as many arrows as there are. The number of clusters is chosen beforehand, because
// stopping at a number of arrows would tend to stop after a large cluster, and bias the sample. The
// coin is there for the same reason as in a Metropolis sweep.
pub fn Wolff.sweep(edit self, edit magnet: Magnet, edit rng: random.Rng) {
  claim old @clusters_per_sweep <= Wolff.flip_cluster.calls.size <= old @clusters_per_sweep + 1

  var flipped = 0
  for _ in 0..@clusters_per_sweep + rng.below(2) { flipped += @flip_cluster(edit magnet, edit rng) }

  overshoot = flipped / magnet.arrow_count()
  if overshoot >= max_overshoot {
    @clusters_per_sweep = @clusters_per_sweep.ceil_div(overshoot)
  }
}

// Returns how many clusters it took.
fn Wolff.flip_at_least(edit self, arrows: Int, edit magnet: Magnet, edit rng: random.Rng) -> Int {
  claim magnet.lattice == (old magnet).lattice

  var flipped = 0, clusters = 0
  while flipped < arrows {
    flipped += @flip_cluster(edit magnet, edit rng)
    clusters += 1
  }

  clusters
}

// Returns the cluster's size. An arrow is flipped as it joins, which keeps it from joining twice.
fn Wolff.flip_cluster(edit self, edit magnet: Magnet, edit rng: random.Rng) -> Int {
  claim magnet.lattice == (old magnet).lattice

  first = rng.below(magnet.arrow_count())
  was_up = magnet.is_up[first]
  magnet.flip(first)
  @frontier.push(u32(first))

  var size = 0
  while @frontier.pop() is some(arrow) {
    size += 1
    links = magnet.lattice.links[arrow]
    for axis in 0..max_axes {
      for neighbor in [links.ahead[axis], links.behind[axis]] {
        if magnet.is_up[neighbor] == was_up and rng.float() < @bond_chances[axis] {
          magnet.flip(neighbor)
          @frontier.push(neighbor)
        }
      }
    }
  }

  size
}
