// Which arrows are neighbors. `geometry` decides that for each shape, and this module keeps the
// links consistent.

// Bonds run along at most three axes, and each axis has its own coupling.
pub const max_axes = 3

pub type Axis = Int where 0 <= it < max_axes

// An arrow's neighbors on each axis. Where it has none, as at an edge or beside a vacancy, the link
// points back at the arrow itself.
pub data Links { ahead: [u32; max_axes], behind: [u32; max_axes] }

pub type Lattice {
  pub readonly links: List<Links>,
  pub readonly bond_counts: [Int; max_axes] = [0; max_axes],
}
  claim 1 <= @links.size <= u32.max_value()
  claim is_mutual(@links)

// Each bond is known at both of its ends.
pub spec fn is_mutual(links: [Links]) -> Bool {
  every arrow in 0..links.size {
    every axis in 0..max_axes {
      ahead = Int(links[arrow].ahead[axis])
      behind = Int(links[arrow].behind[axis])
      ahead < links.size
        and behind < links.size
        and (ahead == arrow or links[ahead].behind[axis] == arrow)
        and (behind == arrow or links[behind].ahead[axis] == arrow)
    }
  }
}

// Makes a lattice with no bonds.
pub fn Lattice.new(arrow_count: u32) -> Lattice {
  require arrow_count >= 1

  links = List.filled_by(arrow_count, arrow => Links {
    ahead: [u32(arrow); max_axes],
    behind: [u32(arrow); max_axes],
  })

  Lattice { links }
}

pub fn Lattice.join(edit self, axis: Axis, from: u32, to: u32) {
  require from != to, @links[from].ahead[axis] == from, @links[to].behind[axis] == to

  @links[from].ahead[axis] = to
  @links[to].behind[axis] = from
  @bond_counts[axis] += 1
}

pub fn Lattice.arrow_count(self) -> Size { @links.size }
