// Which arrows are neighbors. `geometry` decides that for each shape, and this module keeps the
// links consistent.

// Bonds run along at most three axes, and each axis has its own coupling.
pub const max_axes = 3

pub type Axis = Int where 0 <= it < max_axes

// An arrow's neighbors on each axis. Where it has none, as at an edge or beside a vacancy, the link
// points back at the arrow itself.
pub data Links { ahead: [u32; max_axes], behind: [u32; max_axes] }

pub type Lattice {
  pub readonly links: List<Links>,
  pub readonly bond_counts: [Int; max_axes] = [0; max_axes],
}
  claim 1 <= @links.size <= u32.max_value()
  claim is_mutual(@links)
  claim every axis in 0..max_axes { @bond_counts[axis] == recount_bonds(@links, axis) }

// Each bond is counted once, at the arrow that it leads from.
pub spec fn recount_bonds(links: [Links], axis: Axis) -> Int {
  range_list(0, links.size).count(arrow => has_bond(links, axis, arrow))
}

pub spec fn has_bond(links: [Links], axis: Axis, arrow: Int) -> Bool {
  links.get(arrow) is some(own) and own.ahead[axis] != arrow
}

// Each bond is known at both of its ends.
pub spec fn is_mutual(links: [Links]) -> Bool {
  every arrow in 0..links.size {
    every axis in 0..max_axes {
      ahead = Int(links[arrow].ahead[axis])
      behind = Int(links[arrow].behind[axis])
      ahead < links.size
        and behind < links.size
        and (ahead == arrow or links[ahead].behind[axis] == arrow)
        and (behind == arrow or links[behind].ahead[axis] == arrow)
    }
  }
}

// Makes a lattice with no bonds.
pub fn Lattice.new(arrow_count: u32) -> Lattice {
  require arrow_count >= 1

  links = List.filled_by(arrow_count, arrow => Links {
    ahead: [u32(arrow); max_axes],
    behind: [u32(arrow); max_axes],
  })

  Lattice { links }
}

pub fn Lattice.join(edit self, axis: Axis, from: u32, to: u32) {
  require from != to, @links[from].ahead[axis] == from, @links[to].behind[axis] == to

  spec before = @links
  @links[from].ahead[axis] = to
  @links[to].behind[axis] = from
  @bond_counts[axis] += 1

  proof one_arrow_changes(before, @links, from, 0)
  proof one_arrow_changes(before, @links, from, 1)
  proof one_arrow_changes(before, @links, from, 2)
}

// If only one arrow's links ahead have changed, the count changes by that arrow's bond alone.
proof fn one_arrow_changes(before: [Links], after: [Links], arrow: Int, axis: Axis) {
  require before.size == after.size, 0 <= arrow < before.size
  require every i in 0..before.size { i == arrow or after[i].ahead[axis] == before[i].ahead[axis] }

  claim recount_bonds(after, axis) - Int(has_bond(after, axis, arrow))
    == recount_bonds(before, axis) - Int(has_bond(before, axis, arrow))

  count_differs_at(
    range_list(0, before.size),
    arrow,
    i => has_bond(before, axis, i),
    i => has_bond(after, axis, i),
  )
}

pub fn Lattice.arrow_count(self) -> Size { @links.size }
