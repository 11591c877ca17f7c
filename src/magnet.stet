// The arrows on a lattice, with running counts that each flip keeps up to date.
import ./lattice { Axis, Lattice, Links, max_axes }

pub type Magnet {
  pub readonly lattice: Lattice,
  pub readonly is_up: List<Bool>,
  pub readonly up_count: Int,
  pub readonly mismatched: [Int; max_axes],  // for each axis, the bonds whose arrows differ
}
  claim @is_up.size == @lattice.links.size

  // The running counts always equal a full recount.
  claim @up_count == @is_up.count(is_up => is_up)
  claim every axis in 0..max_axes { @mismatched[axis] == recount(@lattice.links, @is_up, axis) }

// Each bond is counted once, at the arrow that it leads from.
pub spec fn recount(links: [Links], is_up: [Bool], axis: Axis) -> Int {
  range_list(0, links.size).count(arrow => differs_from_next(links, is_up, axis, arrow))
}

pub spec fn differs_from_next(links: [Links], is_up: [Bool], axis: Axis, arrow: Int) -> Bool {
  links.get(arrow) is some(own) and is_up.get(arrow) != is_up.get(own.ahead[axis])
}

// Every arrow starts up.
pub fn Magnet.new(take lattice: Lattice) -> Magnet {
  is_up = List.filled(lattice.arrow_count(), true)
  Magnet { up_count: is_up.size, lattice, is_up, mismatched: [0; max_axes] }
}

pub fn Magnet.arrow_count(self) -> Size { @is_up.size }

// The s of the textbooks.
pub spec fn spin(is_up: Bool) -> Int {
  if is_up { 1 } else { -1 }
}

// s s' for the bond that leads from this arrow, or 0 if there's no such bond.
pub spec fn bond_product(links: [Links], is_up: [Bool], axis: Axis, arrow: Int) -> Int {
  own = links.get(arrow) else return 0
  neighbor = own.ahead[axis]
  if neighbor != arrow and is_up.get(arrow) is some(a) and is_up.get(neighbor) is some(b) {
    spin(a) * spin(b)
  } else {
    0
  }
}

// Σ s, over the arrows.
pub fn Magnet.spin_sum(self) -> Int {
  claim result == @is_up.sum(is_up => spin(is_up))

  2 * @up_count - @arrow_count()
}

// Σ s s', over the bonds on one axis.
pub fn Magnet.bond_sum(self, axis: Axis) -> Int {
  claim result
    == range_list(0, @is_up.size).sum(arrow => bond_product(@lattice.links, @is_up, axis, arrow))

  @lattice.bond_counts[axis] - 2 * @mismatched[axis]
}

// How many more bonds on this axis would be mismatched if the arrow were flipped.
pub fn Magnet.mismatch_change(self, arrow: Size, axis: Axis) -> Int {
  claim -2 <= result <= 2

  spec flipped = @is_up.with_item_at(arrow, not @is_up[arrow])
  claim result == recount(@lattice.links, flipped, axis) - @mismatched[axis] by {
    flip_changes_two_bonds(@lattice.links, @is_up, flipped, arrow, axis)
  }

  links = @lattice.links[arrow]
  bond_change(@is_up, arrow, links.ahead[axis]) + bond_change(@is_up, arrow, links.behind[axis])
}

// This is arithmetic because a branch on two arrows can't be predicted.
fn bond_change(is_up: [Bool], arrow: Size, neighbor: u32) -> Int {
  Int(neighbor != arrow) - 2 * Int(is_up[neighbor] != is_up[arrow])
}

pub fn Magnet.flip(edit self, arrow: Size) {
  require arrow < @is_up.size
  claim @is_up == (old @is_up).with_item_at(arrow, not (old @is_up)[arrow])
  claim @lattice == old @lattice

  changes = [@mismatch_change(arrow, 0), @mismatch_change(arrow, 1), @mismatch_change(arrow, 2)]
  @up_count += 1 - 2 * Int(@is_up[arrow])
  @is_up[arrow] = not @is_up[arrow]
  @mismatched[0] += changes[0]
  @mismatched[1] += changes[1]
  @mismatched[2] += changes[2]
}

// On one axis, a flip only changes the bond that leads from the arrow and the one that leads to it.
proof fn flip_changes_two_bonds(
  links: [Links],
  before: [Bool],
  after: [Bool],
  arrow: Int,
  axis: Axis,
) {
  require lattice.is_mutual(links), before.size == links.size, 0 <= arrow < links.size
  require after == before.with_item_at(arrow, not before[arrow])

  spec ahead = Int(links[arrow].ahead[axis])
  spec behind = Int(links[arrow].behind[axis])
  claim recount(links, after, axis)
    == recount(links, before, axis)
      + Int(ahead != arrow)
      - 2 * Int(before[ahead] != before[arrow])
      + Int(behind != arrow)
      - 2 * Int(before[behind] != before[arrow])

  count_differs_at(
    range_list(0, links.size),
    arrow,
    i => differs_from_next(links, before, axis, i),
    i => differs_from_next(links, if i == arrow { after } else { before }, axis, i),
  )
  count_differs_at(
    range_list(0, links.size),
    behind,
    i => differs_from_next(links, if i == arrow { after } else { before }, axis, i),
    i => differs_from_next(links, after, axis, i),
  )
}
