// The lattices worked out from where their sites are in space, without `geometry`'s numbering of
// neighbors.
import ./geometry { Grid, Shape }
import ./lattice { Lattice }

// Where a site is in space, if each bond is one unit long.
pub fn position(shape: Shape, size: Int, site: Int) -> [F64; 3] {
  cell = if shape is :honeycomb { site / 2 } else { site }
  (x, y, z) = (F64(cell % size), F64(cell / size % size), F64(cell / size / size))
  root3 = F64(3).sqrt()
  match shape {
    :chain | :square | :cubic => [x, y, z]
    :triangular => [x - y / 2.0, y * root3 / 2.0, 0.0]
    :honeycomb => [root3 * (x + y / 2.0 + F64(site % 2) / 2.0), 1.5 * y + F64(site % 2) / 2.0, 0.0]
  }
}

// Which way each axis's bonds point, in the order that README.md gives for --couplings.
fn directions(shape: Shape) -> List<[F64; 3]> {
  half_root3 = F64(3).sqrt() / 2.0
  match shape {
    :chain => [[1.0, 0.0, 0.0]]
    :square => [[1.0, 0.0, 0.0], [0.0, 1.0, 0.0]]
    :triangular => [[1.0, 0.0, 0.0], [-0.5, half_root3, 0.0], [0.5, half_root3, 0.0]]
    :honeycomb => [[-half_root3, -0.5, 0.0], [half_root3, -0.5, 0.0], [0.0, 1.0, 0.0]]
    :cubic => [[1.0, 0.0, 0.0], [0.0, 1.0, 0.0], [0.0, 0.0, 1.0]]
  }
}

// Where the lattice itself starts, and with periodic edges, each of its next copies.
fn origins(grid: Grid) -> List<[F64; 3]> {
  // These are the cells of a lattice of size 2, spread out to this one's size.
  copies = if grid.edges is :open { 1 } else { 1 << grid.shape.dimensions }
  side = F64(grid.size)
  List.filled_by(copies, cell => {
    corner = position(grid.shape, 2, cell * grid.shape.sites_per_cell)
    [side * corner[0], side * corner[1], side * corner[2]]
  })
}

// Joins each arrow to the one that's a bond away along each axis, if there is one.
pub fn lattice_of(grid: Grid, occupied: [Bool]) -> Lattice {
  var positions = List<[F64; 3]>()
  for site, is_occupied in occupied {
    if is_occupied { positions.push(position(grid.shape, grid.size, site)) }
  }

  var joined = Lattice.new(u32(positions.size))
  for axis, direction in directions(grid.shape) {
    for origin in origins(grid) {
      for from, a in positions {
        if positions.find_where(
          b => [0, 1, 2].all(i => (a[i] + direction[i]).is_near(origin[i] + b[i], 1e-9))
        ) is some(to) {
          joined.join(axis, u32(from), u32(to))
        }
      }
    }
  }

  joined
}
