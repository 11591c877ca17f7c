// The shapes of lattice: where their sites are, which are vacant, and which are joined.
import random
import ./lattice { Axis, Lattice }

// A lattice is a block of cells with `size` of them along each dimension.
pub table Shape | dimensions: Int | sites_per_cell: Int | axes: Int {
  chain         | 1               | 1                   | 1
  square        | 2               | 1                   | 2
  triangular    | 2               | 1                   | 3
  honeycomb     | 2               | 2                   | 3
  cubic         | 3               | 1                   | 3
}

pub type Edges = periodic | open
pub type Side = Int where 2 <= it, "has to be at least 2"
pub type Share = Decimal(6)

// A lattice before its vacancies are chosen. Sites are numbered row by row, and then layer by
// layer.
pub data Grid { shape: Shape, size: Side, edges: Edges } where site_count(shape, size) is not none

// Returns none if there are too many sites to number in 32 bits.
pub fn site_count(shape: Shape, size: Side) -> u32? {
  cells = try size.checked_pow(shape.dimensions)
  u32.of(try cells.checked_mul(shape.sites_per_cell))
}

pub fn Grid.site_count(self) -> u32 {
  site_count(@shape, @size) else panic("a Grid's sites can be numbered")
}

// The share of vacancies at which an endless lattice falls into islands or lines, if only this many
// of its axes have bonds. It's 1 minus the published threshold of site percolation.
pub table vacancy_limit(shape: Shape, bonded_axes: Int) -> Share {
  :cubic      | 3 => 0.688392
  :triangular | 3 => 0.5
  :honeycomb  | 3 => 0.30296
  :honeycomb  | 2 => 0         // zigzag lines
  _           | 2 => 0.407254  // one or more square lattices
  _           | _ => 0
}

// How many cells a bond moves in x, y and z.
table offset(shape: Shape, axis: Axis) -> [Int; 3] {
  :honeycomb  | 0 => [0, 0, 0]
  :honeycomb  | 1 => [1, 0, 0]
  :honeycomb  | 2 => [0, 1, 0]
  :triangular | 2 => [1, 1, 0]
  _           | 0 => [1, 0, 0]
  _           | 1 => [0, 1, 0]
  _           | _ => [0, 0, 1]
}

// Bonds lead from a cell's last site to a cell's first. Those differ only in a honeycomb.
fn Grid.site_ahead(self, site: Int, axis: Axis) -> Int? {
  per_cell = @shape.sites_per_cell
  if site % per_cell != per_cell - 1 { return none }

  var rest = site / per_cell, target = 0, stride = per_cell
  for dimension in 0..@shape.dimensions {
    moved = rest % @size + offset(@shape, axis)[dimension]
    if moved == @size and @edges is :open { return none }
    target += (moved % @size) * stride
    rest /= @size
    stride *= @size
  }

  target
}

// Says which sites hold an arrow. The number of vacancies is rounded down, so one arrow is left.
pub fn Grid.choose_occupied(self, vacancies: Share, edit rng: random.Rng) -> List<Bool> {
  require 0 <= vacancies < 1

  sites = Int(@site_count())
  vacant_count = sites * vacancies.units / Share(1).units
  var occupied = List.filled_by(sites, site => site >= vacant_count)
  rng.shuffle(edit occupied)
  occupied
}

// Arrows are numbered in the order of their sites.
pub fn Grid.lattice(self, occupied: [Bool]) -> Lattice {
  require occupied.size == @site_count()

  var arrow_at = List<u32?>(), arrow_count: u32 = 0
  for is_occupied in occupied {
    arrow_at.push(if is_occupied { arrow_count } else { none })
    arrow_count += u32(is_occupied)
  }

  var joined = Lattice.new(arrow_count)
  for site, arrow in arrow_at {
    from = arrow else continue
    for axis in 0..@shape.axes {
      if @site_ahead(site, axis) is some(ahead) and arrow_at[ahead] is some(to) {
        joined.join(axis, from, to)
      }
    }
  }

  joined
}
