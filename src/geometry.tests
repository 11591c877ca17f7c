import ./space { position }

fn full(shape: Shape, size: Side, edges: Edges) -> Lattice {
  grid = Grid { shape, size, edges }
  grid.lattice(List.filled(grid.site_count(), true))
}

fn neighbors(joined: Lattice, arrow: Int) -> List<Int> {
  links = joined.links[arrow]
  (links.ahead.map(to => Int(to)) + links.behind.map(to => Int(to)))
    .filter(to => to != arrow)
    .sorted()
}

type SmallSide = Int where 2 <= it <= 4
type Percent = Int where 0 <= it <= 99

test "neighbors are the arrows that are one unit apart" (
  shape: Shape,
  size: SmallSide,
  percent: Percent,
  seed: u8,
) {
  grid = Grid { shape, size, edges: :open }
  var rng = random.new(seed)
  occupied = grid.choose_occupied(Share.units(percent * 10_000), edit rng)
  expect occupied.count(is_occupied => not is_occupied) == occupied.size * percent / 100

  var positions = List<[F64; 3]>()
  for site, is_occupied in occupied {
    if is_occupied { positions.push(position(shape, size, site)) }
  }

  joined = grid.lattice(occupied)
  expect joined.arrow_count() == positions.size
  for arrow, a in positions {
    var near = List<Int>()
    for other, b in positions {
      if (a[0] - b[0]).hypot(a[1] - b[1]).hypot(a[2] - b[2]).is_near(1.0, 1e-9) { near.push(other) }
    }

    expect neighbors(joined, arrow) == near
  }
}

test "each bond is on the axis that it points along, across edges and around vacancies" (seed: u8) {
  grid = Grid { shape: each(Shape.all), size: each(2, 3, 4), edges: each(Edges.all) }
  var rng = random.new(seed)
  occupied = grid.choose_occupied(Share.units(100_000 * (Int(seed) % 6)), edit rng)
  expect grid.lattice(occupied) == space.lattice_of(grid, occupied)
}

test "with periodic edges, every arrow has the same number of neighbors" {
  (shape, expected) = each(
    (Shape.chain, 2),
    (Shape.square, 4),
    (Shape.triangular, 6),
    (Shape.honeycomb, 3),
    (Shape.cubic, 6),
  )

  joined = full(shape, each(2, 3, 5), :periodic)
  for arrow in 0..joined.arrow_count() { expect neighbors(joined, arrow).size == expected }

  expect 2 * joined.bond_counts.sum() == expected * joined.arrow_count()
}

test "periodic edges join opposite sides" {
  expect neighbors(full(:chain, 4, :periodic), 0) == [1, 3]
  expect neighbors(full(:square, 4, :periodic), 0) == [1, 3, 4, 12]
  expect neighbors(full(:triangular, 4, :periodic), 0) == [1, 3, 4, 5, 12, 15]
  expect neighbors(full(:honeycomb, 4, :periodic), 0) == [1, 7, 25]
  expect neighbors(full(:cubic, 4, :periodic), 0) == [1, 3, 4, 12, 16, 48]
}

test site_count {
  :honeycomb, 3          => 18
  :square, 65_535        => 4_294_836_225
  :square, 65_536        => none
  :cubic, 10_000_000_000 => none
}
