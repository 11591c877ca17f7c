// Small magnets for the other modules' tests.
import random
import ./geometry { Edges, Grid, Shape, Share }
import ./magnet { Magnet }

pub data Sample {
  shape: Shape,
  size: Int where 2 <= it <= 4,
  edges: Edges = :periodic,
  percent_vacant: Int where 0 <= it <= 99 = 0,
  seed: u8 = 0,
}

pub fn Sample.magnet(self) -> Magnet {
  grid = Grid { shape: @shape, size: @size, edges: @edges }
  var rng = random.new(@seed)
  Magnet.new(grid.lattice(grid.choose_occupied(Share.units(@percent_vacant * 10_000), edit rng)))
}
