import ./geometry { Shape }

// Draws a lattice of size 2 whose first arrow is down and whose second site is vacant.
fn drawn(shape: Shape) -> Text {
  grid = Grid { shape, size: 2, edges: :open }
  occupied = List.filled_by(grid.site_count(), site => site != 1)
  draw(grid, sites(occupied, List.filled_by(occupied.size - 1, arrow => arrow != 0)))
}

test drawn {
  :chain      => "░░  \n"
  :square     => "░░  \n████\n"
  :cubic      => "░░  \n████\n"
  :triangular => " ░░  \n████\n"
  :honeycomb  => "░░  ████\n  ████████\n"
}
