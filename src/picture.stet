// Draws a magnet in text. Each site is two characters wide, which is about square.
import ./geometry { Grid }

pub table Site | glyph: Str {
  up           | "██"
  down         | "░░"
  vacant       | "  "
}

// Puts each arrow back on its site.
pub fn sites(occupied: [Bool], is_up: [Bool]) -> List<Site> {
  var found = List<Site>(), arrow = 0
  for is_occupied in occupied {
    found.push(if not is_occupied { :vacant } else if is_up[arrow] { :up } else { :down })
    arrow += Int(is_occupied)
  }

  found
}

// Rows are slanted so that neighbors touch. Of a cubic lattice, only the first layer is drawn.
pub fn draw(grid: Grid, sites: [Site]) -> Text {
  width = grid.size * grid.shape.sites_per_cell
  var text = ""
  for row in 0..min(grid.size, sites.size / width) {
    indent = match grid.shape {
      :chain | :square | :cubic => 0
      :triangular => grid.size - 1 - row
      :honeycomb => 2 * row
    }

    text.add(" ".repeat(indent))
    for site in sites[row * width..(row + 1) * width] { text.add(site.glyph) }
    text.add("\n")
  }

  text
}
