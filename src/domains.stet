// A domain is a connected group of matching arrows.
import graph
import ./magnet { Magnet }

pub data Domains { count: Int, largest: Int }

pub fn find(magnet: Magnet) -> Domains {
  var groups = graph.UnionFind.new()
  for arrow, links in magnet.lattice.links {
    for neighbor in links.ahead {
      if magnet.is_up[neighbor] == magnet.is_up[arrow] { _ = groups.union(arrow, neighbor) }
    }
  }

  var sizes = List.filled(magnet.arrow_count(), 0)
  for arrow in 0..magnet.arrow_count() { sizes[groups.find(arrow)] += 1 }
  Domains {
    count: sizes.count(size => size > 0),
    largest: sizes.max() else panic("a magnet has an arrow"),
  }
}
