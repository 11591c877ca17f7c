import ./fixtures { Layout }

fn flipped(layout: Layout, arrows: [Int]) -> Magnet {
  var magnet = layout.magnet()
  for arrow in arrows { magnet.flip(arrow % magnet.arrow_count()) }
  magnet
}

test "stripes join across a periodic edge, but not an open one" {
  stripe = [1, 5, 9, 13]
  expect find(flipped(Layout { shape: :square, size: 4 }, stripe))
    == Domains { count: 2, largest: 12 }
  expect find(flipped(Layout { shape: :square, size: 4, edges: :open }, stripe))
    == Domains { count: 3, largest: 8 }
}

test "domains agree with spreading the lowest label until nothing changes" (
  layout: Layout,
  flips: List<u8>,
) {
  magnet = flipped(layout, flips.map(flip => Int(flip)))
  var labels = List.filled_by(magnet.arrow_count(), arrow => arrow), changed = true
  while changed {
    changed = false
    for arrow, links in magnet.lattice.links {
      for side in [links.ahead, links.behind] {
        for neighbor in side {
          if magnet.is_up[neighbor] == magnet.is_up[arrow] and labels[neighbor] < labels[arrow] {
            labels[arrow] = labels[neighbor]
            changed = true
          }
        }
      }
    }
  }

  found = find(magnet)
  expect found.count == Set.of(labels).size
  expect labels.map(label => labels.count(other => other == label)).max() == found.largest
}
