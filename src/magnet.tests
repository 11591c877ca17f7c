import ./fixtures { Layout }

test "the running counts equal a recount after each flip" (layout: Layout, flips: List<u8>) {
  var magnet = layout.magnet()
  for flip in flips {
    magnet.flip(Int(flip) % magnet.arrow_count())

    var mismatched = [0; 3]
    for arrow, links in magnet.lattice.links {
      for axis, neighbor in links.behind {
        if magnet.is_up[arrow] != magnet.is_up[neighbor] { mismatched[axis] += 1 }
      }
    }

    expect magnet.mismatched == mismatched
    expect magnet.up_count == magnet.is_up.count(is_up => is_up)
  }
}

test "one flipped arrow differs from each of its neighbors" {
  var wrapped = Layout { shape: :square, size: 3 }.magnet()
  wrapped.flip(0)
  expect (wrapped.up_count, wrapped.mismatched) == (8, [2, 2, 0])

  var open = Layout { shape: :square, size: 3, edges: :open }.magnet()
  open.flip(1)
  expect (open.up_count, open.mismatched) == (8, [2, 1, 0])
}

test "a ring of two arrows has two bonds" {
  var ring = Layout { shape: :chain, size: 2 }.magnet()
  ring.flip(0)
  expect ring.mismatched == [2, 0, 0]
}
