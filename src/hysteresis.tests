// Takes each point as a field and a magnetization.
fn at(temperature: Number, path: [(Int, F64)]) -> List<Point> {
  path.map(((field, magnetization)) => Point {
    step: Step { temperature, field: Number(field) },
    magnetization,
  })
}

fn ends(points: [Point]) -> List<Text> {
  branches(points).map(branch => "{schedule.show(branch.from)}..{schedule.show(branch.to)}")
}

test "a square loop has full remanence, and the area between its branches" {
  down = at(1, [(2, 1.0), (1, 1.0), (0, 1.0), (-1, 1.0), (-2, -1.0)])
  up = at(1, [(-1, -1.0), (0, -1.0), (1, -1.0), (2, 1.0)])
  expect branches(down + up) == [
    Branch {
      temperature: 1,
      from: 2,
      to: -2,
      remanence: 1.0,
      coercive_field: -1.5,
      loop_area: none,
    },
    Branch {
      temperature: 1,
      from: -2,
      to: 2,
      remanence: -1.0,
      coercive_field: 1.5,
      loop_area: 6.0,
    },
  ]
}

test "a magnet that follows the field has no memory, even if the steps miss zero" {
  found = branches(at(1, [(3, 0.75), (-1, -0.25), (1, 0.25), (3, 0.75)]))
  expect found.map(branch => (branch.remanence, branch.coercive_field)) == [(0.0, 0.0), (0.0, 0.0)]
  expect found[1].loop_area == 0.0
}

test "what a branch doesn't reach is left out" {
  found = branches(at(1, [(0, 0.5), (2, 1.0), (1, 0.9)]))
  expect found.size == 2
  for branch in found {
    expect branch.remanence is none and branch.coercive_field is none and branch.loop_area is none
  }
}

test "a branch ends at a turn or a new temperature, but not at a pause" {
  expect ends(at(1, [(0, 0.0), (0, 0.0), (1, 0.0), (1, 0.0), (2, 0.0), (2, 0.0), (1, 0.0)]))
    == ["0..2", "2..1"]
  expect ends(at(1, [(1, 0.0), (1, 0.0)]) + at(2, [(2, 0.0)])).is_empty()
  expect ends([]).is_empty()

  warmed = at(1, [(1, 1.0), (-1, -1.0)]) + at(2, [(-1, -1.0), (1, 1.0)])
  expect ends(warmed) == ["1..-1", "-1..1"]
  expect branches(warmed)[1].loop_area is none
}
