// Takes each point as a field and a magnetization.
fn at(temperature: Number, path: [(Int, F64)]) -> List<LoopPoint> {
  path.map(((field, magnetization)) => LoopPoint {
    step: Step { temperature, field: Number(field) },
    magnetization,
  })
}

fn ends(points: [LoopPoint]) -> List<Text> {
  branches(points).map(branch => "{schedule.show(branch.from)}..{schedule.show(branch.to)}")
}

test "a square loop has full remanence, and the area between its branches" {
  down = at(1, [(2, 1.0), (1, 1.0), (0, 1.0), (-1, 1.0), (-2, -1.0)])
  up = at(1, [(-1, -1.0), (0, -1.0), (1, -1.0), (2, 1.0)])
  expect branches(down + up) == [
    Branch {
      temperature: 1,
      from: 2,
      to: -2,
      skips_zero: false,
      remanence: 1.0,
      coercive_field: -1.5,
      loop_area: none,
    },
    Branch {
      temperature: 1,
      from: -2,
      to: 2,
      skips_zero: false,
      remanence: -1.0,
      coercive_field: 1.5,
      loop_area: 6.0,
    },
  ]
}

test "a magnet that follows the field has no memory" {
  found = branches(at(1, [(3, 0.75), (0, 0.0), (-1, -0.25), (0, 0.0), (1, 0.25), (3, 0.75)]))
  expect found.map(branch => (branch.remanence, branch.coercive_field)) == [(0.0, 0.0), (0.0, 0.0)]
  expect found[1].loop_area == 0.0
}

test "if it turns in the stride that steps over zero, only the loop area is known" {
  found = branches(at(1, [(3, 0.75), (-1, -0.25), (1, 0.25), (3, 0.75)]))
  expect found.map(branch => (branch.remanence, branch.coercive_field))
    == [(none, none), (none, none)]
  expect found[1].loop_area == 0.0
}

test "what a branch doesn't reach is left out" {
  found = branches(at(1, [(0, 0.5), (2, 1.0), (1, 0.9)]))
  expect found.size == 2
  for branch in found {
    expect branch.remanence is none and branch.coercive_field is none and branch.loop_area is none
    expect not branch.skips_zero
  }
}

test "a branch ends at a turn or a new temperature, but not at a pause" {
  expect ends(at(1, [(0, 0.0), (0, 0.0), (1, 0.0), (1, 0.0), (2, 0.0), (2, 0.0), (1, 0.0)]))
    == ["0..2", "2..1"]
  expect ends(at(1, [(1, 0.0), (1, 0.0)]) + at(2, [(2, 0.0)])).is_empty()
  expect ends([]).is_empty()

  warmed = at(1, [(1, 1.0), (-1, -1.0)]) + at(2, [(-1, -1.0), (1, 1.0)])
  expect ends(warmed) == ["1..-1", "-1..1"]
  expect branches(warmed)[1].loop_area is none
}

// One step of a made-up sweep. There are few fields, so that pauses and stops at zero are common.
data Stop { stride: Int where 0 <= it <= 3, eighths: Int where -8 <= it <= 8 }

test "any sweep's remanence and coercive field are those that its steps support" (
  stops: [Stop; 6],
  is_rising: Bool,
) {
  // This works on a rising sweep from h = -4, and mirrors it for a falling one.
  var path: List<(Int, F64)> = [(-4, -1.0)]
  for stop in stops {
    path.push((path[path.size - 1].0 + stop.stride, F64(stop.eighths) / 8.0))
  }

  sign = if is_rising { 1 } else { -1 }
  found = branches(at(1, path.map(((h, m)) => (sign * h, F64(sign) * m))))
  [branch] = found else {
    expect found.is_empty() and stops.all(stop => stop.stride == 0)
    return
  }

  expect branch.remanence == path.first_where(((h, _)) => h == 0).map(((_, m)) => F64(sign) * m)
  expect branch.skips_zero == (sign * branch.to.units > 0 and branch.remanence is none)

  // The magnet turns in one stride, which gives the coercive field unless it steps over zero.
  if path.find_where(((_, m)) => m >= 0.0) is some(turn)
      and not (path[turn - 1].0 < 0 < path[turn].0) {
    expect branch.coercive_field is some(field)
      and F64(path[turn - 1].0) <= F64(sign) * field <= F64(path[turn].0)
  } else {
    expect branch.coercive_field is none
  }
}
