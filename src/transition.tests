import graph
import random
import ./conditions { Couplings }
import ./crossings { Comparison, Crossing }
import ./fixtures { heating, made_up_reading, made_up_run }
import ./geometry { Grid, Shape, Share }
import ./magnet { Magnet }
import ./range { Range }
import ./schedule { Step }

// Runs of `heating` whose curves cross at 2.25, with just enough samples.
fn sound_runs(method: Method) -> List<Run> {
  [4, 6].map(
    size => made_up_run(
      size,
      method,
      heating().steps.map(step => made_up_reading(size, step, 2.25, 100)),
    )
  )
}

// A run whose one reading would move the crossing if it counted.
fn stray_run(size: Int, method: Method, step: Step, samples: Int) -> Run {
  made_up_run(size, method, [made_up_reading(size, step, 2.1, samples)])
}

fn finding_of(runs: [Run], method: Method) -> Finding { find(heating(), runs, method) }

test "a method's readings with no field give its estimate" {
  method = each(Method.all)
  finding = finding_of(sound_runs(method), method)
  expect finding.left_out.is_empty()
  expect finding.best() is :cross(crossing)
    and crossing.temperature is some(estimate)
    and estimate.value.is_near(2.25, 1e-9)

  stray = stray_run(6, method, Step { temperature: 2, field: 0 }, 100)
  expect finding_of(sound_runs(method) + [stray], method).best() != finding.best()
}

test "the other method's readings neither move an estimate nor leave a temperature out" {
  (method, other) = each((Method.metropolis, Method.wolff), (Method.wolff, Method.metropolis))
  stray = stray_run(6, other, Step { temperature: 2, field: 0 }, each(1, 100))
  expect finding_of(sound_runs(method) + [stray], method) == finding_of(sound_runs(method), method)
}

test "nor do readings in a field of either sign" {
  field = each(Number(-1), Number(-0.000001), Number(0.000001), Number(1))
  stray = stray_run(6, :metropolis, Step { temperature: 2, field }, each(1, 100))
  sound = sound_runs(:metropolis)
  expect finding_of(sound + [stray], :metropolis) == finding_of(sound, :metropolis)
}

test "a temperature that's one sample short at one size is listed, and leaves only a range" {
  step = Step { temperature: 2.2, field: 0 }
  (small, large) = each((99, 100), (100, 99))
  sound = sound_runs(:wolff)
  runs = sound + [stray_run(4, :wolff, step, small), stray_run(6, :wolff, step, large)]
  crossing = Crossing { temperature: none, range: Range { below: 2, above: 2.5 } }
  expect finding_of(runs, :wolff) == Finding {
    left_out: [2.2],
    comparisons: [Comparison { smaller: 4, larger: 6, verdict: :cross(crossing) }],
  }

  // With a lower threshold it counts.
  lenient = find(Experiment { ..heating(), min_samples: 99 }, runs, :wolff)
  expect lenient.left_out.is_empty()
  expect lenient.best() is :cross(closer) and closer.range.above == 2.2
}

test "a temperature that's short in one placing is left out for all, whatever they measured" {
  (short_seed, short_size) = (each(1, 1001, 2001), each(4, 6))
  var runs = List<Run>()
  for seed in [1, 1001, 2001] {
    for run in sound_runs(:wolff) {
      samples = if seed == short_seed and run.grid.size == short_size { 99 } else { 100 }
      stray = made_up_reading(run.grid.size, Step { temperature: 2.2, field: 0 }, 2.1, samples)
      runs.push(Run { ..run, seed, readings: run.readings + [stray] })
    }
  }

  crossing = Crossing { temperature: none, range: Range { below: 2, above: 2.5 } }
  expect find(Experiment { ..heating(), placings: 3 }, runs, :wolff) == Finding {
    left_out: [2.2],
    comparisons: [Comparison { smaller: 4, larger: 6, verdict: :cross(crossing) }],
  }
}

// Whether the bonds that have a coupling join the average arrow to a sheet's worth of others.
fn holds_together(magnet: Magnet, size: Int, couplings: Couplings) -> Bool {
  var groups = graph.UnionFind.new()
  for arrow, links in magnet.lattice.links {
    for axis, neighbor in links.ahead {
      if couplings[axis] > 0 { _ = groups.union(arrow, neighbor) }
    }
  }

  var counts = List.filled(magnet.arrow_count(), 0)
  for arrow in 0..magnet.arrow_count() { counts[groups.find(arrow)] += 1 }
  counts.sum(count => count * count) / magnet.arrow_count() > size * size / 5
}

test "curves that cross give an estimate just if a large magnet of that kind holds together" {
  (shape, vacancies) = (each(Shape.all), each(Share(0), 0.26, 0.37, 0.47, 0.57, 0.66, 0.73))
  diluted = Experiment {
    ..heating(),
    grids: heating().grids.map(grid => Grid { ..grid, shape }),
    vacancies,
  }

  large = Grid { shape, size: if shape is :cubic { 40 } else { 100 }, edges: :periodic }
  var rng = random.new(1)
  magnet = Magnet(large.lattice(large.choose_occupied(vacancies, edit rng)))
  for axes in 0..1 << shape.axes {
    couplings = [Number(axes & 1), Number(axes & 2), Number(axes & 4)]
    coupled = Experiment { ..diluted, couplings }
    if holds_together(magnet, large.size, couplings) {
      expect find(coupled, sound_runs(:wolff), :wolff).best() is :cross(_)
    } else {
      expect find(coupled, sound_runs(:wolff), :wolff) fails :falls_apart
    }
  }
}

// Each limit is 1 minus the published threshold of site percolation. Two coupled axes make square
// lattices, except in a honeycomb.
test "a transition is looked for just below each percolation limit, and not at it" {
  (shape, couplings, limit) = each(
    (Shape.honeycomb, [Number(1), 1, 1], Share(0.30296)),
    (Shape.triangular, [Number(1), 1, 1], Share(0.5)),
    (Shape.cubic, [Number(1), 1, 1], Share(0.688392)),
    (Shape.square, [Number(1), 1, 0], Share(0.407254)),
    (Shape.triangular, [Number(1), 0, 1], Share(0.407254)),
    (Shape.cubic, [Number(0), 1, 1], Share(0.407254)),
  )

  grids = heating().grids.map(grid => Grid { ..grid, shape })
  at_limit = Experiment { ..heating(), grids, couplings, vacancies: limit }
  expect find(at_limit, sound_runs(:wolff), :wolff) fails :falls_apart

  just_below = Experiment { ..at_limit, vacancies: limit - Share.units(1) }
  expect find(just_below, sound_runs(:wolff), :wolff).best() is :cross(crossing)
    and crossing.temperature is not none
}
