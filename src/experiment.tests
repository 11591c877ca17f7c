import graph
import ./geometry { Shape }
import ./fixtures { heating, made_up_reading, made_up_run, square }
import ./range { Range }
import ./transition { Comparison, Crossing }

// Runs of `heating` whose curves cross at 2.25, with just enough samples.
fn sound_runs(method: Method) -> List<Run> {
  [4, 6].map(
    size => made_up_run(
      size,
      method,
      heating().steps.map(step => made_up_reading(size, step, 2.25, 100)),
    )
  )
}

// A run whose one reading would move the crossing if it counted.
fn stray_run(size: Int, method: Method, step: Step, samples: Int) -> Run {
  made_up_run(size, method, [made_up_reading(size, step, 2.1, samples)])
}

fn finding_of(runs: [Run], method: Method) -> Finding { heating().transition(runs, method) }

test "a method's readings with no field give its estimate" {
  method = each(Method.all)
  finding = finding_of(sound_runs(method), method)
  expect finding.left_out.is_empty()
  expect finding.best() is :cross(crossing)
    and crossing.temperature is some(estimate)
    and estimate.value.is_near(2.25, 1e-9)

  stray = stray_run(6, method, Step { temperature: 2, field: 0 }, 100)
  expect finding_of(sound_runs(method) + [stray], method).best() != finding.best()
}

test "the other method's readings neither move an estimate nor leave a temperature out" {
  (method, other) = each((Method.metropolis, Method.wolff), (Method.wolff, Method.metropolis))
  stray = stray_run(6, other, Step { temperature: 2, field: 0 }, each(1, 100))
  expect finding_of(sound_runs(method) + [stray], method) == finding_of(sound_runs(method), method)
}

test "nor do readings in a field of either sign" {
  field = each(Number(-1), Number(-0.000001), Number(0.000001), Number(1))
  stray = stray_run(6, :metropolis, Step { temperature: 2, field }, each(1, 100))
  sound = sound_runs(:metropolis)
  expect finding_of(sound + [stray], :metropolis) == finding_of(sound, :metropolis)
}

test "a temperature that's one sample short at one size is listed, and leaves only a range" {
  step = Step { temperature: 2.2, field: 0 }
  (small, large) = each((99, 100), (100, 99))
  sound = sound_runs(:wolff)
  runs = sound + [stray_run(4, :wolff, step, small), stray_run(6, :wolff, step, large)]
  crossing = Crossing { temperature: none, range: Range { below: 2, above: 2.5 } }
  expect finding_of(runs, :wolff) == Finding {
    left_out: [2.2],
    comparisons: [Comparison { smaller: 4, larger: 6, verdict: :cross(crossing) }],
  }

  // With a lower threshold it counts.
  lenient = Experiment { ..heating(), min_samples: 99 }.transition(runs, :wolff)
  expect lenient.left_out.is_empty()
  expect lenient.best() is :cross(closer) and closer.range.above == 2.2
}

test "a temperature that's short in one placing is left out for all, whatever they measured" {
  (short_seed, short_size) = (each(1, 1001, 2001), each(4, 6))
  var runs = List<Run>()
  for seed in [1, 1001, 2001] {
    for run in sound_runs(:wolff) {
      samples = if seed == short_seed and run.grid.size == short_size { 99 } else { 100 }
      stray = made_up_reading(run.grid.size, Step { temperature: 2.2, field: 0 }, 2.1, samples)
      runs.push(Run { ..run, seed, readings: run.readings + [stray] })
    }
  }

  crossing = Crossing { temperature: none, range: Range { below: 2, above: 2.5 } }
  expect Experiment { ..heating(), placings: 3 }.transition(runs, :wolff) == Finding {
    left_out: [2.2],
    comparisons: [Comparison { smaller: 4, larger: 6, verdict: :cross(crossing) }],
  }
}

// Whether the bonds that have a coupling join the average arrow to a sheet's worth of others.
fn holds_together(magnet: Magnet, size: Int, couplings: Couplings) -> Bool {
  var groups = graph.UnionFind.new()
  for arrow, links in magnet.lattice.links {
    for axis, neighbor in links.ahead {
      if couplings[axis] > 0 { _ = groups.union(arrow, neighbor) }
    }
  }

  var counts = List.filled(magnet.arrow_count(), 0)
  for arrow in 0..magnet.arrow_count() { counts[groups.find(arrow)] += 1 }
  counts.sum(count => count * count) / magnet.arrow_count() > size * size / 5
}

test "curves that cross give an estimate just if a large magnet of that kind holds together" {
  (shape, vacancies) = (each(Shape.all), each(Share(0), 0.26, 0.37, 0.47, 0.57, 0.66, 0.73))
  diluted = Experiment {
    ..heating(),
    grids: heating().grids.map(grid => Grid { ..grid, shape }),
    vacancies,
  }

  large = Grid { shape, size: if shape is :cubic { 40 } else { 100 }, edges: :periodic }
  magnet = diluted.prepare(large).magnet
  for axes in 0..1 << shape.axes {
    couplings = [Number(axes & 1), Number(axes & 2), Number(axes & 4)]
    coupled = Experiment { ..diluted, couplings }
    if holds_together(magnet, large.size, couplings) {
      expect coupled.transition(sound_runs(:wolff), :wolff).best() is :cross(_)
    } else {
      expect coupled.transition(sound_runs(:wolff), :wolff) fails :falls_apart
    }
  }
}

// Each limit is 1 minus the published threshold of site percolation. Two coupled axes make square
// lattices, except in a honeycomb.
test "a transition is looked for just below each percolation limit, and not at it" {
  (shape, couplings, limit) = each(
    (Shape.honeycomb, [Number(1), 1, 1], Share(0.30296)),
    (Shape.triangular, [Number(1), 1, 1], Share(0.5)),
    (Shape.cubic, [Number(1), 1, 1], Share(0.688392)),
    (Shape.square, [Number(1), 1, 0], Share(0.407254)),
    (Shape.triangular, [Number(1), 0, 1], Share(0.407254)),
    (Shape.cubic, [Number(0), 1, 1], Share(0.407254)),
  )

  grids = heating().grids.map(grid => Grid { ..grid, shape })
  at_limit = Experiment { ..heating(), grids, couplings, vacancies: limit }
  expect at_limit.transition(sound_runs(:wolff), :wolff) fails :falls_apart

  just_below = Experiment { ..at_limit, vacancies: limit - Share.units(1) }
  expect just_below.transition(sound_runs(:wolff), :wolff).best() is :cross(crossing)
    and crossing.temperature is not none
}

fn vacant_sites(run: Run) -> List<Bool> { run.last_sites.map(site => site is :vacant) }

test "both methods get the same vacancies" (seed: Int, start: Start) {
  runs = Experiment { ..heating(), vacancies: 0.25, start, seed }.run()
  [small_single, small_cluster, large_single, large_cluster] = runs else panic("expected four runs")
  expect vacant_sites(small_single) == vacant_sites(small_cluster)
  expect vacant_sites(large_single) == vacant_sites(large_cluster)
  expect vacant_sites(large_single).count(is_vacant => is_vacant) == 9
}

test "a magnet starts all up or at random, and the seed decides where its vacancies are" {
  diluted = Experiment { ..heating(), vacancies: 0.25 }
  ordered = diluted.prepare(square(64))
  expect ordered.magnet.up_count == 3072

  disordered = Experiment { ..diluted, start: :random }.prepare(square(64))
  expect disordered.occupied == ordered.occupied
  expect (disordered.magnet.up_count - 1536).abs() < 100
  expect disordered.magnet.bond_sum(0).abs() < 200

  // Each half of the lattice has about half of the vacancies.
  expect (ordered.occupied[..2048].count(is_occupied => not is_occupied) - 512).abs() < 50
  expect Experiment { ..diluted, seed: 2 }.prepare(square(64)).occupied != ordered.occupied
}

test "a random start can turn any arrow" {
  var was_down = [false; 4]
  for seed in 0..20 {
    for arrow, is_up in Experiment { ..heating(), start: :random, seed }.prepare(
      square(2)
    ).magnet.is_up {
      if not is_up { was_down[arrow] = true }
    }
  }

  expect was_down == [true; 4]
}

test "a run repeats exactly, whatever other sizes and methods there are" (seed: Int, start: Start) {
  whole = Experiment { ..heating(), vacancies: 0.2, start, seed }
  for run in whole.run() {
    expect Experiment { ..whole, grids: [run.grid], methods: [run.method] }.run() == [run]
  }
}

test "each placing is run once, just as its own seed is alone" (seed: i32, start: Start) {
  single = Experiment { ..heating(), vacancies: 0.2, start, seed }
  var expected = List<Run>()
  for grid in single.grids {
    for method in single.methods {
      for offset in [0, 1000, 2000] {
        alone = Experiment { ..single, grids: [grid], methods: [method], seed: Int(seed) + offset }
        expected.append(alone.run())
      }
    }
  }

  expect Experiment { ..single, placings: 3 }.run() == expected
}

test placing_seed {
  -1500, 2                                => 500
  Int.max_value() - 1000, 1               => Int.max_value()
  Int.max_value() - 999, 1                => none
  Int.min_value(), 10_000_000_000_000_000 => 776_627_963_145_224_192
  Int.min_value(), Int.max_value()        => none
}

// The errors of a crossing, and of the gap between the methods, take their runs to be independent.
test "no two sizes, methods or seeds share their random numbers" {
  var first_draws = Set<Int>()
  for seed in -2..=2 {
    for size in 2..10 {
      experiment = Experiment { ..heating(), seed }
      var rngs: List<random.Rng> = [experiment.stream(square(size), none)]
      for method in Method.all { rngs.push(experiment.stream(square(size), method)) }
      for edit rng in rngs { first_draws.add(rng.below(1 << 60)) }
    }
  }

  expect first_draws.size == 5 * 8 * 3
}

// Near zero temperature, a strong field turns every arrow, and then they stay as they are.
test "a schedule's steps run in order, each from the arrows that the last one left" (
  pushes: List<Bool?>,
) {
  var steps: List<Step> = [Step { temperature: 0.01, field: 0 }], expected: List<F64> = [1.0]
  for push in pushes.first_items(8) {
    field = if push is some(is_up) {
      if is_up { 5 } else { -5 }
    } else {
      0
    }

    steps.push(Step { temperature: 0.01, field: Number(field) })
    expected.push(if field == 0 { expected[expected.size - 1] } else { F64(field.sign()) })
  }

  for run in Experiment { ..heating(), steps, methods: [:metropolis], warmup: 30 }.run() {
    expect run.readings.map(reading => reading.magnetization.value) == expected
  }
}

test "the warm-up is run, and isn't measured" {
  quench = Experiment {
    ..heating(),
    grids: [square(32)],
    start: :random,
    methods: [:metropolis],
    steps: [Step { temperature: 0.01, field: 5 }],
    sweeps: 1,
  }

  expect Experiment { ..quench, warmup: 0 }.run()[0].readings[0].magnetization.value < 0.8
  expect Experiment { ..quench, warmup: 30 }.run()[0].readings[0].magnetization.value == 1.0
}
