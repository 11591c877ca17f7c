import ./fixtures { heating, square }
import ./schedule { Number }

fn vacant_sites(run: Run) -> List<Bool> { run.last_sites.map(site => site is :vacant) }

test "both methods get the same vacancies" (seed: Int, start: Start) {
  runs = Experiment { ..heating(), vacancies: 0.25, start, seed }.run()
  [small_single, small_cluster, large_single, large_cluster] = runs else panic("expected four runs")
  expect vacant_sites(small_single) == vacant_sites(small_cluster)
  expect vacant_sites(large_single) == vacant_sites(large_cluster)
  expect vacant_sites(large_single).count(is_vacant => is_vacant) == 9
}

test "a magnet starts all up or at random, and the seed decides where its vacancies are" {
  diluted = Experiment { ..heating(), vacancies: 0.25 }
  ordered = diluted.prepare(square(64))
  expect ordered.magnet.up_count == 3072

  disordered = Experiment { ..diluted, start: :random }.prepare(square(64))
  expect disordered.occupied == ordered.occupied
  expect (disordered.magnet.up_count - 1536).abs() < 100
  expect disordered.magnet.bond_sum(0).abs() < 200

  // Each half of the lattice has about half of the vacancies.
  expect (ordered.occupied[..2048].count(is_occupied => not is_occupied) - 512).abs() < 50
  expect Experiment { ..diluted, seed: 2 }.prepare(square(64)).occupied != ordered.occupied
}

test "a random start can turn any arrow" {
  var was_down = [false; 4]
  for seed in 0..20 {
    for arrow, is_up in Experiment { ..heating(), start: :random, seed }.prepare(
      square(2)
    ).magnet.is_up {
      if not is_up { was_down[arrow] = true }
    }
  }

  expect was_down == [true; 4]
}

test "a run repeats exactly, whatever other sizes and methods there are" (seed: Int, start: Start) {
  whole = Experiment { ..heating(), vacancies: 0.2, start, seed }
  for run in whole.run() {
    expect Experiment { ..whole, grids: [run.grid], methods: [run.method] }.run() == [run]
  }
}

test "each placing is run once, just as its own seed is alone" (seed: i32, start: Start) {
  single = Experiment { ..heating(), vacancies: 0.2, start, seed }
  var expected = List<Run>()
  for grid in single.grids {
    for method in single.methods {
      for offset in [0, 1000, 2000] {
        alone = Experiment { ..single, grids: [grid], methods: [method], seed: Int(seed) + offset }
        expected.append(alone.run())
      }
    }
  }

  expect Experiment { ..single, placings: 3 }.run() == expected
}

test placing_seed {
  -1500, 2                                => 500
  Int.max_value() - 1000, 1               => Int.max_value()
  Int.max_value() - 999, 1                => none
  Int.min_value(), 10_000_000_000_000_000 => 776_627_963_145_224_192
  Int.min_value(), Int.max_value()        => none
}

// The errors of a crossing, and of the gap between the methods, take their runs to be independent.
test "no two sizes, methods or seeds share their random numbers" {
  var first_draws = Set<Int>()
  for seed in -2..=2 {
    for size in 2..10 {
      experiment = Experiment { ..heating(), seed }
      var rngs: List<random.Rng> = [experiment.stream(square(size), none)]
      for method in Method.all { rngs.push(experiment.stream(square(size), method)) }
      for edit rng in rngs { first_draws.add(rng.below(1 << 60)) }
    }
  }

  expect first_draws.size == 5 * 8 * 3
}

// Near zero temperature, a strong field turns every arrow, and then they stay as they are.
test "a schedule's steps run in order, each from the arrows that the last one left" (
  pushes: List<Bool?>,
) {
  var steps: List<Step> = [Step { temperature: 0.01, field: 0 }], expected: List<F64> = [1.0]
  for push in pushes.first_items(8) {
    field = if push is some(is_up) {
      if is_up { 5 } else { -5 }
    } else {
      0
    }

    steps.push(Step { temperature: 0.01, field: Number(field) })
    expected.push(if field == 0 { expected[expected.size - 1] } else { F64(field.sign()) })
  }

  for run in Experiment { ..heating(), steps, methods: [:metropolis], warmup: 30 }.run() {
    expect run.readings.map(reading => reading.magnetization.value) == expected
  }
}

test "the warm-up is run, and isn't measured" {
  quench = Experiment {
    ..heating(),
    grids: [square(32)],
    start: :random,
    methods: [:metropolis],
    steps: [Step { temperature: 0.01, field: 5 }],
    sweeps: 1,
  }

  expect Experiment { ..quench, warmup: 0 }.run()[0].readings[0].magnetization.value < 0.8
  expect Experiment { ..quench, warmup: 30 }.run()[0].readings[0].magnetization.value == 1.0
}
