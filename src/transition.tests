import graph
import random
import ./conditions { Couplings }
import ./crossings { Crossing, Verdict }
import ./experiment { Run }
import ./fixtures { heating, made_up_reading, made_up_run }
import ./geometry { Grid, Shape, Share }
import ./magnet { Magnet }
import ./placings { averages }
import ./range { Range }
import ./schedule { Step }

// Runs of `heating` whose curves cross at 2.25, with just enough samples.
fn sound_runs(method: Method) -> List<Run> {
  [4, 6].map(
    size => made_up_run(
      size,
      method,
      heating().steps.map(step => made_up_reading(size, step, 2.25, 100)),
    )
  )
}

// Gives this size's runs another reading, which would move the crossing if it counted.
fn with_stray(runs: [Run], size: Int, step: Step, samples: Int) -> List<Run> {
  stray = made_up_reading(size, step, 2.1, samples)
  runs.map(run => if run.grid.size == size {
    Run { ..run, readings: run.readings + [stray] }
  } else {
    run
  })
}

fn finding_of(runs: [Run], method: Method) -> Finding { find(heating(), averages(runs), method) }

fn Finding.verdict(self) -> Verdict {
  :crossings(comparisons) = @evidence else panic("expected crossings")
  crossings.best(comparisons)
}

// What sound runs give if T = 2.2 is left out of them.
fn only_a_range() -> Finding {
  crossing = Crossing { temperature: none, range: Range { below: 2, above: 2.5 } }
  Finding {
    left_out: Set.of([Number(2.2)]),
    evidence: :crossings([Comparison { smaller: 4, larger: 6, verdict: :cross(crossing) }]),
  }
}

test "a method's readings with no field give its estimate" {
  method = each(Method.all)
  finding = finding_of(sound_runs(method), method)
  expect finding.left_out.is_empty()
  expect finding.verdict() is :cross(crossing)
    and crossing.temperature is some(estimate)
    and estimate.value.is_near(2.25, 1e-9)

  moved = with_stray(sound_runs(method), 6, Step { temperature: 2, field: 0 }, 100)
  expect finding_of(moved, method).verdict() != finding.verdict()
}

test "the other method's readings neither move an estimate nor leave a temperature out" {
  (method, other) = each((Method.metropolis, Method.wolff), (Method.wolff, Method.metropolis))
  others = with_stray(sound_runs(other), 6, Step { temperature: 2, field: 0 }, each(1, 100))
  expect finding_of(sound_runs(method) + others, method) == finding_of(sound_runs(method), method)
}

test "nor do readings in a field of either sign" {
  field = each(Number(-1), Number(-0.000001), Number(0.000001), Number(1))
  sound = sound_runs(:metropolis)
  runs = with_stray(sound, 6, Step { temperature: 2, field }, each(1, 100))
  expect finding_of(runs, :metropolis) == finding_of(sound, :metropolis)
}

test "a temperature that's one sample short at one size or visit is listed, and leaves only a range" {
  step = Step { temperature: 2.2, field: 0 }

  // Each visit is a size and its samples.
  visits: List<(Int, Int)> = each(
    [(4, 99), (6, 100)],
    [(4, 100), (6, 99)],
    [(4, 100), (6, 100), (6, 99)],
    [(4, 100), (6, 99), (6, 100)],
  )

  var runs = sound_runs(:wolff)
  for (size, samples) in visits { runs = with_stray(runs, size, step, samples) }
  expect finding_of(runs, :wolff) == only_a_range()

  // With a lower threshold it counts, and with a higher one nothing does.
  lenient = find(Experiment { ..heating(), min_samples: 99 }, averages(runs), :wolff)
  expect lenient.left_out.is_empty()
  expect lenient.verdict() is :cross(closer) and closer.range.above == 2.2

  strict = find(Experiment { ..heating(), min_samples: 101 }, averages(runs), :wolff)
  expect strict.left_out == Set.of([Number(2), 2.2, 2.5]) and strict.verdict() is :unclear
}

test "a temperature that's short in one placing is left out for all, whatever they measured" {
  (short_seed, short_size) = (each(1, 1001, 2001), each(4, 6))
  var runs = List<Run>()
  for seed in [1, 1001, 2001] {
    for run in sound_runs(:wolff) {
      samples = if seed == short_seed and run.grid.size == short_size { 99 } else { 100 }
      stray = made_up_reading(run.grid.size, Step { temperature: 2.2, field: 0 }, 2.1, samples)
      runs.push(Run { ..run, seed, readings: run.readings + [stray] })
    }
  }

  expect find(Experiment { ..heating(), placings: 3 }, averages(runs), :wolff) == only_a_range()
}

// Whether the bonds that have a coupling join the average arrow to a sheet's worth of others.
fn holds_together(magnet: Magnet, size: Int, couplings: Couplings) -> Bool {
  var groups = graph.UnionFind.new()
  for arrow, links in magnet.lattice.links {
    for axis, neighbor in links.ahead {
      if couplings[axis] > 0 { _ = groups.union(arrow, neighbor) }
    }
  }

  var counts = List.filled(magnet.arrow_count(), 0)
  for arrow in 0..magnet.arrow_count() { counts[groups.find(arrow)] += 1 }
  counts.sum(count => count * count) / magnet.arrow_count() > size * size / 5
}

test "curves that cross give an estimate just if a large magnet of that kind holds together" {
  (shape, vacancies) = (each(Shape.all), each(Share(0), 0.26, 0.37, 0.47, 0.57, 0.66, 0.73))
  diluted = Experiment {
    ..heating(),
    grids: heating().grids.map(grid => Grid { ..grid, shape }),
    vacancies,
  }

  large = Grid { shape, size: if shape is :cubic { 40 } else { 100 }, edges: :periodic }
  var rng = random.new(1)
  magnet = Magnet(large.lattice(large.choose_occupied(vacancies, edit rng)))
  for axes in 0..1 << shape.axes {
    couplings = [Number(axes & 1), Number(axes & 2), Number(axes & 4)]
    coupled = Experiment { ..diluted, couplings }
    if holds_together(magnet, large.size, couplings) {
      expect find(coupled, averages(sound_runs(:wolff)), :wolff).verdict() is :cross(_)
    } else {
      expect find(coupled, averages(sound_runs(:wolff)), :wolff) fails :falls_apart
    }
  }
}

// Each limit is 1 minus the published threshold of site percolation. Two coupled axes make square
// lattices, except in a honeycomb.
test "a transition is looked for just below each percolation limit, and not at it" {
  (shape, couplings, limit) = each(
    (Shape.honeycomb, [Number(1), 1, 1], Share(0.30296)),
    (Shape.triangular, [Number(1), 1, 1], Share(0.5)),
    (Shape.cubic, [Number(1), 1, 1], Share(0.688392)),
    (Shape.square, [Number(1), 1, 0], Share(0.407254)),
    (Shape.triangular, [Number(1), 0, 1], Share(0.407254)),
    (Shape.cubic, [Number(0), 1, 1], Share(0.407254)),
  )

  grids = heating().grids.map(grid => Grid { ..grid, shape })
  at_limit = Experiment { ..heating(), grids, couplings, vacancies: limit }
  expect find(at_limit, averages(sound_runs(:wolff)), :wolff) fails :falls_apart

  just_below = Experiment { ..at_limit, vacancies: limit - Share.units(1) }
  expect find(just_below, averages(sound_runs(:wolff)), :wolff).verdict() is :cross(crossing)
    and crossing.temperature is not none
}
