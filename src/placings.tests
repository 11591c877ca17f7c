import ./experiment { Experiment }
import ./fixtures { heating, made_up_reading }
import ./statistics { Estimate }

// Each quantity is a different multiple of x, so that they can't be mistaken for each other.
fn scaled(x: Estimate, correlation_time: F64, independent_samples: Int) -> Reading {
  Reading {
    step: heating().steps[0],
    magnetization: x,
    absolute_magnetization: x.times(2.0),
    energy: x.times(-4.0),
    heat_capacity: x.times(8.0),
    susceptibility: x.times(16.0),
    binder: x.times(32.0),
    domain_count: 64.0 * x.value,
    largest_domain: 128.0 * x.value,
    correlation_time,
    independent_samples,
  }
}

test "each value is the mean, but tau and the samples are the worst placing's" {
  // The scatter is 1, and the noise is half of each placing's error.
  (own_error, error) = each((1.0, 1.0), (4.0, 2.0))
  readings = [(2.0, 1.0, 50), (2.0, 9.0, 40), (6.0, 2.0, 30), (2.0, 3.0, 60)].map(
    ((value, tau, samples)) => scaled(Estimate { value, error: own_error }, tau, samples)
  )
  expect average_reading(readings) == scaled(Estimate { value: 3.0, error }, 9.0, 30)
}

test "the Binder cumulant is missing if any placing lacks it" {
  var readings = List.filled(3, made_up_reading(4, heating().steps[0], 2.25, 100))
  readings[each(0..3)].binder = none
  expect average_reading(readings).binder is none
}

test "one placing's runs are left as they are" (seed: Int) {
  runs = Experiment { ..heating(), vacancies: 0.2, seed }.run()
  expect averages(runs) == runs.map(run => Average {
    grid: run.grid,
    method: run.method,
    readings: run.readings,
    runs: [run],
  })
}

test "each size and method is averaged over its own placings, in any order of the runs" (
  seed: i32,
) {
  first = Experiment { ..heating(), vacancies: 0.2, seed }
  alone = [0, 1000, 2000].map(offset => Experiment { ..first, seed: Int(seed) + offset }.run())
  averaged = averages(Experiment { ..first, placings: 3 }.run())
  expect averaged.size == 4
  for at, average in averaged {
    runs = alone.map(own => own[at])
    readings = [0, 1].map(step => average_reading(runs.map(run => run.readings[step])))
    expect average == Average { grid: runs[0].grid, method: runs[0].method, readings, runs }
    expect runs.all(run => run.arrow_count == average.arrow_count())
  }

  // Here the runs come placing by placing, so no two of a size and method are together.
  expect averages(alone.flat_map(own => own)) == averaged
}
