// Decides what one method's readings say about the temperature at which order disappears. A field
// smooths the transition away, so the steps that have one are passed over.
import ./crossings { BinderPoint, Comparison }
import ./experiment { Experiment, Method, Run }
import ./geometry
import ./peak { Peak }
import ./placings { Average }
import ./schedule { Number }

// One size has no crossing, so the peak of its susceptibility stands in for one.
pub type Evidence = crossings(List<Comparison>) | peak(Peak?)

// `left_out` has the temperatures with too few samples.
pub data Finding { left_out: Set<Number>, evidence: Evidence }

// Why a crossing or a peak wouldn't be a transition.
pub type NoTransition = negative_coupling | falls_apart

// A transition can only be found between two temperatures with no field.
pub fn is_looked_for(experiment: Experiment) -> Bool {
  temperatures = experiment.steps.filter(step => step.field == 0).map(step => step.temperature)
  Set.of(temperatures).size >= 2
}

pub fn find(experiment: Experiment, averages: [Average], method: Method) -> Finding {
  claim fails == (experiment.couplings.any(coupling => coupling < 0) or falls_apart(experiment))

  // A chain is never given a transition, and a whole lattice of any other shape is never denied
  // one.
  claim if experiment.grids[0].shape is :chain {
    fails
  } else if experiment.vacancies == 0
      and (every axis in 0..3 {
        if axis < experiment.grids[0].shape.axes {
          experiment.couplings[axis] > 0
        } else {
          experiment.couplings[axis] == 0
        }
      }) {
    succeeds
  }

  claim if succeeds {
    every temperature: Number {
      result.left_out.has(temperature)
        == falls_short(averages, method, temperature, experiment.min_samples)
    }
  }

  // The claims of `points` and `crossings.locate` say which readings the crossings then come from.
  claim if succeeds and experiment.grids.size > 1 {
    result.evidence is :crossings(comparisons)
      and identical(
        comparisons,
        crossings.locate(
          experiment.grids.map(grid => grid.size),
          points(averages, method),
          result.left_out,
          experiment.placings,
        ),
      )
  }

  if experiment.couplings.any(coupling => coupling < 0) { fail NoTransition.negative_coupling }
  if falls_apart(experiment) { fail NoTransition.falls_apart }

  left_out = undersampled(averages, method, experiment.min_samples)
  if experiment.grids is [only] {
    average = placings.find(averages, only, method) else panic("each method was run")
    return Finding { left_out, evidence: :peak(peak.locate(average.readings, left_out)) }
  }

  sizes = experiment.grids.map(grid => grid.size)
  comparisons = crossings.locate(sizes, points(averages, method), left_out, experiment.placings)
  Finding { left_out, evidence: :crossings(comparisons) }
}

// Islands and lines have no order at any temperature. Their curves can still cross, because each
// size has its own vacancies.
fn falls_apart(experiment: Experiment) -> Bool {
  shape = experiment.grids[0].shape
  bonded_axes = experiment.couplings[..shape.axes].count(coupling => coupling != 0)
  experiment.vacancies >= geometry.vacancy_limit(shape, bonded_axes)
}

// Whether this method had too few samples at this temperature, at any size, placing or visit with
// no field.
spec fn falls_short(
  averages: [Average],
  method: Method,
  temperature: Number,
  min_samples: Int,
) -> Bool {
  any average in averages {
    average.method == method and any_falls_short(average.runs, temperature, min_samples)
  }
}

spec fn any_falls_short(runs: [Run], temperature: Number, min_samples: Int) -> Bool {
  any run in runs {
    any reading in run.readings {
      reading.step.temperature == temperature
        and reading.step.field == 0
        and reading.independent_samples < min_samples
    }
  }
}

fn undersampled(averages: [Average], method: Method, min_samples: Int) -> Set<Number> {
  claim every temperature: Number {
    result.has(temperature) == falls_short(averages, method, temperature, min_samples)
  }

  var temperatures = Set<Number>()
  for average in averages {
    if average.method == method {
      temperatures.add_all(undersampled_in(average.runs, min_samples))
    }
  }

  temperatures
}

fn undersampled_in(runs: [Run], min_samples: Int) -> Set<Number> {
  claim every temperature: Number {
    result.has(temperature) == any_falls_short(runs, temperature, min_samples)
  }

  var temperatures = Set<Number>()
  for run in runs {
    for reading in run.readings {
      if reading.step.field == 0 and reading.independent_samples < min_samples {
        temperatures.add(reading.step.temperature)
      }
    }
  }

  temperatures
}

fn points(averages: [Average], method: Method) -> List<BinderPoint> {
  // Each of this method's readings with no field is there once, and nothing else is.
  claim identical(result, averages.flat_map(average => expected_points(average, method)))

  var found = List<BinderPoint>()
  for at, average in averages {
    invariant identical(found, averages[..at].flat_map(average => expected_points(average, method)))

    if average.method != method { continue }
    for run in average.runs {
      for reading in run.readings {
        if reading.step.field != 0 { continue }
        found.push(BinderPoint {
          size: run.grid.size,
          seed: run.seed,
          temperature: reading.step.temperature,
          binder: reading.binder,
        })
      }
    }
  }

  found
}

spec fn expected_points(average: Average, method: Method) -> [BinderPoint] {
  if average.method != method { return [] }
  average.runs.flat_map(
    run => run.readings.filter(reading => reading.step.field == 0).map(reading => BinderPoint {
      size: run.grid.size,
      seed: run.seed,
      temperature: reading.step.temperature,
      binder: reading.binder,
    })
  )
}
