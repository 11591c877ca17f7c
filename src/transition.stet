// Decides what an experiment's runs say about the temperature at which order disappears.
part proofs/transition

import ./crossings { BinderPoint, Finding }
import ./experiment { Experiment, Method, Run }
import ./geometry
import ./schedule { Number }

// Why a crossing of the sizes' curves wouldn't be a transition.
pub type NoTransition = negative_coupling | falls_apart

// A field smooths the transition away, so the steps that have one are passed over.
pub fn find(experiment: Experiment, runs: [Run], method: Method) -> Finding {
  claim fails == (experiment.couplings.any(coupling => coupling < 0) or falls_apart(experiment))

  // A chain is never given a transition, and a whole lattice of any other shape is never denied
  // one.
  claim if experiment.grids[0].shape is :chain {
    fails
  } else if experiment.vacancies == 0
      and (every axis in 0..3 {
        if axis < experiment.grids[0].shape.axes {
          experiment.couplings[axis] > 0
        } else {
          experiment.couplings[axis] == 0
        }
      }) {
    succeeds
  }

  claim if succeeds {
    every temperature: Number {
      result.left_out.has(temperature)
        == falls_short(runs, method, temperature, experiment.min_samples)
    }
  }

  // The claims of `points` and `locate` say which readings the crossings then come from.
  claim if succeeds {
    identical(
      result,
      crossings.locate(
        experiment.grids.map(grid => grid.size),
        points(runs, method),
        experiment.min_samples,
        experiment.placings,
      ),
    )
  }

  if experiment.couplings.any(coupling => coupling < 0) { fail NoTransition.negative_coupling }
  if falls_apart(experiment) { fail NoTransition.falls_apart }

  gathered = points(runs, method)
  prove every temperature: Number {
    crossings.is_undersampled(gathered, temperature, experiment.min_samples)
      == falls_short(runs, method, temperature, experiment.min_samples)
  } by {
    points_fall_short(runs, method, temperature, experiment.min_samples)
  }

  crossings.locate(
    experiment.grids.map(grid => grid.size),
    gathered,
    experiment.min_samples,
    experiment.placings,
  )
}

// Islands and lines have no order at any temperature. Their curves can still cross, because each
// size has its own vacancies.
fn falls_apart(experiment: Experiment) -> Bool {
  shape = experiment.grids[0].shape
  bonded_axes = experiment.couplings[..shape.axes].count(coupling => coupling != 0)
  experiment.vacancies >= geometry.vacancy_limit(shape, bonded_axes)
}

// Whether this method had too few samples at this temperature, at any size, placing or visit with
// no field.
pub spec fn falls_short(
  runs: [Run],
  method: Method,
  temperature: Number,
  min_samples: Int,
) -> Bool {
  any run in runs {
    run.method == method and any reading in run.readings {
      reading.step.temperature == temperature
        and reading.step.field == 0
        and reading.independent_samples < min_samples
    }
  }
}

fn points(runs: [Run], method: Method) -> List<BinderPoint> {
  // Each of this method's readings with no field is there once, and nothing else is.
  claim identical(result, runs.flat_map(run => expected_points(run, method)))

  var found = List<BinderPoint>()
  for at, run in runs {
    invariant identical(found, runs[..at].flat_map(run => expected_points(run, method)))

    for reading in run.readings {
      if run.method != method or reading.step.field != 0 { continue }
      found.push(BinderPoint {
        size: run.grid.size,
        seed: run.seed,
        temperature: reading.step.temperature,
        binder: reading.binder,
        samples: reading.independent_samples,
      })
    }
  }

  found
}

spec fn expected_points(run: Run, method: Method) -> [BinderPoint] {
  if run.method != method { return [] }
  run.readings.filter(reading => reading.step.field == 0).map(reading => BinderPoint {
    size: run.grid.size,
    seed: run.seed,
    temperature: reading.step.temperature,
    binder: reading.binder,
    samples: reading.independent_samples,
  })
}
