part of transition

// A temperature is undersampled among the points just if it is among the readings that they came
// from.
proof fn points_fall_short(runs: [Run], method: Method, temperature: Number, min_samples: Int) {
  claim crossings.is_undersampled(
    runs.flat_map(run => expected_points(run, method)),
    temperature,
    min_samples,
  ) == falls_short(runs, method, temperature, min_samples)

  if runs.last() is some(last) {
    points_fall_short(runs[..runs.size - 1], method, temperature, min_samples)
    run_falls_short(last, method, temperature, min_samples)
  }
}

proof fn run_falls_short(run: Run, method: Method, temperature: Number, min_samples: Int) {
  claim crossings.is_undersampled(expected_points(run, method), temperature, min_samples)
    == (run.method == method and any reading in run.readings {
      reading.step.temperature == temperature
        and reading.step.field == 0
        and reading.independent_samples < min_samples
    })
}
