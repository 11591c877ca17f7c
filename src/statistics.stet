// Averages and their errors, for a series in which each sample resembles the one before.
import math

// The error is one standard deviation.
pub data Estimate { value: F64, error: F64 }

pub fn Estimate.times(self, factor: F64) -> Estimate {
  Estimate { value: @value * factor, error: @error * factor.abs() }
}

// The two have to be independent.
pub fn Estimate.minus(self, other: Estimate) -> Estimate {
  Estimate { value: @value - other.value, error: @error.hypot(other.error) }
}

// Noise alone often moves an estimate by an error or two, and seldom by this many.
const clear_margin = 3.0

pub fn Estimate.is_clearly_positive(self) -> Bool { @value > clear_margin * @error }
pub fn Estimate.is_clearly_negative(self) -> Bool { @value < -(clear_margin * @error) }

// The estimates have to be independent, and count equally.
pub fn average(estimates: [Estimate]) -> Estimate {
  Estimate {
    value: mean(estimates.map(estimate => estimate.value)),
    error: estimates.sum(estimate => estimate.error * estimate.error).sqrt() / F64(estimates.size),
  }
}

// Like `average`, for estimates whose true values differ too. The error is the larger of their
// scatter and their noise, and not the two combined, since the scatter already includes the noise.
pub fn average_with_scatter(estimates: [Estimate]) -> Estimate {
  claim if estimates.size > 1 { is_average_of(result, estimates) }

  if estimates is [only] { return only }

  Estimate { value, error: noise } = average(estimates)
  count = F64(estimates.size)
  squares = estimates.sum(estimate => (estimate.value - value) * (estimate.value - value))
  scatter = (squares / (count - 1.0)).sqrt() / count.sqrt()
  Estimate { value, error: max(scatter, noise) }
}

// Whether this is their plain mean, with an error that isn't below their scatter or their noise.
pub spec fn is_average_of(found: Estimate, estimates: [Estimate]) -> Bool {
  n = F64(estimates.size)
  center = found.value
  squares = estimates.sum(estimate => (estimate.value - center) * (estimate.value - center))
  scatter = (squares / (n - 1.0)).sqrt() / n.sqrt()
  noise = estimates.sum(estimate => estimate.error * estimate.error).sqrt() / n
  estimates.size > 1
    and identical(center, mean(estimates.map(estimate => estimate.value)))
    and not found.error < scatter
    and not found.error < noise
}

// `independent` is how many independent samples would give as small an error.
pub data Summary { mean: Estimate, independent: F64, varies: Bool }

pub fn mean(series: [F64]) -> F64 {
  require series.size > 0

  math.exact_sum(series) / F64(series.size)
}

// A series that never changes may be stuck, so it counts as one sample. None counts as more than it
// has, even if it alternates.
pub fn summarize(series: [F64]) -> Summary {
  require series.size > 0

  if series.all(x => x == series[0]) {
    return Summary {
      mean: Estimate { value: series[0], error: 0.0 },
      independent: 1.0,
      varies: false,
    }
  }

  value = mean(series)
  deviations = series.map(x => x - value)
  variance = covariance(deviations, 0)
  of_mean = variance_of_mean(deviations).clamp(variance / F64(series.size), variance)
  Summary {
    mean: Estimate { value, error: of_mean.sqrt() },
    independent: variance / of_mean,
    varies: true,
  }
}

// Longer correlations are shortened by averaging, so that the time taken stays linear.
const max_lag = 128

// Geyer's initial positive sequence: adds up the covariances, two lags at a time, until noise takes
// over and a pair isn't positive.
fn variance_of_mean(deviations: [F64]) -> F64 {
  var total = -covariance(deviations, 0)
  for lag in 0..max_lag by 2 {
    pair = covariance(deviations, lag) + covariance(deviations, lag + 1)
    if pair <= 0.0 { return total / F64(deviations.size) }
    total += 2.0 * pair
  }

  // Averaging neighbors leaves the mean as it is, and halves the lags.
  variance_of_mean(
    List.filled_by(deviations.size / 2, i => (deviations[2 * i] + deviations[2 * i + 1]) / 2.0)
  )
}

fn covariance(deviations: [F64], lag: Size) -> F64 {
  if lag >= deviations.size { return 0.0 }
  math.dot(deviations[lag..], deviations[..deviations.size - lag]) / F64(deviations.size)
}
