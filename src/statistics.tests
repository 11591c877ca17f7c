import random

// Each sample keeps this share of the last, and has a variance of 1. That makes n of them worth
// n (1 - memory) / (1 + memory) independent ones.
fn correlated(count: Size, memory: F64) -> List<F64> {
  var rng = random.new(7), x = 0.0, series = List<F64>()
  for _ in 0..count {
    x = memory * x + (1.0 - memory * memory).sqrt() * rng.normal()
    series.push(5.0 + x)
  }

  series
}

test "correlated samples are worth as many independent ones as theory says" {
  (count, memory) = each((20_000, 0.0), (20_000, 0.5), (50_000, 0.9), (300_000, 0.99))
  expected = F64(count) * (1.0 - memory) / (1.0 + memory)
  summary = summarize(correlated(count, memory))
  expect (summary.independent / expected).is_near(1.0, 0.25)
  expect (summary.mean.error * expected.sqrt()).is_near(1.0, 0.15)
  expect summary.mean.value.is_near(5.0, 3.0 * summary.mean.error)
}

test "a series that drifts, or jumps once, is worth only a few samples" {
  expect summarize(List.filled_by(5000, i => F64(i))).independent < 5.0
  expect summarize(List.filled_by(5000, i => F64(i / 2500))).independent < 5.0
}

test "a slow drift isn't hidden by fast noise" {
  noise = correlated(5000, 0.0)
  expect summarize(List.filled_by(5000, i => noise[i] + F64(i / 2500))).independent < 30.0
}

test "a series that never changes is one sample" {
  expect summarize(List.filled(each(1, 1000), 0.1))
    == Summary { mean: Estimate { value: 0.1, error: 0.0 }, independent: 1.0, varies: false }
}

test "a series is worth at least one sample, and no more than it has" (first: i8, rest: List<i8>) {
  series = List.filled(1, F64(first)) + rest.map(x => F64(x))
  expect 1.0 <= summarize(series).independent <= F64(series.size) + 1e-9
}

expect summarize(List.filled_by(64, i => F64(i % 2))).independent == 64.0

fn with_errors(values: [F64], error: F64) -> List<Estimate> {
  values.map(value => Estimate { value, error })
}

test "an average's error is the scatter or the noise, whichever is larger" {
  // These have a standard deviation of 2, and so a scatter of 1.
  values = [2.0, 2.0, 2.0, 6.0]
  expect average_with_scatter(with_errors(values, 1.5)) == Estimate { value: 3.0, error: 1.0 }
  expect average_with_scatter(with_errors(values, 2.5)) == Estimate { value: 3.0, error: 1.25 }
  expect average_with_scatter(with_errors([7.0], 0.3)) == Estimate { value: 7.0, error: 0.3 }
}

// The model uses whole numbers, and the sum of squares in place of deviations from the mean.
test "each estimate counts equally, however sure it is" (first: (i8, u8), rest: List<(i8, u8)>) {
  if rest.is_empty() { return }

  drawn = rest + [first]
  (n, total) = (drawn.size, drawn.sum(pair => Int(pair.0)))
  scatter_squared =
    F64(n * drawn.sum(pair => Int(pair.0).pow(2)) - total * total) / F64(n * n * (n - 1))
  noise_squared = F64(drawn.sum(pair => Int(pair.1).pow(2))) / F64(n * n)

  found =
    average_with_scatter(drawn.map(pair => Estimate { value: F64(pair.0), error: F64(pair.1) }))
  expect found.value.is_near(F64(total) / F64(n), 1e-9)
  expect found.error.is_near(max(scatter_squared, noise_squared).sqrt(), 1e-9)
}
