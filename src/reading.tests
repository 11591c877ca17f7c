import random
import ./exact { held_at }
import ./fixtures { Layout }
import ./metropolis { Metropolis }

fn measure(layout: Layout, conditions: Conditions, sweeps: Int, seed: Int) -> Reading {
  var magnet = layout.magnet(), rng = random.new(seed)
  var recording = Recording(conditions, magnet.arrow_count())
  rule = Metropolis(conditions)
  for sweep in -20..sweeps {
    rule.sweep(edit magnet, edit rng)
    if sweep >= 0 { recording.add(magnet) }
  }

  recording.reading()
}

test "over many seeds, each quantity misses its exact value by about its error" {
  layout = Layout { shape: :square, size: 3, percent_vacant: 12 }
  conditions = held_at(2.5, 0.2, [1, 0.7, 0])
  expected = exact.averages(layout.magnet(), conditions)
  var squared_misses = [0.0; 6]
  for seed in 0..50 {
    for at, estimate in exact.estimates(measure(layout, conditions, 2000, seed)) {
      squared_misses[at] += ((estimate.value - expected[at]) / estimate.error).powi(2)
    }
  }

  for total in squared_misses { expect 0.7 < (total / 50.0).sqrt() < 1.35 }
}

test "a frozen magnet gives one sample, however long it runs" {
  reading = measure(Layout { shape: :square, size: 4 }, held_at(0.01, 0, [1, 1, 0]), 500, 1)
  expect reading.independent_samples == 1
  expect (reading.energy.value, reading.heat_capacity.value) == (-2.0, 0.0)
}

test "free arrows give many samples, though their energy never changes" {
  reading = measure(Layout { shape: :square, size: 4 }, held_at(1, 0, [0, 0, 0]), 500, 1)
  expect reading.independent_samples > 300
}

// Over 1,000 sweeps, noise is worth about 1,000 samples, and a single jump a few.
type Series = noise | jump | constant

fn Series.values(self, seed: Int) -> List<F64> {
  var rng = random.new(seed)
  List.filled_by(1000, sweep => match self {
    :noise => rng.float()
    :jump => F64(sweep / 500)
    :constant => 0.5
  })
}

fn reading_of(m: [F64], energy: [F64]) -> Reading {
  censuses: List<Domains> = [Domains { count: 1, largest: 1 }]
  Recording { conditions: held_at(1, 0, [1, 0, 0]), arrow_count: 1, m, energy, censuses }.reading()
}

test "a reading is undersampled if either |m| or the energy is" {
  (m, energy, fewest, most) = each(
    (Series.noise, Series.noise, 700, 1000),
    (Series.noise, Series.jump, 1, 5),
    (Series.jump, Series.noise, 1, 5),
    (Series.noise, Series.constant, 700, 1000),
    (Series.constant, Series.noise, 1, 1),
  )

  reading = reading_of(m.values(1), energy.values(2))
  expect fewest <= reading.independent_samples <= most
  expect (500.0 / reading.correlation_time).floor() == F64(reading.independent_samples)
}

test "the sign of m neither adds samples nor takes them away" {
  noise = Series.noise.values(1)
  reversed_once = List.filled_by(1000, at => if at < 500 { noise[at] } else { -noise[at] })
  expect reading_of(reversed_once, noise).independent_samples > 700

  turning_over = noise.map(x => if x < 0.5 { 1.0 } else { -1.0 })
  expect reading_of(turning_over, noise).independent_samples == 1
}

test whole_samples {
  99.99            => 99
  99.9999999999999 => 100
  100.9            => 100
}

test "a ring has a domain for each mismatched bond" {
  // Four free arrows have 2 such bonds on average, and one time in 8 they're one domain with none.
  reading = measure(Layout { shape: :chain, size: 4 }, held_at(1, 0, [0, 0, 0]), 40_000, 1)
  expect reading.domain_count.is_near(2.0 + 1.0 / 8.0, 0.05)
  expect reading.largest_domain.is_near(F64(2 * 4 + 8 * 3 + 4 * 2 + 2 * 1) / 16.0 / 4.0, 0.015)
}

expect binder_cumulant([0.0, 0.0]) is none
