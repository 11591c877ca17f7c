import ./fixtures { heating, made_up_reading, made_up_run }
import ./placings { averages }
import ./statistics { Estimate }

// Takes each placing's reading at one step, for each method.
fn compared(singles: [Reading], clusters: [Reading]) -> Text {
  runs = singles.map(reading => made_up_run(4, :metropolis, [reading]))
    + clusters.map(reading => made_up_run(4, :wolff, [reading]))
  [single, cluster] = averages(runs) else panic("expected an average for each method")
  methods_row(single, cluster, 0, min_samples: 100).join(" ")
}

test "the methods are compared by their joint error and their correlation times" {
  base = made_up_reading(4, heating().steps[0], 2.25, 100)
  single = Reading {
    ..base,
    absolute_magnetization: Estimate { value: 0.6, error: 0.04 },
    correlation_time: 12.0,
    independent_samples: 25,
  }

  cluster = Reading {
    ..base,
    absolute_magnetization: Estimate { value: 0.7, error: 0.03 },
    correlation_time: 1.5,
    independent_samples: 200,
  }

  expect compared([single], [cluster]) == "2 0.600±0.040 0.700±0.030 2.0 *25 200 8.0x"
}

test "over several placings, the methods' errors cover the scatter, but their gap's doesn't" {
  base = made_up_reading(4, heating().steps[0], 2.25, 100)
  singles = [(0.4, 12.0, 25), (0.8, 3.0, 100)].map(((value, tau, samples)) => Reading {
    ..base,
    absolute_magnetization: Estimate { value, error: 0.05 },
    correlation_time: tau,
    independent_samples: samples,
  })

  clusters = [0.6, 0.8].map(value => Reading {
    ..base,
    absolute_magnetization: Estimate { value, error: 0.05 },
  })

  expect compared(singles, clusters) == "2 0.600±0.200 0.700±0.100 2.0 *25 100 12.0x"
}
