// Small magnets and experiments, made-up runs, and other helpers that the tests share.
import random
import ./decimals { decimals_for }
import ./experiment { Experiment, Method, Run }
import ./geometry { Edges, Grid, Shape, Share }
import ./magnet { Magnet }
import ./placings { averages }
import ./reading { Reading }
import ./schedule { Number, Step }
import ./statistics { Estimate }
import ./transition_text

// Where a small magnet's arrows are, in a form that tests can generate.
pub data Layout {
  shape: Shape,
  size: Int where 2 <= it <= 4,
  edges: Edges = :periodic,
  percent_vacant: Int where 0 <= it <= 99 = 0,
  seed: u8 = 0,
}

pub fn Layout.magnet(self) -> Magnet {
  grid = Grid { shape: @shape, size: @size, edges: @edges }
  var rng = random.new(@seed)
  Magnet.new(grid.lattice(grid.choose_occupied(Share.units(@percent_vacant * 10_000), edit rng)))
}

pub fn square(size: Int) -> Grid { Grid { shape: :square, size, edges: :periodic } }

// Heats two sizes through the transition, with both methods.
pub fn heating() -> Experiment {
  Experiment {
    grids: [square(4), square(6)],
    vacancies: 0,
    couplings: [1, 1, 0],
    steps: [Step { temperature: 2, field: 0 }, Step { temperature: 2.5, field: 0 }],
    methods: [:metropolis, :wolff],
    start: :up,
    warmup: 2,
    sweeps: 10,
    min_samples: 100,
    seed: 1,
    placings: 1,
  }
}

// A reading on a made-up Binder curve. All the sizes that have the same `center` cross there.
pub fn made_up_reading(size: Int, step: Step, center: F64, samples: Int) -> Reading {
  gap = 0.05 * (F64(size) * (F64(step.temperature) - center) / 4.0).exp()
  zero = Estimate { value: 0.0, error: 0.0 }
  Reading {
    step,
    magnetization: zero,
    absolute_magnetization: zero,
    energy: zero,
    heat_capacity: zero,
    susceptibility: zero,
    binder: Estimate { value: 2.0 / 3.0 - gap, error: gap / 100.0 },
    domain_count: 1.0,
    largest_domain: 1.0,
    correlation_time: 1.0,
    independent_samples: samples,
  }
}

// A reading with no field, and just enough samples unless it's given fewer.
pub fn made_up_row(
  temperature: Number,
  susceptibility: F64,
  samples: Int = 100,
  error: F64 = 0.0,
) -> Reading {
  Reading {
    ..made_up_reading(4, Step { temperature, field: 0 }, F64(temperature), samples),
    susceptibility: Estimate { value: susceptibility, error },
  }
}

// Takes each row's temperature and susceptibility.
pub fn made_up_rows(visits: [(Number, F64)], error: F64 = 0.0) -> List<Reading> {
  visits.map(((temperature, value)) => made_up_row(temperature, value, error: error))
}

pub fn made_up_run(size: Int, method: Method, readings: [Reading]) -> Run {
  Run { grid: square(size), method, seed: 1, arrow_count: size * size, readings, last_sites: [] }
}

// What the report says of the transition, for one method.
pub fn section_of(experiment: Experiment, runs: [Run], method: Method) -> Text {
  transition_text.section(experiment, averages(runs), method, decimals_for(experiment.couplings))
}

pub fn number_in(word: Str?) -> F64 { word?.to_float() else panic("expected a number") }
