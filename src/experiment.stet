// Runs a schedule on each size of lattice.
import parallel
import random
import ./conditions { Conditions, Couplings }
import ./geometry { Grid, Share }
import ./magnet { Magnet }
import ./metropolis { Metropolis }
import ./reading { Reading, Recording }
import ./schedule { Step }

pub type Start = up | random
pub type Warmup = Int where 0 <= it, "can't be negative"
pub type Positive = Int where 1 <= it, "has to be at least 1"

pub data Experiment {
  grids: List<Grid> where not it.is_empty(),  // alike but for their sizes, which rise
  vacancies: Share where 0 <= it < 1,
  couplings: Couplings,
  steps: List<Step> where not it.is_empty(),
  start: Start,
  warmup: Warmup,
  sweeps: Positive,
  seed: Int,
}

// One magnet's way through the schedule, with a reading for each step.
pub data Run { grid: Grid, arrow_count: Size, readings: List<Reading> }

pub fn Experiment.run(self) -> List<Run> { parallel.map(@grids, grid => @run_one(grid)) }

fn Experiment.run_one(self, grid: Grid) -> Run {
  // The stream goes by the size, so that adding a size doesn't change the others' results.
  var rng = random.stream(@seed, grid.size)
  var magnet = Magnet(grid.lattice(grid.choose_occupied(@vacancies, edit rng)))
  if @start is :random {
    for arrow in 0..magnet.arrow_count() {
      if rng.chance(0.5) { magnet.flip(arrow) }
    }
  }

  var readings = List<Reading>()
  for step in @steps {
    readings.push(@measure(Conditions { step, couplings: @couplings }, edit magnet, edit rng))
  }

  Run { grid, arrow_count: magnet.arrow_count(), readings }
}

fn Experiment.measure(
  self,
  conditions: Conditions,
  edit magnet: Magnet,
  edit rng: random.Rng,
) -> Reading {
  rule = Metropolis(conditions)
  for _ in 0..@warmup { rule.sweep(edit magnet, edit rng) }

  var recording = Recording(conditions, magnet.arrow_count())
  for _ in 0..@sweeps {
    rule.sweep(edit magnet, edit rng)
    recording.add(magnet)
  }

  recording.reading()
}
