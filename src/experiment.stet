// Runs a schedule on each size of lattice, and each placing of its vacancies.
import parallel
import random
import ./conditions { Conditions, Couplings }
import ./geometry { Grid, Share }
import ./magnet { Magnet }
import ./metropolis { Metropolis }
import ./picture { Site }
import ./reading { Reading, Recording }
import ./schedule { Step }
import ./wolff { Wolff }

pub table Method | title: Str {
  metropolis     | "Metropolis"
  wolff          | "Wolff"
}

pub type Start = up | random
pub type Warmup = Int where 0 <= it, "can't be negative"
pub type Positive = Int where 1 <= it, "has to be at least 1"

pub data Experiment {
  grids: List<Grid> where not it.is_empty(),  // alike but for their sizes, which rise
  vacancies: Share where 0 <= it < 1,
  couplings: Couplings,
  steps: List<Step> where not it.is_empty(),
  methods: List<Method>,
  start: Start,
  warmup: Warmup,
  sweeps: Positive,
  min_samples: Positive,
  seed: Int,  // the first placing's
  placings: Positive,
} where placing_seed(seed, placings - 1) is not none

pub const seed_stride = 1000

// Placings count from 0. Returns none if this one's seed is out of range.
pub fn placing_seed(first_seed: Int, placing: Int) -> Int? {
  Int.of(i128(first_seed) + i128(placing) * seed_stride)
}

pub fn Experiment.seeds(self) -> List<Int> {
  claim result.size == @placings
  claim every placing, seed in result { seed == @seed + 1000 * placing }

  List.filled_by(
    @placings,
    placing => placing_seed(@seed, placing) else panic("the last seed is in range"),
  )
}

// One magnet's way through the schedule, with a reading for each step.
pub data Run {
  grid: Grid,
  method: Method,
  seed: Int,  // which tells the placings apart
  arrow_count: Size,
  readings: List<Reading>,
  last_sites: List<Site>,
}

// Returns a run for each size, method and placing, or refuses before it has flipped anything.
pub fn Experiment.run(self) -> List<Run> {
  claim fails
    == (@methods.has(:wolff)
      and (@steps.any(step => step.field != 0) or @couplings.any(coupling => coupling < 0)))

  // Each size is run with each method and each seed, and each run reads the schedule's steps in
  // order.
  spec own_seeds = @seeds()
  claim if succeeds {
    result.map(run => (run.grid, run.method, run.seed)) == @grids.flat_map(
      grid => @methods.flat_map(method => own_seeds.map(seed => (grid, method, seed)))
    )
  }

  claim if succeeds {
    every run in result { run.readings.map(reading => reading.step) == @steps }
  }

  // Each placing is the run that its own seed gives alone.
  claim if succeeds {
    every run in result {
      identical(
        run,
        Experiment { ..self, seed: run.seed, placings: 1 }.run_schedule(run.grid, run.method),
      )
    }
  }

  if @methods.has(:wolff) {
    for step in @steps {
      if wolff.refusal(@conditions(step)) is some(reason) { fail reason }
    }

    // There's at least one step, so the couplings have been checked.
    prove wolff.is_valid(@conditions(@steps[0]))
  }

  seeds = @seeds()
  jobs =
    @grids.flat_map(grid => @methods.flat_map(method => seeds.map(seed => (grid, method, seed))))

  // Without this step, only a long search finds that each Wolff job was checked above.
  prove every job in jobs { job.1 is :metropolis or @methods.has(:wolff) }
  runs = parallel.filled_by(jobs.size, at => {
    (grid, method, seed) = jobs[at]
    @placing_alone(seed).run_schedule(grid, method)
  })

  prove every at, run in runs { (run.grid, run.method, run.seed) == jobs[at] }
  prove runs.map(run => (run.grid, run.method, run.seed)) == jobs
  runs
}

// The experiment that a student would run to get this one placing alone.
fn Experiment.placing_alone(self, seed: Int) -> Experiment {
  Experiment { ..self, seed, placings: 1 }
}

fn Experiment.conditions(self, step: Step) -> Conditions {
  Conditions { step, couplings: @couplings }
}

// Takes one magnet through the steps, with the first placing's seed.
fn Experiment.run_schedule(self, grid: Grid, method: Method) -> Run {
  proved require method is :metropolis or every step in @steps { wolff.is_valid(@conditions(step)) }
  claim result.grid == grid and result.method == method and result.seed == @seed
  claim result.readings.map(reading => reading.step) == @steps

  // The first flips draw on this size and method's own stream.
  claim before Experiment.measure(rng: given) {
    Experiment.measure called or identical(given, @stream(grid, method))
  }

  // Whatever the method, it starts from the same magnet.
  claim before Experiment.measure(magnet: given) {
    Experiment.measure called or given == @prepare(grid).magnet
  }

  // Each later step goes on from the arrows and the random numbers that the last one left.
  claim before Experiment.measure(magnet: given, rng: given_rng) {
    not Experiment.measure called
      or (last Experiment.measure(magnet: left, rng: left_rng) returned _
        and given == left
        and identical(given_rng, left_rng))
  }

  claim before Experiment.measure(conditions: given) { given.couplings == @couplings }

  specimen = @prepare(grid)
  var magnet = take specimen.magnet, rng = @stream(grid, method)
  var readings = List<Reading>()
  for step in @steps {
    readings.push(@measure(method, @conditions(step), edit magnet, edit rng))
  }

  Run {
    grid,
    method,
    seed: @seed,
    arrow_count: magnet.arrow_count(),
    readings,
    last_sites: picture.sites(specimen.occupied, magnet.is_up),
  }
}

// Each size has one stream of random numbers for its magnet and one for each method. So adding a
// size or a method doesn't change the others' results.
fn Experiment.stream(self, grid: Grid, method: Method?) -> random.Rng {
  purpose = if method is some(chosen) { 1 + Int(chosen) } else { 0 }
  random.stream(@seed, 3 * grid.size + purpose)
}

// A magnet before its first step, and which of the grid's sites its arrows are on.
data Specimen { occupied: List<Bool>, magnet: Magnet }

// This isn't told the method, so that both get the same vacancies and first arrows.
fn Experiment.prepare(self, grid: Grid) -> Specimen {
  var rng = @stream(grid, method: none)
  occupied = grid.choose_occupied(@vacancies, edit rng)
  var magnet = Magnet(grid.lattice(occupied))
  if @start is :random {
    for arrow in 0..magnet.arrow_count() {
      if rng.chance(0.5) { magnet.flip(arrow) }
    }
  }

  Specimen { occupied, magnet }
}

fn Experiment.measure(
  self,
  method: Method,
  conditions: Conditions,
  edit magnet: Magnet,
  edit rng: random.Rng,
) -> Reading {
  proved require method is :metropolis or wolff.is_valid(conditions)
  claim result.step == conditions.step

  // A reading comes from the kind of flip that it's reported under.
  claim if method is :metropolis { Wolff.new never called } else { Metropolis.new never called }

  // The flips are set up for the conditions that they're reported under.
  claim before Metropolis.new(given) { given == conditions }
  claim before Wolff.new(given) { given == conditions }
  claim before Recording.new(given, _) { given == conditions }

  // It warms up and measures for as long as it was asked to.
  claim Recording.add.calls.size == @sweeps
  claim if method is :metropolis {
    Metropolis.sweep.calls.size == @warmup + @sweeps
  } else {
    Wolff.warm_up(sweeps: @warmup) called and Wolff.sweep.calls.size == @sweeps
  }

  var recording = Recording(conditions, magnet.arrow_count())
  match method {
    :metropolis => {
      rule = Metropolis(conditions)
      for _ in 0..@warmup { rule.sweep(edit magnet, edit rng) }
      for _ in 0..@sweeps {
        rule.sweep(edit magnet, edit rng)
        recording.add(magnet)
      }
    }
    :wolff => {
      var rule = Wolff(conditions)
      rule.warm_up(@warmup, edit magnet, edit rng)
      for _ in 0..@sweeps {
        rule.sweep(edit magnet, edit rng)
        recording.add(magnet)
      }
    }
  }

  recording.reading()
}
