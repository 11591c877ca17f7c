// The command line, and the experiment that it describes.
import cli
import ./conditions { Couplings }
import ./experiment { Experiment, Method, Positive, Start, Warmup, placing_seed }
import ./geometry { Edges, Grid, Shape, Side }
import ./schedule { Number }

pub table Choice | methods: List<Method> {
  metropolis     | [:metropolis]
  wolff          | [:wolff]
  both           | [:metropolis, :wolff]
}

// Runs the Ising model through a schedule of temperatures T and fields h, such as:
//   T=3..1.5/0.1             cool from 3 to 1.5, in strides of 0.1
//   T=1..3..1/0.25           heat, and then cool again
//   T=1.5,h=1..-1..1/0.1     sweep the field down and back
//   h=0.2,T=3..1/0.5 h=0     cool in a field, and then switch it off
pub data Options {
  schedule: List<Text> where it.size > 0,
  shape: Shape = :square,    // the lattice
  sizes: Text = "16",        // cells along each side, such as 8,16,32
  edges: Edges = :periodic,  // whether opposite sides are joined
  vacancies: Text = "0",     // the share of sites that are empty, such as 0.1
  // placings of the vacancies to average over, with seeds 1000 apart
  placings: Positive = 1,
  couplings: Text = "1",         // one for all bonds, or one for each axis, such as 1,0.5
  method: Choice = :metropolis,  // single flips or cluster flips
  start: Start = :up,            // how the arrows point at first
  warmup: Warmup = 500,          // sweeps to discard at each step
  sweeps: Positive = 5000,       // sweeps to measure at each step
  // independent samples that a temperature needs, to count toward the transition
  min_samples: Positive = 100,
  seed: Int = 1,  // the same seed gives the same report
  picture: Bool,  // draw the arrows as the schedule leaves them
  csv: Bool,      // print every reading as CSV, in place of the report
} where not (csv and picture), "--picture can't be used with --csv"

pub Options is cli.Cli {
  schedule as "SCHEDULE",
  shape as "--shape",
  sizes as "--sizes L,…",
  edges as "--edges",
  vacancies as "--vacancies SHARE",
  couplings as "--couplings J,…",
  method as "--method",
  start as "--start"
}

pub data Invalid { message: Text }

fn invalid(message: Str) -> Invalid { Invalid { message } }

pub fn Options.experiment(self) -> Experiment {
  steps = schedule.parse(@schedule) catch e { fail invalid("{e.part}: {e.problem.message}") }
  grids = @grids()
  vacancies = parse_vacancies(@vacancies)
  if @placings > 1 and vacancies == 0 {
    fail invalid("--placings above 1 needs --vacancies above 0")
  }

  if placing_seed(@seed, @placings - 1) is none {
    fail invalid(
      "the last placing's seed would be out of range. Use a lower --seed or fewer --placings"
    )
  }

  Experiment {
    grids,
    vacancies,
    couplings: parse_couplings(@couplings, @shape),
    steps,
    methods: @method.methods,
    start: @start,
    warmup: @warmup,
    sweeps: @sweeps,
    min_samples: @min_samples,
    seed: @seed,
    placings: @placings,
  }
}

fn Options.grids(self) -> List<Grid> {
  var grids = List<Grid>()
  for text in @sizes.split(',') {
    size = Side.of(text.to_int() else fail invalid("--sizes takes whole numbers, as in 8,16,32"))
      else fail invalid("each size has to be at least 2")
    if grids.any(grid => grid.size == size) { fail invalid("size {size} is given twice") }
    if geometry.site_count(@shape, size) is none {
      fail invalid("size {size} has more than {Int(u32.max_value()).with_commas()} sites")
    }

    grids.push(Grid { shape: @shape, size, edges: @edges })
  }

  grids.sorted_by(grid => grid.size)
}

fn parse_vacancies(text: Str) -> geometry.Share {
  if geometry.Share.read(text) is some(share) and 0 <= share < 1 { return share }
  fail invalid(
    "--vacancies takes a share that's at least 0 and below 1, with at most 6 decimal places"
  )
}

// An axis that the shape lacks has no bonds, and its coupling is 0.
fn parse_couplings(text: Str, shape: Shape) -> Couplings {
  given = text.split(',').map(
    part => schedule.parse_number(part)
      else fail invalid("--couplings: {schedule.Problem.bad_number.message}")
  )
  if given.size != 1 and given.size != shape.axes {
    fail invalid(
      "a {shape.name} lattice has {shape.axes.with_noun("axis", "axes")}, so give one coupling for each, or one for all"
    )
  }

  var couplings = [Number(0); 3]
  for axis in 0..shape.axes {
    couplings[axis] = given[if given.size == 1 { 0 } else { axis }]
  }

  couplings
}
