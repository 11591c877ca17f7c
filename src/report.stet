// The results as text for a person to read.
import unicode
import ./experiment { Experiment, Run }
import ./reading { Reading }
import ./schedule { show }
import ./statistics { Estimate }
import ./wolff

pub fn text(experiment: Experiment, runs: [Run]) -> Text {
  var sections: List<Text> = [heading(experiment)]
  for run in runs { sections.push(readings_table(run)) }
  sections.join("\n")
}

pub fn refusal(reason: wolff.Refusal) -> Text {
  why = match reason {
    :in_field(field) => "in a field, and the schedule has h={show(field)}"
    :negative_coupling(coupling) => "with a negative coupling, such as {show(coupling)}"
  }

  "cluster flips are invalid {why}. Use --method metropolis"
}

fn heading(experiment: Experiment) -> Text {
  grid = experiment.grids[0]
  couplings = experiment.couplings[..grid.shape.axes].map(coupling => show(coupling)).join(",")
  """
    Ising model: {grid.shape.name} lattice, {grid.edges.name} edges, couplings {couplings}, vacancies {experiment.vacancies.text().without_trailing_zeros()}
    Start {experiment.start.name}, seed {experiment.seed}. Each step discards {experiment.warmup.with_noun("sweep", "sweeps")} and measures {experiment.sweeps.with_commas()}.

    """
}

fn readings_table(run: Run) -> Text {
  header = [
    "T", "h", "m", "|m|", "energy", "heat cap.", "suscept.", "Binder", "domains", "largest", "tau",
    "samples",
  ]
  "Size {run.grid.size}, {run.arrow_count.with_noun("arrow", "arrows")}, {run.method.title}\n"
    + columns(header, run.readings.map(reading => reading_row(reading)))
}

fn reading_row(reading: Reading) -> List<Text> {
  [
    show(reading.step.temperature),
    show(reading.step.field),
    fixed(reading.magnetization.value, 3),
    with_error(reading.absolute_magnetization, 3),
    fixed(reading.energy.value, 4),
    with_error(reading.heat_capacity, 3),
    fixed(reading.susceptibility.value, 2),
    reading.binder.map(binder => with_error(binder, 3)) else "-",
    fixed(reading.domain_count, 1),
    "{fixed(100.0 * reading.largest_domain, 0)}%",
    fixed(reading.correlation_time, 1),
    "{reading.independent_samples}",
  ]
}

fn columns(header: [Str], rows: [List<Text>]) -> Text {
  var lines: List<List<Text>> = [header.map(title => "{title}")]
  lines.extend(rows)
  unicode.format_table(lines, List.filled(header.size, unicode.Align.right))
}

fn with_error(estimate: Estimate, places: Int) -> Text {
  "{fixed(estimate.value, places)}±{fixed(estimate.error, places)}"
}

// A number that rounds to zero has no minus sign.
fn fixed(number: F64, places: Int) -> Text {
  digits = number.abs().to_fixed(places)
  if number < 0.0 and digits != F64(0).to_fixed(places) { "-{digits}" } else { digits }
}

test fixed {
  -0.0004, 3 => "0.000"
  -0.0006, 3 => "-0.001"
  2.0, 1     => "2.0"
}
