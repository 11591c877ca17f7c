// The results as text for a person to read.
import ./decimals { decimals_for }
import ./experiment { Experiment, seed_stride }
import ./picture { Site }
import ./placings { Average }
import ./schedule { show }
import ./tables
import ./transition
import ./transition_text
import ./wolff

pub fn text(experiment: Experiment, averages: [Average], with_pictures: Bool) -> Text {
  decimals = decimals_for(experiment.couplings)
  var sections: List<Text> = [preamble(experiment)]
  for average in averages {
    sections.push(tables.readings(average, experiment.min_samples, decimals))
  }

  sections.push(legend(experiment))

  if with_pictures {
    sections.extend(averages.map(average => picture_section(average, experiment.placings)))
  }

  for average in averages {
    if tables.memory(average, decimals) is some(table) { sections.push(table) }
  }

  for cluster in averages {
    if cluster.method is :wolff
        and placings.find(averages, cluster.grid, :metropolis) is some(single) {
      sections.push(tables.methods(single, cluster, experiment.min_samples))
    }
  }

  if transition.is_looked_for(experiment) {
    for method in experiment.methods {
      sections.push(transition_text.section(experiment, averages, method, decimals))
    }
  }

  sections.join("\n")
}

pub fn refusal(reason: wolff.Refusal) -> Text {
  why = match reason {
    :in_field(field) => "in a field, and the schedule has h={show(field)}"
    :negative_coupling(coupling) => "with a negative coupling, such as {show(coupling)}"
  }

  "cluster flips are invalid {why}. Use --method metropolis"
}

fn preamble(experiment: Experiment) -> Text {
  grid = experiment.grids[0]
  couplings = experiment.couplings[..grid.shape.axes].map(coupling => show(coupling)).join(",")
  extra = if experiment.methods.has(:wolff) {
    " Wolff discards {wolff.extra_warmup} more."
  } else {
    ""
  }

  var said = """
    Ising model: {grid.shape.name} lattice, {grid.edges.name} edges, couplings {couplings}, vacancies {experiment.vacancies.text().without_trailing_zeros()}
    Start {experiment.start.name}, seed {experiment.seed}. Each step discards {experiment.warmup.with_noun("sweep", "sweeps")} and measures {experiment.sweeps.with_commas()}.{extra}

    """
  if experiment.placings > 1 {
    seeds = experiment.seeds()
    said += "Averages over {seeds.size.with_commas()} placings of the vacancies,"
    said += " with seeds {seeds[0]} to {seeds[seeds.size - 1]} in strides of {seed_stride}.\n"
  }

  said
}

fn legend(experiment: Experiment) -> Text {
  var said = """
    m, energy, heat capacity and susceptibility are per arrow. ± is one standard error.
    domains: how many groups of matching arrows. largest: the biggest one's share of the arrows.
    tau: the autocorrelation time, in sweeps. samples: how many were effectively independent.
    * marks fewer than {experiment.min_samples} samples. Don't trust that row's errors.

    """
  if experiment.placings > 1 {
    said += "± also covers the scatter between placings. tau and samples are the worst placing's.\n"
  }

  said
}

fn picture_section(average: Average, placing_count: Int) -> Text {
  part = if average.grid.shape is :cubic { ", first layer" } else { "" }
  placing = if placing_count > 1 { ", first placing" } else { "" }
  "Last state, size {average.grid.size}{part}, {average.method.title}{placing}: {Site.up.glyph} up, {Site.down.glyph} down\n"
    + picture.draw(average.grid, average.runs[0].last_sites)
}
