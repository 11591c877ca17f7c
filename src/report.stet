// The results as text for a person to read.
import ./crossings { Comparison, Crossing, Verdict }
import ./decimals { Decimals, decimals_for, with_visible_error }
import ./experiment { Experiment, Method, seed_stride }
import ./peak { Peak }
import ./picture { Site }
import ./placings { Average }
import ./range { Range }
import ./schedule { Number, show }
import ./tables
import ./transition { NoTransition }
import ./wolff

pub fn text(experiment: Experiment, averages: [Average], with_pictures: Bool) -> Text {
  decimals = decimals_for(experiment.couplings)
  var sections: List<Text> = [preamble(experiment)]
  for average in averages {
    sections.push(tables.readings(average, experiment.min_samples, decimals))
  }

  sections.push(legend(experiment))

  if with_pictures {
    sections.extend(averages.map(average => picture_section(average, experiment.placings)))
  }

  for average in averages {
    if tables.memory(average, decimals) is some(table) { sections.push(table) }
  }

  for cluster in averages {
    if cluster.method is :wolff
        and placings.find(averages, cluster.grid, :metropolis) is some(single) {
      sections.push(tables.methods(single, cluster, experiment.min_samples))
    }
  }

  if transition.is_looked_for(experiment) {
    for method in experiment.methods {
      sections.push(transition_section(experiment, averages, method, decimals))
    }
  }

  sections.join("\n")
}

pub fn refusal(reason: wolff.Refusal) -> Text {
  why = match reason {
    :in_field(field) => "in a field, and the schedule has h={show(field)}"
    :negative_coupling(coupling) => "with a negative coupling, such as {show(coupling)}"
  }

  "cluster flips are invalid {why}. Use --method metropolis"
}

fn preamble(experiment: Experiment) -> Text {
  grid = experiment.grids[0]
  couplings = experiment.couplings[..grid.shape.axes].map(coupling => show(coupling)).join(",")
  extra = if experiment.methods.has(:wolff) {
    " Wolff discards {wolff.extra_warmup} more."
  } else {
    ""
  }

  var said = """
    Ising model: {grid.shape.name} lattice, {grid.edges.name} edges, couplings {couplings}, vacancies {experiment.vacancies.text().without_trailing_zeros()}
    Start {experiment.start.name}, seed {experiment.seed}. Each step discards {experiment.warmup.with_noun("sweep", "sweeps")} and measures {experiment.sweeps.with_commas()}.{extra}

    """
  if experiment.placings > 1 {
    seeds = experiment.seeds()
    said += "Averages over {seeds.size.with_commas()} placings of the vacancies,"
    said += " with seeds {seeds[0]} to {seeds[seeds.size - 1]} in strides of {seed_stride}.\n"
  }

  said
}

fn legend(experiment: Experiment) -> Text {
  var said = """
    m, energy, heat capacity and susceptibility are per arrow. ± is one standard error.
    domains: how many groups of matching arrows. largest: the biggest one's share of the arrows.
    tau: the autocorrelation time, in sweeps. samples: how many were effectively independent.
    * marks fewer than {experiment.min_samples} samples. Don't trust that row's errors.

    """
  if experiment.placings > 1 {
    said += "± also covers the scatter between placings. tau and samples are the worst placing's.\n"
  }

  said
}

fn picture_section(average: Average, placing_count: Int) -> Text {
  part = if average.grid.shape is :cubic { ", first layer" } else { "" }
  placing = if placing_count > 1 { ", first placing" } else { "" }
  "Last state, size {average.grid.size}{part}, {average.method.title}{placing}: {Site.up.glyph} up, {Site.down.glyph} down\n"
    + picture.draw(average.grid, average.runs[0].last_sites)
}

fn transition_section(
  experiment: Experiment,
  averages: [Average],
  method: Method,
  decimals: Decimals,
) -> Text {
  title = "Transition, {method.title}\n"
  finding = transition.find(experiment, averages, method) catch reason {
    return title + "No estimate: {explanation(reason)}.\n"
  }

  (seen, concluded) = match finding.evidence {
    :crossings(comparisons) => (
      comparisons.map(comparison => crossing_line(comparison, decimals)).join(""),
      crossing_conclusion(experiment, crossings.best(comparisons), decimals),
    )
    :peak(found) => (peak_line(experiment.grids[0].size, found), peak_conclusion(experiment, found))
  }

  title + seen + left_out_line(experiment, finding.left_out) + concluded
}

// Returns nothing if no temperature was left out.
fn left_out_line(experiment: Experiment, left_out: Set<Number>) -> Text {
  if left_out.is_empty() { return "" }

  listed = left_out.keys().sorted().map(temperature => show(temperature)).join(", ")
  "Left out, with fewer than {experiment.min_samples} independent samples: T = {listed}\n"
}

fn peak_line(size: Int, found: Peak?) -> Text {
  subject = "Size {size}: the susceptibility"
  Peak { temperature, range } = found else return "{subject} has no clear peak\n"
  place = temperature.map(value => "at T = {show(value)},") else "somewhere"
  "{subject} peaks {place} between T = {ends(range)}\n"
}

fn peak_conclusion(experiment: Experiment, found: Peak?) -> Text {
  Peak { temperature, range } = found else return no_estimate(experiment)
  var said = if temperature is some(value) {
    "Rough estimate: Tc is near {show(value)}, from one size.\n"
  } else {
    "Rough range: Tc is between {ends(range)}, from one size.\n" + no_closer_estimate
  }

  said += "A small lattice shifts the peak."
  said += " For an estimate with an error, compare sizes, as in --sizes 8,16,32.\n"
  said + vacancy_warning(experiment, effect: "move that peak")
}

table explanation(reason: NoTransition) -> Str {
  :negative_coupling => "with a negative coupling, magnetization doesn't measure order"
  :falls_apart       => "a large magnet of this kind is only lines or islands, which never order"
}

fn crossing_conclusion(experiment: Experiment, verdict: Verdict, decimals: Decimals) -> Text {
  crossing = match verdict {
    :unclear => return no_estimate(experiment)
    :cross_back(_) =>
      return "No estimate. Noise or a stuck domain can do that. Try cooling, or more sweeps.\n"
    :cross(found) => found
  }

  estimate = crossing.temperature else return range_conclusion(experiment, crossing)

  covered = if experiment.placings > 1 { "noise and where the vacancies fell" } else { "noise" }
  var said = "Estimate: Tc = {with_visible_error(estimate, decimals.crossing)}, from the two largest sizes.\n"
  said += "The error covers {covered}, but not the bias from small sizes or wide strides.\n"
  said + vacancy_warning(experiment, effect: "matter more than that error")
}

fn no_estimate(experiment: Experiment) -> Text {
  more = if experiment.placings > 1 { "more placings, more sweeps" } else { "more sweeps" }
  "No estimate. If there's a transition, try {more} or other temperatures.\n"
}

const no_closer_estimate =
  "Temperatures in that range were left out, so there's no closer estimate. Try more sweeps.\n"

fn range_conclusion(experiment: Experiment, crossing: Crossing) -> Text {
  "Range: Tc is between {ends(crossing.range)}, from the two largest sizes.\n"
    + no_closer_estimate
    + vacancy_warning(experiment, effect: "move that range")
}

const enough_placings = 5

// The last line of an estimate or a range, or nothing if it needs no warning.
fn vacancy_warning(experiment: Experiment, effect: Str) -> Text {
  if experiment.vacancies == 0 or experiment.placings >= enough_placings {
    ""
  } else if experiment.placings == 1 {
    "Careful: where the vacancies fell can {effect}. Try --placings 10.\n"
  } else {
    "Careful: fewer than {enough_placings} placings give only a rough idea of their scatter. Try more.\n"
  }
}

fn crossing_line(comparison: Comparison, decimals: Decimals) -> Text {
  subject = "Sizes {comparison.smaller} and {comparison.larger}: the Binder cumulants"
  match comparison.verdict {
    :unclear => "{subject} don't clearly cross\n"
    :cross(crossing) => {
      place = crossing.temperature.map(
        estimate => "at {with_visible_error(estimate, decimals.crossing)},"
      ) else "somewhere"
      "{subject} cross {place} between T = {ends(crossing.range)}\n"
    }
    :cross_back(reversal) => {
      range = ends(reversal.range)
      "{subject} cross between T = {range}, but cross back by T = {show(reversal.back_by)}\n"
    }
  }
}

fn ends(range: Range) -> Text { "{show(range.below)} and {show(range.above)}" }
