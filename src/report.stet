// The results as text for a person to read.
import unicode
import ./crossings { Comparison, Crossing, Verdict }
import ./decimals { Decimals, decimals_for }
import ./experiment { Experiment, Method, seed_stride }
import ./hysteresis { Branch }
import ./peak { Peak }
import ./picture { Site }
import ./placings { Average }
import ./range { Range }
import ./reading { Reading }
import ./schedule { Number, show }
import ./statistics { Estimate }
import ./transition { NoTransition }
import ./wolff

pub fn text(experiment: Experiment, averages: [Average], with_pictures: Bool) -> Text {
  decimals = decimals_for(experiment.couplings)
  var sections: List<Text> = [preamble(experiment)]
  for average in averages {
    sections.push(readings_table(average, experiment.min_samples, decimals))
  }

  sections.push(legend(experiment))

  if with_pictures {
    sections.extend(averages.map(average => picture_section(average, experiment.placings)))
  }

  for average in averages {
    if memory_table(average, decimals) is some(table) { sections.push(table) }
  }

  for cluster in averages {
    if cluster.method is :wolff
        and placings.find(averages, cluster.grid, :metropolis) is some(single) {
      sections.push(methods_table(single, cluster, experiment.min_samples))
    }
  }

  if transition.is_looked_for(experiment) {
    for method in experiment.methods {
      sections.push(transition_section(experiment, averages, method))
    }
  }

  sections.join("\n")
}

pub fn refusal(reason: wolff.Refusal) -> Text {
  why = match reason {
    :in_field(field) => "in a field, and the schedule has h={show(field)}"
    :negative_coupling(coupling) => "with a negative coupling, such as {show(coupling)}"
  }

  "cluster flips are invalid {why}. Use --method metropolis"
}

fn preamble(experiment: Experiment) -> Text {
  grid = experiment.grids[0]
  couplings = experiment.couplings[..grid.shape.axes].map(coupling => show(coupling)).join(",")
  extra = if experiment.methods.has(:wolff) {
    " Wolff discards {wolff.extra_warmup} more."
  } else {
    ""
  }

  var said = """
    Ising model: {grid.shape.name} lattice, {grid.edges.name} edges, couplings {couplings}, vacancies {experiment.vacancies.text().without_trailing_zeros()}
    Start {experiment.start.name}, seed {experiment.seed}. Each step discards {experiment.warmup.with_noun("sweep", "sweeps")} and measures {experiment.sweeps.with_commas()}.{extra}

    """
  if experiment.placings > 1 {
    seeds = experiment.seeds()
    said += "Averages over {seeds.size.with_commas()} placings of the vacancies,"
    said += " with seeds {seeds[0]} to {seeds[seeds.size - 1]} in strides of {seed_stride}.\n"
  }

  said
}

fn readings_table(average: Average, min_samples: Int, decimals: Decimals) -> Text {
  header = [
    "T", "h", "m", "|m|", "energy", "heat cap.", "suscept.", "Binder", "domains", "largest", "tau",
    "samples",
  ]
  "Size {average.grid.size}, {average.arrow_count().with_noun("arrow", "arrows")}, {average.method.title}\n"
    + columns(header, average.readings.map(reading => reading_row(reading, min_samples, decimals)))
}

fn reading_row(reading: Reading, min_samples: Int, decimals: Decimals) -> List<Text> {
  [
    show(reading.step.temperature),
    show(reading.step.field),
    fixed(reading.magnetization.value, 3),
    with_error(reading.absolute_magnetization, 3),
    fixed(reading.energy.value, decimals.energy),
    with_error(reading.heat_capacity, 3),
    fixed(reading.susceptibility.value, decimals.susceptibility),
    reading.binder.map(binder => with_error(binder, 3)) else "-",
    fixed(reading.domain_count, 1),
    "{fixed(100.0 * reading.largest_domain, 0)}%",
    fixed(reading.correlation_time, 1),
    marked_samples(reading, min_samples),
  ]
}

fn marked_samples(reading: Reading, min_samples: Int) -> Text {
  mark = if reading.independent_samples < min_samples { "*" } else { "" }
  "{mark}{reading.independent_samples}"
}

fn legend(experiment: Experiment) -> Text {
  var said = """
    m, energy, heat capacity and susceptibility are per arrow. ± is one standard error.
    domains: how many groups of matching arrows. largest: the biggest one's share of the arrows.
    tau: the autocorrelation time, in sweeps. samples: how many were effectively independent.
    * marks fewer than {experiment.min_samples} samples. Don't trust that row's errors.

    """
  if experiment.placings > 1 {
    said += "± also covers the scatter between placings. tau and samples are the worst placing's.\n"
  }

  said
}

fn picture_section(average: Average, placing_count: Int) -> Text {
  part = if average.grid.shape is :cubic { ", first layer" } else { "" }
  placing = if placing_count > 1 { ", first placing" } else { "" }
  "Last state, size {average.grid.size}{part}, {average.method.title}{placing}: {Site.up.glyph} up, {Site.down.glyph} down\n"
    + picture.draw(average.grid, average.runs[0].last_sites)
}

// Returns none if the schedule has no field sweep.
fn memory_table(average: Average, decimals: Decimals) -> Text? {
  branches = hysteresis.branches(average.readings.map(reading => hysteresis.LoopPoint {
    step: reading.step,
    magnetization: reading.magnetization.value,
  }))

  if branches.is_empty() { return none }

  header = ["T", "from h", "to h", "remanence", "coercive field", "loop area"]
  "Memory of past fields, size {average.grid.size}\n"
    + columns(header, branches.map(branch => branch_row(branch, decimals)))
    + (if branches.any(branch => branch.skips_zero) { skipped_zero } else { "" })
}

const skipped_zero =
  "A stride stepped over h = 0, so a remanence is missing. Stop there, as in h=1..0..-1/0.3.\n"

fn branch_row(branch: Branch, decimals: Decimals) -> List<Text> {
  [
    show(branch.temperature),
    show(branch.from),
    show(branch.to),
    fixed_or_dash(branch.remanence, 3),
    fixed_or_dash(branch.coercive_field, decimals.memory),
    fixed_or_dash(branch.loop_area, decimals.memory),
  ]
}

fn methods_table(single: Average, cluster: Average, min_samples: Int) -> Text {
  header = [
    "T", "Metropolis |m|", "Wolff |m|", "errors apart", "Metropolis samples", "Wolff samples",
    "gain",
  ]
  rows = List.filled_by(single.readings.size, at => methods_row(single, cluster, at, min_samples))
  "Single flips against cluster flips, size {single.grid.size}\n" + columns(header, rows)
}

fn methods_row(singles: Average, clusters: Average, at: Int, min_samples: Int) -> List<Text> {
  (single, cluster) = (singles.readings[at], clusters.readings[at])

  // Both methods have the same placings, so their scatter can't explain a gap. Only noise can.
  gap = singles.order_without_scatter(at).minus(clusters.order_without_scatter(at))
  [
    show(single.step.temperature),
    with_error(single.absolute_magnetization, 3),
    with_error(cluster.absolute_magnetization, 3),
    if gap.error > 0.0 { fixed(gap.value.abs() / gap.error, 1) } else { "-" },
    marked_samples(single, min_samples),
    marked_samples(cluster, min_samples),
    "{fixed(single.correlation_time / cluster.correlation_time, 1)}x",
  ]
}

fn transition_section(experiment: Experiment, averages: [Average], method: Method) -> Text {
  title = "Transition, {method.title}\n"
  finding = transition.find(experiment, averages, method) catch reason {
    return title + "No estimate: {explanation(reason)}.\n"
  }

  (seen, concluded) = match finding.evidence {
    :crossings(comparisons) => (
      comparisons.map(comparison => crossing_line(experiment, comparison)).join(""),
      crossing_conclusion(experiment, crossings.best(comparisons)),
    )
    :peak(found) => (peak_line(experiment.grids[0].size, found), peak_conclusion(experiment, found))
  }

  title + seen + left_out_line(experiment, finding.left_out) + concluded
}

// Returns nothing if no temperature was left out.
fn left_out_line(experiment: Experiment, left_out: Set<Number>) -> Text {
  if left_out.is_empty() { return "" }

  listed = left_out.keys().sorted().map(temperature => show(temperature)).join(", ")
  "Left out, with fewer than {experiment.min_samples} independent samples: T = {listed}\n"
}

fn peak_line(size: Int, found: Peak?) -> Text {
  subject = "Size {size}: the susceptibility"
  Peak { temperature, range } = found else return "{subject} has no clear peak\n"
  place = temperature.map(value => "at T = {show(value)},") else "somewhere"
  "{subject} peaks {place} between T = {ends(range)}\n"
}

fn peak_conclusion(experiment: Experiment, found: Peak?) -> Text {
  Peak { temperature, range } = found else return no_estimate(experiment)
  var said = if temperature is some(value) {
    "Rough estimate: Tc is near {show(value)}, from one size.\n"
  } else {
    "Rough range: Tc is between {ends(range)}, from one size.\n" + no_closer_estimate
  }

  said += "A small lattice shifts the peak."
  said += " For an estimate with an error, compare sizes, as in --sizes 8,16,32.\n"
  said + vacancy_warning(experiment, effect: "move that peak")
}

table explanation(reason: NoTransition) -> Str {
  :negative_coupling => "with a negative coupling, magnetization doesn't measure order"
  :falls_apart       => "a large magnet of this kind is only lines or islands, which never order"
}

fn crossing_conclusion(experiment: Experiment, verdict: Verdict) -> Text {
  crossing = match verdict {
    :unclear => return no_estimate(experiment)
    :cross_back(_) =>
      return "No estimate. Noise or a stuck domain can do that. Try cooling, or more sweeps.\n"
    :cross(found) => found
  }

  estimate = crossing.temperature else return range_conclusion(experiment, crossing)

  covered = if experiment.placings > 1 { "noise and where the vacancies fell" } else { "noise" }
  var said = "Estimate: Tc = {crossing_value(experiment, estimate)}, from the two largest sizes.\n"
  said += "The error covers {covered}, but not the bias from small sizes or wide strides.\n"
  said + vacancy_warning(experiment, effect: "matter more than that error")
}

fn no_estimate(experiment: Experiment) -> Text {
  more = if experiment.placings > 1 { "more placings, more sweeps" } else { "more sweeps" }
  "No estimate. If there's a transition, try {more} or other temperatures.\n"
}

const no_closer_estimate =
  "Temperatures in that range were left out, so there's no closer estimate. Try more sweeps.\n"

fn range_conclusion(experiment: Experiment, crossing: Crossing) -> Text {
  "Range: Tc is between {ends(crossing.range)}, from the two largest sizes.\n"
    + no_closer_estimate
    + vacancy_warning(experiment, effect: "move that range")
}

const enough_placings = 5

// The last line of an estimate or a range, or nothing if it needs no warning.
fn vacancy_warning(experiment: Experiment, effect: Str) -> Text {
  if experiment.vacancies == 0 or experiment.placings >= enough_placings {
    ""
  } else if experiment.placings == 1 {
    "Careful: where the vacancies fell can {effect}. Try --placings 10.\n"
  } else {
    "Careful: fewer than {enough_placings} placings give only a rough idea of their scatter. Try more.\n"
  }
}

fn crossing_line(experiment: Experiment, comparison: Comparison) -> Text {
  subject = "Sizes {comparison.smaller} and {comparison.larger}: the Binder cumulants"
  match comparison.verdict {
    :unclear => "{subject} don't clearly cross\n"
    :cross(crossing) => {
      place = crossing.temperature.map(estimate => "at {crossing_value(experiment, estimate)},")
        else "somewhere"
      "{subject} cross {place} between T = {ends(crossing.range)}\n"
    }
    :cross_back(reversal) => {
      range = ends(reversal.range)
      "{subject} cross between T = {range}, but cross back by T = {show(reversal.back_by)}\n"
    }
  }
}

// An error of 0.000 would pass for an exact answer, so it takes as many decimals as it needs.
fn crossing_value(experiment: Experiment, estimate: Estimate) -> Text {
  var decimals = decimals_for(experiment.couplings).crossing
  while estimate.error > 0.0 and fixed(estimate.error, decimals) == fixed(0.0, decimals) {
    decimals += 1
  }

  with_error(estimate, decimals)
}

fn ends(range: Range) -> Text { "{show(range.below)} and {show(range.above)}" }

fn columns(header: [Str], rows: [List<Text>]) -> Text {
  var lines: List<List<Text>> = [header.map(title => "{title}")]
  lines.extend(rows)
  unicode.format_table(lines, List.filled(header.size, unicode.Align.right))
}

fn with_error(estimate: Estimate, decimals: Int) -> Text {
  "{fixed(estimate.value, decimals)}±{fixed(estimate.error, decimals)}"
}

fn fixed_or_dash(number: F64?, decimals: Int) -> Text {
  number.map(known => fixed(known, decimals)) else "-"
}

// A number that rounds to zero has no minus sign.
fn fixed(number: F64, decimals: Int) -> Text {
  digits = number.abs().to_fixed(decimals)
  if number < 0.0 and digits != F64(0).to_fixed(decimals) { "-{digits}" } else { digits }
}
