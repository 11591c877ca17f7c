// Puts what was found about the transition into words.
part crossing_text, peak_text

import ./crossings { Comparison, Crossing, Verdict }
import ./decimals { Decimals, with_visible_error }
import ./experiment { Experiment, Method }
import ./peak { Peak }
import ./placings { Average }
import ./range { Range }
import ./schedule { Number, show }
import ./transition { NoTransition }

pub fn section(
  experiment: Experiment,
  averages: [Average],
  method: Method,
  decimals: Decimals,
) -> Text {
  title = "Transition, {method.title}\n"
  finding = transition.find(experiment, averages, method) catch reason {
    return title + "No estimate: {explanation(reason)}.\n"
  }

  (seen, concluded) = match finding.evidence {
    :crossings(comparisons) => (
      comparisons.map(comparison => crossing_line(comparison, decimals)).join(""),
      crossing_conclusion(experiment, crossings.best(comparisons), decimals),
    )
    :peak(found) => (peak_line(experiment.grids[0].size, found), peak_conclusion(experiment, found))
  }

  title + seen + left_out_line(experiment, finding.left_out) + concluded
}

// Returns nothing if no temperature was left out.
fn left_out_line(experiment: Experiment, left_out: Set<Number>) -> Text {
  if left_out.is_empty() { return "" }

  listed = left_out.keys().sorted().map(temperature => show(temperature)).join(", ")
  "Left out, with fewer than {experiment.min_samples} independent samples: T = {listed}\n"
}

table explanation(reason: NoTransition) -> Str {
  :negative_coupling => "with a negative coupling, magnetization doesn't measure order"
  :falls_apart       => "a large magnet of this kind is only lines or islands, which never order"
}

fn no_estimate(experiment: Experiment) -> Text {
  more = if experiment.placings > 1 { "more placings, more sweeps" } else { "more sweeps" }
  "No estimate. If there's a transition, try {more} or other temperatures.\n"
}

const no_closer_estimate =
  "Temperatures in that range were left out, so there's no closer estimate. Try more sweeps.\n"

const enough_placings = 5

// The last line of an estimate or a range, or nothing if it needs no warning.
fn vacancy_warning(experiment: Experiment, effect: Str) -> Text {
  if experiment.vacancies == 0 or experiment.placings >= enough_placings {
    ""
  } else if experiment.placings == 1 {
    "Careful: where the vacancies fell can {effect}. Try --placings 10.\n"
  } else {
    "Careful: fewer than {enough_placings} placings give only a rough idea of their scatter. Try more.\n"
  }
}

fn ends(range: Range) -> Text { "{show(range.below)} and {show(range.above)}" }
