// What the report says when sizes are compared.
part of transition_text

fn crossing_line(comparison: Comparison, decimals: Decimals) -> Text {
  subject = "Sizes {comparison.smaller} and {comparison.larger}: the Binder cumulants"
  match comparison.verdict {
    :unclear => "{subject} don't clearly cross\n"
    :cross(crossing) => {
      place = crossing.temperature.map(
        estimate => "at {with_visible_error(estimate, decimals.crossing)},"
      ) else "somewhere"
      "{subject} cross {place} between T = {ends(crossing.range)}\n"
    }
    :cross_back(reversal) => {
      range = ends(reversal.range)
      "{subject} cross between T = {range}, but cross back by T = {show(reversal.back_by)}\n"
    }
  }
}

fn crossing_conclusion(experiment: Experiment, verdict: Verdict, decimals: Decimals) -> Text {
  crossing = match verdict {
    :unclear => return no_estimate(experiment)
    :cross_back(_) =>
      return "No estimate. Noise or a stuck domain can do that. Try cooling, or more sweeps.\n"
    :cross(found) => found
  }

  estimate = crossing.temperature else return range_conclusion(experiment, crossing)

  covered = if experiment.placings > 1 { "noise and where the vacancies fell" } else { "noise" }
  var said = "Estimate: Tc = {with_visible_error(estimate, decimals.crossing)}, from the two largest sizes.\n"
  said += "The error covers {covered}, but not the bias from small sizes or wide strides.\n"
  said + vacancy_warning(experiment, effect: "matter more than that error")
}

fn range_conclusion(experiment: Experiment, crossing: Crossing) -> Text {
  "Range: Tc is between {ends(crossing.range)}, from the two largest sizes.\n"
    + no_closer_estimate
    + vacancy_warning(experiment, effect: "move that range")
}
