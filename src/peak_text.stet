// What the report says of one size's peak.
part of transition_text

fn peak_line(size: Int, found: Peak?) -> Text {
  subject = "Size {size}: the susceptibility"
  Peak { temperature, range } = found else return "{subject} has no clear peak\n"
  place = temperature.map(value => "at T = {show(value)},") else "somewhere"
  "{subject} peaks {place} between T = {ends(range)}\n"
}

fn peak_conclusion(experiment: Experiment, found: Peak?) -> Text {
  Peak { temperature, range } = found else return no_estimate(experiment)
  var said = if temperature is some(value) {
    "Rough estimate: Tc is near {show(value)}, from one size.\n"
  } else {
    "Rough range: Tc is between {ends(range)}, from one size.\n" + no_closer_estimate
  }

  said += "A small lattice shifts the peak."
  said += " For an estimate with an error, compare sizes, as in --sizes 8,16,32.\n"
  said + vacancy_warning(experiment, effect: "move that peak")
}
