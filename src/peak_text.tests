import ./experiment { Run }
import ./fixtures { heating, made_up_row, made_up_rows, made_up_run, section_of, square }
import ./reading { Reading }
import ./schedule { Step }

fn one_size(placings: Int) -> Experiment {
  Experiment { ..heating(), grids: [square(4)], vacancies: 0.1, placings }
}

const shift_warning = "A small lattice shifts the peak. For an estimate with an error, compare sizes, as in --sizes 8,16,32.\n"

// What befalls only a few visits depends on the roll of a die. If it befell half of them, as with a
// Bool, few schedules would keep enough temperatures for a peak.
type Die = Int where 1 <= it <= 6

// One step of a made-up schedule. There are few values, so that ties and second visits are common.
data Visit {
  temperature: Int where 1 <= it <= 7,
  susceptibility: Int where 0 <= it <= 4,
  has_error: Bool,
  roll_for_short: Die,
  roll_for_field: Die,
}

fn Visit.is_short(self) -> Bool { @roll_for_short == 1 }
fn Visit.has_field(self) -> Bool { @roll_for_field == 1 }

fn Visit.error(self) -> F64 {
  if @has_error { 0.4 } else { 0.0 }
}

fn Visit.row(self) -> Reading {
  Reading {
    ..made_up_row(
      Number(@temperature),
      F64(@susceptibility),
      if @is_short() { 99 } else { 100 },
      @error(),
    ),
    step: Step { temperature: Number(@temperature), field: if @has_field() { 1 } else { 0 } },
  }
}

// The line that a student would write, after going up through the temperatures by hand.
fn expected_peak_line(visits: [Visit]) -> Text {
  var kept = List<(Int, F64, F64)>(), top = 0, best = -1.0, best_error = 0.0
  var left_out = List<Int>()
  for temperature in 1..=7 {
    here = visits.filter(visit => visit.temperature == temperature and not visit.has_field())
    if here.any(visit => visit.is_short()) {
      left_out.push(temperature)
    } else if not here.is_empty() {
      mean = F64(here.sum(visit => visit.susceptibility)) / F64(here.size)
      error = here.sum(visit => visit.error().powi(2)).sqrt() / F64(here.size)
      if mean > best { (top, best, best_error) = (temperature, mean, error) }
      kept.push((temperature, mean, error))
    }
  }

  lower = kept
    .filter(((_, mean, error)) => best - mean > 3.0 * (best_error.powi(2) + error.powi(2)).sqrt())
    .map(row => row.0)
  (some(below), some(above)) = (lower.filter(t => t < top).max(), lower.filter(t => t > top).min())
    else return "Size 4: the susceptibility has no clear peak"

  place = if left_out.any(t => below < t < above) { "somewhere" } else { "at T = {top}," }
  "Size 4: the susceptibility peaks {place} between T = {below} and {above}"
}

test "a rough estimate warns of the vacancies unless there are five placings or more" {
  few = "Careful: fewer than 5 placings give only a rough idea of their scatter. Try more.\n"
  (count, warning) = each(
    (1, "Careful: where the vacancies fell can move that peak. Try --placings 10.\n"),
    (2, few),
    (4, few),
    (5, ""),
  )

  runs = List.filled(count, made_up_run(4, :wolff, made_up_rows([(1, 1.0), (2, 2.0), (3, 1.0)])))
  expect section_of(one_size(count), runs, :wolff)
    == "Transition, Wolff\n"
      + "Size 4: the susceptibility peaks at T = 2, between T = 1 and 3\n"
      + "Rough estimate: Tc is near 2, from one size.\n"
      + shift_warning
      + warning
}

test "with no peak there's no estimate, and no warning about the vacancies" {
  (count, more) = each((1, "more sweeps"), (2, "more placings, more sweeps"))
  runs = List.filled(count, made_up_run(4, :wolff, made_up_rows([(1, 1.0), (2, 2.0), (3, 3.0)])))
  expect section_of(one_size(count), runs, :wolff) == """
    Transition, Wolff
    Size 4: the susceptibility has no clear peak
    No estimate. If there's a transition, try {more} or other temperatures.

    """
}

test "each method's peak is that of its averaged rows, even if no placing peaks there" {
  runs = [
    (Method.metropolis, made_up_rows([(1, 0.0), (2, 3.0), (3, 2.0), (4, 0.0), (5, 0.0), (6, 0.0)])),
    (Method.metropolis, made_up_rows([(1, 0.0), (2, 0.0), (3, 2.0), (4, 3.0), (5, 0.0), (6, 0.0)])),
    (Method.wolff, made_up_rows([(1, 0.0), (2, 0.0), (3, 3.0), (4, 2.0), (5, 0.0), (6, 0.0)])),
    (Method.wolff, made_up_rows([(1, 0.0), (2, 0.0), (3, 0.0), (4, 2.0), (5, 3.0), (6, 0.0)])),
  ].map(((method, rows)) => made_up_run(4, method, rows))

  // The placings' scatter keeps the peak's neighbors from being clearly lower.
  expect section_of(one_size(2), runs, :metropolis).contains("T = 3, between T = 1 and 5")
  expect section_of(one_size(2), runs, :wolff).contains("T = 4, between T = 2 and 6")
}

test "one placing's short row next to the peak leaves only a range, and for that method alone" {
  rows = made_up_rows([(1, 1.0), (2, 2.0), (3, 3.0), (4, 1.0)])
  var runs = Method.all.flat_map(method => List.filled(5, made_up_run(4, method, rows)))
  runs[each(0..5)].readings[2].independent_samples = 99
  expect section_of(one_size(5), runs, :metropolis)
    == "Transition, Metropolis\n"
      + "Size 4: the susceptibility peaks somewhere between T = 1 and 4\n"
      + "Left out, with fewer than 100 independent samples: T = 3\n"
      + "Rough range: Tc is between 1 and 4, from one size.\n"
      + "Temperatures in that range were left out, so there's no closer estimate. Try more sweeps.\n"
      + shift_warning
  expect section_of(one_size(5), runs, :wolff).contains("Tc is near 3,")
}

test "any schedule's peak is the one that a student would find by hand" (visits: [Visit; 10]) {
  run = made_up_run(4, :wolff, visits.map(visit => visit.row()))
  section = section_of(one_size(1), [run], :wolff)
  expect section.lines()[1] == expected_peak_line(visits)
  expect section.contains("Tc is near") == section.contains("peaks at")
  expect section.contains("Left out")
    == visits.any(visit => visit.is_short() and not visit.has_field())
}
