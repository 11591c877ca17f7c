import ./decimals { decimals_for }
import ./experiment { Run }
import ./fixtures { heating, made_up_reading, made_up_run, section_of, square }
import ./reading { Reading }
import ./schedule { Step }
import ./statistics { Estimate }

fn conclusion(experiment: Experiment, verdict: Verdict) -> Text {
  crossing_conclusion(experiment, verdict, decimals_for(experiment.couplings))
}

const cooling: List<Number> = [2.8, 2.6, 2.4, 2.2, 2, 1.8]

// Sizes 4 and 6 cross at 2.1, and sizes 6 and 8 at 2.5. Noise only moves what will be left out.
//
// Two made-up curves cross where size × (T - center) is the same for both. So size 8 is centered on
// 2.2, since 6 × (2.5 - 2.1) = 8 × (2.5 - 2.2).
fn cooled_runs(method: Method, left_out: [Number], short_size: Int, noise: i8) -> List<Run> {
  var runs = List<Run>()
  for (size, center) in [(4, 2.1), (6, 2.1), (8, 2.2)] {
    var readings = List<Reading>()
    for temperature in cooling {
      is_left_out = left_out.has(temperature)
      readings.push(
        made_up_reading(
          size,
          Step { temperature, field: 0 },
          if is_left_out { center + F64(noise) / 100.0 } else { center },
          if is_left_out and size == short_size { 99 } else { 100 },
        )
      )
    }

    runs.push(made_up_run(size, method, readings))
  }

  runs
}

// The section that those runs should get. Each range is between the nearest temperatures that
// count.
fn expected_section(method: Method, left_out: [Number], has_vacancies: Bool) -> Text {
  kept = cooling.filter(temperature => not left_out.has(temperature))
  var section = "Transition, {method.title}\n", ending = ""
  for (sizes, crossing) in [("4 and 6", Number(2.1)), ("6 and 8", Number(2.5))] {
    section += "Sizes {sizes}: the Binder cumulants "
    (some(below), some(above)) = (
      kept.filter(t => t < crossing).max(),
      kept.filter(t => t > crossing).min(),
    ) else {
      section += "don't clearly cross\n"
      ending = "No estimate. If there's a transition, try more sweeps or other temperatures.\n"
      continue
    }

    range = "{show(below)} and {show(above)}"
    if above - below == 0.2 {
      section += "cross at {show(crossing)}00±0.020, between T = {range}\n"
      ending = "Estimate: Tc = {show(crossing)}00±0.020, from the two largest sizes.\n"
        + "The error covers noise, but not the bias from small sizes or wide strides.\n"
      if has_vacancies {
        ending += "Careful: where the vacancies fell can matter more than that error. Try --placings 10.\n"
      }
    } else {
      section += "cross somewhere between T = {range}\n"
      ending = "Range: Tc is between {range}, from the two largest sizes.\n"
        + "Temperatures in that range were left out, so there's no closer estimate. Try more sweeps.\n"
      if has_vacancies {
        ending += "Careful: where the vacancies fell can move that range. Try --placings 10.\n"
      }
    }
  }

  if not left_out.is_empty() {
    listed = left_out.sorted().map(temperature => show(temperature)).join(", ")
    section += "Left out, with fewer than 100 independent samples: T = {listed}\n"
  }

  section + ending
}

// Like `cooled_runs`, but at T = 2.8 one size is as ordered as a cold magnet.
fn runs_ordered_again(size: Int, placings: Int) -> List<Run> {
  cooled_runs(:wolff, left_out: [1.8], short_size: 4, noise: 0).flat_map(run => {
    var readings = copy run.readings
    if run.grid.size == size { readings[0].binder = Estimate { value: 0.66, error: 0.0001 } }
    List.filled_by(placings, placing => Run { ..run, seed: 1 + 1000 * placing, readings })
  })
}

test "an estimate says when it's less sure than its error" {
  crossing = Crossing {
    temperature: Estimate { value: 2.4, error: 0.03 },
    range: Range { below: 2.1, above: 2.6 },
  }

  sure = Verdict.cross(crossing)
  diluted = Experiment { ..heating(), vacancies: 0.1 }
  expect conclusion(heating(), sure).starts_with("Estimate: Tc = 2.400±0.030")
  expect not conclusion(heating(), sure).contains("Careful")
  expect conclusion(diluted, sure).starts_with(conclusion(heating(), sure))
  expect conclusion(diluted, sure).contains("Careful: where the vacancies fell")
}

test "with several placings, only an estimate or a range from fewer than five has a warning" {
  (count, is_few) = each((2, true), (4, true), (5, false))
  experiment = Experiment { ..heating(), vacancies: 0.1, placings: count }
  warning = if is_few {
    "Careful: fewer than 5 placings give only a rough idea of their scatter. Try more.\n"
  } else {
    ""
  }

  withheld = Crossing { temperature: none, range: Range { below: 2.1, above: 2.6 } }
  expect conclusion(experiment, :cross(withheld))
    == "Range: Tc is between 2.1 and 2.6, from the two largest sizes.\n"
      + "Temperatures in that range were left out, so there's no closer estimate. Try more sweeps.\n"
      + warning

  valued = Crossing { ..withheld, temperature: Estimate { value: 2.4, error: 0.03 } }
  expect conclusion(experiment, :cross(valued))
    == "Estimate: Tc = 2.400±0.030, from the two largest sizes.\n"
      + "The error covers noise and where the vacancies fell, but not the bias from small sizes or wide strides.\n"
      + warning

  expect conclusion(experiment, :unclear)
    == "No estimate. If there's a transition, try more placings, more sweeps or other temperatures.\n"
}

test "a crossing, or Tc, is given a value just if its method left out nothing in its range" (
  is_short: [[Bool; 6]; 2],
  short_size_at: u8,
  noise: i8,
  has_vacancies: Bool,
) {
  experiment = Experiment {
    ..heating(),
    grids: [square(4), square(6), square(8)],
    vacancies: if has_vacancies { 0.1 } else { 0 },
  }

  var runs = List<Run>(), expected = List<Text>()
  for method in Method.all {
    var left_out = List<Number>()
    for at, temperature in cooling {
      if is_short[Int(method)][at] { left_out.push(temperature) }
    }

    runs.append(cooled_runs(method, left_out, [4, 6, 8][short_size_at % 3], noise))
    expected.push(expected_section(method, left_out, has_vacancies))
  }

  expect Method.all.map(method => section_of(experiment, runs, method)) == expected
}

test "sizes that don't cross give no estimate" {
  steps = heating().steps
  runs = [4, 6].map(
    size => made_up_run(size, :wolff, steps.map(step => made_up_reading(size, step, 3.0, 100)))
  )
  expect section_of(heating(), runs, :wolff) == """
    Transition, Wolff
    Sizes 4 and 6: the Binder cumulants don't clearly cross
    No estimate. If there's a transition, try more sweeps or other temperatures.

    """
}

test "curves that cross back lose their crossing, and only the largest pair's lose the estimate" {
  count = each(1, 2, 5)
  experiment = Experiment {
    ..heating(),
    grids: [square(4), square(6), square(8)],
    vacancies: 0.1,
    placings: count,
  }

  expect section_of(experiment, runs_ordered_again(8, count), :wolff).lines()[2..] == [
    "Sizes 6 and 8: the Binder cumulants cross between T = 2.4 and 2.6, but cross back by T = 2.8",
    "Left out, with fewer than 100 independent samples: T = 1.8",
    "No estimate. Noise or a stuck domain can do that. Try cooling, or more sweeps.",
  ]

  lines = section_of(experiment, runs_ordered_again(6, count), :wolff).lines()
  expect lines[1]
    == "Sizes 4 and 6: the Binder cumulants cross between T = 2 and 2.2, but cross back by T = 2.8"
  expect lines[4].starts_with("Estimate: Tc = ")
}
