import ./experiment { Run }
import ./fixtures { heating, made_up_reading, made_up_row, made_up_run, square }
import ./geometry { Grid }
import ./placings { averages }
import ./reading { Reading }
import ./schedule { Step }
import ./statistics { Estimate }

fn section_of(experiment: Experiment, runs: [Run], method: Method) -> Text {
  transition_section(experiment, averages(runs), method, decimals_for(experiment.couplings))
}

fn conclusion(experiment: Experiment, verdict: Verdict) -> Text {
  crossing_conclusion(experiment, verdict, decimals_for(experiment.couplings))
}

test "an estimate says when it's less sure than its error" {
  crossing = Crossing {
    temperature: Estimate { value: 2.4, error: 0.03 },
    range: Range { below: 2.1, above: 2.6 },
  }

  sure = Verdict.cross(crossing)
  diluted = Experiment { ..heating(), vacancies: 0.1 }
  expect conclusion(heating(), sure).starts_with("Estimate: Tc = 2.400±0.030")
  expect not conclusion(heating(), sure).contains("Careful")
  expect conclusion(diluted, sure).starts_with(conclusion(heating(), sure))
  expect conclusion(diluted, sure).contains("Careful: where the vacancies fell")
}

test "with several placings, only an estimate or a range from fewer than five has a warning" {
  (count, is_few) = each((2, true), (4, true), (5, false))
  experiment = Experiment { ..heating(), vacancies: 0.1, placings: count }
  warning = if is_few {
    "Careful: fewer than 5 placings give only a rough idea of their scatter. Try more.\n"
  } else {
    ""
  }

  withheld = Crossing { temperature: none, range: Range { below: 2.1, above: 2.6 } }
  expect conclusion(experiment, :cross(withheld))
    == "Range: Tc is between 2.1 and 2.6, from the two largest sizes.\n"
      + "Temperatures in that range were left out, so there's no closer estimate. Try more sweeps.\n"
      + warning

  valued = Crossing { ..withheld, temperature: Estimate { value: 2.4, error: 0.03 } }
  expect conclusion(experiment, :cross(valued))
    == "Estimate: Tc = 2.400±0.030, from the two largest sizes.\n"
      + "The error covers noise and where the vacancies fell, but not the bias from small sizes or wide strides.\n"
      + warning

  expect conclusion(experiment, :unclear)
    == "No estimate. If there's a transition, try more placings, more sweeps or other temperatures.\n"
}

test "each method gets its own estimate, and its own list of what was left out" {
  steps = [Number(2.6), 2.4, 2.2, 2].map(temperature => Step { temperature, field: 0 })
  var runs = List<Run>()
  for size in [4, 6] {
    single = steps.map(
      step => made_up_reading(
        size,
        step,
        2.1,
        if size == 6 and 2 < step.temperature < 2.6 { 49 } else { 50 },
      )
    )
    runs.push(made_up_run(size, :metropolis, single))
    runs.push(made_up_run(size, :wolff, steps.map(step => made_up_reading(size, step, 2.3, 50))))
  }

  report =
    text(Experiment { ..heating(), steps, min_samples: 50 }, averages(runs), with_pictures: false)
  expect report.ends_with("""
    Transition, Metropolis
    Sizes 4 and 6: the Binder cumulants cross somewhere between T = 2 and 2.6
    Left out, with fewer than 50 independent samples: T = 2.2, 2.4
    Range: Tc is between 2 and 2.6, from the two largest sizes.
    Temperatures in that range were left out, so there's no closer estimate. Try more sweeps.

    Transition, Wolff
    Sizes 4 and 6: the Binder cumulants cross at 2.300±0.020, between T = 2.2 and 2.4
    Estimate: Tc = 2.300±0.020, from the two largest sizes.
    The error covers noise, but not the bias from small sizes or wide strides.

    """)
}

const cooling: List<Number> = [2.8, 2.6, 2.4, 2.2, 2, 1.8]

// Sizes 4 and 6 cross at 2.1, and sizes 6 and 8 at 2.5. Noise only moves what will be left out.
fn cooled_runs(method: Method, left_out: [Number], short_size: Int, noise: i8) -> List<Run> {
  var runs = List<Run>()
  for (size, crossing) in [(4, 2.1), (6, 2.1), (8, 2.2)] {
    var readings = List<Reading>()
    for temperature in cooling {
      is_left_out = left_out.has(temperature)
      readings.push(
        made_up_reading(
          size,
          Step { temperature, field: 0 },
          if is_left_out { crossing + F64(noise) / 100.0 } else { crossing },
          if is_left_out and size == short_size { 99 } else { 100 },
        )
      )
    }

    runs.push(made_up_run(size, method, readings))
  }

  runs
}

// The section that those runs should get. Each range is between the nearest temperatures that
// count.
fn expected_section(method: Method, left_out: [Number], has_vacancies: Bool) -> Text {
  kept = cooling.filter(temperature => not left_out.has(temperature))
  var section = "Transition, {method.title}\n", ending = ""
  for (sizes, crossing) in [("4 and 6", Number(2.1)), ("6 and 8", Number(2.5))] {
    section += "Sizes {sizes}: the Binder cumulants "
    (some(below), some(above)) = (
      kept.filter(t => t < crossing).max(),
      kept.filter(t => t > crossing).min(),
    ) else {
      section += "don't clearly cross\n"
      ending = "No estimate. If there's a transition, try more sweeps or other temperatures.\n"
      continue
    }

    range = "{show(below)} and {show(above)}"
    if above - below == 0.2 {
      section += "cross at {show(crossing)}00±0.020, between T = {range}\n"
      ending = "Estimate: Tc = {show(crossing)}00±0.020, from the two largest sizes.\n"
        + "The error covers noise, but not the bias from small sizes or wide strides.\n"
      if has_vacancies {
        ending += "Careful: where the vacancies fell can matter more than that error. Try --placings 10.\n"
      }
    } else {
      section += "cross somewhere between T = {range}\n"
      ending = "Range: Tc is between {range}, from the two largest sizes.\n"
        + "Temperatures in that range were left out, so there's no closer estimate. Try more sweeps.\n"
      if has_vacancies {
        ending += "Careful: where the vacancies fell can move that range. Try --placings 10.\n"
      }
    }
  }

  if not left_out.is_empty() {
    listed = left_out.sorted().map(temperature => show(temperature)).join(", ")
    section += "Left out, with fewer than 100 independent samples: T = {listed}\n"
  }

  section + ending
}

test "a crossing, or Tc, is given a value just if its method left out nothing in its range" (
  is_short: [[Bool; 6]; 2],
  short_size_at: u8,
  noise: i8,
  has_vacancies: Bool,
) {
  experiment = Experiment {
    ..heating(),
    grids: [square(4), square(6), square(8)],
    vacancies: if has_vacancies { 0.1 } else { 0 },
  }

  var runs = List<Run>(), expected = List<Text>()
  for method in Method.all {
    var left_out = List<Number>()
    for at, temperature in cooling {
      if is_short[Int(method)][at] { left_out.push(temperature) }
    }

    runs.append(cooled_runs(method, left_out, [4, 6, 8][short_size_at % 3], noise))
    expected.push(expected_section(method, left_out, has_vacancies))
  }

  expect Method.all.map(method => section_of(experiment, runs, method)) == expected
}

test "a reading is marked just if it has fewer samples than the threshold that was chosen" {
  readings = [49, 50].map(samples => made_up_reading(4, heating().steps[0], 2.25, samples))
  runs = Method.all.map(method => made_up_run(4, method, readings))
  report = text(Experiment { ..heating(), min_samples: 50 }, averages(runs), with_pictures: false)

  // Each is in its method's table, and in the table that compares the two.
  expect (report.count("*49"), report.count("*50")) == (4, 0)
  expect report.contains("* marks fewer than 50 samples")
}

test "the preamble, the legend and a picture's title say when there are several placings" {
  cube = Grid { ..square(2), shape: :cubic }
  one = Experiment { ..heating(), grids: [cube], methods: [:wolff], vacancies: 0.2, seed: -7 }
  two = Experiment { ..one, placings: 2 }
  expect preamble(two)
    == preamble(one)
      + "Averages over 2 placings of the vacancies, with seeds -7 to 993 in strides of 1000.\n"
  expect legend(two)
    == legend(one)
      + "± also covers the scatter between placings. tau and samples are the worst placing's.\n"

  first = picture_section(averages(one.run())[0], 1)
  expect first.starts_with("Last state, size 2, first layer, Wolff: ")
  expect text(two, averages(two.run()), with_pictures: true)
      .count(first.replace(":", ", first placing:"))
    == 1
}

test "the memory table comes from the averaged m" {
  steps = [Number(1), 0, -1].map(field => Step { temperature: 1, field })
  runs = [[1.0, 0.0, -1.0], [0.5, 0.5, 0.5]].map(
    values => made_up_run(4, :metropolis, List.filled_by(3, at => Reading {
      ..made_up_reading(4, steps[at], 2.25, 100),
      magnetization: Estimate { value: values[at], error: 0.0 },
    }))
  )

  // It falls from 0.75 to -0.25, though the second placing never turns.
  report =
    text(Experiment { ..heating(), steps, placings: 2 }, averages(runs), with_pictures: false)
  expect report.lines().last()?.words().list().join(" ") == "1 1 -1 0.250 -0.500 -"
}

test "sizes that don't cross give no estimate" {
  steps = heating().steps
  runs = [4, 6].map(
    size => made_up_run(size, :wolff, steps.map(step => made_up_reading(size, step, 3.0, 100)))
  )
  expect section_of(heating(), runs, :wolff) == """
    Transition, Wolff
    Sizes 4 and 6: the Binder cumulants don't clearly cross
    No estimate. If there's a transition, try more sweeps or other temperatures.

    """
}

// Like `cooled_runs`, but at T = 2.8 one size is as ordered as a cold magnet.
fn runs_ordered_again(size: Int, placings: Int) -> List<Run> {
  cooled_runs(:wolff, left_out: [1.8], short_size: 4, noise: 0).flat_map(run => {
    var readings = copy run.readings
    if run.grid.size == size { readings[0].binder = Estimate { value: 0.66, error: 0.0001 } }
    List.filled_by(placings, placing => Run { ..run, seed: 1 + 1000 * placing, readings })
  })
}

test "curves that cross back lose their crossing, and only the largest pair's lose the estimate" {
  count = each(1, 2, 5)
  experiment = Experiment {
    ..heating(),
    grids: [square(4), square(6), square(8)],
    vacancies: 0.1,
    placings: count,
  }

  expect section_of(experiment, runs_ordered_again(8, count), :wolff).lines()[2..] == [
    "Sizes 6 and 8: the Binder cumulants cross between T = 2.4 and 2.6, but cross back by T = 2.8",
    "Left out, with fewer than 100 independent samples: T = 1.8",
    "No estimate. Noise or a stuck domain can do that. Try cooling, or more sweeps.",
  ]

  lines = section_of(experiment, runs_ordered_again(6, count), :wolff).lines()
  expect lines[1]
    == "Sizes 4 and 6: the Binder cumulants cross between T = 2 and 2.2, but cross back by T = 2.8"
  expect lines[4].starts_with("Estimate: Tc = ")
}

test "the discarded sweeps in the preamble add up to the longest warm-up" (
  warmup: u8,
  method: Method,
  with_both: Bool,
) {
  methods: List<Method> = if with_both { [:metropolis, :wolff] } else { [method] }
  said = preamble(Experiment { ..heating(), warmup, methods })
  counts = said.split_text("discards ").filter_map(rest => rest.cut(' ').0.to_int())
  expect counts.sum() == Int(warmup) + (if methods.has(:wolff) { wolff.extra_warmup } else { 0 })
}

fn one_size(placings: Int) -> Experiment {
  Experiment { ..heating(), grids: [square(4)], vacancies: 0.1, placings }
}

// A run of size 4 with these susceptibilities at T = 1, 2, 3 and so on.
fn peaked_run(method: Method, susceptibilities: [F64]) -> Run {
  readings =
    List.filled_by(susceptibilities.size, at => made_up_row(Number(at + 1), susceptibilities[at]))
  made_up_run(4, method, readings)
}

const shift_warning = "A small lattice shifts the peak. For an estimate with an error, compare sizes, as in --sizes 8,16,32.\n"

test "a rough estimate warns of the vacancies unless there are five placings or more" {
  few = "Careful: fewer than 5 placings give only a rough idea of their scatter. Try more.\n"
  (count, warning) = each(
    (1, "Careful: where the vacancies fell can move that peak. Try --placings 10.\n"),
    (2, few),
    (4, few),
    (5, ""),
  )

  runs = List.filled(count, peaked_run(:wolff, [1.0, 2.0, 1.0]))
  expect section_of(one_size(count), runs, :wolff)
    == "Transition, Wolff\n"
      + "Size 4: the susceptibility peaks at T = 2, between T = 1 and 3\n"
      + "Rough estimate: Tc is near 2, from one size.\n"
      + shift_warning
      + warning
}

test "with no peak there's no estimate, and no warning about the vacancies" {
  (count, more) = each((1, "more sweeps"), (2, "more placings, more sweeps"))
  runs = List.filled(count, peaked_run(:wolff, [1.0, 2.0, 3.0]))
  expect section_of(one_size(count), runs, :wolff) == """
    Transition, Wolff
    Size 4: the susceptibility has no clear peak
    No estimate. If there's a transition, try {more} or other temperatures.

    """
}

test "each method's peak is that of its averaged rows, even if no placing peaks there" {
  runs = [
    peaked_run(:metropolis, [0.0, 3.0, 2.0, 0.0, 0.0, 0.0]),
    peaked_run(:metropolis, [0.0, 0.0, 2.0, 3.0, 0.0, 0.0]),
    peaked_run(:wolff, [0.0, 0.0, 3.0, 2.0, 0.0, 0.0]),
    peaked_run(:wolff, [0.0, 0.0, 0.0, 2.0, 3.0, 0.0]),
  ]

  // The placings' scatter keeps the peak's neighbors from being clearly lower.
  expect section_of(one_size(2), runs, :metropolis).contains("T = 3, between T = 1 and 5")
  expect section_of(one_size(2), runs, :wolff).contains("T = 4, between T = 2 and 6")
}

test "one placing's short row next to the peak leaves only a range, and for that method alone" {
  var runs = Method.all.flat_map(method => List.filled(5, peaked_run(method, [1.0, 2.0, 3.0, 1.0])))
  runs[each(0..5)].readings[2].independent_samples = 99
  expect section_of(one_size(5), runs, :metropolis)
    == "Transition, Metropolis\n"
      + "Size 4: the susceptibility peaks somewhere between T = 1 and 4\n"
      + "Left out, with fewer than 100 independent samples: T = 3\n"
      + "Rough range: Tc is between 1 and 4, from one size.\n"
      + "Temperatures in that range were left out, so there's no closer estimate. Try more sweeps.\n"
      + shift_warning
  expect section_of(one_size(5), runs, :wolff).contains("Tc is near 3,")
}

// One step of a made-up schedule. There are few values, so that ties and second visits are common.
data Visit {
  temperature: Int where 1 <= it <= 7,
  susceptibility: Int where 0 <= it <= 4,
  has_error: Bool,
  kind: Int where 0 <= it <= 9,
}

fn Visit.is_short(self) -> Bool { @kind is 0 | 1 }
fn Visit.has_field(self) -> Bool { @kind is 1 | 2 }

fn Visit.error(self) -> F64 {
  if @has_error { 0.4 } else { 0.0 }
}

fn Visit.row(self) -> Reading {
  Reading {
    ..made_up_row(
      Number(@temperature),
      F64(@susceptibility),
      if @is_short() { 99 } else { 100 },
      @error(),
    ),
    step: Step { temperature: Number(@temperature), field: if @has_field() { 1 } else { 0 } },
  }
}

// The line that a student would write, after going up through the temperatures by hand.
fn expected_peak_line(visits: [Visit]) -> Text {
  var kept = List<(Int, F64, F64)>(), top = 0, best = -1.0, best_error = 0.0
  var left_out = List<Int>()
  for temperature in 1..=7 {
    here = visits.filter(visit => visit.temperature == temperature and not visit.has_field())
    if here.any(visit => visit.is_short()) {
      left_out.push(temperature)
    } else if not here.is_empty() {
      mean = F64(here.sum(visit => visit.susceptibility)) / F64(here.size)
      error = here.sum(visit => visit.error().powi(2)).sqrt() / F64(here.size)
      if mean > best { (top, best, best_error) = (temperature, mean, error) }
      kept.push((temperature, mean, error))
    }
  }

  lower = kept
    .filter(((_, mean, error)) => best - mean > 3.0 * (best_error.powi(2) + error.powi(2)).sqrt())
    .map(row => row.0)
  (some(below), some(above)) = (lower.filter(t => t < top).max(), lower.filter(t => t > top).min())
    else return "Size 4: the susceptibility has no clear peak"

  place = if left_out.any(t => below < t < above) { "somewhere" } else { "at T = {top}," }
  "Size 4: the susceptibility peaks {place} between T = {below} and {above}"
}

test "any schedule's peak is the one that a student would find by hand" (visits: [Visit; 10]) {
  run = made_up_run(4, :wolff, visits.map(visit => visit.row()))
  section = section_of(one_size(1), [run], :wolff)
  expect section.lines()[1] == expected_peak_line(visits)
  expect section.contains("Tc is near") == section.contains("peaks at")
  expect section.contains("Left out")
    == visits.any(visit => visit.is_short() and not visit.has_field())
}

// The unit of energy, as a power of ten. In each, the numbers below can be given to the program.
type Power = Int where -5 <= it <= 11

fn in_unit(number: Number, power: Power) -> Number {
  Number.read("{show(number)}e{power}") else panic("it has at most one decimal")
}

// The same reading, with energies, temperatures and fields that are 10^power times as large.
fn reading_in_unit(reading: Reading, power: Power) -> Reading {
  Reading {
    ..reading,
    step: Step {
      temperature: in_unit(reading.step.temperature, power),
      field: in_unit(reading.step.field, power),
    },
    energy: reading.energy.times(F64(10).powi(power)),
    susceptibility: reading.susceptibility.times(F64(10).powi(-power)),
  }
}

// Takes the readings of sizes 4 and 6 for a coupling of 1.
fn report_in_unit(readings: [List<Reading>], power: Power) -> Text {
  runs = List.filled_by(
    2,
    at => made_up_run(
      4 + 2 * at,
      :metropolis,
      readings[at].map(reading => reading_in_unit(reading, power)),
    ),
  )
  experiment = Experiment {
    ..heating(),
    couplings: [in_unit(0.5, power), in_unit(1, power), 0],
    steps: runs[0].readings.map(reading => reading.step),
    methods: [:metropolis],
  }

  text(experiment, averages(runs), with_pictures: false)
}

fn number_in(word: Str?) -> F64 { word?.to_float() else panic("expected a number") }

// Where the curves cross, and how many times the cumulants' errors are halved.
data Curves { crossing: Int where 21_000 <= it <= 24_000, halvings: Int where 0 <= it <= 30 }

test "in any unit, a crossing and Tc are printed to within an error that isn't zero" (
  curves: Curves,
  power: Power,
) {
  truth = F64(curves.crossing) / 10_000.0
  readings = [4, 6].map(size => heating().steps.map(step => {
    reading =
      made_up_reading(size, Step { ..step, temperature: 2 * step.temperature - 2.2 }, truth, 100)
    Reading {
      ..reading,
      binder: reading.binder.map(binder => Estimate {
        ..binder,
        error: binder.error * F64(0.5).powi(curves.halvings),
      }),
    }
  }))

  report = report_in_unit(readings, power)
  unit = F64(10).powi(power)
  for lead_in in ["cross at ", "Tc = "] {
    (_, some(rest)) = report.cut_text(lead_in) else panic("no estimate")
    (value, error) = rest.cut(',').0.cut_text("±")
    miss = (number_in(value) - truth * unit).abs()
    expect miss <= number_in(error) and miss <= 0.000501 * unit
    expect number_in(error) > 0.0
    expect value.cut('.').1?.size == error?.cut('.').1?.size
  }
}

test "in any unit, the tables keep the digits that they have for a coupling of 1" (power: Power) {
  sweep = [(Number(1), 0.9), (0, 0.8), (-1, -0.9), (0, -0.7), (1, 0.9)].map(
    ((field, m)) => Reading {
      ..made_up_row(2, susceptibility: 1.234),
      step: Step { temperature: 2, field },
      magnetization: Estimate { value: m, error: 0.0 },
      energy: Estimate { value: -1.23456, error: 0.0 },
    }
  )

  lines =
    report_in_unit([sweep, sweep], power).lines().map(line => line.words().map(word => "{word}"))
  (row, memory) = (lines[5], lines[lines.size - 1])
  unit = F64(10).powi(power)
  expect (number_in(row[4]) / unit).is_near(-1.23456, 0.00005)
  expect (number_in(row[6]) * unit).is_near(1.234, 0.005)
  expect memory[3] == "-0.700"
  expect (number_in(memory[4]) / unit).is_near(0.7 / 1.6, 0.000501)
  expect (number_in(memory[5]) / unit).is_near(1.5, 0.0005)
}
