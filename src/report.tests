import ./experiment { Method, Run }
import ./fixtures { heating, made_up_reading, made_up_run, square }
import ./geometry { Grid }
import ./placings { averages }
import ./reading { Reading }
import ./schedule { Number, Step }
import ./statistics { Estimate }

test "each method gets its own estimate, and its own list of what was left out" {
  steps = [Number(2.6), 2.4, 2.2, 2].map(temperature => Step { temperature, field: 0 })
  var runs = List<Run>()
  for size in [4, 6] {
    single = steps.map(
      step => made_up_reading(
        size,
        step,
        2.1,
        if size == 6 and 2 < step.temperature < 2.6 { 49 } else { 50 },
      )
    )
    runs.push(made_up_run(size, :metropolis, single))
    runs.push(made_up_run(size, :wolff, steps.map(step => made_up_reading(size, step, 2.3, 50))))
  }

  report =
    text(Experiment { ..heating(), steps, min_samples: 50 }, averages(runs), with_pictures: false)
  expect report.ends_with("""
    Transition, Metropolis
    Sizes 4 and 6: the Binder cumulants cross somewhere between T = 2 and 2.6
    Left out, with fewer than 50 independent samples: T = 2.2, 2.4
    Range: Tc is between 2 and 2.6, from the two largest sizes.
    Temperatures in that range were left out, so there's no closer estimate. Try more sweeps.

    Transition, Wolff
    Sizes 4 and 6: the Binder cumulants cross at 2.300±0.020, between T = 2.2 and 2.4
    Estimate: Tc = 2.300±0.020, from the two largest sizes.
    The error covers noise, but not the bias from small sizes or wide strides.

    """)
}

test "a reading is marked just if it has fewer samples than the threshold that was chosen" {
  readings = [49, 50].map(samples => made_up_reading(4, heating().steps[0], 2.25, samples))
  runs = Method.all.map(method => made_up_run(4, method, readings))
  report = text(Experiment { ..heating(), min_samples: 50 }, averages(runs), with_pictures: false)

  // Each is in its method's table, and in the table that compares the two.
  expect (report.count("*49"), report.count("*50")) == (4, 0)
  expect report.contains("* marks fewer than 50 samples")
}

test "the preamble, the legend and a picture's title say when there are several placings" {
  cube = Grid { ..square(2), shape: :cubic }
  one = Experiment { ..heating(), grids: [cube], methods: [:wolff], vacancies: 0.2, seed: -7 }
  two = Experiment { ..one, placings: 2 }
  expect preamble(two)
    == preamble(one)
      + "Averages over 2 placings of the vacancies, with seeds -7 to 993 in strides of 1000.\n"
  expect legend(two)
    == legend(one)
      + "± also covers the scatter between placings. tau and samples are the worst placing's.\n"

  first = picture_section(averages(one.run())[0], 1)
  expect first.starts_with("Last state, size 2, first layer, Wolff: ")
  expect text(two, averages(two.run()), with_pictures: true)
      .count(first.replace(":", ", first placing:"))
    == 1
}

test "the memory table comes from the averaged m" {
  steps = [Number(1), 0, -1].map(field => Step { temperature: 1, field })
  runs = [[1.0, 0.0, -1.0], [0.5, 0.5, 0.5]].map(
    values => made_up_run(4, :metropolis, List.filled_by(3, at => Reading {
      ..made_up_reading(4, steps[at], 2.25, 100),
      magnetization: Estimate { value: values[at], error: 0.0 },
    }))
  )

  // It falls from 0.75 to -0.25, though the second placing never turns.
  report =
    text(Experiment { ..heating(), steps, placings: 2 }, averages(runs), with_pictures: false)
  expect report.lines().last()?.words().list().join(" ") == "1 1 -1 0.250 -0.500 -"
}

test "the discarded sweeps in the preamble add up to the longest warm-up" (
  warmup: u8,
  method: Method,
  with_both: Bool,
) {
  methods: List<Method> = if with_both { [:metropolis, :wolff] } else { [method] }
  said = preamble(Experiment { ..heating(), warmup, methods })
  counts = said.split_text("discards ").filter_map(rest => rest.cut(' ').0.to_int())
  expect counts.sum() == Int(warmup) + (if methods.has(:wolff) { wolff.extra_warmup } else { 0 })
}
