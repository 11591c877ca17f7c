// Tests that a report keeps its digits, in any unit of energy.
import ./experiment { Experiment }
import ./fixtures { heating, made_up_reading, made_up_row, made_up_run, number_in }
import ./placings { averages }
import ./reading { Reading }
import ./report
import ./schedule { Number, Step, show }
import ./statistics { Estimate }

// The unit of energy, as a power of ten. In each, the numbers below can be given to the program.
type Power = Int where -5 <= it <= 11

fn in_unit(number: Number, power: Power) -> Number {
  Number.read("{show(number)}e{power}") else panic("it has at most one decimal")
}

// The same reading, with energies, temperatures and fields that are 10^power times as large.
fn reading_in_unit(reading: Reading, power: Power) -> Reading {
  Reading {
    ..reading,
    step: Step {
      temperature: in_unit(reading.step.temperature, power),
      field: in_unit(reading.step.field, power),
    },
    energy: reading.energy.times(F64(10).powi(power)),
    susceptibility: reading.susceptibility.times(F64(10).powi(-power)),
  }
}

// Takes the readings of sizes 4 and 6 for a coupling of 1.
fn report_in_unit(readings: [List<Reading>], power: Power) -> Text {
  runs = List.filled_by(
    2,
    at => made_up_run(
      4 + 2 * at,
      :metropolis,
      readings[at].map(reading => reading_in_unit(reading, power)),
    ),
  )
  experiment = Experiment {
    ..heating(),
    couplings: [in_unit(0.5, power), in_unit(1, power), 0],
    steps: runs[0].readings.map(reading => reading.step),
    methods: [:metropolis],
  }

  report.text(experiment, averages(runs), with_pictures: false)
}

// Where the curves cross, and how many times the cumulants' errors are halved.
data Curves { crossing: Int where 21_000 <= it <= 24_000, halvings: Int where 0 <= it <= 30 }

test "in any unit, a crossing and Tc are printed to within an error that isn't zero" (
  curves: Curves,
  power: Power,
) {
  truth = F64(curves.crossing) / 10_000.0

  // These are far enough from any of the crossings for the curves to be clearly apart.
  steps = [Number(1.8), 2.8].map(temperature => Step { temperature, field: 0 })
  readings = [4, 6].map(size => steps.map(step => {
    reading = made_up_reading(size, step, truth, 100)
    Reading {
      ..reading,
      binder: reading.binder.map(binder => Estimate {
        ..binder,
        error: binder.error * F64(0.5).powi(curves.halvings),
      }),
    }
  }))

  text = report_in_unit(readings, power)
  unit = F64(10).powi(power)
  for lead_in in ["cross at ", "Tc = "] {
    (_, some(rest)) = text.cut_text(lead_in) else panic("no estimate")
    (value, error) = rest.cut(',').0.cut_text("±")
    miss = (number_in(value) - truth * unit).abs()
    expect miss <= number_in(error) and miss <= 0.000501 * unit
    expect number_in(error) > 0.0
    expect value.cut('.').1?.size == error?.cut('.').1?.size
  }
}

test "in any unit, the tables keep the digits that they have for a coupling of 1" (power: Power) {
  sweep = [(Number(1), 0.9), (0, 0.8), (-1, -0.9), (0, -0.7), (1, 0.9)].map(
    ((field, m)) => Reading {
      ..made_up_row(2, susceptibility: 1.234),
      step: Step { temperature: 2, field },
      magnetization: Estimate { value: m, error: 0.0 },
      energy: Estimate { value: -1.23456, error: 0.0 },
    }
  )

  lines =
    report_in_unit([sweep, sweep], power).lines().map(line => line.words().map(word => "{word}"))
  (row, memory) = (lines[5], lines[lines.size - 1])
  unit = F64(10).powi(power)
  expect (number_in(row[4]) / unit).is_near(-1.23456, 0.00005)
  expect (number_in(row[6]) * unit).is_near(1.234, 0.005)
  expect memory[3] == "-0.700"
  expect (number_in(memory[4]) / unit).is_near(0.7 / 1.6, 0.000501)
  expect (number_in(memory[5]) / unit).is_near(1.5, 0.0005)
}
