// Averages each size and method's readings over the placings of the vacancies.
import ./experiment { Run }
import ./reading { Reading }
import ./statistics { average_with_scatter, is_average_of, mean }

// Takes what `Experiment.run` returned, and gives one run for each size and method. Each has the
// averaged readings, and is otherwise its first placing's.
pub fn averages(runs: [Run], placings: Int) -> List<Run> {
  require placings >= 1, runs.size % placings == 0

  // Every placing's reading goes into one average, once.
  claim result.size * placings == runs.size
  claim every group, run in result {
    identical(run, average_run(runs[group * placings..(group + 1) * placings]))
  }

  runs.chunks(placings).map(alike => average_run(alike))
}

fn average_run(runs: [Run]) -> Run {
  claim result.grid == runs[0].grid and result.method == runs[0].method
  claim result.readings.size == runs[0].readings.size
  claim every at, reading in result.readings { identical(reading, average(readings_at(runs, at))) }

  readings = List.filled_by(runs[0].readings.size, at => average(readings_at(runs, at)))
  Run { ..runs[0], readings }
}

// Each run's reading at one step of the schedule.
pub fn readings_at(runs: [Run], at: Int) -> List<Reading> {
  claim result.size == runs.size
  claim every placing, run in runs { identical(result[placing], run.readings[at]) }

  runs.map(run => run.readings[at])
}

// Takes each placing's reading at the same step.
pub fn average(readings: [Reading]) -> Reading {
  require readings.size > 0
  claim result.step == readings[0].step

  // The row has too few samples just if some placing has.
  claim every reading in readings { result.independent_samples <= reading.independent_samples }
  claim any reading in readings { result.independent_samples == reading.independent_samples }

  claim (result.binder is none) == any reading in readings { reading.binder is none }
  claim if readings.size > 1 {
    is_average_of(result.magnetization, readings.map(reading => reading.magnetization))
      and is_average_of(
        result.absolute_magnetization,
        readings.map(reading => reading.absolute_magnetization),
      )
      and is_average_of(result.energy, readings.map(reading => reading.energy))
      and is_average_of(result.heat_capacity, readings.map(reading => reading.heat_capacity))
      and is_average_of(result.susceptibility, readings.map(reading => reading.susceptibility))
      and (if result.binder is some(binder) {
        is_average_of(binder, readings.filter_map(reading => reading.binder))
      })
  }

  if readings is [only] { return only }

  binders = readings.filter_map(reading => reading.binder)
  Reading {
    step: readings[0].step,
    magnetization: average_with_scatter(readings.map(reading => reading.magnetization)),
    absolute_magnetization: average_with_scatter(
      readings.map(reading => reading.absolute_magnetization)
    ),
    energy: average_with_scatter(readings.map(reading => reading.energy)),
    heat_capacity: average_with_scatter(readings.map(reading => reading.heat_capacity)),
    susceptibility: average_with_scatter(readings.map(reading => reading.susceptibility)),
    binder: if binders.size == readings.size { average_with_scatter(binders) } else { none },
    domain_count: mean(readings.map(reading => reading.domain_count)),
    largest_domain: mean(readings.map(reading => reading.largest_domain)),
    correlation_time: readings.map(reading => reading.correlation_time).max()
      else panic("there's a reading"),
    independent_samples: readings.map(reading => reading.independent_samples).min()
      else panic("there's a reading"),
  }
}
