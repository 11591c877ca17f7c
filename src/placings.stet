// Averages each size and method's readings over the placings of the vacancies.
import ./experiment { Method, Run }
import ./geometry { Grid }
import ./reading { Reading }
import ./statistics { Estimate, average_with_scatter, is_average_of, mean }

// What one size and method measured, over all the placings.
pub data Average {
  grid: Grid,
  method: Method,
  readings: List<Reading>,                  // each step's, averaged
  runs: List<Run> where not it.is_empty(),  // each placing's own
}

// Gives an average for each size and method, in the order of their first runs.
pub fn averages(take runs: List<Run>) -> List<Average> {
  // Every placing goes into one average, once, along with the others of its size and method.
  claim result.map(average => (average.grid, average.method)) == first_seen(old runs)
  claim every average in result {
    identical(average.runs, runs_of(old runs, average.grid, average.method))
  }

  claim every average in result { identical(average, average_runs(average.runs)) }

  var found = List<Average>()
  for _, alike in take grouped(runs) { found.push(average_runs(alike)) }
  found
}

// Each size and method once, in the order of their first runs.
spec fn first_seen(runs: [Run]) -> [(Grid, Method)] {
  last = runs.last() else return []
  earlier = first_seen(runs[..runs.size - 1])
  if earlier.has((last.grid, last.method)) { earlier } else { earlier + [(last.grid, last.method)] }
}

spec fn runs_of(runs: [Run], grid: Grid, method: Method) -> [Run] {
  runs.filter(run => run.grid == grid and run.method == method)
}

// `group_by` would copy the runs, which can take up most of the memory.
fn grouped(take runs: List<Run>) -> Map<(Grid, Method), List<Run>> {
  claim result.keys() == first_seen(old runs)
  claim every key: (Grid, Method) {
    if result.get(key) is some(alike) {
      not alike.is_empty() and identical(alike, runs_of(old runs, key.0, key.1))
    } else {
      runs_of(old runs, key.0, key.1).is_empty()
    }
  }

  var groups = Map<(Grid, Method), List<Run>>()
  for at, run in take runs {
    invariant groups.keys() == first_seen((old runs)[..at])
    invariant every key: (Grid, Method) {
      if groups.get(key) is some(alike) {
        not alike.is_empty() and identical(alike, runs_of((old runs)[..at], key.0, key.1))
      } else {
        runs_of((old runs)[..at], key.0, key.1).is_empty()
      }
    }

    groups.get_or_insert((run.grid, run.method), []).push(run)
  }

  groups
}

fn average_runs(take runs: List<Run>) -> Average {
  claim identical(result.runs, old runs)
  claim result.grid == result.runs[0].grid and result.method == result.runs[0].method
  claim result.readings.size == result.runs[0].readings.size
  claim every at, reading in result.readings {
    identical(reading, average_reading(readings_at(result.runs, at)))
  }

  readings = List.filled_by(runs[0].readings.size, at => average_reading(readings_at(runs, at)))
  Average { grid: runs[0].grid, method: runs[0].method, readings, runs }
}

pub fn find(averages: [Average], grid: Grid, method: Method) -> read Average? {
  averages.first_where(average => average.method == method and average.grid == grid)
}

// Every placing has the same number of vacancies.
pub fn Average.arrow_count(self) -> Size { @runs[0].arrow_count }

// The |m| of one step, with an error that leaves out the scatter between the placings.
pub fn Average.order_without_scatter(self, at: Int) -> Estimate {
  statistics.average(@runs.map(run => run.readings[at].absolute_magnetization))
}

// Each run's reading at one step of the schedule.
fn readings_at(runs: [Run], at: Int) -> List<Reading> {
  claim result.size == runs.size
  claim every placing, run in runs { identical(result[placing], run.readings[at]) }

  runs.map(run => run.readings[at])
}

// Takes each placing's reading at the same step.
fn average_reading(readings: [Reading]) -> Reading {
  require readings.size > 0
  claim result.step == readings[0].step

  // The row has too few samples just if some placing has.
  claim every reading in readings { result.independent_samples <= reading.independent_samples }
  claim any reading in readings { result.independent_samples == reading.independent_samples }

  claim (result.binder is none) == any reading in readings { reading.binder is none }
  claim if readings.size > 1 {
    is_average_of(result.magnetization, readings.map(reading => reading.magnetization))
      and is_average_of(
        result.absolute_magnetization,
        readings.map(reading => reading.absolute_magnetization),
      )
      and is_average_of(result.energy, readings.map(reading => reading.energy))
      and is_average_of(result.heat_capacity, readings.map(reading => reading.heat_capacity))
      and is_average_of(result.susceptibility, readings.map(reading => reading.susceptibility))
      and (if result.binder is some(binder) {
        is_average_of(binder, readings.filter_map(reading => reading.binder))
      })
  }

  if readings is [only] { return only }

  binders = readings.filter_map(reading => reading.binder)
  Reading {
    step: readings[0].step,
    magnetization: average_with_scatter(readings.map(reading => reading.magnetization)),
    absolute_magnetization: average_with_scatter(
      readings.map(reading => reading.absolute_magnetization)
    ),
    energy: average_with_scatter(readings.map(reading => reading.energy)),
    heat_capacity: average_with_scatter(readings.map(reading => reading.heat_capacity)),
    susceptibility: average_with_scatter(readings.map(reading => reading.susceptibility)),
    binder: if binders.size == readings.size { average_with_scatter(binders) } else { none },
    domain_count: mean(readings.map(reading => reading.domain_count)),
    largest_domain: mean(readings.map(reading => reading.largest_domain)),
    correlation_time: readings.map(reading => reading.correlation_time).max()
      else panic("there's a reading"),
    independent_samples: readings.map(reading => reading.independent_samples).min()
      else panic("there's a reading"),
  }
}
