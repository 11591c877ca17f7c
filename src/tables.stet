// The report's tables: the readings, the memory of past fields, and the two methods side by side.
import unicode
import ./decimals { Decimals, fixed, fixed_or_dash, with_error }
import ./hysteresis { Branch }
import ./placings { Average }
import ./reading { Reading }
import ./schedule { show }

pub fn readings(average: Average, min_samples: Int, decimals: Decimals) -> Text {
  header = [
    "T", "h", "m", "|m|", "energy", "heat cap.", "suscept.", "Binder", "domains", "largest", "tau",
    "samples",
  ]
  "Size {average.grid.size}, {average.arrow_count().with_noun("arrow", "arrows")}, {average.method.title}\n"
    + columns(header, average.readings.map(reading => reading_row(reading, min_samples, decimals)))
}

fn reading_row(reading: Reading, min_samples: Int, decimals: Decimals) -> List<Text> {
  [
    show(reading.step.temperature),
    show(reading.step.field),
    fixed(reading.magnetization.value, 3),
    with_error(reading.absolute_magnetization, 3),
    fixed(reading.energy.value, decimals.energy),
    with_error(reading.heat_capacity, 3),
    fixed(reading.susceptibility.value, decimals.susceptibility),
    reading.binder.map(binder => with_error(binder, 3)) else "-",
    fixed(reading.domain_count, 1),
    "{fixed(100.0 * reading.largest_domain, 0)}%",
    fixed(reading.correlation_time, 1),
    marked_samples(reading, min_samples),
  ]
}

fn marked_samples(reading: Reading, min_samples: Int) -> Text {
  mark = if reading.independent_samples < min_samples { "*" } else { "" }
  "{mark}{reading.independent_samples}"
}

// Returns none if the schedule has no field sweep.
pub fn memory(average: Average, decimals: Decimals) -> Text? {
  branches = hysteresis.branches(average.readings.map(reading => hysteresis.LoopPoint {
    step: reading.step,
    magnetization: reading.magnetization.value,
  }))

  if branches.is_empty() { return none }

  header = ["T", "from h", "to h", "remanence", "coercive field", "loop area"]
  "Memory of past fields, size {average.grid.size}\n"
    + columns(header, branches.map(branch => branch_row(branch, decimals)))
    + (if branches.any(branch => branch.skips_zero) { skipped_zero } else { "" })
}

const skipped_zero =
  "A stride stepped over h = 0, so a remanence is missing. Stop there, as in h=1..0..-1/0.3.\n"

fn branch_row(branch: Branch, decimals: Decimals) -> List<Text> {
  [
    show(branch.temperature),
    show(branch.from),
    show(branch.to),
    fixed_or_dash(branch.remanence, 3),
    fixed_or_dash(branch.coercive_field, decimals.memory),
    fixed_or_dash(branch.loop_area, decimals.memory),
  ]
}

pub fn methods(single: Average, cluster: Average, min_samples: Int) -> Text {
  header = [
    "T", "Metropolis |m|", "Wolff |m|", "errors apart", "Metropolis samples", "Wolff samples",
    "gain",
  ]
  rows = List.filled_by(single.readings.size, at => methods_row(single, cluster, at, min_samples))
  "Single flips against cluster flips, size {single.grid.size}\n" + columns(header, rows)
}

fn methods_row(singles: Average, clusters: Average, at: Int, min_samples: Int) -> List<Text> {
  (single, cluster) = (singles.readings[at], clusters.readings[at])

  // Both methods have the same placings, so their scatter can't explain a gap. Only noise can.
  gap = singles.order_without_scatter(at).minus(clusters.order_without_scatter(at))
  [
    show(single.step.temperature),
    with_error(single.absolute_magnetization, 3),
    with_error(cluster.absolute_magnetization, 3),
    if gap.error > 0.0 { fixed(gap.value.abs() / gap.error, 1) } else { "-" },
    marked_samples(single, min_samples),
    marked_samples(cluster, min_samples),
    "{fixed(single.correlation_time / cluster.correlation_time, 1)}x",
  ]
}

fn columns(header: [Str], rows: [List<Text>]) -> Text {
  var lines: List<List<Text>> = [header.map(title => "{title}")]
  lines.extend(rows)
  unicode.format_table(lines, List.filled(header.size, unicode.Align.right))
}
