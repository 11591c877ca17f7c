// Reads a rough transition off one size, as the temperature at which its susceptibility peaks.
import ./reading { Reading }
import ./schedule { Number }
import ./statistics { mean }

// `below` and `above` are the next temperatures on each side that weren't left out. The temperature
// is none if one between those was, since the true peak could as well be there.
pub data Peak { temperature: Number?, below: Number, above: Number }

// Takes the rows of one size and method. Returns none if the susceptibility is highest at either
// end of the temperatures that are kept.
pub fn locate(readings: [Reading], left_out: Set<Number>) -> Peak? {
  // A value is a temperature with no field, and there are others below and above it.
  claim if result?.temperature is some(value) {
    is_kept(readings, left_out, value)
      and (any row in readings { row.step.field == 0 and row.step.temperature < value })
      and (any row in readings { row.step.field == 0 and row.step.temperature > value })
  }

  // A peak has a value just if no temperature inside its range was left out.
  claim if result is some(found) {
    (found.temperature is none) == any gap in left_out { found.below < gap < found.above }
  }

  // The rest comes from the rows with no field that weren't left out, and from no others.
  spec counted =
    readings.filter(row => row.step.field == 0 and not left_out.has(row.step.temperature))
  spec best = highest(counted)
  claim (result is not none)
    == (best is some(center)
      and (any row in counted {
        row.step.temperature < center and stands_clear(counted, center, row.step.temperature)
      })
      and (any row in counted {
        row.step.temperature > center and stands_clear(counted, center, row.step.temperature)
      }))

  claim if result is some(found) {
    best is some(center)
      and (found.temperature is none or found.temperature == center)
      and found.below < center < found.above
      and is_kept(readings, left_out, found.below)
      and is_kept(readings, left_out, found.above)
      and stands_clear(counted, center, found.below)
      and stands_clear(counted, center, found.above)
      and every row in counted {
        if found.below < row.step.temperature < found.above and row.step.temperature != center {
          not stands_clear(counted, center, row.step.temperature)
        }
      }
  }

  kept = readings.filter(
    reading => reading.step.field == 0 and not left_out.has(reading.step.temperature)
  )
  top = try highest(kept)
  temperatures = kept.map(reading => reading.step.temperature)
  below = try temperatures.filter(temperature => temperature < top).max()
  above = try temperatures.filter(temperature => temperature > top).min()
  has_gap = left_out.any(temperature => below < temperature < above)
  Peak { temperature: if has_gap { none } else { top }, below, above }
}

spec fn is_kept(readings: [Reading], left_out: Set<Number>, temperature: Number) -> Bool {
  not left_out.has(temperature)
    and any row in readings { row.step.field == 0 and row.step.temperature == temperature }
}

data Height { temperature: Number, susceptibility: F64 }

// The temperature whose visits have the highest mean susceptibility, and the lowest such on a tie.
fn highest(readings: [Reading]) -> Number? {
  claim (result is none) == readings.is_empty()
  claim if result is some(top) {
    any row in readings { row.step.temperature == top }
  }

  claim if result is some(top) {
    every row in readings { not beats(readings, row.step.temperature, top) }
  }

  heights = readings
    .group_by(reading => reading.step.temperature)
    .map((temperature, visits) => Height {
      temperature,
      susceptibility: mean(visits.map(visit => visit.susceptibility.value)),
    })

  heights.min_by(height => (-height.susceptibility, height.temperature))?.temperature
}

spec fn beats(readings: [Reading], one: Number, other: Number) -> Bool {
  (own, others) = (mean_at(readings, one), mean_at(readings, other))
  own > others or (own == others and one < other)
}

// Whether the susceptibility at `one` is above that at `other` by more than three joint errors.
spec fn stands_clear(readings: [Reading], one: Number, other: Number) -> Bool {
  mean_at(readings, one) - mean_at(readings, other)
    > 3.0 * error_at(readings, one).hypot(error_at(readings, other))
}

spec fn mean_at(readings: [Reading], temperature: Number) -> F64 {
  values =
    readings.filter(row => row.step.temperature == temperature).map(row => row.susceptibility.value)
  if values.is_empty() { 0.0 } else { mean(values) }
}

spec fn error_at(readings: [Reading], temperature: Number) -> F64 {
  visits =
    readings.filter(row => row.step.temperature == temperature).map(row => row.susceptibility)
  visits.sum(visit => visit.error * visit.error).sqrt() / F64(visits.size)
}
