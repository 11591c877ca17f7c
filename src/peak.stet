// Reads a rough transition off one size, as the temperature at which its susceptibility peaks.
import ./range { Located, Range }
import ./reading { Reading }
import ./schedule { Number }
import ./statistics { Estimate, average }

// Its range ends at the nearest kept temperatures at which the susceptibility is clearly lower.
pub type Peak = Located<Number>

// Takes the rows of one size and method. Returns none unless the susceptibility is clearly lower
// somewhere on each side of its highest value.
pub fn locate(readings: [Reading], left_out: Set<Number>) -> Peak? {
  // A value is a temperature with no field, and there are others below and above it.
  claim if result?.temperature is some(value) {
    is_kept(readings, left_out, value)
      and (any row in readings { row.step.field == 0 and row.step.temperature < value })
      and (any row in readings { row.step.field == 0 and row.step.temperature > value })
  }

  // A peak has a value just if no temperature inside its range was left out.
  claim if result is some(found) {
    (found.temperature is none)
      == any gap in left_out { found.range.below < gap < found.range.above }
  }

  // The rest comes from the rows with no field that weren't left out, and from no others.
  spec counted =
    readings.filter(row => row.step.field == 0 and not left_out.has(row.step.temperature))
  spec best = highest(counted)?.temperature
  claim (result is not none)
    == (best is some(center)
      and (any row in counted {
        row.step.temperature < center and stands_clear(counted, center, row.step.temperature)
      })
      and (any row in counted {
        row.step.temperature > center and stands_clear(counted, center, row.step.temperature)
      }))

  claim if result is some(found) {
    best is some(center)
      and (found.temperature is none or found.temperature == center)
      and found.range.below < center < found.range.above
      and is_kept(readings, left_out, found.range.below)
      and is_kept(readings, left_out, found.range.above)
      and stands_clear(counted, center, found.range.below)
      and stands_clear(counted, center, found.range.above)
      and every row in counted {
        if found.range.below < row.step.temperature < found.range.above
            and row.step.temperature != center {
          not stands_clear(counted, center, row.step.temperature)
        }
      }
  }

  kept = readings.filter(
    reading => reading.step.field == 0 and not left_out.has(reading.step.temperature)
  )
  prove identical(kept, counted)
  top = try highest(kept)
  lower = clearly_lower(kept, top)
  below = try lower.filter(temperature => temperature < top.temperature).max()
  above = try lower.filter(temperature => temperature > top.temperature).min()

  // Without these steps, only a long search finds that the ends are the nearest such temperatures.
  prove every row in kept {
    stands_clear(kept, top.temperature, row.step.temperature) == lower.has(row.step.temperature)
  }

  prove every temperature in lower {
    temperature <= below or temperature == top.temperature or temperature >= above
  }

  Peak { temperature: top.temperature, range: Range { below, above } }.withhold_across(left_out)
}

spec fn is_kept(readings: [Reading], left_out: Set<Number>, temperature: Number) -> Bool {
  not left_out.has(temperature)
    and any row in readings { row.step.field == 0 and row.step.temperature == temperature }
}

data Height { temperature: Number, susceptibility: Estimate }

// Each temperature's susceptibility, averaged over its visits.
fn heights(readings: [Reading]) -> List<Height> {
  claim every row in readings {
    any height in result { height.temperature == row.step.temperature }
  }

  claim every height in result { is_height_of(readings, height) }

  readings.group_by(reading => reading.step.temperature).map((temperature, visits) => Height {
    temperature,
    susceptibility: average(visits.map(visit => visit.susceptibility)),
  })
}

// The temperature whose visits have the highest mean susceptibility, and the lowest such on a tie.
fn highest(readings: [Reading]) -> Height? {
  claim (result is none) == readings.is_empty()
  claim if result is some(top) { is_height_of(readings, top) }
  claim if result is some(top) {
    every row in readings { not beats(readings, row.step.temperature, top.temperature) }
  }

  heights(readings).min_by(height => (-height.susceptibility.value, height.temperature))
}

// The temperatures whose susceptibility is below the top's by more than noise would explain.
fn clearly_lower(readings: [Reading], top: Height) -> List<Number> {
  proved require is_height_of(readings, top)
  claim every temperature: Number {
    result.has(temperature)
      == ((any row in readings { row.step.temperature == temperature })
        and stands_clear(readings, top.temperature, temperature))
  }

  all = heights(readings)
  prove every height in all {
    is_clearly_above(top.susceptibility, height.susceptibility)
      == stands_clear(readings, top.temperature, height.temperature)
  }

  all
    .filter(height => is_clearly_above(top.susceptibility, height.susceptibility))
    .map(height => height.temperature)
}

fn is_clearly_above(one: Estimate, other: Estimate) -> Bool {
  claim result == is_three_errors_above(one, other)

  one.minus(other).is_clearly_positive()
}

spec fn is_height_of(readings: [Reading], height: Height) -> Bool {
  (any row in readings { row.step.temperature == height.temperature })
    and identical(height.susceptibility, mean_at(readings, height.temperature))
}

spec fn beats(readings: [Reading], one: Number, other: Number) -> Bool {
  (own, others) = (mean_at(readings, one).value, mean_at(readings, other).value)
  own > others or (own == others and one < other)
}

spec fn stands_clear(readings: [Reading], one: Number, other: Number) -> Bool {
  is_three_errors_above(mean_at(readings, one), mean_at(readings, other))
}

spec fn is_three_errors_above(one: Estimate, other: Estimate) -> Bool {
  one.value - other.value > 3.0 * one.error.hypot(other.error)
}

spec fn mean_at(readings: [Reading], temperature: Number) -> Estimate {
  visits =
    readings.filter(row => row.step.temperature == temperature).map(row => row.susceptibility)
  if visits.is_empty() { Estimate { value: 0.0, error: 0.0 } } else { average(visits) }
}
