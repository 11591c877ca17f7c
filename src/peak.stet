// Reads a rough transition off one size, as the temperature at which its susceptibility peaks.
import ./reading { Reading }
import ./schedule { Number }
import ./statistics { mean }

// `below` and `above` are the next temperatures on each side that weren't left out. The temperature
// is none if one between those was, since the true peak could as well be there.
pub data Peak { temperature: Number?, below: Number, above: Number }

// Takes the rows of one size and method. Returns none if the susceptibility is highest at either
// end of the temperatures that are kept.
pub fn locate(readings: [Reading], left_out: Set<Number>) -> Peak? {
  kept = readings.filter(
    reading => reading.step.field == 0 and not left_out.has(reading.step.temperature)
  )
  top = try highest(kept)
  temperatures = kept.map(reading => reading.step.temperature)
  below = try temperatures.filter(temperature => temperature < top).max()
  above = try temperatures.filter(temperature => temperature > top).min()
  has_gap = left_out.any(temperature => below < temperature < above)
  Peak { temperature: if has_gap { none } else { top }, below, above }
}

data Height { temperature: Number, susceptibility: F64 }

// The temperature whose visits have the highest mean susceptibility, and the lowest such on a tie.
fn highest(readings: [Reading]) -> Number? {
  heights = readings
    .group_by(reading => reading.step.temperature)
    .map((temperature, visits) => Height {
      temperature,
      susceptibility: mean(visits.map(visit => visit.susceptibility.value)),
    })

  heights.min_by(height => (-height.susceptibility, height.temperature))?.temperature
}
