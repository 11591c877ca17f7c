// Locates the transition by comparing sizes. Below it a larger lattice has the higher Binder
// cumulant, and above it the lower, so their curves cross there.
import ./schedule { Number }
import ./statistics { Estimate }

// One size's reading at one visit to a temperature, with no field.
pub data Point { size: Int, temperature: Number, binder: Estimate?, samples: Int }

// The larger size is clearly more ordered at `below`, and clearly less so at `above`. The
// temperature is none if one between those was left out.
pub data Crossing { temperature: Estimate?, below: Number, above: Number }

pub data Comparison { smaller: Int, larger: Int, crossing: Crossing? }
pub data Finding { left_out: List<Number>, comparisons: List<Comparison> }

// Whether any size had too few samples, on any visit to this temperature.
pub spec fn is_undersampled(points: [Point], temperature: Number, min_samples: Int) -> Bool {
  any point in points {
    point.temperature == temperature and point.samples < min_samples
  }
}

// Compares each size with the next. `sizes` has to rise.
pub fn locate(sizes: [Int], points: [Point], min_samples: Int) -> Finding {
  claim every temperature: Number {
    result.left_out.has(temperature) == is_undersampled(points, temperature, min_samples)
  }

  // A crossing has a value just if no temperature inside its range had too few samples.
  claim every comparison in result.comparisons {
    if comparison.crossing is some(crossing) {
      (crossing.temperature is none) == any point in points {
        point.samples < min_samples and crossing.below < point.temperature < crossing.above
      }
    }
  }

  // Apart from a missing value, each comparison is just what it would be if those temperatures had
  // never been measured.
  spec unaffected = compare(
    sizes,
    points.filter(point => not is_undersampled(points, point.temperature, min_samples)),
  )
  claim result.comparisons.size == unaffected.size
  claim every at, comparison in result.comparisons {
    identical(comparison, unaffected[at]) or lacks_only_value(comparison, unaffected[at])
  }

  left_out = undersampled(points, min_samples)
  kept = points.filter(point => not left_out.has(point.temperature))
  listed = left_out.keys()
  comparisons = compare(sizes, kept).map(comparison => withhold_value(comparison, listed))
  Finding { left_out: listed, comparisons }
}

spec fn lacks_only_value(comparison: Comparison, whole: Comparison) -> Bool {
  whole.crossing is some(crossing) and identical(comparison, Comparison {
    ..whole,
    crossing: Crossing { ..crossing, temperature: none },
  })
}

// The curves bend most near the transition, which is also where samples run short. A straight line
// across that gap can miss by many errors, so only the range is kept.
fn withhold_value(comparison: Comparison, left_out: [Number]) -> Comparison {
  if comparison.crossing is some(crossing)
      and left_out.any(temperature => crossing.below < temperature < crossing.above) {
    return Comparison { ..comparison, crossing: Crossing { ..crossing, temperature: none } }
  }

  comparison
}

fn undersampled(points: [Point], min_samples: Int) -> Set<Number> {
  claim every temperature: Number {
    result.has(temperature) == is_undersampled(points, temperature, min_samples)
  }

  var temperatures = Set<Number>()
  for point in points {
    if point.samples < min_samples { temperatures.add(point.temperature) }
  }

  temperatures
}

// Small lattices shift a crossing, and can show one that larger ones don't. So only the two largest
// sizes give the estimate.
pub fn Finding.best(self) -> Crossing? { @comparisons.last()?.crossing }

fn compare(sizes: [Int], points: [Point]) -> List<Comparison> {
  claim every comparison in result {
    if comparison.crossing is some(crossing) { crossing.temperature is not none }
  }

  var comparisons = List<Comparison>()
  for at in 1..sizes.size {
    (smaller, larger) = (sizes[at - 1], sizes[at])
    comparisons.push(Comparison {
      smaller,
      larger,
      crossing: find_crossing(leads(points, smaller, larger)),
    })
  }

  comparisons
}

// How much more ordered the larger size is than the smaller.
data Lead { temperature: Number, amount: Estimate }

fn leads(points: [Point], smaller: Int, larger: Int) -> List<Lead> {
  var found = List<Lead>()
  for temperature, group in points.group_by(point => point.temperature) {
    if disorder(group, smaller) is some(small) and disorder(group, larger) is some(large) {
      found.push(Lead { temperature, amount: small.minus(large) })
    }
  }

  found.sorted_by(lead => lead.temperature)
}

// Returns ln(2/3 - U), with U averaged over this size's visits. It crosses where U does, but it's
// far straighter, so a coarse schedule biases the estimate much less. A frozen magnet has none.
fn disorder(points: [Point], size: Int) -> Estimate? {
  binders = points.filter_map(point => if point.size == size { point.binder } else { none })
  if binders.is_empty() { return none }

  binder = statistics.average(binders)
  gap = 2.0 / 3.0 - binder.value
  if gap <= 0.0 or binder.error == 0.0 { return none }
  Estimate { value: gap.ln(), error: binder.error / gap }
}

// Far from the transition the curves touch, and noise makes them cross. So a crossing only counts
// between leads that are this many errors from zero.
const clear_margin = 3.0

fn find_crossing(leads: [Lead]) -> Crossing? {
  var last_ordered: Int? = none
  for at, lead in leads {
    margin = clear_margin * lead.amount.error
    if lead.amount.value > margin { last_ordered = at }
    if lead.amount.value < -margin and last_ordered is some(start) {
      return interpolate(leads[start..at + 1])
    }
  }

  none
}

// The first lead is positive and the last negative. Noise may change the sign several times between
// them, and then the estimate is midway, with an error that reaches the outer changes.
fn interpolate(leads: [Lead]) -> Crossing {
  (first, last) = (leads[0], leads[leads.size - 1])
  slope = (first.amount.value - last.amount.value) / F64(last.temperature - first.temperature)

  var zeros = List<Estimate>()
  for at in 1..leads.size {
    (a, b) = (leads[at - 1], leads[at])
    if (a.amount.value > 0.0) == (b.amount.value > 0.0) { continue }
    share = a.amount.value / (a.amount.value - b.amount.value)
    zeros.push(Estimate {
      value: F64(a.temperature) + share * F64(b.temperature - a.temperature),
      error: ((1.0 - share) * a.amount.error).hypot(share * b.amount.error) / slope,
    })
  }

  (low, high) = (zeros[0], zeros[zeros.size - 1])
  temperature = Estimate {
    value: (low.value + high.value) / 2.0,
    error: max(low.error, high.error).hypot((high.value - low.value) / 2.0),
  }

  Crossing { temperature, below: first.temperature, above: last.temperature }
}
