// Locates the transition by comparing sizes. Below it a larger lattice has the higher Binder
// cumulant, and above it the lower, so their curves cross there.
import ./range { Located, Range }
import ./schedule { Number }
import ./statistics { Estimate }

// One size's reading at one visit to a temperature, with no field. The seed says which placing of
// the vacancies it's from.
pub data BinderPoint { size: Int, seed: Int, temperature: Number, binder: Estimate? }

// The larger size is clearly more ordered where the range begins, and clearly less so where it
// ends.
pub type Crossing = Located<Estimate>

// Curves that cross in this range, though the larger size is clearly more ordered again at a hotter
// temperature. `back_by` is the lowest such.
pub data Reversal { range: Range, back_by: Number }

pub type Verdict = unclear | cross(Crossing) | cross_back(Reversal)
pub data Comparison { smaller: Int, larger: Int, verdict: Verdict }

// Compares each size with the next. `sizes` has to rise.
pub fn locate(
  sizes: [Int],
  points: [BinderPoint],
  left_out: Set<Number>,
  placings: Int,
) -> List<Comparison> {
  // A crossing has a value just if no temperature inside its range was left out.
  claim every comparison in result {
    if comparison.verdict is :cross(crossing) {
      (crossing.temperature is none)
        == any gap in left_out { crossing.range.below < gap < crossing.range.above }
    }
  }

  // Apart from a missing value, each comparison is just what it would be if those temperatures had
  // never been measured.
  spec unaffected =
    compare(sizes, points.filter(point => not left_out.has(point.temperature)), placings)
  claim result.size == unaffected.size
  claim every at, comparison in result {
    identical(comparison, unaffected[at]) or lacks_only_value(comparison, unaffected[at])
  }

  kept = points.filter(point => not left_out.has(point.temperature))
  compare(sizes, kept, placings).map(comparison => withhold_value(comparison, left_out))
}

spec fn lacks_only_value(comparison: Comparison, whole: Comparison) -> Bool {
  whole.verdict is :cross(crossing) and identical(comparison, Comparison {
    ..whole,
    verdict: :cross(Crossing { ..crossing, temperature: none }),
  })
}

fn withhold_value(comparison: Comparison, left_out: Set<Number>) -> Comparison {
  :cross(crossing) = comparison.verdict else return comparison
  Comparison { ..comparison, verdict: :cross(crossing.withhold_across(left_out)) }
}

// Small lattices shift a crossing, and can show one that larger ones don't. So only the two largest
// sizes give the estimate.
pub fn best(comparisons: [Comparison]) -> Verdict { comparisons.last()?.verdict else :unclear }

fn compare(sizes: [Int], points: [BinderPoint], placings: Int) -> List<Comparison> {
  claim every comparison in result {
    if comparison.verdict is :cross(crossing) { crossing.temperature is not none }
  }

  // Each pair is judged by its own leads.
  claim every comparison in result {
    identical(
      comparison.verdict,
      judge(leads(points, comparison.smaller, comparison.larger), placings),
    )
  }

  // No hotter temperature clearly contradicts a crossing.
  claim every comparison in result {
    if comparison.verdict is :cross(crossing) {
      every lead in leads(points, comparison.smaller, comparison.larger) {
        not contradicts(lead, crossing.range.below)
      }
    }
  }

  var comparisons = List<Comparison>()
  for at in 1..sizes.size {
    (smaller, larger) = (sizes[at - 1], sizes[at])
    comparisons.push(Comparison {
      smaller,
      larger,
      verdict: judge(leads(points, smaller, larger), placings),
    })
  }

  comparisons
}

// How much more ordered the larger size is than the smaller.
data Lead { temperature: Number, amount: Estimate }

// Whether the larger size is more ordered by three errors, above where a crossing's range begins.
spec fn contradicts(lead: Lead, below: Number) -> Bool {
  lead.temperature > below and lead.amount.value > 3.0 * lead.amount.error
}

fn leads(points: [BinderPoint], smaller: Int, larger: Int) -> List<Lead> {
  var found = List<Lead>()
  for temperature, group in points.group_by(point => point.temperature) {
    if disorder(group, smaller) is some(small) and disorder(group, larger) is some(large) {
      found.push(Lead { temperature, amount: small.minus(large) })
    }
  }

  found.sorted_by(lead => lead.temperature)
}

// Returns ln(2/3 - U), with U averaged over this size's placings. It crosses where U does, but it's
// far straighter, so a coarse schedule biases the estimate much less. A frozen magnet has none.
fn disorder(points: [BinderPoint], size: Int) -> Estimate? {
  binders = try placing_binders(points.filter(point => point.size == size))

  // This looks at their own errors, since rounding alone gives frozen placings a scatter.
  if binders.all(binder => binder.error == 0.0) { return none }

  binder = statistics.average_with_scatter(binders)
  gap = 2.0 / 3.0 - binder.value
  if gap <= 0.0 { return none }
  Estimate { value: gap.ln(), error: binder.error / gap }
}

// Each placing's cumulant, averaged over its visits, so that a second visit never counts as another
// placing. Returns none if any placing has none.
fn placing_binders(points: [BinderPoint]) -> List<Estimate>? {
  var found = List<Estimate>()
  for _, visits in points.group_by(point => point.seed) {
    binders = visits.filter_map(visit => visit.binder)
    if binders.is_empty() { return none }
    found.push(statistics.average(binders))
  }

  found
}

// A magnet that has lost its order doesn't regain it as it gets hotter. If it seems to, the
// crossing may have come from noise or a stuck domain.
fn judge(leads: [Lead], placings: Int) -> Verdict {
  // A crossing stands just if no hotter lead contradicts it, and otherwise the lowest is named.
  spec found = find_crossing(leads, placings)
  claim match result {
    :unclear => found is none
    :cross(crossing) => found is some(same)
      and identical(crossing, same)
      and every lead in leads { not contradicts(lead, crossing.range.below) }
    :cross_back(reversal) => found is some(crossing)
      and reversal.range == crossing.range
      and (any lead in leads {
        lead.temperature == reversal.back_by and contradicts(lead, reversal.range.below)
      })
      and every lead in leads {
        if contradicts(lead, reversal.range.below) { lead.temperature >= reversal.back_by }
      }
  }

  crossing = find_crossing(leads, placings) else return :unclear
  ordered_again = leads.filter(
    lead => lead.temperature > crossing.range.below and lead.amount.is_clearly_positive()
  )
  back_by = ordered_again.map(lead => lead.temperature).min() else return :cross(crossing)
  :cross_back(Reversal { range: crossing.range, back_by })
}

// Far from the transition the curves touch, and noise makes them cross. So a crossing only counts
// between leads that are clear of zero.
fn find_crossing(leads: [Lead], placings: Int) -> Crossing? {
  var last_ordered: Int? = none
  for at, lead in leads {
    if lead.amount.is_clearly_positive() { last_ordered = at }
    if lead.amount.is_clearly_negative() and last_ordered is some(start) {
      return interpolate(leads[start..at + 1], placings)
    }
  }

  none
}

// The first lead is positive and the last negative. Noise may change the sign several times between
// them, and then the estimate is midway, with an error that reaches the outer changes.
fn interpolate(leads: [Lead], placings: Int) -> Crossing {
  (first, last) = (leads[0], leads[leads.size - 1])
  slope = (first.amount.value - last.amount.value) / F64(last.temperature - first.temperature)

  var zeros = List<Estimate>()
  for at in 1..leads.size {
    (a, b) = (leads[at - 1], leads[at])
    if (a.amount.value > 0.0) == (b.amount.value > 0.0) { continue }
    share = a.amount.value / (a.amount.value - b.amount.value)

    // Where the vacancies fell moves both temperatures' leads the same way, so errors that cover
    // that add up.
    (from_a, from_b) = ((1.0 - share) * a.amount.error, share * b.amount.error)
    joint_error = if placings > 1 { from_a + from_b } else { from_a.hypot(from_b) }
    zeros.push(Estimate {
      value: F64(a.temperature) + share * F64(b.temperature - a.temperature),
      error: joint_error / slope,
    })
  }

  (low, high) = (zeros[0], zeros[zeros.size - 1])
  temperature = Estimate {
    value: (low.value + high.value) / 2.0,
    error: max(low.error, high.error).hypot((high.value - low.value) / 2.0),
  }

  Crossing { temperature, range: Range { below: first.temperature, above: last.temperature } }
}
