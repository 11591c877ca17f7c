// The range of temperatures that holds a crossing or a peak, and when that's all that can be given.
import ./schedule { Number }

pub data Range { below: Number, above: Number }

// A crossing or a peak. Its temperature is none if that was withheld.
pub data Located<T> { temperature: T?, range: Range }

// Samples run short near the transition, which is also where the curves change fastest. Across such
// a gap, a straight line can miss a crossing by many errors, and the true peak could as well be
// inside it. So only the range is kept.
pub fn Located.withhold_across(take self, left_out: Set<Number>) -> Located<T> {
  claim result.range == (old self).range
  claim if (any gap in left_out { result.range.below < gap < result.range.above }) {
    result.temperature is none
  } else {
    identical(result.temperature, (old self).temperature)
  }

  if left_out.any(temperature => @range.below < temperature < @range.above) {
    Located { temperature: none, range: @range }
  } else {
    self
  }
}
