import ./fixtures { made_up_row, made_up_rows }
import ./schedule { Step }

fn locate_in_all(readings: [Reading]) -> Peak? { locate(readings, left_out: Set()) }

// How far a reading with an error of 10 is from the truth. Two such can differ by just under three
// joint errors.
type Noise = Int where -21 <= it <= 21
type Slope = Int where -3 <= it <= 3

data Hill { top: Int where 1 <= it <= 8, steepness: Int where 1 <= it <= 40 }

test "a peak is given with the next temperatures below and above it, in any order of the schedule" {
  expect locate_in_all(made_up_rows([(2.5, 0.9), (4, 0.3), (1.8, 0.1), (3.2, 0.7), (2.1, 0.4)]))
    == Peak { temperature: 2.5, range: Range { below: 2.1, above: 3.2 } }
}

test "there's no peak if the susceptibility is highest at the lowest or highest temperature" {
  expect locate_in_all(made_up_rows([(2, 1.0), (1, 3.0), (3, 2.0), (4, 1.0)])) is none
  expect locate_in_all(made_up_rows([(1, 1.0), (2, 2.0), (4, 3.0), (3, 1.0)])) is none
  expect locate_in_all(made_up_rows([(1, 1.0), (2, 2.0), (1, 1.0)])) is none
  expect locate_in_all([]) is none
}

test "a tie goes to the lowest temperature, but a lead too small to be printed isn't a tie" {
  expect locate_in_all(made_up_rows([(4, 1.0), (3, 2.0), (2, 2.0), (1, 1.0)]))?.temperature == 2
  expect locate_in_all(made_up_rows([(3, 2.0), (2, 2.0), (1, 1.0)])) is none
  expect locate_in_all(made_up_rows([(3, 1.0), (2, 2.0), (1, 2.0)])) is none
  expect locate_in_all(made_up_rows([(4, 1.0), (3, 2.000001), (2, 2.0), (1, 1.0)]))?.temperature
    == 3
}

test "a range ends at the nearest temperature that's lower by more than three joint errors" {
  // Errors of 3 and 4 make a joint error of 5.
  (left, below) = each((84.99, Number(2)), (85.0, Number(1)))
  (right, above) = each((84.99, Number(4)), (85.0, Number(5)))
  readings = made_up_rows([(1, 0.0), (2, left), (4, right), (5, 0.0)], error: 4.0)
    + [made_up_row(3, 100.0, error: 3.0)]
  expect locate_in_all(readings) == Peak { temperature: 3, range: Range { below, above } }
}

test "a temperature's error is the root of its rows' squared errors, over their number" {
  // The two visits to T = 2 have a mean of 100, with an error of 5. Their scatter doesn't count.
  side = each(84.99, 85.0)
  readings = [
    made_up_row(1, side),
    made_up_row(2, 50.0, error: 6.0),
    made_up_row(3, 0.0),
    made_up_row(2, 150.0, error: 8.0),
  ]
  expect (locate_in_all(readings) is not none) == (side < 85.0)
}

test "visits to a temperature count by their plain mean" {
  // T = 2 has the highest first visit, last visit, median and sum.
  expect locate_in_all(made_up_rows([
    (1, 1.0),
    (2, 6.0),
    (3, 5.0),
    (4, 1.0),
    (2, 0.0),
    (2, 6.0),
  ]))?.temperature == 3
}

test "a row in a field is neither a peak, nor its neighbor, nor part of a mean" {
  step = Step { temperature: each(Number(0.5), 1, 2, 2.5), field: each(Number(-0.000001), 1) }
  stray = Reading { ..made_up_row(1, each(0.0, 9.0)), step }
  expect locate_in_all(made_up_rows([(1, 1.5), (2, 2.0), (3, 1.0)]) + [stray])
    == Peak { temperature: 2, range: Range { below: 1, above: 3 } }
}

test "a left-out temperature moves nothing, and withholds the value just if it's in the range" {
  temperature = each(Number(0.5), 1.5, 2.5, 3.5)
  value: Number? = if 1 < temperature < 3 { none } else { 2 }
  readings = made_up_rows([(1, 1.0), (2, 2.0), (3, 1.0), (temperature, each(0.0, 9.0))])
  expect locate(readings, Set.of([temperature]))
    == Peak { temperature: value, range: Range { below: 1, above: 3 } }
}

test "there's no peak if all the temperatures on one side of it were left out" {
  left_out: List<Number> = each([1], [3], [1, 2, 3])
  expect locate(made_up_rows([(1, 1.0), (2, 2.0), (3, 1.0)]), Set.of(left_out)) is none
}

test "noise on a curve that's flat, or only rises or only falls, is never a peak" (
  noise: [Noise; 8],
  slope: Slope,
) {
  readings = List.filled_by(
    noise.size,
    at => made_up_row(Number(at + 1), F64(100 + slope * at + noise[at]), error: 10.0),
  )
  expect locate_in_all(readings) is none
}

test "whatever the noise, and whatever is left out, a range holds the true peak" (
  noise: [Noise; 8],
  is_short: [Bool; 8],
  hill: Hill,
) {
  var readings = List<Reading>(), left_out = Set<Number>()
  for at, offset in noise {
    truth = 400 - hill.steepness * (at + 1 - hill.top).abs()
    readings.push(made_up_row(Number(at + 1), F64(truth + offset), error: 10.0))
    if is_short[at] { left_out.add(Number(at + 1)) }
  }

  if locate(readings, left_out) is some(found) {
    expect found.range.below < Number(hill.top) < found.range.above
  }
}
