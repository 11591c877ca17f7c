// A point on made-up curves that all cross at 2.25.
fn ideal(size: Int, temperature: Number) -> BinderPoint {
  gap = 0.05 * (F64(size) * (F64(temperature) - 2.25) / 8.0).exp()
  BinderPoint {
    size,
    seed: 1,
    temperature,
    binder: Estimate { value: 2.0 / 3.0 - gap, error: gap / 100.0 },
  }
}

fn curves(sizes: [Int], temperatures: [Number]) -> List<BinderPoint> {
  sizes.flat_map(size => temperatures.map(temperature => ideal(size, temperature)))
}

fn crossing_of(verdict: Verdict) -> Crossing {
  :cross(crossing) = verdict else panic("no crossing")
  crossing
}

// The verdict on sizes 8 and 16, with one placing.
fn verdict_on(points: [BinderPoint], left_out: [Number] = []) -> Verdict {
  best(locate([8, 16], points, Set.of(left_out), placings: 1))
}

fn estimate_of(crossing: Crossing?) -> Estimate { crossing?.temperature else panic("no value") }

test "the curves' crossing is found, in any order and with repeated visits" {
  points = curves([8, 16, 32], [2.6, 2, 2.4, 2.2, 2.4])
  comparisons = locate([8, 16, 32], points, left_out: Set(), placings: 1)
  expect comparisons.map(pair => (pair.smaller, pair.larger)) == [(8, 16), (16, 32)]
  expect best(comparisons) == comparisons[1].verdict

  crossing = crossing_of(best(comparisons))
  expect estimate_of(crossing).value.is_near(2.25, 1e-9)
  expect crossing.range == Range { below: 2.2, above: 2.4 }

  // The lead falls by 2 for each degree. Its error is 0.01 √2 at 2.2, and 0.01 at 2.4.
  expect estimate_of(crossing).error
    .is_near((0.75 * 0.01 * F64(2).sqrt()).hypot(0.25 * 0.01) / 2.0, 1e-9)
}

test "whatever a left-out temperature measured, it has no effect" (value: i8, at: u8) {
  temperature = Number.units(2_000_000 + 2500 * Int(at))
  if temperature == 2 or temperature == 2.5 { return }

  sound = curves([8, 16], [2, 2.5])
  binder = Estimate { value: F64(value) / 200.0, error: 1e-6 }
  wild = BinderPoint { size: 16, seed: 1, temperature, binder }

  others: List<BinderPoint> = [
    BinderPoint { ..ideal(8, temperature), binder },
    ideal(16, temperature),
    wild,
  ]
  comparisons = locate([8, 16], sound + others, Set.of([temperature]), placings: 1)

  // Its being left out withholds the value, if it's inside the range.
  estimate = estimate_of(crossing_of(verdict_on(sound)))
  crossing = Crossing {
    temperature: if temperature < 2.5 { none } else { estimate },
    range: Range { below: 2, above: 2.5 },
  }

  expect comparisons == [Comparison { smaller: 8, larger: 16, verdict: :cross(crossing) }]
}

test "there's no estimate without two sizes and both sides of the transition" {
  expect verdict_on([]) is :unclear
  expect best(locate([8], curves([8], [2, 2.5]), left_out: Set(), placings: 1)) is :unclear
  expect verdict_on(curves([8, 16], [2.3, 2.5])) is :unclear
  expect verdict_on(curves([8, 16], [2, 2.2])) is :unclear
  expect verdict_on(curves([8, 16], [2, 2.5]), left_out: [2, 2.5]) is :unclear
}

test "a crossing of small sizes isn't the estimate if the largest don't cross" {
  points = curves([8, 16], [2, 2.5]) + curves([32], [2.5])
  comparisons = locate([8, 16, 32], points, left_out: Set(), placings: 1)
  expect comparisons[0].verdict is :cross(_)
  expect best(comparisons) is :unclear
}

// Leads at the temperatures 1, 2, 3 and so on, each with an error of 1.
fn crossing_for(amounts: [F64], placings: Int = 1) -> Crossing? {
  made_up = List.filled_by(amounts.size, at => Lead {
    temperature: Number(at + 1),
    amount: Estimate { value: amounts[at], error: 1.0 },
  })

  find_crossing(made_up, placings)
}

test "noise isn't taken for a crossing" {
  expect crossing_for([2.0, -2.0, 1.0, -9.0]) is none
  expect crossing_for([-9.0, 9.0]) is none
  expect estimate_of(crossing_for([1.0, -1.0, 9.0, -9.0, 2.0, -2.0])).value == 3.5
  expect estimate_of(crossing_for([9.0, 0.0, -9.0])).value == 2.0
}

test "a crossing needs more than three errors on each side" {
  expect crossing_for([3.01, -3.01]) is not none
  expect crossing_for([2.99, -9.0]) is none
  expect crossing_for([9.0, -2.99]) is none
}

test "the visits to a temperature are averaged" {
  visits =
    [0.4, 0.6].map(value => BinderPoint { ..ideal(8, 2), binder: Estimate { value, error: 0.02 } })
  found = disorder(visits + [ideal(16, 2)], 8) else panic("no disorder")
  expect found.value.is_near((1.0 / 6.0).ln(), 1e-9)
  expect found.error.is_near(6.0 * 0.02 / F64(2).sqrt(), 1e-9)
}

test "several changes of sign widen the error" {
  estimate = estimate_of(crossing_for([9.0, 1.0, -1.0, 1.0, -1.0, -9.0]))
  expect estimate.value == 3.5
  expect 1.0 < estimate.error < 1.1

  // The less sure of the outer changes counts: here the first, which is on a single lead.
  uneven = estimate_of(crossing_for([9.0, 0.0, 1.0, -1.0, -9.0]))
  expect uneven.error.is_near((1.0 / 4.5).hypot(0.75), 1e-9)
}

test "a frozen magnet, or one with no magnetization, says nothing about order" {
  frozen = Estimate { value: 1.0 - 1.0 / 3.0, error: 0.0 }
  expect disorder([BinderPoint { ..ideal(8, 1), binder: frozen }], 8) is none
  expect disorder([BinderPoint { ..ideal(8, 1), binder: none }], 8) is none

  // Either sign is enough: a cumulant of 2/3, or one that never varied.
  for binder in [Estimate { value: 2.0 / 3.0, error: 0.01 }, Estimate { value: 0.5, error: 0.0 }] {
    expect disorder([BinderPoint { ..ideal(8, 1), binder }], 8) is none
  }
}

fn visit(seed: Int, value: F64, error: F64) -> BinderPoint {
  BinderPoint { ..ideal(8, 2), seed, binder: Estimate { value, error } }
}

test "visits are averaged within each placing, and a second one is never another placing" {
  // The placings have 0.4 and 0.6, and so a scatter of 0.1.
  points: List<BinderPoint> = [visit(1, 0.3, 0.01), visit(1001, 0.6, 0.01), visit(1, 0.5, 0.01)]
  found = disorder(each(points, points + points), 8) else panic("no disorder")
  expect found.value.is_near((1.0 / 6.0).ln(), 1e-9)
  expect found.error.is_near(6.0 * 0.1, 1e-9)
}

test "placings that agree still have their noise" {
  points: List<BinderPoint> = [visit(1, 0.5, 0.02), visit(1001, 0.5, 0.02)]
  found = disorder(points + points, 8) else panic("no disorder")
  expect found.error.is_near(6.0 * 0.01, 1e-9)
}

test "a placing with no cumulant on any visit leaves its size with none" {
  lacking = BinderPoint { ..ideal(8, 2), seed: 1001, binder: none }
  expect disorder([ideal(8, 2), lacking], 8) is none
  expect disorder([ideal(8, 2), lacking, visit(1001, 0.5, 0.01)], 8) is not none
  expect disorder([ideal(16, 2), lacking], 16) is not none
}

test "a frozen placing counts, unless they're all frozen" {
  frozen = visit(1, 2.0 / 3.0, 0.0)
  found = disorder([frozen, visit(1001, 1.0 / 3.0, 0.01)], 8) else panic("no disorder")
  expect found.value.is_near((1.0 / 6.0).ln(), 1e-9)
  expect disorder([frozen, visit(1001, 2.0 / 3.0 - 2.0 * F64.epsilon(), 0.0)], 8) is none
}

test "with several placings, the two temperatures' weighted errors are added" {
  expect estimate_of(crossing_for([12.0, -4.0], placings: 2)).error.is_near(1.0 / 16.0, 1e-9)
  expect estimate_of(crossing_for([12.0, -4.0])).error.is_near(F64(0.25).hypot(0.75) / 16.0, 1e-9)

  // The reach of several changes of sign still comes in as a square.
  wavering = estimate_of(crossing_for([9.0, 1.0, -1.0, 1.0, -1.0, -9.0], placings: 2))
  expect wavering.error.is_near((1.0 / 3.6).hypot(1.0), 1e-9)
}

// How the larger size compares with the smaller at one temperature.
table Order    | errors_ahead: F64 {
  clearly_more | 3.1
  more         | 2.9
  less         | -2.9
  clearly_less | -3.1
}

// Takes the order at the temperatures 1, 2, 3 and so on, and whether each is left out.
fn verdict_for(orders: [(Order, Bool)], is_cooling: Bool = false) -> Verdict {
  var points = List<BinderPoint>(), left_out = List<Number>()
  for at, (order, is_left_out) in orders {
    // The two sizes' errors, of 3% and 4% in 2/3 - U, make a joint one of 5%.
    gap = 0.1 * (-0.05 * order.errors_ahead).exp()
    small = BinderPoint {
      ..ideal(8, Number(at + 1)),
      binder: Estimate { value: 2.0 / 3.0 - 0.1, error: 0.003 },
    }

    binder = Estimate { value: 2.0 / 3.0 - gap, error: 0.04 * gap }
    points.extend([small, BinderPoint { ..small, size: 16, binder }])
    if is_left_out { left_out.push(small.temperature) }
  }

  if is_cooling { points.reverse() }
  verdict_on(points, left_out)
}

test "the larger size is never clearly more ordered at a kept temperature above a crossing" (
  orders: [(Order, Bool); 10],
) {
  if verdict_for(orders) is :cross(crossing) {
    for at, order in orders {
      if order == (:clearly_more, false) { expect Number(at + 1) <= crossing.range.below }
    }
  }
}

test "curves cross back at the lowest kept temperature that's clearly ordered again" {
  crossed: List<(Order, Bool)> = [
    (:clearly_more, false),
    (:less, each(false, true)),
    (:clearly_less, false),
  ]
  doubtful: List<(Order, Bool)> = [(:more, false), (:clearly_more, true)]
  ordered: List<(Order, Bool)> = [
    (:clearly_more, false),
    (:clearly_more, false),
    (:clearly_less, false),
  ]

  expect verdict_for(crossed + doubtful) == :cross(crossing_of(verdict_for(crossed)))
  expect verdict_for(crossed + doubtful + ordered, is_cooling: true)
    == :cross_back(Reversal { range: Range { below: 1, above: 3 }, back_by: 6 })
}
