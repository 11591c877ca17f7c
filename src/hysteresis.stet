// The magnet's memory of past fields: how far its magnetization lags behind a field sweep.
import ./schedule { Number, Step }

pub data LoopPoint { step: Step, magnetization: F64 }

// A stretch of the schedule in which the field moves one way, at one temperature.
pub data Branch {
  temperature: Number,
  from: Number,
  to: Number,
  skips_zero: Bool,      // whether a stride passes h = 0 without stopping there
  remanence: F64?,       // the magnetization at the step where the field reaches zero
  coercive_field: F64?,  // where the magnetization turns to follow the field
  loop_area: F64?,       // if this returns to where the last branch began: the work lost per arrow
}

pub fn branches(points: [LoopPoint]) -> List<Branch> {
  // A remanence is always the m of a step with no field, at its own temperature.
  claim every branch in result {
    if branch.remanence is some(m) { is_measured(points, branch.temperature, m) }
  }

  var found = List<Branch>()
  for isotherm in points.chunks_by(point => point.step.temperature) {
    var start = 0, previous_start: Int? = none
    while branch_end(isotherm, start) is some(end) {
      branch = isotherm[start..end + 1]
      found.push(Branch {
        temperature: isotherm[start].step.temperature,
        from: isotherm[start].step.field,
        to: isotherm[end].step.field,
        skips_zero: any at in 1..branch.size { steps_over_zero(branch[at - 1], branch[at]) },
        remanence: remanence(branch),
        coercive_field: coercive_field(branch),
        loop_area: if previous_start is some(at) { loop_area(isotherm[at..end + 1]) } else { none },
      })

      (previous_start, start) = (start, end)
    }
  }

  found
}

spec fn is_measured(points: [LoopPoint], temperature: Number, m: F64) -> Bool {
  any point in points {
    point.step.field == 0
      and point.step.temperature == temperature
      and identical(point.magnetization, m)
  }
}

// The last point before the field turns back, or none if it never moves again.
fn branch_end(points: [LoopPoint], start: Int) -> Int? {
  var direction = 0
  for at in start + 1..points.size {
    move = field_direction(points[at - 1], points[at])
    if move * direction < 0 { return at - 1 }
    if move != 0 { direction = move }
  }

  if direction == 0 { none } else { points.size - 1 }
}

// 1 if the field rises from a to b, -1 if it falls, and otherwise 0.
fn field_direction(a: LoopPoint, b: LoopPoint) -> Int { (b.step.field - a.step.field).units.sign() }

fn LoopPoint.field(self) -> F64 { F64(@step.field) }

// The magnet can turn anywhere in such a stride, so a line across it says nothing about h = 0.
fn steps_over_zero(a: LoopPoint, b: LoopPoint) -> Bool {
  a.step.field.units.sign() * b.step.field.units.sign() < 0
}

// A branch that starts with no field has no field to remember.
fn remanence(branch: [LoopPoint]) -> F64? {
  if branch[0].step.field == 0 { return none }
  branch.first_where(point => point.step.field == 0)?.magnetization
}

// Interpolates the field at the first place where m reaches zero, moving the same way as the field.
fn coercive_field(branch: [LoopPoint]) -> F64? {
  direction = F64(field_direction(branch[0], branch[branch.size - 1]))
  for at in 1..branch.size {
    (a, b) = (branch[at - 1], branch[at])
    if a.magnetization * direction < 0.0 <= b.magnetization * direction {
      if steps_over_zero(a, b) { return none }
      return a.field()
        + (b.field() - a.field()) * a.magnetization / (a.magnetization - b.magnetization)
    }
  }

  none
}

// Returns -∮ m dh, which is positive if m lags, or none if the field doesn't end where it began.
fn loop_area(points: [LoopPoint]) -> F64? {
  if points[0].step.field != points[points.size - 1].step.field { return none }

  var area = 0.0
  for at in 1..points.size {
    (a, b) = (points[at - 1], points[at])
    area -= (a.magnetization + b.magnetization) / 2.0 * (b.field() - a.field())
  }

  area
}
