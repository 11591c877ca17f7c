// Reads a schedule, such as `T=3..1.5/0.1 h=0..1..-1..1/0.05`, into the steps that it visits.

// Temperatures, fields and couplings are exact, so a sweep lands on exactly zero, and two visits to
// a temperature compare equal.
pub type Number = Decimal(6)

pub data Step { temperature: Number, field: Number } where temperature > 0

pub table Problem | message: Str {
  bad_setting     | "write T=… or h=…, or both with a comma between them"
  repeated        | "T and h can each be set once"
  bad_number      | "expected a number such as 2.25, with at most 12 digits before the point and 6 after"
  no_stride       | "a range needs a stride, as in 3..1/0.1"
  no_range        | "a stride needs a range, as in 3..1/0.1"
  bad_stride      | "the stride has to be above 0, even in a falling range"
  two_ranges      | "only one of T and h can be a range"
  no_temperature  | "the first part of a schedule has to set T"
  not_above_zero  | "temperatures have to be above 0"
}

pub data BadPart { part: Text, problem: Problem }

// Each part sets the temperature, the field or both. What it leaves out stays as it was.
pub fn parse(parts: [Text]) -> List<Step> {
  var steps = List<Step>()
  for part in parts {
    added = parse_part(part, steps.last()) catch problem { fail BadPart { part, problem } }
    steps.append(added)
  }

  steps
}

fn parse_part(part: Str, previous: Step?) -> List<Step> {
  var temperatures = List<Number>(), fields = List<Number>()
  for setting in part.split(',') {
    (name, some(path)) = setting.cut('=') else fail Problem.bad_setting
    if name is not ("T" | "h") { fail Problem.bad_setting }
    edit values = if name == "T" { temperatures } else { fields }
    if not values.is_empty() { fail Problem.repeated }
    values = parse_path(path)
  }

  if temperatures.size > 1 and fields.size > 1 { fail Problem.two_ranges }
  if temperatures.is_empty() {
    temperatures.push(previous?.temperature else fail Problem.no_temperature)
  }

  if fields.is_empty() { fields.push(previous?.field else 0) }

  var steps = List<Step>()
  for temperature in temperatures {
    if temperature <= 0 { fail Problem.not_above_zero }
    for field in fields { steps.push(Step { temperature, field }) }
  }

  steps
}

// Reads one value, or a range with any number of turning points, as in `1..-1..1/0.1`.
fn parse_path(path: Str) -> List<Number> {
  (range, stride_text) = path.cut('/')
  if range.contains("...") { fail Problem.bad_number }  // 1...5 would be read as 1 to 0.5.
  stops = range.split_text("..").map(stop => parse_number(stop) else fail Problem.bad_number)
  if stops.size == 1 {
    if stride_text is not none { fail Problem.no_range }
    return stops
  }

  stride = parse_number(stride_text else fail Problem.no_stride) else fail Problem.bad_number
  if stride <= 0 { fail Problem.bad_stride }

  var values: List<Number> = [stops[0]], value = stops[0]
  for stop in stops[1..] {
    while value != stop {
      // The last stride is cut short if it would pass the stop.
      value = if value < stop { min(value + stride, stop) } else { max(value - stride, stop) }
      values.push(value)
    }
  }

  values
}

// The sum of any two of these fits in a Number.
pub fn parse_number(text: Str) -> Number? {
  number = try Number.read(text)
  if -1_000_000_000_000 < number < 1_000_000_000_000 { number } else { none }
}

pub fn show(number: Number) -> Text { number.text().without_trailing_zeros() }
