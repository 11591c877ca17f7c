// Writes each step as TEMPERATURE:FIELD.
fn visited(schedule: Str) -> Text {
  steps = parse(schedule.words().map(part => "{part}"))
  steps.map(step => "{show(step.temperature)}:{show(step.field)}").join(" ")
}

test visited {
  "T=2.269"                => "2.269:0"
  "T=1..2/0.5"             => "1:0 1.5:0 2:0"
  "T=2..1/0.4"             => "2:0 1.6:0 1.2:0 1:0"
  "T=1..2..1/1"            => "1:0 2:0 1:0"
  "T=1..1/1"               => "1:0"
  "T=1..2/50"              => "1:0 2:0"
  "T=1,h=0.1..-0.1/0.1"    => "1:0.1 1:0 1:-0.1"
  "h=0.5,T=3..2/1 h=0 T=4" => "3:0.5 2:0.5 2:0 4:0"
  "T=3,h=1 T=2"            => "3:1 2:1"
}

test "a mistake is named" {
  (part, problem) = each(
    ("2", Problem.bad_setting),
    ("t=2", Problem.bad_setting),
    ("T=2,", Problem.bad_setting),
    ("T=2,T=3", Problem.repeated),
    ("T=", Problem.bad_number),
    ("T=warm", Problem.bad_number),
    ("T=1.0000001", Problem.bad_number),
    ("T=1..9000000000000/9000000000000", Problem.bad_number),
    ("T=1000000000000", Problem.bad_number),
    ("T=1,h=-1000000000000", Problem.bad_number),
    ("T=1..2/fine", Problem.bad_number),
    ("T=1...5/1", Problem.bad_number),
    ("T=1..2", Problem.no_stride),
    ("T=1/2", Problem.no_range),
    ("T=2..1/-1", Problem.bad_stride),
    ("T=2..1/0", Problem.bad_stride),
    ("T=1..2/1,h=1..2/1", Problem.two_ranges),
    ("h=1", Problem.no_temperature),
    ("T=1..0/0.5", Problem.not_above_zero),
    ("T=-1", Problem.not_above_zero),
  )

  expect visited(part) fails BadPart { .. }
  _ = visited(part) catch e { expect e == BadPart { part, problem } }
}

type Stride = Int where 1 <= it <= 300

test "a range visits both ends, in strides that are full until the last" (
  from: i8,
  to: i8,
  stride: Stride,
) {
  fields = parse(["T=1,h={from}..{to}/{stride}"]).map(step => step.field.to_int(:half_even))
  distance = Int(to) - Int(from)
  expect fields.size == 1 + distance.abs().ceil_div(stride)
  expect fields.last() == Int(to)
  for at, field in fields[..fields.size - 1] {
    expect field == from + distance.sign() * at * stride
  }
}
