import ./exact
import ./samples { Sample }

test "the energy from the running counts is the sum over bonds and arrows" (
  sample: Sample,
  flips: List<u8>,
  field: i8,
  couplings: [i8; 3],
) {
  var magnet = Sample { ..sample, size: min(sample.size, 3) }.magnet()
  conditions = exact.held_at(1, Number(field), [
    Number(couplings[0]),
    Number(couplings[1]),
    Number(couplings[2]),
  ])

  for flip in flips { magnet.flip(Int(flip) % magnet.arrow_count()) }
  expect conditions.energy(magnet) == exact.energy(magnet, conditions, exact.state_of(magnet))
}
