import ./transition { Crossing }

test fixed {
  -0.0004, 3 => "0.000"
  -0.0006, 3 => "-0.001"
  2.0, 1     => "2.0"
}

test "an estimate says when it's less sure than its error" {
  crossing = Crossing { temperature: Estimate { value: 2.4, error: 0.03 }, below: 2.1, above: 2.6 }
  sure = Finding {
    left_out: [2, 3],
    comparisons: [Comparison { smaller: 8, larger: 16, crossing }],
  }

  expect conclusion(sure, false).starts_with("Estimate: Tc = 2.400±0.030")
  expect not conclusion(sure, false).contains("Careful")
  expect conclusion(sure, true).contains("Careful: where the vacancies fell")
  expect conclusion(Finding { ..sure, left_out: [2.3] }, false).contains("Careful: it reaches")
}
