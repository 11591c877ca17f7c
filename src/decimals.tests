test power_of_ten {
  [0, 0, 0]                   => 0
  [1, 1, 0]                   => 0
  [9.999999, 0, 0]            => 0
  [10, 0, 0]                  => 1
  [0.999999, 0, 0]            => -1
  [0.001, 0.001, 0]           => -3
  [0, 0, 0.000001]            => -6
  [1, -460, 0.01]             => 2
  [999999999999.999999, 0, 0] => 11
}

test decimals_for {
  [1, 1, 0]        => Decimals { energy: 4, susceptibility: 2, memory: 3, crossing: 3 }
  [0.02, 0.003, 0] => Decimals { energy: 6, susceptibility: 2, memory: 5, crossing: 5 }
  [460, 460, 0]    => Decimals { energy: 4, susceptibility: 4, memory: 3, crossing: 3 }
}

test fixed {
  -0.0004, 3 => "0.000"
  -0.0006, 3 => "-0.001"
  2.0, 1     => "2.0"
}

test "a crossing takes further decimals just until its error shows" {
  (error, shown) = each(
    (0.0, "2.250±0.000"),
    (0.00051, "2.250±0.001"),
    (0.00049, "2.2500±0.0005"),
    (0.000004, "2.250000±0.000004"),
  )
  expect with_visible_error(Estimate { value: 2.25, error }, at_least: 3) == shown
}
