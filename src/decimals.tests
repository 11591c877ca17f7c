test power_of_ten {
  [0, 0, 0]                   => 0
  [1, 1, 0]                   => 0
  [9.999999, 0, 0]            => 0
  [10, 0, 0]                  => 1
  [0.999999, 0, 0]            => -1
  [0.001, 0.001, 0]           => -3
  [0, 0, 0.000001]            => -6
  [1, -460, 0.01]             => 2
  [999999999999.999999, 0, 0] => 11
}

test decimals_for {
  [1, 1, 0]        => Decimals { energy: 4, susceptibility: 2, memory: 3, crossing: 3 }
  [0.02, 0.003, 0] => Decimals { energy: 6, susceptibility: 2, memory: 5, crossing: 5 }
  [460, 460, 0]    => Decimals { energy: 4, susceptibility: 4, memory: 3, crossing: 3 }
}
