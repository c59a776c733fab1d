test "an experiment's length is its scans, dummy ones included, times the length of each" {
  expect Experiment(:proton).seconds() == 90    // 18 scans of 5 s
  expect Experiment(:carbon).seconds() == 884   // 260 scans of 3.4 s
  expect Experiment(:noesy).seconds() == 4_644  // 16 + 8 * 256 scans of 2.25 s

  var cosy = Experiment(:cosy)
  cosy.set(:scans, 2)
  cosy.set(:increments, 64)
  cosy.set(:delay, 501)
  expect cosy.seconds() == 101  // 144 scans of 0.701 s, rounded up
}

test "a parameter can only take the values that its experiment permits" {
  var carbon = Experiment(:carbon)
  expect carbon.set(:mixing, 100) fails :parameter
  expect carbon.set(:increments, 1) fails :parameter
  expect carbon.set(:delay, each(999, 60_001)) fails :value
  expect carbon.set(:scans, each(0, 12, 32_776, Int.max_value())) fails :value
  expect carbon == Experiment(:carbon)

  carbon.set(:scans, 32_768)
  expect carbon.value(:scans) == 32_768
}
