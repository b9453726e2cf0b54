test distance {
  0, 0, 8           => 0
  6, 7, 8           => 1
  6, 1, 8           => 3
  14, 5, 8          => 7
  65_535, 0, 65_536 => 1
}

const small = Settings { link_id: 1, max_delay: 1s, window: 2, number_count: 8 }

test "the gate holds back a frame until the one that it could be mistaken for has expired" {
  var gate = ReuseGate(small)
  expect gate.allows(5) and not gate.allows(6)

  gate.update(2, 5s)
  gate.update(6, 6s)
  expect not gate.allows(6) and gate.opens_at() == 6s + 1us

  gate.update(6, 6s + 1us)
  expect gate.allows(7) and not gate.allows(8)

  gate.update(6, gate.opens_at())
  expect gate.allows(11) and not gate.allows(12)
}
