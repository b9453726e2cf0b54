test "a frame is allowed what the latest one took that was at least as long" {
  var lengths = Lengths()
  expect lengths.round_trip(20, is_resend: false) is none
  lengths.measure(100, 9s)
  lengths.measure(500, 600ms)
  lengths.measure(20, 80ms)
  (size, allowed) = each((15, 80ms), (20, 80ms), (21, 600ms), (100, 600ms), (900, 600ms))
  expect lengths.round_trip(size, is_resend: each(false, true)) == allowed
}

test "a frame that wasn't measured only counts if it's longer than the last that was" {
  var lengths = Lengths()
  lengths.measure(20, 80ms)
  lengths.skip(20, 1s)
  expect lengths.round_trip(500, is_resend: false) == 80ms

  lengths.skip(100, 200ms)
  expect lengths.round_trip(100, is_resend: false) == 200ms
  expect lengths.round_trip(500, is_resend: false) == 1s
  expect lengths.round_trip(100, is_resend: true) is none
}

test "it keeps at most one trip of each size" (frames: List<(u8, Bool)>) {
  var lengths = Lengths()
  for (pick, is_measured) in frames {
    size = pick % 4 + 1
    if is_measured { lengths.measure(size, 1s) } else { lengths.skip(size, 1s) }
    expect lengths.trips.size <= 4
  }
}
