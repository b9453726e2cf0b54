const frame_size = 20

test "the first round trip sets the timeout to three times as long" {
  var timer = Timer(Timing {}, max_delay: 2s)
  expect timer.timeout == 1s
  timer.measure(frame_size, 100ms, 1)
  expect timer.timeout == 300ms
}

test "the timeout follows steady round trips, down and up" {
  var timer = Timer(Timing {}, max_delay: 2s)
  in_flight = each(1, 64)
  for round_trip in [400ms, 50ms, 2s] {
    for _ in 0..100 * in_flight { timer.measure(frame_size, round_trip, in_flight) }
    expect (timer.timeout - (round_trip + 10ms)).abs() < 1ms
  }
}

test "the timeout stays above a burst's slowest round trip, though they come in rising order" {
  var timer = Timer(Timing {}, max_delay: 2s)
  for burst in 0..20 {
    for frame in 0..200 {
      timer.measure(frame_size, 100ms + frame * 1ms, 200)

      // In the first burst the slowest is still unknown, so it only has to stay ahead of the next.
      expect timer.timeout > if burst == 0 { 101ms + frame * 1ms } else { 299ms }
    }
  }

  expect timer.timeout < 500ms
}

test "the timeout catches up within a window of answers, however few of them are measured" {
  var timer = Timer(Timing {}, max_delay: 2s)
  for _ in 0..4096 { timer.measure(frame_size, 50ms, 256) }

  stride = each(1, 16, 256)
  for frame in 1..=256 {
    if frame % stride == 0 {
      timer.measure(frame_size, 1s, 256)
    } else {
      timer.skip(frame_size, 1s)
    }
  }

  expect timer.timeout > 1s
}

test "a longer frame's timeout allows for what the last one took, unless that was an outage" {
  var timer = Timer(Timing {}, max_delay: 2s)
  timer.measure(frame_size, 100ms, 1)
  (took, expected) = each((2s, 2.01s), (5s - 1us, 5s), (5s, 300ms))
  timer.skip(500, took)
  expect timer.timeout_for_length(500, is_resend: false) == expected
  expect timer.timeout_for_length(500, is_resend: true) == 300ms and timer.timeout == 300ms
}

test "backing off doubles the timeout up to its limit, until a round trip is measured" {
  var timer = Timer(Timing {}, max_delay: 2s)
  for expected in [2s, 4s, 5s, 5s] {
    timer.back_off()
    expect timer.timeout == expected
  }

  timer.measure(frame_size, 100ms, 1)
  expect timer.timeout == 300ms
}

test "the shortest and longest round trips give timeouts within the limits" {
  var timer = Timer(Timing {}, max_delay: 2s)
  timer.measure(frame_size, 0s, 1)
  expect timer.timeout == 10ms
  timer.measure(frame_size, Duration.from_seconds(Int.max_value()), 1)
  expect timer.timeout == 5s
}

test "the margin and the limit are the caller's" {
  min_margin = each(1ms, 2s)
  var timer = Timer(Timing { min_margin, max_timeout: 10m }, max_delay: 2s)
  for _ in 0..100 { timer.measure(frame_size, 30s, 1) }
  expect timer.timeout == 30s + min_margin
  timer.measure(frame_size, 1h, 1)
  expect timer.timeout == 10m
}

test "max_timeout follows max_delay, up to half of give_up_after, and is at least 5s" {
  longest = Duration.from_seconds(Int.max_value())
  (max_delay, give_up_after, expected) = each(
    (0s, 2m, 5s),
    (2s, 2m, 5s),
    (2.1s, 2m, 5.2s),
    (30s, 2m, 1m),
    (longest, 2m, 1m),
    (1h, longest, 2h + 1s),
    (4s, 14s, 7s),
    (4s, 3s, 5s),
  )

  expect Timing { give_up_after }.max_timeout_for(max_delay) == expected
  for given in [2s, 5s, 9h] {
    expect Timing { give_up_after, max_timeout: given }.max_timeout_for(max_delay) == given
  }
}

test "first_timeout may be as long as the max_timeout that follows from max_delay" {
  expect Timer(Timing { first_timeout: 9s }, max_delay: 4s).timeout == 9s
}
