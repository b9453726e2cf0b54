// Radios that are out for a moment, at regular times.

import ../radio { Faults, Outage }
import ../radiolink { Timing }
import ../simulation { Simulation }
import ./common { Cut, usual }

// A radio that's out for the first tenth of every period, up to a time.
fn blinking(period: Duration, end: Duration) -> Faults {
  outages = List.filled_by(end / period + 1, count => {
    Outage { start: period * count, end: period * count + period / 10 }
  })

  Faults { latency: 20ms, outages }
}

// A report of a dead radio fails `run_until`, and so the test.
test "a map gets past a regular outage, whenever it's queued" {
  period = each(100ms, 1s, 5s)
  radio = blinking(period, 3m)
  var link = Simulation(usual, radio, radio, 1), arrived = List<Text>()
  link.run_until(period * each(0..=100) / 100, _ => {})
  link.sender.send(copy "monday".bytes)
  link.run_until(3m, map => arrived.push(map.utf8_lossy()))
  expect arrived == ["monday"] and link.sender.confirmed() == 1
}

test "a piece gets past a regular outage after a long one" {
  var radio = blinking(1s, 3m)
  radio.outages.push(Outage { start: 10s, end: 40s })
  var link = Simulation(usual, radio, radio, 1), arrived = List<Text>()
  for (time, day) in [(0.5s, "monday"), (10.45s, "tuesday")] {
    link.run_until(time, map => arrived.push(map.utf8_lossy()))
    link.sender.send(copy day.bytes)
  }

  link.run_until(3m, map => arrived.push(map.utf8_lossy()))
  expect arrived == ["monday", "tuesday"] and link.sender.confirmed() == 2
}

type Eighths = Int where 1 <= it <= 24
type Seconds = Int where 1 <= it <= 6
type Percent = Int where 0 <= it < 100

// The periods are simple fractions and multiples of max_timeout, since resends could keep in step
// with those.
test "no brief, regular outage holds up the link, whatever its period, direction and phase" (
  eighths: Eighths,
  max_seconds: Seconds,
  cut: Cut,
  maps: List<(Percent, u16)>,
) {
  timing = Timing { max_timeout: max_seconds * 1s }
  period = max_seconds * 1s * eighths / 8
  turn = 3m.round_up(period)
  out = blinking(period, turn * maps.size)
  (uplink, downlink) = cut.radios(out, Faults { ..out, outages: [] })
  var link = Simulation(usual, uplink, downlink, 1, timing)
  for id, (phase, size) in maps {
    link.run_until(turn * id + period * phase / 100, _ => {})
    link.sender.send(List.filled(size, u8(0)))
    link.run_until(turn * (id + 1), _ => {})
    expect link.sender.confirmed() == id + 1
  }
}

test "the same faults and seed give the same run, however long the silence" {
  radio = Faults { loss: 0.1, latency: 20ms, outages: [Outage { start: 0s, end: 1m }] }
  var first = Simulation(usual, radio, radio, 1), second = Simulation(usual, radio, radio, 1)
  first.sender.send(List.filled(5000, u8(0)))
  second.sender.send(List.filled(5000, u8(0)))
  first.run(_ => {})
  second.run(_ => {})
  expect first.now == second.now and first.sender.counts == second.sender.counts
}
