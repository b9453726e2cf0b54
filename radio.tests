data Heard { at: Duration, bytes: List<u8> }

const poor = Faults {
  loss: 0.2,
  damage: 0.1,
  duplication: 0.1,
  latency: 10ms,
  jitter: 20ms,
  straggling: 0.05,
  straggler_delay: 500ms,
}

// Transmits the numbers from 0, one each millisecond, and returns what arrives.
fn Radio.count_to(edit self, end: Int) -> List<Heard> {
  for n in 0..end { @transmit(u16(n).le_bytes(), n * 1ms) }
  var heard = List<Heard>()
  while @next_arrival_at() is some(at) {
    expect @receive(at - 1us) is none or heard.last()?.at == at
    heard.push(Heard { at, bytes: @receive(at) else panic("it has arrived") })
  }

  heard
}

fn heard_over(faults: Faults, seed: Int, end: Int) -> List<Heard> {
  var radio = Radio(faults, seed)
  radio.count_to(end)
}

fn Heard.number(self) -> Int { @bytes.load_le16(0) }

test "a perfect radio delivers everything at once, in order" {
  expect heard_over(Faults {}, 1, 50).map(heard => (heard.number(), heard.at))
    == List.filled_by(50, n => (n, n * 1ms))
}

test "a seed repeats its faults, and another has others" {
  expect heard_over(poor, 1, 200) == heard_over(poor, 1, 200)
  expect heard_over(poor, 1, 200) != heard_over(poor, 2, 200)
}

test "faults come about as often as they're asked for" {
  var radio = Radio(poor, 1)
  heard = radio.count_to(10_000)
  expect 1850 < radio.counts.lost < 2150
  expect 700 < radio.counts.damaged < 900 and 620 < radio.counts.duplicated < 820
  expect heard.size == 10_000 - radio.counts.lost + radio.counts.duplicated
}

test "frames are reordered, but none takes longer than the longest delay" (seed: Int) {
  heard = heard_over(Faults { ..poor, damage: 0.0 }, seed, 300)
  expect not heard.map(frame => frame.number()).is_sorted()
  expect heard.all(frame => 10ms <= frame.at - frame.number() * 1ms <= poor.longest_delay())
}

test "damage flips one bit" {
  for n, heard in heard_over(Faults { damage: 1.0 }, 1, 100) {
    expect (heard.number() ^ n).count_ones() == 1
  }
}

test "an outage loses what's transmitted during it" {
  faults = Faults { outages: [Outage { start: 2ms, end: 5ms }] }
  expect heard_over(faults, 1, 7).map(heard => heard.number()) == [0, 1, 5, 6]
}

test "a slowdown delays and reorders what's transmitted from its start on" (seed: Int) {
  slowdown = Slowdown { start: 100ms, latency: 30ms, jitter: 50ms }
  faults = Faults { latency: 10ms, slowdown }
  heard = heard_over(faults, seed, 200)
  expect heard.size == 200 and faults.longest_delay() == 90ms
  expect not heard.map(frame => frame.number()).is_sorted()
  for frame in heard {
    delay = frame.at - frame.number() * 1ms
    expect if frame.number() < 100 { delay == 10ms } else { 40ms <= delay <= 90ms }
  }
}

test "a frame keeps the radio busy" {
  var radio = Radio(Faults { byte_time: 8us }, 1)
  radio.transmit("wheat", 1s)
  expect radio.free_at == 1s + 40us
}
