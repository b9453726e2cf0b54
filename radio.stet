// One direction of a simulated radio. The same faults, seed and calls always give the same result.

pub module

import random

pub type Chance = F64 where 0.0 <= it <= 1.0
pub type Delay = Duration where it >= 0s

// Every frame that's transmitted from `start` up to `end` is lost.
pub data Outage { start: Duration, end: Duration }

// Every frame that's transmitted from `start` on takes this much more latency and jitter.
pub data Slowdown { start: Duration, latency: Delay = 0s, jitter: Delay = 0s }

// The defaults are a perfect radio.
pub data Faults {
  loss: Chance = 0.0,

  // The chance that a frame that isn't lost has a bit flipped.
  damage: Chance = 0.0,

  // The chance that a frame that's intact arrives twice. Each copy has its own delay.
  duplication: Chance = 0.0,

  // Each frame takes `latency`, and a random part of `jitter`, which reorders frames.
  latency: Delay = 0s,
  jitter: Delay = 0s,

  // The chance that a frame also takes a random part of `straggler_delay`.
  straggling: Chance = 0.0,
  straggler_delay: Delay = 0s,

  // How long the radio is busy with each byte. A frame's delay is counted from its first byte.
  byte_time: Delay = 0s,

  outages: List<Outage> = [],
  slowdown: Slowdown = Slowdown { start: 0s },
}

// The least max_delay that a link over this radio can have.
pub fn Faults.longest_delay(self) -> Duration {
  @latency + @jitter + @straggler_delay + @slowdown.latency + @slowdown.jitter
}

pub data RadioCounts { transmitted: Int = 0, lost: Int = 0, damaged: Int = 0, duplicated: Int = 0 }

type Arrival { at: Duration, turn: Int, bytes: List<u8> }

pub type Radio {
  faults: Faults,
  rng: random.Rng,
  in_air: Heap<Arrival> = Heap(),
  turns: Int = 0,

  // When it can transmit again.
  pub readonly free_at: Duration = 0s,
  pub readonly counts: RadioCounts = RadioCounts {},
}

pub fn Radio.new(take faults: Faults, seed: i128) -> Radio {
  Radio { faults, rng: random.new(seed) }
}

pub fn Radio.transmit(edit self, frame: [u8], now: Duration) {
  require now >= @free_at

  @free_at = now + @faults.byte_time * frame.size
  @counts.transmitted += 1
  if @faults.outages.any(outage => outage.start <= now < outage.end) or @rng.chance(@faults.loss) {
    @counts.lost += 1
    return
  }

  var bytes = copy frame
  if not bytes.is_empty() and @rng.chance(@faults.damage) {
    @counts.damaged += 1
    bit = @rng.below(8 * bytes.size)
    bytes[bit / 8] ^= u8(1) << (bit % 8)
  } else if @rng.chance(@faults.duplication) {
    @counts.duplicated += 1
    @launch(copy bytes, now)
  }

  @launch(bytes, now)
}

fn Radio.launch(edit self, take bytes: List<u8>, now: Duration) {
  var delay = @faults.latency, jitter = @faults.jitter
  if now >= @faults.slowdown.start {
    delay += @faults.slowdown.latency
    jitter += @faults.slowdown.jitter
  }

  delay += up_to(jitter, edit @rng)
  if @rng.chance(@faults.straggling) { delay += up_to(@faults.straggler_delay, edit @rng) }
  @turns += 1
  @in_air.push(Arrival { at: now + delay, turn: @turns, bytes }, is_sooner)
}

fn up_to(limit: Delay, edit rng: random.Rng) -> Duration { rng.below(limit.micros() + 1) * 1us }

fn is_sooner(a: Arrival, b: Arrival) -> Bool { a.at < b.at or (a.at == b.at and a.turn < b.turn) }

pub fn Radio.next_arrival_at(self) -> Duration? { @in_air.peek()?.at }

// Returns the next frame that has arrived by now.
pub fn Radio.receive(edit self, now: Duration) -> List<u8>? {
  if (try @next_arrival_at()) > now { return none }
  arrival = try @in_air.pop(is_sooner)
  take arrival.bytes
}
