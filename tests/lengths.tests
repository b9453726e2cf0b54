// Radios on which a longer frame takes longer to arrive. A Simulation's don't, since they count a
// delay from a frame's first byte.

import ../radio { Faults }
import ../radiolink { Receiver, Sender }
import ../simulation { Simulation }
import ./common { usual }

// A steady radio, which delivers a frame `latency` after its last byte.
data Modem {
  byte_time: Duration = 1ms,
  latency: Duration = 20ms,

  // Frames are padded to a multiple of this many bytes.
  block: Size = 1,

  // Whether it takes a frame while it's still busy, so that a short one can pass a long one.
  overlaps: Bool = false,
}

data Arrival { at: Duration, bytes: List<u8> }
type Direction { free_at: Duration = 0s, in_air: List<Arrival> = [] }

fn Direction.transmit(edit self, frame: [u8], modem: Modem, now: Duration) {
  end = now + modem.byte_time * frame.size.round_up(modem.block)
  if not modem.overlaps { @free_at = end }
  @in_air.push(Arrival { at: end + modem.latency, bytes: frame })
  @in_air.sort_by(arrival => arrival.at)
}

fn Direction.receive(edit self, now: Duration) -> List<u8>? {
  if (try @in_air.first()).at <= now { @in_air.remove(0).bytes } else { none }
}

type Link {
  modem: Modem,
  sender: Sender = Sender(usual, 0),
  receiver: Receiver = Receiver(usual, 0),
  up: Direction = Direction {},
  down: Direction = Direction {},
  now: Duration = 0s,
}

fn Link.next_event_at(self) -> Duration? {
  events = [
    @up.in_air.first()?.at,
    @down.in_air.first()?.at,
    @sender.wake_at().map(at => max(at, @up.free_at)),
    if @receiver.is_ack_due { some(@down.free_at) } else { none },
  ]

  events.filter_map(event => event).min()
}

fn Link.run_for(edit self, time: Duration) {
  end = @now + time
  while @next_event_at() is some(at) and at <= end {
    now = max(at, @now)
    @now = now
    while @up.receive(now) is some(frame) { _ = @receiver.receive(frame) }
    if now >= @down.free_at and @receiver.next_frame() is some(ack) {
      @down.transmit(ack, @modem, now)
    }

    while @down.receive(now) is some(ack) { @sender.receive(ack, now) }
    if now >= @up.free_at and @sender.next_frame(now) is some(frame) {
      @up.transmit(frame, @modem, now)
    }
  }

  @now = end
}

// Queues maps of these sizes together, and runs for 10s at a time until they've all arrived.
fn Link.carry(edit self, sizes: [Size]) {
  for size in sizes { @sender.send(List.filled(size, u8(0))) }
  while @sender.wake_at() is not none { @run_for(10s) }
  expect @receiver.returned == @sender.confirmed()
}

test "resends stop when short and full frames are mixed" {
  var link = Link { modem: Modem {} }
  (stride, first_long) = each((2, 1), (20, 0))
  for id in 0..1000 {
    link.carry([if id % stride == first_long { 512 } else { 10 }])
  }

  expect link.now == 1000 * 10s and link.sender.confirmed() == 1000
  expect link.sender.counts.resends <= 10
}

test "resends stop though each long frame is longer than any before it" {
  modem = Modem { byte_time: each(1ms, 3ms), block: each(1, 64), overlaps: each(false, true) }
  var link = Link { modem }
  has_short_maps = each(false, true)
  for size in 0..=512 by 16 {
    link.carry([size, 0])
    for _ in 0..30 {
      link.carry([if has_short_maps { 0 } else { size }])
    }
  }

  expect link.sender.counts.resends <= 10
}

test "short frames that pass a window of long ones don't have them all resent" {
  var link = Link { modem: Modem { overlaps: true } }
  link.carry(List.filled_by(1000, id => Size(if id % 2 == 0 { 10 } else { 512 })))
  expect link.sender.counts.resends <= 10
}

// The slowest of these radios takes less than max_delay for a full frame.
type ByteTenths = Int where 0 <= it <= 30
type Sixteenths = Int where 0 <= it <= 40
type Repeats = Int where 1 <= it <= 30
type FewSizes = List<Sixteenths> where it.size <= 4

// Maps that are queued together, so many times over. Sizes are in sixteenths of a piece.
data Batch { sizes: FewSizes, repeats: Repeats }
type Batches = List<Batch> where it.size <= 8

test "resends stop after the first few on a steady radio, whatever the sizes of the maps" (
  byte_tenths_ms: ByteTenths,
  latency_ms: u8,
  is_padded: Bool,
  overlaps: Bool,
  batches: Batches,
) {
  block = if is_padded { 64 } else { 1 }
  modem = Modem { byte_time: byte_tenths_ms * 100us, latency: latency_ms * 1ms, block, overlaps }
  var link = Link { modem }
  for _ in 0..15 {
    for batch in batches {
      for _ in 0..batch.repeats { link.carry(batch.sizes.map(size => Size(32 * size))) }
    }
  }

  expect link.sender.counts.resends <= 10
}

test "resends stop again when long frames get slower" {
  var link = Link { modem: Modem { overlaps: each(false, true) } }
  for byte_time in [1ms, each(1100us, 1500us, 3ms)] {
    link.modem.byte_time = byte_time
    before = link.sender.counts.resends
    for id in 0..600 {
      link.carry(if id % 30 == 0 { [512, 10] } else { [10, 10] })
    }

    expect link.sender.counts.resends - before <= 10
  }
}

test "allowing for long frames doesn't slow a large map on a lossy radio" {
  radio = Faults { loss: 0.1, latency: 20ms, jitter: 10ms }
  var time = 0s, needless = 0
  for seed in 1..=20 {
    var link = Simulation(usual, radio, radio, seed)
    link.sender.send(List.filled(2_000_000, u8(0)))
    link.run(_ => {})
    time += link.now
    needless += link.needless_resends()
  }

  expect time <= 20 * 4.2s and needless <= 20 * 10
}
