import random
import ./radio { Outage, Slowdown }
import ./tests/common { Cut, usual }

const field = Settings { link_id: 1, max_delay: 1s, window: 64, payload_size: 32 }
const poor = Faults { loss: 0.1, damage: 0.02, duplication: 0.05, latency: 20ms, jitter: 10ms }

fn Simulation.send_maps(edit self, sizes: [Size]) -> List<List<u8>> {
  var rng = random.new(sizes.size)
  maps = sizes.map(size => rng.bytes(size))
  for map in maps { @sender.send(map) }
  maps
}

// Sends maps of these sizes, and expects just those to arrive and be confirmed.
fn Simulation.carry(edit self, sizes: [Size]) {
  maps = @send_maps(sizes)
  var arrived = List<List<u8>>()
  @run(map => arrived.push(map))
  expect arrived == maps and @sender.unconfirmed().is_empty()
}

test "maps of any size cross a poor radio once and in order" (sizes: List<u8>, seed: Int) {
  var link = Simulation(field, poor, poor, seed)
  link.carry([0, 1, 31, 32, 33, 64, 5000] + sizes.map(size => Size(size)))
}

test "nothing is resent over a radio that loses nothing, however slow" {
  radio = Faults { latency: each(0s, 1ms, 400ms), byte_time: each(0s, 1ms) }
  var link = Simulation(field, radio, radio, 1)
  link.carry([20_000])
  expect link.sender.counts.resends == 0
}

test "few resends are needless" {
  radio = Faults { ..poor, loss: each(0.01, 0.1, 0.3), byte_time: each(0s, 10us) }
  var link = Simulation(field, radio, radio, 1)
  link.carry([100_000])
  expect link.needless_resends() * 100 < 3 * link.sender.counts.pieces
}

test "a radio that takes a minute each way works, given settings to match" {
  settings = Settings { ..field, max_delay: 3m, window: 8, number_count: 16 }
  timing = Timing { first_timeout: 3m, max_timeout: 10m, give_up_after: 5h }
  radio = Faults { ..poor, latency: 1m, jitter: 5s, straggling: 0.02, straggler_delay: 115s }
  var link = Simulation(settings, radio, radio, 1, timing)
  link.carry(List.filled(20, 500))
  expect link.needless_resends() * 10 < link.sender.counts.pieces
}

test "heavy reordering isn't taken for loss" {
  radio = Faults { latency: 5ms, jitter: 200ms }
  var link = Simulation(Settings { ..field, window: each(16, 256) }, radio, radio, 1)
  link.carry([300_000])
  expect link.sender.counts.resends * 100 < link.sender.counts.pieces
}

test "a radio that gets a little slower doesn't have every later frame sent twice" {
  radio = Faults { latency: 20ms, jitter: 5ms, slowdown: Slowdown { start: 1s, latency: 15ms } }
  var link = Simulation(Settings { ..field, window: 256 }, radio, radio, 1)
  link.carry([500_000])
  expect link.sender.counts.resends * 100 < link.sender.counts.pieces
  expect link.sender.timeout() > 80ms
}

test "a first round trip that outlasts first_timeout costs two probes, and not the window" {
  radio = Faults { latency: 1250ms }
  var link = Simulation(Settings { ..field, max_delay: 2s }, radio, radio, 1)
  link.carry([20_000])

  // The timeout has to double twice to pass 2.5s.
  expect link.sender.counts.resends == 2
}

test "a first window isn't resent while its answers are still coming in" {
  radio = Faults { latency: 20ms, jitter: 2s }
  settings = Settings { ..field, max_delay: 3s, window: 2048, payload_size: 256 }
  var link = Simulation(settings, radio, radio, 1)
  link.carry([2048 * 256])
  expect link.sender.counts.resends * 100 < link.sender.counts.pieces
}

test "a quick radio that turns uneven has its timeout raised within a few windows" {
  radio = Faults { latency: 20ms, jitter: 5ms, slowdown: Slowdown { start: 150ms, jitter: 2s } }
  settings = Settings { ..field, max_delay: 3s, window: 512, payload_size: 64 }
  var link = Simulation(settings, radio, radio, 1)
  link.carry([30 * 512 * 64])
  expect link.sender.counts.resends < 6 * 512 and link.sender.timeout() > 2s
}

// With the default payload_size, this is 2,000 pieces.
const large_map = 1_024_000

test "a radio that takes 3s each way doesn't have every frame sent twice" {
  settings = Settings { link_id: 1, max_delay: 4s }
  slow = Faults { latency: 3s }
  var link = Simulation(settings, slow, slow, 1)
  link.carry([large_map])
  expect link.sender.counts.resends <= 5

  lossy = Faults { ..slow, loss: 0.1 }
  link = Simulation(settings, lossy, lossy, 1)
  link.carry([large_map])
  expect link.needless_resends() <= 40
}

type AnyWindow = Int where 1 <= it <= 64
type UnderHalfAMinute = Int where 0 <= it < 30_000

// The round trip is under a minute, which is half of the default give_up_after.
test "however slow a steady radio is, the default Timing only resends while it backs off" (
  latency_ms: UnderHalfAMinute,
  spare_delay_ms: u16,
  byte_us: u16,
  window: AnyWindow,
  sizes: List<u8>,
) {
  radio = Faults { latency: latency_ms * 1ms, byte_time: byte_us * 1us }
  settings = Settings { ..field, max_delay: radio.latency + spare_delay_ms * 1ms, window }
  var link = Simulation(settings, radio, radio, 1)
  link.carry(sizes.map(size => Size(size)) + [10 * window * field.payload_size])

  // Each resend doubles the timeout, until it's longer than the round trip.
  too_short = [1s, 2s, 4s, 8s, 16s, 32s].count(timeout => timeout <= 2 * radio.latency)
  expect link.sender.counts.resends <= too_short
}

test "resends stop on a steady radio that's just under max_timeout, however maps are spaced" (
  latency_ms: UnderHalfAMinute,
  byte_us: u16,
  window: AnyWindow,
  maps: List<(u8, u16)>,
) {
  radio = Faults { latency: 500ms + latency_ms * 1ms, byte_time: byte_us * 1us }
  settings = Settings { ..field, max_delay: radio.latency, window }
  timing = Timing { max_timeout: 2 * radio.latency + each(1us, 1s) }
  var link = Simulation(settings, radio, radio, 1, timing)
  for (size, pause_ms) in maps {
    _ = link.send_maps([Size(size)])
    link.run_until(link.now + pause_ms * 1ms, _ => {})
  }

  _ = link.send_maps([5 * window * field.payload_size])
  link.run(_ => {})
  expect link.sender.counts.resends <= 6
}

test "a busy radio doesn't resend what has arrived when an acknowledgment is lost" {
  busy = Faults { latency: 20ms, byte_time: 1ms }
  var link = Simulation(usual, busy, Faults { ..busy, loss: 0.1 }, each(1, 2, 3))
  link.carry([large_map])
  expect link.sender.counts.resends <= 10
}

type WideWindow = Int where 32 <= it <= 256
type Millis = Int where 0 <= it <= 2000

// The radio is busy with each piece for longer than a round trip, so the window never fills.
test "however busy a radio is, lost acknowledgments bring no resend while there are new pieces" (
  window: WideWindow,
  latency_ms: u8,
  spare_byte_us: u16,
  seed: Int,
) {
  latency = latency_ms * 1ms
  busy = Faults { latency, byte_time: latency / 10 + spare_byte_us * 1us + 1us }
  settings = Settings { ..field, window }
  var link = Simulation(settings, busy, Faults { ..busy, loss: each(0.1, 0.3) }, seed)
  link.carry([1])
  resends_before = link.sender.counts.resends

  _ = link.send_maps([300 * field.payload_size])
  while link.sender.counts.pieces <= 300 {
    expect link.sender.counts.resends == resends_before
    link.run_until(link.now + busy.byte_time * field.payload_size, _ => {})
  }
}

// A radio that will slow down, and the window that's used over it.
data Trip { window: WideWindow, latency_ms: u8, byte_us: u8, is_lossy: Bool, seed: Int }

// Carries 30 windows of frames, over a radio that slows down once a map of 3 has got through.
fn Trip.slowed(self, latency: Duration, jitter: Duration) -> Simulation {
  settings = Settings { ..field, max_delay: 3s, window: @window }
  steady = Faults {
    loss: if @is_lossy { 0.05 } else { 0.0 },
    latency: @latency_ms * 1ms,
    jitter: 5ms,
    byte_time: @byte_us * 1us,
  }

  // A rehearsal tells about when that is.
  window_bytes = @window * settings.payload_size
  var rehearsal = Simulation(settings, steady, steady, @seed)
  rehearsal.carry([3 * window_bytes])

  radio = Faults { ..steady, slowdown: Slowdown { start: rehearsal.now, latency, jitter } }
  var link = Simulation(settings, radio, radio, @seed)
  link.carry([3 * window_bytes, 27 * window_bytes])
  link
}

// What's in flight when the radio changes may be resent before the sender can know.
test "however much slower a radio gets, the needless resends stop and the timeout catches up" (
  trip: Trip,
  slower_ms: Millis,
) {
  link = trip.slowed(latency: slower_ms * 1ms, jitter: 0s)
  expect link.needless_resends() < 2 * trip.window
  expect link.sender.timeout() >= 2 * (trip.latency_ms * 1ms + slower_ms * 1ms)
}

// This takes a few windows. A frame that's far behind the others looks lost, so it's resent, and
// then it can't be measured.
test "however uneven a radio gets, the needless resends stop and the timeout catches up" (
  trip: Trip,
  jitter_ms: Millis,
) {
  link = trip.slowed(latency: 0s, jitter: jitter_ms * 1ms)
  expect link.needless_resends() < 10 * trip.window
  expect link.sender.timeout() >= 2 * (trip.latency_ms * 1ms) + jitter_ms * 1ms
}

type SmallWindow = Int where 1 <= it <= 5
type SpareNumbers = Int where 0 <= it <= 5

// Round trips are quick and stragglers are slow, so without the sender's gate the numbers would
// wrap dozens of times while a straggler is in the air.
test "stragglers aren't mistaken for new frames when numbers wrap" (
  window: SmallWindow,
  spare: SpareNumbers,
  seed: Int,
) {
  settings = Settings { ..field, window, payload_size: 2, number_count: 2 * window + spare }
  radio = Faults {
    loss: 0.1,
    duplication: 0.5,
    latency: 1ms,
    straggling: 0.2,
    straggler_delay: 999ms,
  }

  var link = Simulation(settings, radio, radio, seed)
  link.carry(List.filled(20, 15))
}

test "an outage costs a few probes, and the link recovers" {
  clear = Faults { latency: 20ms }
  cut = Faults { ..clear, outages: [Outage { start: 100ms, end: 60s }] }
  is_uplink_cut = each(true, false)
  var link = if is_uplink_cut {
    Simulation(field, cut, clear, 1)
  } else {
    Simulation(field, clear, cut, 1)
  }

  link.carry([20_000])

  // The frames that were lost have to be sent again, but not those whose answers were.
  lost_frames = if is_uplink_cut { field.window } else { 0 }
  expect link.sender.counts.resends <= lost_frames + 20
  expect link.now < 66s and link.sender.timeout() < 200ms
}

test "a dead radio is reported, and no map is lost or repeated when it comes back" (
  cut: Cut,
  start_ms: u8,
  seed: Int,
) {
  dead = Faults { ..poor, outages: [Outage { start: start_ms * 1ms, end: 1h }] }
  (uplink, downlink) = cut.radios(dead, poor)
  var link = Simulation(field, uplink, downlink, seed)
  maps = link.send_maps(List.filled(40, 500))
  var arrived = List<List<u8>>(), unconfirmed = List<Size>()
  link.run(map => arrived.push(map)) catch e { unconfirmed = e.unconfirmed }
  expect 2m <= link.now < 2m + 1s

  confirmed = link.sender.confirmed()
  expect confirmed <= arrived.size and arrived == maps[..arrived.size]
  expect unconfirmed == List.filled_by(40 - confirmed, at => Size(confirmed + at))
  expect unconfirmed.all(id => link.sender.message(id) == maps[id][..])

  loop {
    link.sender.resume(link.now)
    link.run(map => arrived.push(map)) catch _ { continue }
    break
  }

  expect arrived == maps and link.sender.confirmed() == 40
}

test "maps can be sent as they're made, with long waits between" {
  var link = Simulation(field, poor, poor, 1)
  var maps = List<List<u8>>(), arrived = List<List<u8>>()
  for time in [10ms, 50ms, 10m, 10m + 1s, 5h] {
    maps.append(link.send_maps([3000, 10]))
    link.run_until(time, map => arrived.push(map))
  }

  expect arrived == maps and link.now == 5h
}

// The tests of few resends rest on this count.
test "a resend is needless if its frame had got through, but a radio's duplicate isn't" {
  doubling = Faults { latency: 20ms, duplication: 1.0 }
  cut = Faults { ..doubling, outages: [Outage { start: 0s, end: 2s }] }
  is_uplink_cut = each(true, false)
  var link = if is_uplink_cut {
    Simulation(field, cut, doubling, 1)
  } else {
    Simulation(field, doubling, cut, 1)
  }

  link.carry([1])
  expect link.sender.counts.resends == 2
  expect link.needless_resends() == if is_uplink_cut { 0 } else { 2 }
}

// Which of 64 frames a radio lets through.
fn fates(take radio: Radio) -> List<Bool> {
  var fates = List<Bool>()
  for _ in 0..64 {
    radio.transmit("frame", 0s)
    fates.push(radio.receive(0s) is not none)
  }

  fates
}

test "a seed repeats its faults, and each seed and direction has its own" {
  lossy = Faults { loss: 0.5 }
  links = [1, 1, 2].map(seed => Simulation(field, lossy, lossy, seed))
  up = links.map(link => fates(link.uplink))
  down = links.map(link => fates(link.downlink))
  expect up[0] == up[1] and down[0] == down[1]
  expect Set.of([up[0], down[0], up[2], down[2]]).size == 4
}

test "running up to a time includes what arrives just then" {
  clear = Faults { latency: 20ms }
  var link = Simulation(field, clear, clear, 1), arrived = 0
  _ = link.send_maps([1])

  // The hello and its answer take 40ms.
  link.run_until(60ms - 1us, _ => { arrived += 1 })
  expect arrived == 0
  link.run_until(60ms, _ => { arrived += 1 })
  expect arrived == 1
}

test "an end that's off hears nothing, and its old frames still arrive" {
  clear = Faults { latency: 20ms }
  var link = Simulation(field, clear, clear, 1), arrived = List<List<u8>>()
  maps = link.send_maps([1, 2])

  // The pieces are in the air from 40ms to 60ms.
  link.run_until(50ms, map => arrived.push(map))
  link.switch_off_sender()
  link.run(map => arrived.push(map))
  expect arrived == maps and link.now == 80ms and link.sender.confirmed() == 0

  link.switch_off_receiver()
  expect link.switch_on_sender(_ => []) fails :wrong_messages
  link.switch_on_sender(id => maps[id])
  expect link.run(map => arrived.push(map)) fails RadioDead { unconfirmed: [0, 1] }
  expect link.now == 80ms + 2m

  link.switch_on_receiver()
  link.sender.resume(link.now)
  link.run(map => arrived.push(map))
  expect arrived == maps and link.sender.confirmed() == 2 and link.sender.counts.pieces == 0
}

// Switches an end off or on, after a pause of so many times 3ms.
data Switch { is_sender: Bool, pause: u8 }

test "maps cross a poor radio once and in order, however the ends are switched off and on" (
  window: SmallWindow,
  spare: SpareNumbers,
  switches: List<Switch>,
  seed: Int,
) {
  _ = carry_through(switches, window, spare, seed)
}

test "an office that's off for each of the sender's probes is reported, and loses nothing by it" {
  switches = List.filled_by(400, at => Switch { is_sender: false, pause: u8(255 * (at % 2)) })
  expect carry_through(switches, window: 3, spare: 0, seed: 0) == 1
}

// A drawn run found these pauses, when probes came exactly 5s apart and all of them missed the
// office. A pause of 208 is 624ms, so the office goes off and on four times in about 5s. The four
// shorter ones are just what shrinking that run left. Each shifts the cycle by at most 72ms, and
// probes that don't drift miss the office without them too.
test "the sender's probes don't keep in step with an office that's off half of the time" {
  pauses: List<u8> = concat([
    [206],
    List.filled(9, u8(208)),
    [204],
    List.filled(12, u8(208)),
    [190],
    List.filled(142, u8(208)),
    [184],
    List.filled(56, u8(208)),
  ])

  switches = pauses.map(pause => Switch { is_sender: false, pause })
  expect carry_through(switches, window: 3, spare: 0, seed: 0) == 0
}

// Returns how often the radio was reported dead while the ends were being switched.
fn carry_through(switches: [Switch], window: SmallWindow, spare: SpareNumbers, seed: Int) -> Int {
  settings = Settings { ..field, window, payload_size: 2, number_count: 2 * window + spare }
  radio = Faults { ..poor, duplication: 0.5, straggling: 0.2, straggler_delay: 970ms }
  var link = Simulation(settings, radio, radio, seed), arrived = List<List<u8>>()
  maps = link.send_maps([0, 1, 2, 3, 15, 4, 30, 0, 7])
  var reports = 0, had_news_after = 0s
  for switch in switches {
    began = link.now
    confirmed = link.sender.confirmed()
    link.run_until(began + switch.pause * 3ms, map => arrived.push(map)) catch dead {
      expect link.now >= had_news_after + 2m
      expect dead.unconfirmed == List.filled_by(maps.size - confirmed, at => Size(confirmed + at))
      reports += 1
      had_news_after = link.now
      link.sender.resume(link.now)
    }

    if link.sender.confirmed() > confirmed or not link.is_sender_on { had_news_after = began }
    expect link.sender.confirmed() <= arrived.size
    match (switch.is_sender, link.is_sender_on, link.is_receiver_on) {
      (true, true, _) => link.switch_off_sender()
      (true, false, _) => link.switch_on_sender(id => maps[id])
      (false, _, true) => link.switch_off_receiver()
      (false, _, false) => link.switch_on_receiver()
    }
  }

  if not link.is_sender_on { link.switch_on_sender(id => maps[id]) }
  if not link.is_receiver_on { link.switch_on_receiver() }
  link.sender.resume(link.now)
  link.run(map => arrived.push(map))
  expect arrived == maps and link.sender.confirmed() == maps.size
  reports
}
