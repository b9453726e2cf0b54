// Drives both ends by hand, with a radio that does whatever a generated list of steps says.

import crc
import ./tests/common { Few }

data InAir { bytes: List<u8>, is_ack: Bool, sent_at: Duration }

type World {
  settings: Settings,
  sender: Sender,
  receiver: Receiver,
  now: Duration = 0s,
  air: List<InAir> = [],
  sent: List<List<u8>> = [],
  arrived: List<List<u8>> = [],
}

fn World.new(window: WindowSize, number_count: NumberCount, max_delay: Duration = 1s) -> World {
  settings = Settings { link_id: 1, max_delay, window, payload_size: 2, number_count }
  World { settings, sender: Sender(settings, 0), receiver: Receiver(settings, 0) }
}

// Every byte differs from those near it, so a piece in the wrong place shows.
fn World.send(edit self, size: Size) {
  start = @sent.sum(message => message.size)
  message = List.filled_by(size, at => u8((start + at) % 251))
  expect @sender.send(message) == @sent.size
  @sent.push(message)
}

fn World.transmit(edit self) {
  is_due = @sender.wake_at() is some(due) and due <= @now
  @transmit_pieces(is_due) catch _ { @sender.resume(@now) }
  if @receiver.next_frame() is some(ack) {
    is_welcome = ack[0] == Int(frame.Kind.welcome)
    expect ack.size
      <= @settings.payload_size + if is_welcome { frame_overhead } else { frame.overhead }
    @air.push(InAir { bytes: copy ack, is_ack: true, sent_at: @now })
  }
}

fn World.transmit_pieces(edit self, is_due: Bool) {
  while @sender.next_frame(@now) is some(piece) {
    expect is_due and piece.size <= @settings.payload_size + frame.overhead
    @air.push(InAir { bytes: copy piece, is_ack: false, sent_at: @now })
  }

  // A caller that sleeps until wake_at doesn't spin.
  if @sender.wake_at() is some(due) { expect due > @now }
}

// The frame stays in the air, so it may arrive again.
fn World.hear(edit self, at: Int) {
  heard = @air[at]
  if heard.is_ack {
    @sender.receive(heard.bytes, @now)
  } else {
    @arrived.append(@receiver.receive(heard.bytes))
  }

  expect @arrived.size <= @sent.size and @arrived == @sent[..@arrived.size]
  expect @sender.confirmed() <= @arrived.size
  expect @sender.frames_in_flight() <= @settings.window
}

fn World.wait(edit self, time: Duration) {
  @now += time
  now = @now
  max_delay = @settings.max_delay
  @air.retain(frame => now - frame.sent_at <= max_delay)
}

// Everything that's transmitted from now on arrives at once.
fn World.exchange(edit self) {
  loop {
    first_new = @air.size
    @transmit()
    if @air.size == first_new { return }
    for at in first_new..@air.size { @hear(at) }
  }
}

fn World.finish(edit self) {
  while @sender.wake_at() is some(due) {
    @wait(max(due - @now, 0s))
    @exchange()
  }

  expect @arrived == @sent and @sender.confirmed() == @sent.size
}

type Pause = instant | short | delay_limit | long
type Step = send(u8) | transmit | hear(u8) | hear_all | lose(u8) | exchange | wait(Pause)

const delay_limits = [1s, 1ms, 7s, 1h]

test "whatever the radio does in its time limit, messages arrive once and in order" (
  window: Few,
  spare_numbers: Few,
  slowness: Few,
  steps: List<Step>,
) {
  max_delay = delay_limits[slowness]
  var world = World(window + 1, 2 * (window + 1) + spare_numbers, max_delay)
  world.send(30)
  for step in steps {
    match step {
      :send(size) => world.send(size % 16)
      :transmit => world.transmit()
      :hear(pick) => if not world.air.is_empty() { world.hear(Int(pick) % world.air.size) }
      :hear_all => for at in reverse 0..world.air.size { world.hear(at) }
      :lose(pick) => if not world.air.is_empty() { world.air.remove(Int(pick) % world.air.size) }
      :exchange => world.exchange()
      :wait(:instant) => world.wait(1us)
      :wait(:short) => world.wait(250ms)
      :wait(:delay_limit) => world.wait(max_delay)
      :wait(:long) => world.wait(3m)
    }
  }

  world.finish()
}

test "every frame can come again at the very last moment" {
  window = each(1, 2, 3)
  max_delay = each(delay_limits)
  var world = World(window, 2 * window + each(0, 1, 5), max_delay)
  for _ in 0..10 { world.send(9) }
  while world.sender.wake_at() is not none {
    world.exchange()
    world.transmit()
    for at in 0..world.air.size { world.hear(at) }
    world.wait(max_delay / 2)
  }

  world.finish()
}

test "a radio that turns slow costs a few resends, and then the timeout has caught up" {
  var world = World(8, 1 << 16)
  world.send(200)
  world.finish()
  expect world.sender.timeout() == 10ms

  world.air.clear()
  world.send(200)
  while world.sender.wake_at() is not none {
    while world.air.first() is some(next) and world.now - next.sent_at >= 300ms {
      world.hear(0)
      world.air.remove(0)
    }

    world.transmit()
    world.wait(10ms)
  }

  expect world.sender.counts.resends <= 8 and world.sender.timeout() > 600ms
}

type KindByte = u8 where it <= 6
data Forgery { kind: KindByte, number: u8, body: List<u8> }

// The checksum keeps out noise but not an attacker, who can spoil messages. It can't crash an end.
test "frames with a good checksum and any contents don't crash either end" (forged: List<Forgery>) {
  var world = World(12, 32)
  world.send(60)
  starts = List.filled(8, u8(0))
  if each(true, false) {
    // The hello and its answer cross first.
    for at in 0..2 {
      world.transmit()
      world.hear(at)
    }
  }

  for forgery in forged {
    world.transmit()
    var bytes: List<u8> = concat([[forgery.kind, forgery.number % 40, 0], starts, forgery.body])
    bytes.put_le32(crc.crc32c(u32(frame.link_key(world.settings)), bytes))
    world.sender.receive(bytes, world.now)
    _ = world.receiver.receive(bytes)
    world.wait(700ms)
    expect world.sender.frames_in_flight() <= 12
  }
}
