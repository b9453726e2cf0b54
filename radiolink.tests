// Drives both ends by hand, with a radio that does whatever a generated list of steps says.

import crc
import ./tests/common { Few, cramped }
import ./tests/farm { Farm, Pause }

fn small_farm(window: Int, spare_numbers: Int, max_delay: Duration = 1s) -> Farm {
  Farm.without_records(Settings { ..cramped(window, spare_numbers, payload_size: 2), max_delay })
}

// Every byte differs from those near it, so a piece in the wrong place shows.
fn Farm.send_sized(edit self, size: Size) {
  start = @maps.sum(map => map.size)
  @send(List.filled_by(size, at => u8((start + at) % 127)).utf8_lossy())
}

// Everything that's transmitted from now on arrives at once.
fn Farm.exchange(edit self) {
  loop {
    has_crossed = @hand_across() catch _ {
      @resume()
      continue
    }

    if not has_crossed { return }
  }
}

fn Farm.finish(edit self) {
  while @sender.wake_at() is not none {
    @wait_until_due()
    @exchange()
  }

  expect @office == @maps and @sender.confirmed() == @maps.size
}

type Step = send(u8) | transmit | hear(u8) | hear_all | lose(u8) | exchange | wait(Pause)

const delay_limits = [1s, 1ms, 7s, 1h]

test "whatever the radio does in its time limit, messages arrive once and in order" (
  window: Few,
  spare_numbers: Few,
  slowness: Few,
  steps: List<Step>,
) {
  max_delay = delay_limits[slowness]
  var farm = small_farm(window + 1, spare_numbers, max_delay)
  farm.send_sized(30)
  for step in steps {
    match step {
      :send(size) => farm.send_sized(size % 16)
      :transmit => farm.transmit() catch _ { farm.resume() }
      :hear(pick) => farm.hear_one(pick)
      :hear_all => farm.hear_all_newest_first()
      :lose(pick) => if not farm.air.is_empty() { farm.air.remove(Int(pick) % farm.air.size) }
      :exchange => farm.exchange()
      :wait(pause) => farm.pause(pause)
    }
  }

  farm.finish()
}

test "every frame can come again at the very last moment" {
  window = each(1, 2, 3)
  max_delay = each(delay_limits)
  var farm = small_farm(window, each(0, 1, 5), max_delay)
  for _ in 0..10 { farm.send_sized(9) }
  while farm.sender.wake_at() is not none {
    farm.exchange()
    farm.transmit()
    farm.hear_from(0)
    farm.wait(max_delay / 2)
  }

  farm.finish()
}

test "a radio that turns slow costs a few resends, and then the timeout has caught up" {
  var farm = small_farm(window: 8, spare_numbers: 65_520)
  farm.send_sized(200)
  farm.finish()
  expect farm.sender.timeout() == 10ms

  farm.air.clear()
  farm.send_sized(200)
  while farm.sender.wake_at() is not none {
    while farm.air.first() is some(next) and farm.now - next.sent_at >= 300ms {
      farm.hear(0)
      farm.air.remove(0)
    }

    farm.transmit()
    farm.wait(10ms)
  }

  expect farm.sender.counts.resends <= 8 and farm.sender.timeout() > 600ms
}

type KindByte = u8 where it <= 6
data Forgery { kind: KindByte, number: u8, body: List<u8> }

// The checksum keeps out noise but not an attacker, who can spoil messages. It can't crash an end.
test "frames with a good checksum and any contents don't crash either end" (forged: List<Forgery>) {
  var farm = small_farm(window: 12, spare_numbers: 8)
  farm.send_sized(60)
  starts = List.filled(8, u8(0))
  if each(true, false) {
    // The hello and its answer cross first.
    for at in 0..2 {
      farm.transmit()
      farm.hear(at)
    }
  }

  for forgery in forged {
    farm.transmit() catch _ { farm.resume() }
    var bytes: List<u8> = concat([[forgery.kind, forgery.number % 40, 0], starts, forgery.body])
    bytes.put_le32(crc.crc32c(u32(frame.link_key(farm.settings)), bytes))
    farm.sender.receive(bytes, farm.now)
    _ = farm.receiver.receive(bytes)
    farm.wait(700ms)
    expect farm.sender.frames_in_flight() <= 12
  }
}
