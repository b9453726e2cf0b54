const small = Settings { link_id: 1, max_delay: 1s, window: 4, payload_size: 1, number_count: 16 }

fn sending(message: Str, settings: Settings = small) -> Sender {
  var sender = Sender(settings)
  sender.send(copy message.bytes)
  sender
}

// The bodies of all the frames that are due, which have a letter each.
fn Sender.transmit(edit self, now: Duration) -> Text {
  key = @key
  var letters = ""
  while @next_frame(now) is some(bytes) {
    letters.add((frame.decode(bytes, key) else panic("it's well formed")).body.utf8_lossy())
  }

  letters
}

fn Sender.hear(edit self, needed: u16, bitmap: u8, now: Duration) {
  var bytes = List<u8>()
  frame.encode(Frame { kind: :ack, number: needed, body: [bitmap] }, @key, edit bytes)
  @receive(bytes, now)
}

test "a window of frames is kept in flight" {
  var sender = sending("abcdef")
  expect sender.wake_at() == 0s
  expect sender.transmit(0s) == "abcd" and sender.frames_in_flight() == 4

  sender.hear(0, 0b1110, 100ms)
  expect sender.transmit(100ms) == ""

  sender.hear(4, 0, 101ms)
  expect sender.transmit(101ms) == "ef" and sender.confirmed() == 0

  sender.hear(6, 0, 200ms)
  expect sender.confirmed() == 1 and sender.wake_at() is none
}

test "only the missing frames are resent, once their timeout is up" {
  var sender = sending("abcd")
  _ = sender.transmit(0s)
  sender.hear(0, 0b1010, 100ms)
  expect sender.timeout() == 300ms and sender.wake_at() == 300ms
  expect sender.transmit(299ms) == ""
  expect sender.transmit(300ms) == "ac" and sender.timeout() == 300ms
  expect sender.counts == SenderCounts { pieces: 4, resends: 2 }
}

test "silence brings one frame at a time, ever more slowly" {
  var sender = sending("abcd")
  _ = sender.transmit(0s)
  for (due, letter) in [(1s, "a"), (3s, "b"), (7s, "c"), (12s, "d"), (17s, "a")] {
    expect sender.wake_at() == due and sender.transmit(due - 1us) == ""
    expect sender.transmit(due) == letter
  }

  // The first answer shows what else is missing.
  sender.hear(1, 0b10, 17.1s)
  expect sender.transmit(17.1s) == "bd"
}

test "a resent frame isn't measured, and neither are those that its answer also covers" {
  var sender = sending("abcdef")
  _ = sender.transmit(0s)
  expect sender.transmit(1s) == "a"
  sender.hear(each(1, 4), 0, 1.1s)
  expect sender.timer.samples == 0 and sender.timeout() == 2s

  expect sender.transmit(1.1s).starts_with("e")
  sender.hear(5, 0, 1.2s)
  expect sender.timeout() == 300ms
}

test "an answer that's repeated, out of date or impossible changes nothing" {
  var sender = sending("abcd")
  _ = sender.transmit(0s)
  sender.hear(2, 0, 100ms)
  before = sender

  (needed, bitmap) = each((2, 0), (1, 0b10), (5, 0), (2, 0b100))
  sender.hear(u16(needed), u8(bitmap), 200ms)
  expect sender.flight == before.flight and sender.timer == before.timer
  expect sender.wake_at() == before.wake_at()
}

test "noise, an echo and a number that's too large are counted and ignored" {
  var sender = sending("a")
  echo = copy (try sender.next_frame(0s))
  sender.receive(echo, 1ms)
  sender.receive("noise on the air", 1ms)
  sender.hear(17, 0, 1ms)
  expect sender.counts.rejected == 3 and sender.confirmed() == 0
}

test "it doesn't run through its numbers while old frames may still be on the radio" {
  var sender = sending("abcdefgh", Settings { ..small, number_count: 8 })
  expect sender.transmit(0s) == "abcd"
  sender.hear(4, 0, 10ms)
  expect sender.transmit(1.01s) == "" and sender.wake_at() == 1.01s + 1us
  expect sender.transmit(1.01s + 1us) == "efgh"
}
