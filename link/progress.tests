import ./frame { Frame, Starts }
import ./outbox { Outbox }
import ./receiver { Receiver, progress_of }
import ./settings { Settings }

const small = Settings { link_id: 1, max_delay: 1s, window: 1, payload_size: 2 }

fn queued(messages: [Str]) -> Outbox {
  var outbox = Outbox(small.payload_size)
  for message in messages { _ = outbox.add(copy message.bytes) }
  outbox
}

fn Receiver.hear(edit self, kind: frame.Kind, number: u16, body: [u8]) {
  var bytes = List<u8>()
  heard = Frame { kind, number, starts: Starts { sender: 0, receiver: 0 }, body }
  frame.encode(heard, frame.link_key(small), edit bytes)
  _ = @receive(bytes)
}

// An office that has heard the first `count` pieces of these messages.
fn office_with(messages: [Str], count: Size) -> Receiver {
  outbox = queued(messages)
  var office = Receiver(small, 0)
  office.hear(:hello, 0, [])
  for index in 0..count {
    message = outbox.message_with(index)
    kind: frame.Kind = if message.is_last(index) { :last_piece } else { :piece }
    office.hear(kind, u16(index), message.piece(index))
  }

  office
}

fn Receiver.progress(self) -> Progress { progress_of(@inbox, @fingerprint) }

const crops: [Str; 4] = ["wheat", "", "oats", "rye"]

test "an outbox agrees with an office that has any number of its pieces" {
  for count, returned in [0, 0, 0, 1, 2, 2, 3, 3, 4] {
    office = office_with(crops, count)
    expect office.returned == returned and queued(crops).agrees_with(office.progress())
  }
}

test "it doesn't agree with an office that lacks a confirmed message" {
  var outbox = queued(crops)
  outbox.release(5)
  for count in 0..=8 {
    expect outbox.agrees_with(office_with(crops, count).progress()) == (count >= 4)
  }
}

test "it doesn't agree with an office that has something else" {
  outbox = queued(["aabb", "cc", "dd"])
  expect not outbox.agrees_with(office_with(["axbb"], 1).progress())
  expect not outbox.agrees_with(office_with(["axbb", "cc"], 3).progress())
  expect not outbox.agrees_with(office_with(["aabb", "dd", "cc"], 4).progress())
  expect not outbox.agrees_with(office_with(["aabb", "cc", "dd", ""], 5).progress())

  // These have the same bytes, but a message ends somewhere else.
  expect not outbox.agrees_with(office_with(["aa"], 1).progress())
  expect not outbox.agrees_with(office_with(["aabbcc"], each(2, 3)).progress())
  expect not outbox.agrees_with(office_with(["aa", "bbcc"], 3).progress())
}
