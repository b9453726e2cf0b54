import ./frame { Kind }

const small = Settings { link_id: 1, max_delay: 1s, window: 4, payload_size: 4, number_count: 8 }
const today = Starts { sender: 5, receiver: 6 }

fn Receiver.hear(
  edit self,
  kind: Kind,
  number: u16,
  body: Str,
  starts: Starts = today,
) -> List<Text> {
  var bytes = List<u8>()
  frame.encode(Frame { kind, number, starts, body: body.bytes }, @key, edit bytes)
  @receive(bytes).map(message => message.utf8_lossy())
}

// The number and the bitmap of the acknowledgment that's due.
fn Receiver.answer(edit self) -> (u16, List<u8>)? {
  key = @key
  ack = try frame.decode(try @next_frame(), key)
  expect ack.kind == :ack and ack.starts == today
  (ack.number, copy ack.body)
}

// A receiver that has answered its sender's hello.
fn greeted() -> Receiver {
  var office = Receiver(small, today.receiver)
  expect office.answer() is none
  expect office.hear(:hello, 0, "").is_empty() and office.answer() == (0, [])
  office
}

test "it takes no piece before a hello" {
  var office = Receiver(small, today.receiver)
  expect office.hear(:last_piece, 0, "oats").is_empty() and office.answer() is none
}

test "a hello that comes again is answered, and doesn't start the link again" {
  var office = greeted()
  expect office.hear(:last_piece, 0, "oats") == ["oats"] and office.answer() == (1, [])
  expect office.hear(:hello, 0, "").is_empty() and office.answer() == (1, [])
  expect office.counts == ReceiverCounts { pieces: 1 }
}

test "the frames of other starts are counted, and get no answer" {
  var office = greeted()
  expect office.hear(:hello, 0, "", Starts { ..today, sender: 7 }).is_empty()
  expect office.hear(:last_piece, 0, "oats", Starts { ..today, sender: 7 }).is_empty()
  expect office.hear(:last_piece, 0, "oats", Starts { ..today, receiver: 7 }).is_empty()
  expect office.answer() is none and office.counts == ReceiverCounts { rejected: 3 }
}

test "it answers with the number that it needs and a bitmap of later frames" {
  var office = greeted()
  expect office.answer() is none

  expect office.hear(:last_piece, 1, "ey").is_empty()
  expect office.hear(:last_piece, 3, "rye").is_empty()
  expect office.answer() == (0, [0b1010])
  expect office.answer() is none

  expect office.hear(:piece, 0, "barl") == ["barley"]
  expect office.answer() == (2, [0b10])
}

test "a duplicate is answered but not delivered" {
  var office = greeted()
  expect office.hear(:last_piece, 0, "oats") == ["oats"]
  expect office.hear(:last_piece, 2, "rye").is_empty()
  expect office.answer() == (1, [0b10])

  expect office.hear(:last_piece, each(0, 2), "oats").is_empty()
  expect office.answer() == (1, [0b10])
  expect office.counts == ReceiverCounts { pieces: 2, duplicates: 1 }
}

test "numbers wrap" {
  var office = greeted()
  for first in 0..40 by 2 {
    expect office.hear(:last_piece, u16((first + 1) % 8), "b").is_empty()
    expect office.hear(:piece, u16(first % 8), "{first}") == ["{first}b"]
    expect office.answer() == (u16((first + 2) % 8), [])
  }
}

test "what the sender can't have sent is counted, and gets no answer" {
  var office = greeted()
  expect office.receive("noise on the air").is_empty()
  expect office.hear(:ack, 0, "").is_empty()
  expect office.hear(:last_piece, 8, "oats").is_empty()
  expect office.hear(:last_piece, 0, "wheat").is_empty()
  expect office.answer() is none and office.counts == ReceiverCounts { rejected: 4 }
}
