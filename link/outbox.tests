fn Outbox.piece_text(self, frame: Index) -> Text {
  message = @message_with(frame)
  message.piece(frame).utf8_lossy() + if message.is_last(frame) { "." } else { "" }
}

fn harvest() -> Outbox {
  var outbox = Outbox(3)
  for id, crop in ["wheat", "", "barley", "rye"] { expect outbox.add(copy crop.bytes) == id }
  outbox
}

test "messages are cut into pieces of the payload's size" {
  outbox = harvest()
  pieces = List.filled_by(outbox.frame_count, frame => outbox.piece_text(frame))
  expect pieces == ["whe", "at.", ".", "bar", "ley.", "rye."]
}

test "a message is kept until its last frame is confirmed" {
  var outbox = harvest()
  for oldest, confirmed in [0, 0, 1, 2, 2, 3, 4] {
    outbox.release(oldest)
    expect outbox.confirmed == confirmed and outbox.messages.size == 4 - confirmed
  }

  expect outbox.add(copy "oat".bytes) == 4 and outbox.piece_text(6) == "oat."
}

test "taking messages back leaves no trace of them" (messages: List<List<u8>>, pick: u8) {
  var outbox = harvest(), plain = harvest()
  kept = Int(pick) % (messages.size + 1)
  for message in messages { _ = outbox.add(message) }
  for message in messages[..kept] { _ = plain.add(message) }
  oldest = each(0, 3, 6)
  outbox.release(oldest)
  plain.release(oldest)

  expect outbox.take_back(plain.messages.size) == messages[kept..]
  expect outbox.messages == plain.messages and outbox.confirmed == plain.confirmed
  expect outbox.frame_count == plain.frame_count and outbox.fingerprint == plain.fingerprint
}
