// Why the outbox's stream of pieces comes to just the messages that were added.

part of outbox

spec fn carries(stream: Stream, message: Message) -> Bool {
  every frame in message.first_frame..message.end_frame {
    is_piece_at(stream, frame, message.piece(frame), message.is_last(frame))
  }
}

// The pieces that the sender cuts a message into are joined by the receiver into just that message.
pub proof fn joining_undoes_cutting(stream: Stream, message: Message) {
  require carries(stream, message), unfinished(stream, message.first_frame).size == 0

  claim finished(stream, message.end_frame)
    == finished(stream, message.first_frame) + [message.bytes]
  claim unfinished(stream, message.end_frame).size == 0

  joins_up_to(stream, message, message.end_frame - 1)
}

proof fn joins_up_to(stream: Stream, message: Message, frame: Index) {
  require carries(stream, message), unfinished(stream, message.first_frame).size == 0
  require message.has(frame)
  decreases frame

  claim finished(stream, frame) == finished(stream, message.first_frame)
  claim unfinished(stream, frame)
    == message.bytes[..(frame - message.first_frame) * message.payload_size]

  if frame > message.first_frame { joins_up_to(stream, message, frame - 1) }
}

// The stream with a message's pieces added, up to the frame `end`.
spec fn extended(stream: Stream, message: Message, end: Int) -> Stream {
  require stream.pieces.size == message.first_frame, message.first_frame <= end <= message.end_frame
  decreases end

  claim result.pieces.size == end and stream.pieces.is_prefix_of(result.pieces)
  claim every frame in message.first_frame..end {
    is_piece_at(result, frame, message.piece(frame), message.is_last(frame))
  }

  if end == message.first_frame { return stream }
  piece = Piece { bytes: message.piece(end - 1), is_last: message.is_last(end - 1) }
  Stream { pieces: extended(stream, message, end - 1).pieces + [piece] }
}

proof fn stays_in_stream(stream: Stream, grown: Stream, message: Message, id: Int) {
  require stream.pieces.is_prefix_of(grown.pieces), is_in_stream(stream, message, id)

  claim is_in_stream(grown, message, id)

  // Both streams come to the same where the message begins,
  alike_pieces_join_alike(stream, grown, message.first_frame)

  // and where it ends.
  alike_pieces_join_alike(stream, grown, message.end_frame)
}

proof fn stays_in_cut_stream(stream: Stream, cut: Stream, message: Message, id: Int) {
  require cut.pieces.is_prefix_of(stream.pieces), message.end_frame <= cut.pieces.size
  require is_in_stream(stream, message, id)

  claim is_in_stream(cut, message, id)

  // Both streams come to the same where the message begins,
  alike_pieces_join_alike(cut, stream, message.first_frame)

  // and where it ends.
  alike_pieces_join_alike(cut, stream, message.end_frame)
}

// The first so many messages end before the next begins.
proof fn are_in_order(outbox: Outbox, count: Size) {
  require count <= outbox.messages.size
  decreases count

  claim every at in 0..count { outbox.messages[at].end_frame <= outbox.start_of(count) }

  if count > 0 { are_in_order(outbox, count - 1) }
}

// Whether it's another outbox without some of that one's last messages.
pub spec fn Outbox.is_front_of(self, other: Outbox) -> Bool {
  @confirmed == other.confirmed
    and @payload_size == other.payload_size
    and @messages.size <= other.messages.size
    and @frame_count == other.start_of(@messages.size)
    and @added.is_prefix_of(other.added)
    and @stream.pieces.is_prefix_of(other.stream.pieces)
    and every at in 0..@messages.size { identical(@messages[at], other.messages[at]) }
}

// A stream of so many empty pieces, which come to so many messages.
spec fn stand_in(messages: Int, frames: Int) -> Stream {
  decreases max(frames, 0)

  claim result.pieces.size == max(frames, 0)
  claim every at, piece in result.pieces {
    piece.bytes.is_empty() and piece.is_last == (at < messages)
  }

  if frames <= 0 { return Stream {} }
  piece = Piece { bytes: [], is_last: frames <= messages }
  Stream { pieces: stand_in(messages, frames - 1).pieces + [piece] }
}

proof fn stand_in_comes_to(messages: Int, frames: Int, count: Int) {
  require messages >= 0, 0 <= count <= frames
  decreases count

  claim finished(stand_in(messages, frames), count).size == min(messages, count)
  claim unfinished(stand_in(messages, frames), count).size == 0

  if count > 0 { stand_in_comes_to(messages, frames, count - 1) }
}

// Whether it has the last messages of another outbox, with the same ids and in the same frames.
pub spec fn Outbox.has_last_messages_of(self, other: Outbox) -> Bool {
  skipped = @confirmed - other.confirmed
  skipped >= 0
    and skipped + @messages.size == other.messages.size
    and @payload_size == other.payload_size
    and @frame_count == other.frame_count
    and every at in 0..@messages.size { is_alike(@messages[at], other.messages[skipped + at]) }
}

spec fn is_alike(a: Message, b: Message) -> Bool {
  a.bytes == b.bytes and a.first_frame == b.first_frame and a.end_frame == b.end_frame
}

// Whether `all` still has every message from id 0 on, and this one has the last of them.
pub spec fn Outbox.matches_full_history(self, all: Outbox) -> Bool {
  all.confirmed == 0 and @has_last_messages_of(all)
}

// Two outboxes that are given the same messages from the same frame on put them in the same frames.
pub proof fn is_cut_alike(a: Outbox, b: Outbox, count: Size) {
  require a.payload_size == b.payload_size, a.start_of(0) == b.start_of(0)
  require count <= a.messages.size, a.messages.size == b.messages.size
  require every at in 0..a.messages.size { a.messages[at].bytes == b.messages[at].bytes }
  decreases count

  claim a.start_of(count) == b.start_of(count)
  claim every at in 0..count { is_alike(a.messages[at], b.messages[at]) }

  if count > 0 { is_cut_alike(a, b, count - 1) }
}

// So the stand-in for a restarted outbox's confirmed messages is all that differs from the truth.
pub proof fn has_piece_of_all(tail: Outbox, all: Outbox, frame: Index) {
  require tail.matches_full_history(all), tail.start_of(0) <= frame < tail.frame_count

  claim tail.stream.pieces[frame] == all.stream.pieces[frame]

  message = tail.message_with(frame)
  prove is_piece_at(all.stream, frame, message.piece(frame), message.is_last(frame))
}

pub proof fn confirms_from_all(tail: Outbox, all: Outbox) {
  require tail.matches_full_history(all)

  claim tail.confirmed == finished(all.stream, tail.start_of(0)).size
}
