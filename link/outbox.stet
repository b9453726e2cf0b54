// The messages that aren't confirmed yet, and how they're cut into frames.
//
// A frame has no buffer of its own. It's a slice of its message, which is kept whole until all of
// its frames are confirmed.

must only panic explicitly

import ./numbering { Index, later }
import ./progress { Fingerprint, Progress, followed_by }
import ./settings { PayloadSize }
import ./stream {
  Piece, Stream, alike_pieces_join_alike, finished, is_piece_at, messages_only_follow, unfinished,
}

part proofs/outbox

// Messages are numbered from 0, in the order that they're sent and received.
pub type MessageId = Size

// A message, and the frames that carry it. An empty message has one empty frame.
pub type Message {
  pub readonly bytes: List<u8>,
  pub readonly payload_size: PayloadSize,
  pub readonly first_frame: Index,
  pub readonly end_frame: Index,

  // The fingerprint of all the messages before it.
  earlier: Fingerprint,
} where first_frame < end_frame
  claim (@end_frame - @first_frame - 1) * @payload_size <= @bytes.size
  claim @bytes.size <= (@end_frame - @first_frame) * @payload_size
  claim @end_frame - @first_frame == piece_count(@bytes.size, @payload_size)

spec fn piece_count(size: Size, payload_size: PayloadSize) -> Int {
  opaque

  max(size.ceil_div(payload_size), 1)
}

pub fn Message.has(self, frame: Int) -> Bool { @first_frame <= frame < @end_frame }

pub fn Message.is_last(self, frame: Int) -> Bool { frame == @end_frame - 1 }

pub fn Message.piece(self, frame: Index) -> [u8] {
  require @has(frame)
  claim result.size <= @payload_size
  claim never panics

  rest = @bytes[(frame - @first_frame) * @payload_size..]
  if @is_last(frame) { rest } else { rest[..@payload_size] }
}

pub type Outbox {
  pub readonly payload_size: PayloadSize,
  pub readonly messages: Deque<Message> = Deque(),

  // How many messages have been confirmed, which is the id of the first that's still here.
  pub readonly confirmed: MessageId = 0,

  // How many frames all the messages so far come to, and their fingerprint.
  pub readonly frame_count: Index = 0,
  pub readonly fingerprint: Fingerprint = 0,

  // Every message that was added and not taken back, and the pieces that they were cut into.
  pub readonly added: ProofOnly<List<List<u8>>> = proof_only([]),
  pub readonly stream: ProofOnly<Stream> = proof_only(Stream {}),
}
  claim every at in 0..@messages.size { @messages[at].end_frame == @start_of(at + 1) }
  claim every at in 0..@messages.size { @messages[at].end_frame <= @frame_count }

  // Joining all the pieces gives back just those messages.
  claim @stream.pieces.size == @frame_count and finished(@stream, @frame_count) == @added
  claim unfinished(@stream, @frame_count).size == 0

  // The messages that are here are the last of them.
  claim @confirmed + @messages.size == @added.size
  claim every at in 0..@messages.size {
    message = @messages[at]
    message.bytes == @added[@confirmed + at]
      and message.payload_size == @payload_size
      and is_in_stream(@stream, message, @confirmed + at)
  }

// Whether the stream has the message's pieces, and `id` other messages before them.
spec fn is_in_stream(stream: Stream, message: Message, id: Int) -> Bool {
  opaque

  message.end_frame <= stream.pieces.size
    and carries(stream, message)
    and unfinished(stream, message.first_frame).size == 0
    and finished(stream, message.first_frame).size == id
    and finished(stream, message.end_frame).size == id + 1
}

pub fn Outbox.new(payload_size: PayloadSize) -> Outbox { Outbox { payload_size } }

// One that goes on after some messages that are confirmed. Their bytes are gone, so proofs see a
// stand-in for them.
pub fn Outbox.after(
  payload_size: PayloadSize,
  confirmed: MessageId,
  frame_count: Index,
  fingerprint: Fingerprint,
) -> Outbox {
  proved require confirmed <= frame_count

  spec stream = stand_in(confirmed, frame_count)
  proof stand_in_comes_to(confirmed, frame_count, frame_count)
  Outbox {
    payload_size,
    confirmed,
    frame_count,
    fingerprint,
    added: proof_only(finished(stream, frame_count)),
    stream: proof_only(stream),
  }
}

pub fn Outbox.confirmed_fingerprint(self) -> Fingerprint {
  @messages.first()?.earlier else @fingerprint
}

// The first frame of the message at a position, or past the last message, of the next to be added.
pub fn Outbox.start_of(self, at: Int) -> Index { @messages.get(at)?.first_frame else @frame_count }

pub fn Outbox.add(edit self, take bytes: List<u8>) -> MessageId {
  claim result == old @confirmed + old @messages.size and @confirmed == old @confirmed
  claim @start_of(0) == (old self).start_of(0) and @frame_count > old @frame_count
  claim @messages.size == old @messages.size + 1
    and @messages[@messages.size - 1].bytes == old bytes
  claim every at in 0..old @messages.size { identical(@messages[at], (old @messages)[at]) }
  claim @start_of(old @messages.size) == old @frame_count and @payload_size == old @payload_size
  claim @added == old @added + [old bytes] and (old @stream).pieces.is_prefix_of(@stream.pieces)

  id = later(@confirmed, @messages.size)
  first_frame = @frame_count
  end_frame = later(first_frame, max(bytes.size.ceil_div(@payload_size), 1))
  message = Message {
    bytes,
    payload_size: @payload_size,
    first_frame,
    end_frame,
    earlier: @fingerprint,
  }

  // The new pieces join into this message, and leave the earlier messages as they were.
  spec grown = extended(@stream, message, end_frame)
  proof alike_pieces_join_alike(@stream, grown, first_frame)
  proof joining_undoes_cutting(grown, message)
  prove every at in 0..@messages.size { is_in_stream(grown, @messages[at], @confirmed + at) } by {
    stays_in_stream(@stream, grown, @messages[at], @confirmed + at)
  }

  @added = proof_only(@added + [message.bytes])
  @stream = proof_only(grown)
  @fingerprint = followed_by(@fingerprint, message.bytes)
  @messages.push_back(message)
  @frame_count = end_frame
  id
}

// Removes all but the first so many messages, as if they had never been added, and returns them.
pub fn Outbox.take_back(edit self, kept: Size) -> List<List<u8>> {
  proved require kept <= @messages.size
  claim never panics
  claim @messages.size == kept and @is_front_of(old self)
  claim old @added == @added + result

  var taken = List<List<u8>>()
  while @messages.size > kept {
    decreases @messages.size

    taken.push(@remove_last())
  }

  taken.reverse()
  taken
}

fn Outbox.remove_last(edit self) -> List<u8> {
  proved require not @messages.is_empty()
  claim never panics
  claim @messages.size == old @messages.size - 1 and @is_front_of(old self)
  claim result == (old @added)[@added.size]

  spec last = @messages.size - 1
  spec end = @start_of(last)
  spec cut = Stream { pieces: @stream.pieces[..end] }
  proof are_in_order(self, last)
  proof alike_pieces_join_alike(cut, @stream, end)
  proof messages_only_follow(@stream, end, @frame_count)
  prove every at in 0..last { is_in_stream(cut, @messages[at], @confirmed + at) } by {
    stays_in_cut_stream(@stream, cut, @messages[at], @confirmed + at)
  }

  message = @messages.pop_back() else never
  @added = proof_only(@added[..@added.size - 1])
  @stream = proof_only(cut)
  @fingerprint = message.earlier
  @frame_count = message.first_frame
  take message.bytes
}

// Finds the message that a frame belongs to.
pub fn Outbox.message_with(self, frame: Index) -> read Message {
  proved require @start_of(0) <= frame < @frame_count
  claim result.has(frame) and result.payload_size == @payload_size
  claim any at in 0..@messages.size { identical(result, @messages[at]) }
  claim is_piece_at(@stream, frame, result.piece(frame), result.is_last(frame))

  var low: Size = 0, high = @messages.size
  while high - low > 1 {
    invariant low < high <= @messages.size and @start_of(low) <= frame < @start_of(high)
    decreases high - low

    // Each message has a frame, so it can't be more messages ahead than frames.
    middle = min((low + high) / 2, low + max(frame - @start_of(low), 1))
    if @messages[middle].first_frame <= frame { low = middle } else { high = middle }
  }

  @messages[low]
}

// Whether an office that has got this far has every confirmed message, and nothing but what was
// added here.
pub fn Outbox.agrees_with(self, office: Progress) -> Bool {
  claim if result { @start_of(0) <= office.needed <= @frame_count }

  if office.needed < @start_of(0) or office.needed > @frame_count { return false }
  if office.needed == @frame_count { return office.fingerprint == followed_by(@fingerprint, []) }
  message = @message_with(office.needed)
  joined = message.bytes[..(office.needed - message.first_frame) * message.payload_size]
  office.fingerprint == followed_by(message.earlier, joined)
}

// Drops the messages whose frames all come before `oldest`, and no others.
pub fn Outbox.release(edit self, oldest: Index) {
  claim @frame_count == old @frame_count and @added == old @added and @stream == old @stream
  claim @confirmed >= old @confirmed
  claim @confirmed + @messages.size == old @confirmed + old @messages.size
  claim every at in 0..@messages.size {
    identical(@messages[at], (old @messages)[at + @confirmed - old @confirmed])
  }

  claim every at in 0..@confirmed - old @confirmed { (old @messages)[at].end_frame <= oldest }
  claim @messages.is_empty() or @messages[0].end_frame > oldest
  claim if (old self).start_of(0) <= oldest { @start_of(0) <= oldest }
  claim @has_last_messages_of(old self)

  while @messages.first() is some(message) and message.end_frame <= oldest {
    decreases @messages.size

    @messages.pop_front()
    @confirmed = later(@confirmed, 1)
  }
}
