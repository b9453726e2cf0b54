// The receiver's window, which holds early pieces and joins pieces into messages.

must only panic explicitly

import ./bitmap { Bitmap }
import ./numbering { Index, later }
import ./settings { WindowSize }
import ./stream { Piece, Stream, finished, is_piece_at, unfinished }

pub type Inbox {
  // The first frame that hasn't arrived. A frame's *place* is how far it comes after this one.
  pub readonly needed: Index = 0,

  // The places of the frames that came early.
  pub readonly held: Bitmap,

  // A ring with a slot for each place. Each slot keeps its buffer for the next piece.
  slots: List<Piece>,
  first_slot: Size = 0,

  // The message that's being joined.
  pub readonly partial: List<u8> = [],
} where first_slot < slots.size
  claim @slots.size <= @held.capacity()
  claim every place in 0..@held.capacity() {
    if @held.has(place) { 0 < place < @slots.size }
  }

// One that has had the frames before `needed`, and joined the last of them into `partial`.
pub fn Inbox.new(window: WindowSize, needed: Index = 0, take partial: List<u8> = []) -> Inbox {
  claim result.window() == window and result.needed == needed and result.partial == old partial
  claim every frame: Int { result.has(frame) == (frame < needed) }
  claim every stream: Stream {
    if needed <= stream.pieces.size and old partial == unfinished(stream, needed) {
      result.follows(stream)
    }
  }

  slots = List.filled(window, Piece { bytes: [], is_last: false })
  Inbox { needed, held: Bitmap(window), slots, partial }
}

pub fn Inbox.window(self) -> Size { @slots.size }

pub fn Inbox.has(self, frame: Int) -> Bool { frame < @needed or @held.has(frame - @needed) }

// Takes in a piece, which may be a duplicate, and returns the messages that it completes.
pub fn Inbox.accept(edit self, place: Size, bytes: [u8], is_last: Bool) -> List<List<u8>> {
  require place < @window()
  spec frame = old @needed + place

  claim @window() == (old self).window() and @needed >= old @needed

  // It has this frame and all that it had before, and no others.
  claim every other: Index { @has(other) == (other == frame or (old self).has(other)) }

  // If it's only ever given a stream's pieces at their own places, then in whatever order and
  // however often they come, it returns that stream's messages whole, in order and once each.
  claim every stream: Stream {
    if (old self).follows(stream) and is_piece_at(stream, frame, bytes, is_last) {
      @follows(stream) and finished(stream, @needed) == finished(stream, old @needed) + result
    }
  }

  var messages = List<List<u8>>()
  if place > 0 {
    @hold(place, bytes, is_last)
    return messages
  }

  // A piece that's in order goes straight into its message.
  join(bytes, is_last, edit @partial, edit messages)
  var count: Size = 1
  while @held.has(count) {
    invariant every stream: Stream {
      if (old self).follows(stream) and is_piece_at(stream, frame, bytes, is_last) {
        @needed + count <= stream.pieces.size
          and @partial == unfinished(stream, @needed + count)
          and finished(stream, @needed + count) == finished(stream, @needed) + messages
      }
    }

    piece = @slots[ring_slot(@first_slot, count, @slots.size)]
    join(piece.bytes, piece.is_last, edit @partial, edit messages)
    count += 1
  }

  @held.slide(count)
  @first_slot = ring_slot(@first_slot, count, @slots.size)
  @needed = later(@needed, count)
  messages
}

// Drops the pieces that came early.
pub fn Inbox.forget_held(edit self) {
  claim @window() == (old self).window() and @is_joined_part_of(old self)

  @held.slide(@held.capacity())
}

fn Inbox.hold(edit self, place: Size, bytes: [u8], is_last: Bool) {
  require 0 < place < @window()

  if @held.has(place) { return }
  edit slot = @slots[ring_slot(@first_slot, place, @slots.size)]
  slot.bytes.clear()
  slot.bytes.extend(bytes)
  slot.is_last = is_last
  @held.add(place)
}

fn ring_slot(first: Size, place: Size, size: Size) -> Size {
  require first < size, place <= size

  if first + place < size { first + place } else { first + place - size }
}

fn join(bytes: [u8], is_last: Bool, edit partial: List<u8>, edit messages: List<List<u8>>) {
  partial.extend(bytes)
  if is_last { messages.push(partial.take()) }
}

// Whether all that it holds came from this stream.
pub spec fn Inbox.follows(self, stream: Stream) -> Bool {
  @needed <= stream.pieces.size
    and @partial == unfinished(stream, @needed)
    and every place in 1..@slots.size {
      if @held.has(place) {
        piece = @slots[ring_slot(@first_slot, place, @slots.size)]
        is_piece_at(stream, @needed + place, piece.bytes, piece.is_last)
      }
    }
}

// Whether it has what another inbox has joined, and holds nothing early.
pub spec fn Inbox.is_joined_part_of(self, other: Inbox) -> Bool {
  @needed == other.needed
    and @partial == other.partial
    and every place: Int { not @held.has(place) }
}
