// The office's end of the link.

must only panic explicitly

import ./frame { Frame, LinkKey }
import ./inbox { Inbox }
import ./numbering { Index, count_one, distance, is_piece_clear, later, number_of }
import ./settings { Settings }
import ./stream { Stream, finished }
import ./wire { is_ack, is_noise, is_piece, names }

pub data ReceiverCounts {
  // Pieces that arrived for the first time.
  pieces: Int = 0,

  // Pieces that had arrived before.
  duplicates: Int = 0,

  // Frames that were damaged, or weren't from this link's sender.
  rejected: Int = 0,
}

pub type Receiver {
  internal readonly settings: Settings,
  key: LinkKey,
  internal readonly inbox: Inbox,
  pub readonly is_ack_due: Bool = false,
  pub readonly counts: ReceiverCounts = ReceiverCounts {},

  // These are kept so that writing an acknowledgment doesn't allocate.
  bitmap_bytes: List<u8> = [],
  ack_bytes: List<u8> = [],
}
  claim @key == frame.link_key(@settings) and @inbox.window() == @settings.window
  claim every method except [next_frame] { @settings == old @settings }

pub fn Receiver.new(settings: Settings) -> Receiver {
  claim result.settings == settings

  Receiver { settings, key: frame.link_key(settings), inbox: Inbox(settings.window) }
}

// Takes in anything that the radio heard, and returns the messages that it completes, in order.
// The next acknowledgment confirms them, so if they have to be saved, do that before sending it.
pub fn Receiver.receive(edit self, bytes: [u8]) -> List<List<u8>> {
  claim never panics except [later, count_one]
  claim terminates

  // It keeps a piece whose number is clear, owes an answer, and returns the stream's next messages.
  claim every stream: Stream {
    every index: Index {
      if (old @inbox).follows(stream)
          and is_piece(bytes, @settings, stream, index)
          and is_piece_clear(@settings, old @inbox.needed, index) {
        @is_ack_due
          and @inbox.follows(stream)
          and finished(stream, @inbox.needed) == finished(stream, old @inbox.needed) + result
          and every other: Index {
            @inbox.has(other) == (other == index or (old @inbox).has(other))
          }
      }
    }
  }

  // Noise and the echo of an acknowledgment are only counted.
  claim if is_noise(bytes, @settings) or any needed: Index { is_ack(bytes, @settings, needed) } {
    result.is_empty() and identical(self, Receiver { ..old self, counts: @counts })
  }

  piece = @read_piece(bytes) else {
    count_one(edit @counts.rejected)
    return []
  }

  // A duplicate is answered too, since it may mean that the last answer was lost.
  @is_ack_due = true
  place = distance(@inbox.needed, piece.number, @settings.number_count)
  if place >= @inbox.window() or @inbox.held.has(place) {
    count_one(edit @counts.duplicates)
    return []
  }

  count_one(edit @counts.pieces)
  @inbox.accept(place, piece.body, piece.kind is :last_piece)
}

fn Receiver.read_piece(self, bytes: [u8]) -> Frame? {
  from bytes

  piece = try frame.decode(bytes, @key)
  is_possible = piece.number < @settings.number_count and piece.body.size <= @settings.payload_size
  if is_possible and piece.kind is not :ack { piece } else { none }
}

// Returns an acknowledgment to transmit, if any piece has come since the last one. Call it whenever
// the radio is free. Each says all that the earlier ones did, so one is enough for many pieces.
pub fn Receiver.next_frame(edit self) -> edit [u8]? {
  if not @is_ack_due { return none }
  @write_ack()
  @ack_bytes[..]
}

fn Receiver.write_ack(edit self) {
  claim never panics
  claim terminates
  claim identical(@inbox, old @inbox) and not @is_ack_due

  // It names the frames that have arrived, and no others.
  claim is_ack(@ack_bytes, @settings, @inbox.needed)
  claim every index: Index {
    names(@ack_bytes, @settings, @inbox.needed, index) == @inbox.has(index)
  }

  @is_ack_due = false
  @inbox.held.write(edit @bitmap_bytes)
  number = number_of(@inbox.needed, @settings.number_count)
  ack = Frame { kind: :ack, number, body: @bitmap_bytes }
  frame.encode(ack, @key, edit @ack_bytes)
}
