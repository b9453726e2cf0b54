// The office's end of the link.

must only panic explicitly

import ./frame { Frame, LinkKey }
import ./inbox { Inbox }
import ./numbering { count_one, distance, later, number_of }
import ./settings { NumberCount, Settings }

pub data ReceiverCounts {
  // Pieces that arrived for the first time.
  pieces: Int = 0,

  // Pieces that had arrived before.
  duplicates: Int = 0,

  // Frames that were damaged, or weren't from this link's sender.
  rejected: Int = 0,
}

pub type Receiver {
  key: LinkKey,
  number_count: NumberCount,
  payload_size: Size,
  inbox: Inbox,
  pub readonly is_ack_due: Bool = false,
  pub readonly counts: ReceiverCounts = ReceiverCounts {},

  // These are kept so that writing an acknowledgment doesn't allocate.
  bitmap_bytes: List<u8> = [],
  ack_bytes: List<u8> = [],
}

pub fn Receiver.new(settings: Settings) -> Receiver {
  Receiver {
    key: frame.link_key(settings),
    number_count: settings.number_count,
    payload_size: settings.payload_size,
    inbox: Inbox(settings.window),
  }
}

// Takes in anything that the radio heard, and returns the messages that it completes, in order.
// The next acknowledgment confirms them, so if they have to be saved, do that before sending it.
pub fn Receiver.receive(edit self, bytes: [u8]) -> List<List<u8>> {
  claim never panics except [later, count_one]
  claim terminates

  piece = @read_piece(bytes) else {
    count_one(edit @counts.rejected)
    return []
  }

  // A duplicate is answered too, since it may mean that the last answer was lost.
  @is_ack_due = true
  place = distance(@inbox.needed, piece.number, @number_count)
  if place >= @inbox.window() or @inbox.held.has(place) {
    count_one(edit @counts.duplicates)
    return []
  }

  count_one(edit @counts.pieces)
  @inbox.accept(place, piece.body, piece.kind is :last_piece)
}

fn Receiver.read_piece(self, bytes: [u8]) -> Frame? {
  from bytes

  piece = try frame.decode(bytes, @key)
  is_possible = piece.number < @number_count and piece.body.size <= @payload_size
  if is_possible and piece.kind is not :ack { piece } else { none }
}

// Returns an acknowledgment to transmit, if any piece has come since the last one. Call it whenever
// the radio is free. Each says all that the earlier ones did, so one is enough for many pieces.
pub fn Receiver.next_frame(edit self) -> edit [u8]? {
  if not @is_ack_due { return none }
  @write_ack()
  @ack_bytes[..]
}

fn Receiver.write_ack(edit self) {
  claim never panics
  claim terminates

  @is_ack_due = false
  @inbox.held.write(edit @bitmap_bytes)
  ack = Frame { kind: :ack, number: number_of(@inbox.needed, @number_count), body: @bitmap_bytes }
  frame.encode(ack, @key, edit @ack_bytes)
}
