// The office's end of the link.

must only panic explicitly

import ./frame { Frame, LinkKey, Starts }
import ./inbox { Inbox }
import ./numbering { Index, count_one, distance, is_piece_clear, later, number_of }
import ./progress { Fingerprint, Progress, followed_by }
import ./settings { Settings, StartNumber }
import ./stream { Stream, finished }
import ./wire { is_ack, is_between, is_hello, is_noise, is_piece, names }

pub data ReceiverCounts {
  // Pieces that arrived for the first time.
  pieces: Int = 0,

  // Pieces that had arrived before.
  duplicates: Int = 0,

  // Frames that were damaged, or weren't from the start of the sender that it works with.
  rejected: Int = 0,
}

pub type Receiver {
  internal readonly settings: Settings,
  key: LinkKey,
  internal readonly start: StartNumber,

  // The one start of the sender that it works with, which is the first whose hello it hears.
  internal readonly partner: StartNumber? = none,
  internal readonly inbox: Inbox,

  // How many messages it has returned, which is the id of the next one, and their fingerprint.
  pub readonly returned: Size = 0,
  fingerprint: Fingerprint = 0,
  pub readonly is_ack_due: Bool = false,
  pub readonly counts: ReceiverCounts = ReceiverCounts {},

  // These are kept so that writing an acknowledgment doesn't allocate.
  bitmap_bytes: List<u8> = [],
  ack_bytes: List<u8> = [],
}
  claim @key == frame.link_key(@settings) and @inbox.window() == @settings.window
  claim if @is_ack_due { @partner is not none }
  claim every method except [next_frame] {
    @settings == old @settings
      and @start == old @start
      and (old @partner is none or @partner == old @partner)
  }

pub fn Receiver.new(settings: Settings, start: StartNumber) -> Receiver {
  claim result.settings == settings and result.start == start

  Receiver { settings, key: frame.link_key(settings), start, inbox: Inbox(settings.window) }
}

// Takes in anything that the radio heard, and returns the messages that it completes, in order.
// The next acknowledgment confirms them, so if they have to be saved, do that before sending it.
pub fn Receiver.receive(edit self, bytes: [u8]) -> List<List<u8>> {
  claim never panics except [later, count_one]
  claim terminates
  claim @inbox.needed >= old @inbox.needed

  // It keeps a piece whose number is clear, owes an answer, and returns the stream's next messages.
  claim every stream: Stream {
    every index: Index {
      if (old @inbox).follows(stream)
          and is_between(bytes, @settings, old @partner, @start)
          and is_piece(bytes, @settings, stream, index)
          and is_piece_clear(@settings, old @inbox.needed, index) {
        @is_ack_due
          and @inbox.follows(stream)
          and finished(stream, @inbox.needed) == finished(stream, old @inbox.needed) + result
          and every other: Index {
            @inbox.has(other) == (other == index or (old @inbox).has(other))
          }
      }
    }
  }

  // Noise and the echo of an acknowledgment are only counted.
  claim if is_noise(bytes, @settings) or any needed: Index { is_ack(bytes, @settings, needed) } {
    result.is_empty() and identical(self, Receiver { ..old self, counts: @counts })
  }

  // The first hello gives it its partner, and each hello from that partner is answered.
  claim every sender: StartNumber {
    if is_hello(bytes, @settings, sender) and (old @partner is none or old @partner == sender) {
      @partner == sender and @is_ack_due
    }
  }

  // It keeps nothing that's from another start of the sender, or for another start of its own.
  claim if not is_between(bytes, @settings, old @partner, @start) {
    result.is_empty() and identical(@inbox, old @inbox)
  }

  heard = @read_frame(bytes) else {
    count_one(edit @counts.rejected)
    return []
  }

  // A duplicate is answered too, since it may mean that the last answer was lost.
  @is_ack_due = true
  if heard.kind is :hello {
    @partner = heard.starts.sender
    return []
  }

  place = distance(@inbox.needed, heard.number, @settings.number_count)
  if place >= @inbox.window() or @inbox.held.has(place) {
    count_one(edit @counts.duplicates)
    return []
  }

  count_one(edit @counts.pieces)
  messages = @inbox.accept(place, heard.body, heard.kind is :last_piece)
  for message in messages { @fingerprint = followed_by(@fingerprint, message) }
  @returned = later(@returned, messages.size)
  messages
}

internal fn Receiver.progress(self) -> Progress {
  Progress { needed: @inbox.needed, fingerprint: followed_by(@fingerprint, @inbox.partial) }
}

fn Receiver.read_frame(self, bytes: [u8]) -> Frame? {
  from bytes

  heard = try frame.decode(bytes, @key)
  is_possible = heard.number < @settings.number_count and heard.body.size <= @settings.payload_size
  is_for_it = match heard.kind {
    :hello => @partner is none or @partner == heard.starts.sender
    :piece | :last_piece => @partner == heard.starts.sender and @start == heard.starts.receiver
    :ack | :hello_again | :welcome => false
  }

  if is_possible and is_for_it { heard } else { none }
}

// Returns an acknowledgment to transmit, if any frame has come since the last one. Call it whenever
// the radio is free. Each says all that the earlier ones did, so one is enough for many pieces.
pub fn Receiver.next_frame(edit self) -> edit [u8]? {
  if not @is_ack_due { return none }
  @write_ack()
  @ack_bytes[..]
}

fn Receiver.write_ack(edit self) {
  proved require @is_ack_due
  claim never panics
  claim terminates
  claim identical(@inbox, old @inbox) and not @is_ack_due
  claim is_between(@ack_bytes, @settings, @partner, @start)

  // It names the frames that have arrived, and no others.
  claim is_ack(@ack_bytes, @settings, @inbox.needed)
  claim every index: Index {
    names(@ack_bytes, @settings, @inbox.needed, index) == @inbox.has(index)
  }

  @is_ack_due = false
  @inbox.held.write(edit @bitmap_bytes)
  number = number_of(@inbox.needed, @settings.number_count)
  starts = Starts { sender: @partner else never, receiver: @start }
  ack = Frame { kind: :ack, number, starts, body: @bitmap_bytes }
  frame.encode(ack, @key, edit @ack_bytes)
}
