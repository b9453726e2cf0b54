// The office's end of the link.

must only panic explicitly

import ./frame { Frame, LinkKey, Starts }
import ./greeting { Hello, Start, Welcome, are_both_first, hello_in, is_same_or_later }
import ./inbox { Inbox }
import ./numbering { Index, count_one, distance, is_piece_clear, later, number_of }
import ./progress { Fingerprint, Progress, followed_by }
import ./record { BadRecord, OfficeRecord, start_after }
import ./settings { Settings, StartNumber }
import ./stream { Stream, finished }
import ./wire { as_hello, as_welcome, is_ack, is_between, is_noise, is_piece, names }

pub data ReceiverCounts {
  // Pieces that arrived for the first time.
  pieces: Int = 0,

  // Pieces that had arrived before.
  duplicates: Int = 0,

  // Frames that were damaged, or didn't pass between this start and its partner.
  rejected: Int = 0,
}

// What the office owes the sender.
pub type Answer = nothing | ack | welcome

// What the office makes of some bytes that it heard.
type Heard =
  // A hello that it takes, from this start of the sender.
  | hello(Start)

  // A piece that its partner sent to this start.
  | piece(Frame)

  // The sender is behind the times. It's talking to an earlier start of the office, or it may have
  // been started from a record that's older than its partner's. A welcome tells it so.
  | out_of_date

  // Noise, an echo or a stranger's frame.
  | not_for_it

pub type Receiver {
  internal readonly settings: Settings,
  key: LinkKey,
  internal readonly start: Start,

  // The one start of the sender that it works with, which is the first whose hello it hears, or a
  // later one made from that one's record.
  internal readonly partner: Start? = none,
  internal readonly inbox: Inbox,

  // How many messages it has returned, which is the id of the next one, and their fingerprint.
  pub readonly returned: Size = 0,
  internal readonly fingerprint: Fingerprint = 0,

  // How far it had got when this start met its partner, which is where their pieces begin.
  internal readonly opening: Progress,

  internal readonly owed: Answer = :nothing,

  // Whether `next_frame` has an answer to transmit, of either kind. It's only kept for callers.
  pub readonly is_ack_due: Bool = false,

  // Whether a new record has to be saved before it next transmits.
  pub readonly must_save: Bool = true,
  pub readonly counts: ReceiverCounts = ReceiverCounts {},

  // These are kept so that writing an acknowledgment doesn't allocate.
  bitmap_bytes: List<u8> = [],
  frame_bytes: List<u8> = [],
}
  claim @key == frame.link_key(@settings) and @inbox.window() == @settings.window
  claim @is_ack_due == (@owed is not :nothing)
  claim if @owed is not :nothing { @partner is not none }
  claim if @owed is :welcome { not are_both_first(@partner, @start) }
  claim @opening.needed <= @inbox.needed
  claim every method except [next_frame] {
    @settings == old @settings and @start == old @start and is_same_or_later(old @partner, @partner)
  }

// Starts without a record, as a stranger to any sender that has met an office.
pub fn Receiver.new(settings: Settings, start: StartNumber) -> Receiver {
  claim result.settings == settings and result.start == Start.first(start)

  inbox = Inbox(settings.window)
  Receiver {
    settings,
    key: frame.link_key(settings),
    start: Start.first(start),
    opening: progress_of(inbox, 0),
    inbox,
  }
}

// Starts from the record that was last saved, and carries on with the same sender.
pub fn Receiver.restart(settings: Settings, start: StartNumber, record: [u8]) -> Receiver
    fails BadRecord {
  claim never panics

  saved = OfficeRecord.read(record, settings)
  inbox = Inbox(settings.window, saved.needed, saved.partial)
  Receiver {
    settings,
    key: frame.link_key(settings),
    start: start_after(saved.start, start),
    partner: saved.partner,
    returned: saved.returned,
    fingerprint: saved.fingerprint,
    opening: progress_of(inbox, saved.fingerprint),
    inbox,
  }
}

// How far an office has got, given the fingerprint of the messages that it has returned.
internal fn progress_of(inbox: Inbox, fingerprint: Fingerprint) -> Progress {
  Progress { needed: inbox.needed, fingerprint: followed_by(fingerprint, inbox.partial) }
}

// What a later start needs to carry on from here. Save the messages that have been returned first,
// or along with it. If they're saved and it isn't, a restart returns them again with the same ids.
pub fn Receiver.record(self) -> List<u8> {
  claim result.size <= 128 + @inbox.partial.size

  OfficeRecord {
    start: @start,
    partner: @partner,
    returned: @returned,
    fingerprint: @fingerprint,
    needed: @inbox.needed,
    partial: @inbox.partial,
  }.write(@settings)
}

// Says that `record()`, as it is now, has been saved.
pub fn Receiver.mark_saved(edit self) { @must_save = false }

// Takes in anything that the radio heard, and returns the messages that it completes, in order.
// The next acknowledgment confirms them, so save them before sending it.
pub fn Receiver.receive(edit self, bytes: [u8]) -> List<List<u8>> {
  claim never panics except [later, count_one]
  claim terminates
  claim @inbox.needed >= old @inbox.needed

  // It keeps a piece whose number is clear, owes an answer, and returns the stream's next messages.
  claim every stream: Stream {
    every index: Index {
      if (old @inbox).follows(stream)
          and is_between(bytes, @settings, old @partner, @start)
          and is_piece(bytes, @settings, stream, index)
          and is_piece_clear(@settings, old @inbox.needed, index) {
        @owed is :ack
          and @inbox.follows(stream)
          and finished(stream, @inbox.needed) == finished(stream, old @inbox.needed) + result
          and every other: Index {
            @inbox.has(other) == (other == index or (old @inbox).has(other))
          }
      }
    }
  }

  // Noise and the echo of an acknowledgment are only counted.
  claim if is_noise(bytes, @settings) or any needed: Index { is_ack(bytes, @settings, needed) } {
    result.is_empty() and identical(self, Receiver { ..old self, counts: @counts })
  }

  // A hello that it takes gives it its partner, and is answered. Nothing else changes its partner.
  claim if as_hello(bytes, @settings) is some(hello) and (old self).takes(hello) {
    @partner == hello.sender and @owed is not :nothing
  } else {
    @partner == old @partner
  }

  // A new partner is told to go on from the end of what has been joined.
  claim if @partner == old @partner {
    @opening == old @opening
  } else {
    @opening.needed == @inbox.needed
      and @inbox.is_joined_part_of(old @inbox)
      and (@owed is :welcome) != are_both_first(@partner, @start)
  }

  // It keeps nothing that's from another start of the sender, or for another start of its own.
  claim if not is_between(bytes, @settings, old @partner, @start) {
    result.is_empty() and (@partner != old @partner or identical(@inbox, old @inbox))
  }

  // Nor does that bring an acknowledgment, where there has to be a welcome first.
  claim if not is_between(bytes, @settings, old @partner, @start) and @owed is :ack {
    are_both_first(@partner, @start) or old @owed is :ack
  }

  // It asks for a save when it meets a start or returns a message, and at no other time.
  claim @must_save == (old @must_save or @partner != old @partner or not result.is_empty())
  claim @returned == old @returned + result.size

  match @classify(bytes) {
    :piece(piece) => return @receive_piece(piece)
    :hello(sender) => @greet(sender)
    :out_of_date => {
      count_one(edit @counts.rejected)
      @owe_greeting()
    }
    :not_for_it => count_one(edit @counts.rejected)
  }

  []
}

fn Receiver.classify(self, bytes: [u8]) -> Heard {
  from bytes

  heard = frame.decode(bytes, @key) else return :not_for_it
  match heard.kind {
    :hello | :hello_again => {
      hello = hello_in(heard) else return :not_for_it
      if @takes(hello) { return :hello(hello.sender) }
      if @is_stranger(hello) { :not_for_it } else { :out_of_date }
    }
    :piece | :last_piece => {
      if not @could_be_from_partner(heard) { return :not_for_it }
      if heard.starts.receiver == @start.number { return :piece(heard) }
      if @start.is_first() { :not_for_it } else { :out_of_date }
    }
    :ack | :welcome => :not_for_it
  }
}

fn Receiver.could_be_from_partner(self, piece: Frame) -> Bool {
  @partner?.number == piece.starts.sender
    and piece.number < @settings.number_count
    and piece.body.size <= @settings.payload_size
}

fn Receiver.receive_piece(edit self, piece: Frame) -> List<List<u8>> {
  proved require @partner is not none

  // A duplicate is answered too, since it may mean that the last answer was lost.
  @owe(:ack)
  place = distance(@inbox.needed, piece.number, @settings.number_count)
  if place >= @inbox.window() or @inbox.held.has(place) {
    count_one(edit @counts.duplicates)
    return []
  }

  count_one(edit @counts.pieces)
  messages = @inbox.accept(place, piece.body, piece.kind is :last_piece)
  for message in messages { @fingerprint = followed_by(@fingerprint, message) }
  @returned = later(@returned, messages.size)
  if not messages.is_empty() { @must_save = true }
  messages
}

// Whether it works with the start that this hello is from, or is free to.
internal fn Receiver.takes(self, hello: Hello) -> Bool {
  not @is_stranger(hello) and is_same_or_later(@partner, hello.sender)
}

internal fn Receiver.is_stranger(self, hello: Hello) -> Bool {
  (hello.office_origin is some(origin) and origin != @start.origin)
    or (@partner is some(partner) and partner.origin != hello.sender.origin)
}

fn Receiver.greet(edit self, sender: Start) {
  proved require is_same_or_later(@partner, sender)

  if @partner != sender {
    // The new start only checks what has been joined, so it's left to send the rest.
    @inbox.forget_held()
    @opening = progress_of(@inbox, @fingerprint)
    @owe(:nothing)
    @partner = sender
    @must_save = true
  }

  @owe_greeting()
}

// Makes the answer to a hello due. An acknowledgment that's already due comes first, since it shows
// that the partner has had its welcome.
fn Receiver.owe_greeting(edit self) {
  proved require @partner is not none

  if @owed is :nothing {
    @owe(if are_both_first(@partner, @start) { :ack } else { :welcome })
  }
}

fn Receiver.owe(edit self, answer: Answer) {
  proved require answer is :nothing or @partner is not none
  proved require answer is not :welcome or not are_both_first(@partner, @start)

  @owed = answer
  @is_ack_due = answer is not :nothing
}

// Returns an answer to transmit, if any frame has come since the last one. Call it whenever the
// radio is free, once any save that it asks for is done. Each acknowledgment says all that the
// earlier ones did, so one is enough for many pieces.
pub fn Receiver.next_frame(edit self) -> edit [u8]? {
  match @owed {
    :nothing => return none
    :ack => @write_ack()
    :welcome => @write_welcome()
  }

  @frame_bytes[..]
}

fn Receiver.write_welcome(edit self) {
  proved require @owed is :welcome
  claim never panics
  claim terminates
  claim identical(self, Receiver {
    ..old self,
    owed: :nothing,
    is_ack_due: false,
    frame_bytes: @frame_bytes,
  })

  claim as_welcome(@frame_bytes, @settings) is some(welcome)
    and @partner == welcome.sender
    and welcome.office == @start
    and welcome.progress == @opening

  @owe(:nothing)
  welcome = Welcome { sender: @partner else never, office: @start, progress: @opening }
  welcome.write(@key, edit @frame_bytes)
}

fn Receiver.write_ack(edit self) {
  proved require @owed is :ack
  claim never panics
  claim terminates
  claim identical(@inbox, old @inbox) and @owed is :nothing and @must_save == old @must_save
  claim is_between(@frame_bytes, @settings, @partner, @start)

  // It names the frames that have arrived, and no others.
  claim is_ack(@frame_bytes, @settings, @inbox.needed)
  claim every index: Index {
    names(@frame_bytes, @settings, @inbox.needed, index) == @inbox.has(index)
  }

  @owe(:nothing)
  @inbox.held.write(edit @bitmap_bytes)
  number = number_of(@inbox.needed, @settings.number_count)
  starts = Starts { sender: @partner?.number else never, receiver: @start.number }
  ack = Frame { kind: :ack, number, starts, body: @bitmap_bytes }
  frame.encode(ack, @key, edit @frame_bytes)
}
