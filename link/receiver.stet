// The office's end of the link.

must only panic explicitly

import ./frame { Frame, LinkKey, Starts }
import ./greeting { Hello, Start, Welcome, are_both_first, hello_in, is_same_or_later }
import ./inbox { Inbox }
import ./numbering { Index, count_one, distance, is_piece_clear, later, number_of }
import ./progress { Fingerprint, Progress, followed_by }
import ./record { BadRecord, OfficeRecord, start_after }
import ./settings { Settings, StartNumber }
import ./stream { Stream, finished }
import ./wire { as_hello, as_welcome, is_ack, is_between, is_noise, is_piece, names }

pub data ReceiverCounts {
  // Pieces that arrived for the first time.
  pieces: Int = 0,

  // Pieces that had arrived before.
  duplicates: Int = 0,

  // Frames that were damaged, or didn't pass between this start and its partner.
  rejected: Int = 0,
}

pub type Receiver {
  internal readonly settings: Settings,
  key: LinkKey,
  internal readonly start: Start,

  // The one start of the sender that it works with, which is the first whose hello it hears, or a
  // later one made from that one's record.
  internal readonly partner: Start? = none,
  internal readonly inbox: Inbox,

  // How many messages it has returned, which is the id of the next one, and their fingerprint.
  pub readonly returned: Size = 0,
  internal readonly fingerprint: Fingerprint = 0,

  // How far it had got when this start met its partner, which is where their pieces begin.
  internal readonly opening: Progress,

  // Whether it has a frame to transmit, and whether that's a welcome.
  pub readonly is_ack_due: Bool = false,
  internal readonly is_welcome_due: Bool = false,

  // Whether a new record has to be saved before it next transmits.
  pub readonly must_save: Bool = true,
  pub readonly counts: ReceiverCounts = ReceiverCounts {},

  // These are kept so that writing an acknowledgment doesn't allocate.
  bitmap_bytes: List<u8> = [],
  ack_bytes: List<u8> = [],
}
  claim @key == frame.link_key(@settings) and @inbox.window() == @settings.window
  claim if @is_ack_due { @partner is not none }
  claim if @is_welcome_due { @is_ack_due and not are_both_first(@partner, @start) }
  claim @opening.needed <= @inbox.needed
  claim every method except [next_frame] {
    @settings == old @settings and @start == old @start and is_same_or_later(old @partner, @partner)
  }

// Starts without a record, as a stranger to any sender that has met an office.
pub fn Receiver.new(settings: Settings, start: StartNumber) -> Receiver {
  claim result.settings == settings and result.start == Start.first(start)

  inbox = Inbox(settings.window)
  Receiver {
    settings,
    key: frame.link_key(settings),
    start: Start.first(start),
    opening: progress_of(inbox, 0),
    inbox,
  }
}

// Starts from the record that was last saved, and carries on with the same sender.
pub fn Receiver.restart(settings: Settings, start: StartNumber, record: [u8]) -> Receiver
    fails BadRecord {
  claim never panics

  saved = OfficeRecord.read(record, settings)
  inbox = Inbox(settings.window, saved.needed, saved.partial)
  Receiver {
    settings,
    key: frame.link_key(settings),
    start: start_after(saved.start, start),
    partner: saved.partner,
    returned: saved.returned,
    fingerprint: saved.fingerprint,
    opening: progress_of(inbox, saved.fingerprint),
    inbox,
  }
}

internal fn progress_of(inbox: Inbox, returned: Fingerprint) -> Progress {
  Progress { needed: inbox.needed, fingerprint: followed_by(returned, inbox.partial) }
}

// What a later start needs to carry on from here. Save it together with the messages that have been
// returned since the last one, so that both are saved or neither is.
pub fn Receiver.record(self) -> List<u8> {
  claim result.size <= 128 + @inbox.partial.size

  OfficeRecord {
    start: @start,
    partner: @partner,
    returned: @returned,
    fingerprint: @fingerprint,
    needed: @inbox.needed,
    partial: @inbox.partial,
  }.write(@settings)
}

// Says that `record()`, as it is now, has been saved.
pub fn Receiver.mark_saved(edit self) { @must_save = false }

// Takes in anything that the radio heard, and returns the messages that it completes, in order.
// The next acknowledgment confirms them, so save them before sending it.
pub fn Receiver.receive(edit self, bytes: [u8]) -> List<List<u8>> {
  claim never panics except [later, count_one]
  claim terminates
  claim @inbox.needed >= old @inbox.needed

  // It keeps a piece whose number is clear, owes an answer, and returns the stream's next messages.
  claim every stream: Stream {
    every index: Index {
      if (old @inbox).follows(stream)
          and is_between(bytes, @settings, old @partner, @start)
          and is_piece(bytes, @settings, stream, index)
          and is_piece_clear(@settings, old @inbox.needed, index) {
        @is_ack_due
          and @inbox.follows(stream)
          and finished(stream, @inbox.needed) == finished(stream, old @inbox.needed) + result
          and every other: Index {
            @inbox.has(other) == (other == index or (old @inbox).has(other))
          }
      }
    }
  }

  // Noise and the echo of an acknowledgment are only counted.
  claim if is_noise(bytes, @settings) or any needed: Index { is_ack(bytes, @settings, needed) } {
    result.is_empty() and identical(self, Receiver { ..old self, counts: @counts })
  }

  // A hello that it takes gives it its partner, and is answered. Nothing else changes its partner.
  claim if as_hello(bytes, @settings) is some(hello) and (old self).takes(hello) {
    @partner == hello.sender and @is_ack_due
  } else {
    @partner == old @partner
  }

  // A new partner is told to go on from the end of what has been joined.
  claim if @partner == old @partner {
    @opening == old @opening
  } else {
    @opening.needed == @inbox.needed
      and @inbox.is_joined_part_of(old @inbox)
      and @is_welcome_due != are_both_first(@partner, @start)
  }

  // It keeps nothing that's from another start of the sender, or for another start of its own.
  claim if not is_between(bytes, @settings, old @partner, @start) {
    result.is_empty() and (@partner != old @partner or identical(@inbox, old @inbox))
  }

  // Nor does that bring an acknowledgment, where there has to be a welcome first.
  claim if not is_between(bytes, @settings, old @partner, @start) and @owes_ack() {
    are_both_first(@partner, @start) or (old self).owes_ack()
  }

  // It asks for a save when it meets a start or returns a message, and at no other time.
  claim @must_save == (old @must_save or @partner != old @partner or not result.is_empty())
  claim @returned == old @returned + result.size

  heard = @read_frame(bytes) else {
    count_one(edit @counts.rejected)
    return []
  }

  if hello_in(heard) is some(hello) and @takes(hello) {
    @greet(hello.sender)
    return []
  }

  // The sender is behind the times. It's talking to an earlier start of the office, or it may have
  // been started from a record that's older than its partner's. A welcome tells it so.
  if heard.kind is :hello | :hello_again or heard.starts.receiver != @start.number {
    count_one(edit @counts.rejected)
    @owe_answer()
    return []
  }

  // A duplicate is answered too, since it may mean that the last answer was lost.
  @is_ack_due = true
  @is_welcome_due = false
  place = distance(@inbox.needed, heard.number, @settings.number_count)
  if place >= @inbox.window() or @inbox.held.has(place) {
    count_one(edit @counts.duplicates)
    return []
  }

  count_one(edit @counts.pieces)
  messages = @inbox.accept(place, heard.body, heard.kind is :last_piece)
  for message in messages { @fingerprint = followed_by(@fingerprint, message) }
  @returned = later(@returned, messages.size)
  if not messages.is_empty() { @must_save = true }
  messages
}

// Whether it works with the start that this hello is from, or is free to.
internal fn Receiver.takes(self, hello: Hello) -> Bool {
  not @is_stranger(hello) and is_same_or_later(@partner, hello.sender)
}

internal fn Receiver.is_stranger(self, hello: Hello) -> Bool {
  (hello.office_origin is some(origin) and origin != @start.origin)
    or (@partner is some(partner) and partner.origin != hello.sender.origin)
}

fn Receiver.greet(edit self, sender: Start) {
  proved require is_same_or_later(@partner, sender)

  if @partner != sender {
    // The new start only checks what has been joined, so it's left to send the rest.
    @inbox.forget_held()
    @opening = progress_of(@inbox, @fingerprint)
    @partner = sender
    @is_ack_due = false
    @is_welcome_due = false
    @must_save = true
  }

  @owe_answer()
}

// Makes the answer to a hello due. An acknowledgment that's already due comes first, since it shows
// that the partner has had its welcome.
fn Receiver.owe_answer(edit self) {
  proved require @partner is not none

  if not @is_ack_due { @is_welcome_due = not are_both_first(@partner, @start) }
  @is_ack_due = true
}

pub spec fn Receiver.owes_ack(self) -> Bool { @is_ack_due and not @is_welcome_due }

fn Receiver.read_frame(self, bytes: [u8]) -> Frame? {
  from bytes

  heard = try frame.decode(bytes, @key)
  is_for_it = match heard.kind {
    :hello | :hello_again => hello_in(heard) is some(hello) and not @is_stranger(hello)
    :piece | :last_piece => @partner?.number == heard.starts.sender
      and (@start.number == heard.starts.receiver or not @start.is_first())
      and heard.number < @settings.number_count
      and heard.body.size <= @settings.payload_size
    :ack | :welcome => false
  }

  if is_for_it { heard } else { none }
}

// Returns an answer to transmit, if any frame has come since the last one. Call it whenever the
// radio is free, once any save that it asks for is done. Each acknowledgment says all that the
// earlier ones did, so one is enough for many pieces.
pub fn Receiver.next_frame(edit self) -> edit [u8]? {
  if not @is_ack_due { return none }
  if @is_welcome_due { @write_welcome() } else { @write_ack() }
  @ack_bytes[..]
}

fn Receiver.write_welcome(edit self) {
  proved require @is_welcome_due
  claim never panics
  claim terminates
  claim identical(self, Receiver {
    ..old self,
    is_ack_due: false,
    is_welcome_due: false,
    ack_bytes: @ack_bytes,
  })

  claim as_welcome(@ack_bytes, @settings) is some(welcome)
    and @partner == welcome.sender
    and welcome.office == @start
    and welcome.progress == @opening

  @is_ack_due = false
  @is_welcome_due = false
  welcome = Welcome { sender: @partner else never, office: @start, progress: @opening }
  welcome.write(@key, edit @ack_bytes)
}

fn Receiver.write_ack(edit self) {
  proved require @owes_ack()
  claim never panics
  claim terminates
  claim identical(@inbox, old @inbox) and not @is_ack_due and @must_save == old @must_save
  claim is_between(@ack_bytes, @settings, @partner, @start)

  // It names the frames that have arrived, and no others.
  claim is_ack(@ack_bytes, @settings, @inbox.needed)
  claim every index: Index {
    names(@ack_bytes, @settings, @inbox.needed, index) == @inbox.has(index)
  }

  @is_ack_due = false
  @inbox.held.write(edit @bitmap_bytes)
  number = number_of(@inbox.needed, @settings.number_count)
  starts = Starts { sender: @partner?.number else never, receiver: @start.number }
  ack = Frame { kind: :ack, number, starts, body: @bitmap_bytes }
  frame.encode(ack, @key, edit @ack_bytes)
}
