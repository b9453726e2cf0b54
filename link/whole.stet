// A whole link, for the proof that its ends keep their promise to each other. Nothing imports it.
//
// It makes the calls that a caller does, on a real Sender and Receiver. Its methods can be called
// in any order, so its claims hold whatever the radio drops, repeats, reorders or echoes. All
// that's asked of the radio is in the `require` of the methods in which an end hears something.

import ../proved { no_ack_is_mistaken, no_piece_is_mistaken }
import ./frame { decode, link_key }
import ./numbering { Index, count_one, later }
import ./outbox { MessageId }
import ./receiver { Receiver }
import ./sender { RadioDead, Sender }
import ./settings { Settings }
import ./stream { Stream, finished, growing_changes_nothing, messages_only_follow }
import ./timer { Timing }
import ./wire { is_ack, is_between, is_hello, is_piece, names }

type Role = hello | piece | ack

// A frame that an end transmitted. Its index is that of its piece, or of the one that it asks for.
data Broadcast { bytes: List<u8>, at: Duration, role: Role, index: ProofOnly<Index> }

pub type Link {
  settings: Settings,
  sender: Sender,
  receiver: Receiver,
  now: Duration = 0s,

  // All that was ever transmitted.
  air: List<Broadcast> = [],

  // The messages that the sender was given, and those that the receiver returned.
  sent: List<List<u8>> = [],
  delivered: List<List<u8>> = [],
}
  // The office gets my maps intact and in order, and never gets one twice.
  claim @delivered.is_prefix_of(@sent)

  // A map is only called confirmed once the office has it.
  claim @sender.confirmed() <= @delivered.size

  // The sender only stops resending a frame once the office has it.
  claim every index in 0..@sender.flight.sent() {
    @sender.flight.is_waiting(index) or @receiver.inbox.has(index)
  }

  // No map is lost: the office has it, or else the sender can give it back.
  claim every id in @delivered.size..@sent.size {
    @sender.message(id) is some(bytes) and bytes == @sent[id]
  }

  // Once all the pieces have been heard, the office has every map.
  claim if @receiver.inbox.needed == @sender.outbox.frame_count { @delivered == @sent }

  // The rest is why those stay true.
  claim @sender.settings == @settings and @receiver.settings == @settings
  claim @receiver.partner is none or @receiver.partner == @sender.start
  claim if @sender.partner is some(start) {
    start == @receiver.start and @receiver.partner is not none
  }
  claim 0s <= @sender.now <= @now and @sender.outbox.added == @sent
  claim @receiver.inbox.follows(@sender.outbox.stream)
  claim @delivered == finished(@sender.outbox.stream, @receiver.inbox.needed)
  claim @sender.flight.oldest <= @receiver.inbox.needed <= @sender.flight.sent()
  claim every index: Int {
    if @receiver.inbox.has(index) { index < @sender.flight.sent() }
  }
  claim every frame in @air { is_truthful(frame, @sender, @receiver) }
  claim every frame in @air {
    frame.at <= @now
      and (frame.role is :hello or @sender.gate.protects(frame.index, frame.at, @now))
  }

// A piece is one that the sender has sent, and an acknowledgment only names what the receiver has.
spec fn is_truthful(frame: Broadcast, sender: Sender, receiver: Receiver) -> Bool {
  if frame.role is :hello { return is_hello(frame.bytes, sender.settings, sender.start) }
  is_between(frame.bytes, sender.settings, sender.start, receiver.start)
    and if frame.role is :ack {
      receiver.partner == sender.start
        and is_ack(frame.bytes, sender.settings, frame.index)
        and frame.index <= receiver.inbox.needed
        and every index: Int {
          if names(frame.bytes, sender.settings, frame.index, index) { receiver.inbox.has(index) }
        }
    } else {
      is_piece(frame.bytes, sender.settings, sender.outbox.stream, frame.index)
        and frame.index < sender.flight.sent()
    }
}

pub fn Link.new(settings: Settings, timing: Timing) -> Link {
  Link { settings, sender: Sender(settings, 0, timing), receiver: Receiver(settings, 0) }
}

pub fn Link.wait(edit self, time: Duration) {
  require time >= 0s

  @now += time
}

pub fn Link.resume(edit self) {
  claim never panics

  @sender.resume(@now)
}

pub fn Link.send(edit self, message: List<u8>) -> MessageId {
  claim result == old @sent.size and @sent == old @sent + [message]

  spec before = @sender.outbox.stream
  id = @sender.send(message)
  proof growing_changes_nothing(before, @sender.outbox.stream, @receiver.inbox.needed)
  @sent.push(message)
  id
}

pub fn Link.sender_transmits(edit self) fails RadioDead {
  claim never panics except [later, count_one]
  claim fails == (old @sender).is_dead_at(@now)

  // The report lists the maps that aren't confirmed, and the office has all that it leaves out.
  claim if fails RadioDead(dead) {
    dead.unconfirmed.size == @sent.size - @sender.confirmed()
      and (every at, id in dead.unconfirmed { id == @sender.confirmed() + at })
      and every id in @delivered.size..@sent.size {
        dead.unconfirmed[id - @sender.confirmed()] == id
      }
  }

  // Transmitting more doesn't put the report off, or bring it forward.
  claim if (old @sender).awaits_answer() {
    every time: Duration { @sender.is_dead_at(time) == (old @sender).is_dead_at(time) }
  }

  // It doesn't sit on a new frame that the window and the gate have room for.
  claim if succeeds and (old @sender).may_send_new() { @air.size == old @air.size + 1 }

  bytes = copy (@sender.next_frame(@now) else return)
  role: Role = if @sender.is_calling { :hello } else { :piece }
  @air.push(Broadcast { bytes, at: @now, role, index: @sender.written })
}

pub fn Link.receiver_transmits(edit self) {
  claim never panics

  // If an answer is due, it names all that the receiver has.
  claim @air.size == old @air.size + if old @receiver.is_ack_due { 1 } else { 0 }
  claim if old @receiver.is_ack_due {
    ack = @air[@air.size - 1]
    ack.role is :ack and ack.index == @receiver.inbox.needed and every index: Index {
      names(ack.bytes, @settings, ack.index, index) == @receiver.inbox.has(index)
    }
  }

  bytes = copy (@receiver.next_frame() else return)
  @air.push(Broadcast { bytes, at: @now, role: :ack, index: proof_only(@receiver.inbox.needed) })
}

// Whether the radio could still deliver the frame at this position in `air`.
pub fn Link.is_on_air(self, at: Size) -> Bool {
  at < @air.size and @now - @air[at].at <= @settings.max_delay
}

pub fn Link.receiver_hears(edit self, at: Size) {
  require @is_on_air(at)

  // No piece is refused, or left unanswered.
  claim if @air[at].role is :piece { @receiver.inbox.has(@air[at].index) and @receiver.is_ack_due }

  frame = @air[at]
  proof if frame.role is :piece {
    no_piece_is_mistaken(
      @settings,
      @sender.gate,
      @sender.flight.sent(),
      @receiver.inbox.needed,
      frame.index,
    )
  }

  @delivered.append(@receiver.receive(frame.bytes))
  proof keeps_promise(@sender, @receiver.inbox.needed)
}

pub fn Link.sender_hears(edit self, at: Size) {
  require @is_on_air(at)

  // No acknowledgment is refused, and one of the last piece confirms every map.
  claim if @air[at].role is :ack { @sender.flight.oldest >= @air[at].index }
  claim if @air[at].role is :ack and @air[at].index == @sender.outbox.frame_count {
    @sender.confirmed() == @sent.size
  }

  frame = @air[at]
  proof if frame.role is :ack {
    no_ack_is_mistaken(
      @settings,
      @sender.gate,
      @sender.flight.sent(),
      @sender.flight.oldest,
      frame.index,
    )
  }

  @sender.receive(frame.bytes, @now)
  proof keeps_promise(@sender, @receiver.inbox.needed)
}

pub fn Link.receiver_hears_noise(edit self, bytes: [u8]) {
  require decode(bytes, link_key(@settings)) is none

  @delivered.append(@receiver.receive(bytes))
}

pub fn Link.sender_hears_noise(edit self, bytes: [u8]) {
  require decode(bytes, link_key(@settings)) is none

  @sender.receive(bytes, @now)
}

// The pieces before `needed` come to the first of the messages sent, including all that are
// confirmed.
proof fn keeps_promise(sender: Sender, needed: Index) {
  require sender.flight.oldest <= needed <= sender.flight.sent()

  spec outbox = sender.outbox

  claim finished(outbox.stream, needed).is_prefix_of(outbox.added)
  claim outbox.confirmed <= finished(outbox.stream, needed).size

  messages_only_follow(outbox.stream, needed, outbox.frame_count)
  messages_only_follow(outbox.stream, outbox.start_of(0), needed)
}
