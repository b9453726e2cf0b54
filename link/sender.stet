// The harvester's end of the link. This file has its state and its queue of messages, the parts in
// sender/ have its other jobs, and schedule.stet says when a frame is resent.

must only panic explicitly

import ./flight { Flight, Transmission }
import ./frame { Frame, LinkKey, Starts }
import ./greeting { Hello, Start, Welcome, is_same_or_later, welcome_in }
import ./numbering { Index, ReuseGate, count_one, distance, is_ack_clear, later, number_of }
import ./outbox { MessageId, Outbox }
import ./record { BadRecord, SenderRecord, start_after }
import ./schedule { ResendSchedule }
import ./settings { Settings, StartNumber }
import ./timer { Timer, Timing }
import ./wire {
  as_hello, as_welcome, is_ack, is_between, is_from_sender, is_noise, is_piece, names,
  names_only_before,
}

part sender/meeting, sender/receiving, sender/records, sender/transmitting

pub data SenderCounts {
  // Pieces that were transmitted for the first time to a start of the receiver.
  pieces: Int = 0,

  // Pieces and hellos that were transmitted again.
  resends: Int = 0,

  // Frames that were damaged, or weren't from the start of the receiver that it works with.
  rejected: Int = 0,
}

// Frames have waited for give_up_after, and none has been acknowledged. The receiver may have some
// of the unconfirmed messages all the same, if it's only the acknowledgments that were lost.
pub data RadioDead { unconfirmed: List<MessageId> }

RadioDead is Shown {
  fn text(self) -> Text {
    "the radio is dead, and messages {@unconfirmed} aren't confirmed"
  }
}

// Why messages can't be taken back.
pub type CannotTakeBack = no_such_message | too_late

CannotTakeBack is Shown {
  fn text(self) -> Text {
    match self {
      :no_such_message => "no unconfirmed message has that id"
      :too_late => "it's too late to be sure of stopping that message"
    }
  }
}

// Each `now` is the time since a fixed start, on a clock that never goes back or jumps ahead. It
// can't be below zero, and one that is panics. Read it anew for each call, since a stale one
// shortens the wait for old frames to die out.
pub type Sender {
  internal readonly settings: Settings,
  key: LinkKey,
  internal readonly start: Start,

  // The one start of the receiver that it works with, which is the first to answer its hello, or a
  // later one made from that one's record. Every piece names it, so that no other start can return
  // the same message, or part of one.
  internal readonly partner: Start? = none,

  // The origin of the office that this start or an earlier one has met.
  internal readonly office_origin: StartNumber? = none,

  // Whether a new record has to be saved before it next transmits.
  pub readonly must_save: Bool = true,

  // Whether it has sent a hello, and is waiting for the answer.
  internal readonly is_calling: Bool = false,
  internal readonly outbox: Outbox,
  internal readonly flight: Flight,
  internal readonly gate: ReuseGate,
  schedule: ResendSchedule,

  // It's too late to stop the frames before this one, whatever `flight` says. They were sent to an
  // earlier start of the office, or an earlier start of the sender may have got them through.
  internal readonly sent_earlier: Index = 0,
  pub readonly counts: SenderCounts = SenderCounts {},

  // The time of the latest call.
  pub readonly now: Duration = 0s,

  // When a frame was last newly acknowledged, or else when the sender began to wait.
  waiting_since: Duration = 0s,

  // These are kept so that they needn't be allocated for each frame.
  news: List<Transmission> = [],
  frame_bytes: List<u8> = [],

  // The piece that was last written to frame_bytes.
  internal readonly written: ProofOnly<Index> = proof_only(0),
}
  // The bytes of every frame that isn't confirmed are still here.
  claim @outbox.start_of(0) <= @flight.oldest
  claim @outbox.messages.is_empty() or @outbox.messages[0].end_frame > @flight.oldest
  claim @flight.oldest + @flight.size() <= @outbox.frame_count
  claim @sent_earlier <= @outbox.frame_count

  // No frame has been sent that the gate didn't allow.
  claim @gate.batch_end <= @flight.oldest
  claim @flight.oldest + @flight.size() <= @gate.expired + @gate.reach

  // No piece is sent until a hello has been answered, and no hello after that.
  claim if @partner is none { @flight.size() == 0 } else { not @is_calling }
  claim if @is_calling { not @outbox.messages.is_empty() }

  // Its parts go by the caller's settings.
  claim @key == frame.link_key(@settings) and @outbox.payload_size == @settings.payload_size
  claim @flight.window == @settings.window
  claim @gate.reach == @settings.number_count - @settings.window
  claim @gate.max_delay == @settings.max_delay
  claim @schedule.timer.max_timeout == @schedule.timer.timing.max_timeout_for(@settings.max_delay)
  claim every method except [next_frame] {
    @settings == old @settings
      and @schedule.timer.timing == old @schedule.timer.timing
      and @start.number == old @start.number
      and is_same_or_later(old @start, @start)
  }

  // It only changes partners for a later start of the same office.
  claim if @partner is some(partner) { @office_origin == partner.origin }
  claim every method except [next_frame] {
    is_same_or_later(old @partner, @partner)
      and (old @office_origin is none or @office_origin == old @office_origin)
  }

// Starts without a record, as a stranger to any office that has met a sender.
pub fn Sender.new(settings: Settings, start: StartNumber, timing: Timing = Timing {}) -> Sender {
  require max(timing.first_timeout, timing.min_margin) <= timing.max_timeout_for(settings.max_delay)
  claim result.settings == settings
    and result.start == Start.first(start)
    and result.schedule.timer.timing == timing

  Sender {
    settings,
    key: frame.link_key(settings),
    start: Start.first(start),
    outbox: Outbox(settings.payload_size),
    flight: Flight(settings.window),
    gate: ReuseGate(settings),
    schedule: ResendSchedule(Timer(timing, settings.max_delay, seed: start)),
  }
}

// Queues a message of any size. It's kept until it's confirmed or taken back.
pub fn Sender.send(edit self, take message: List<u8>) -> ignorable MessageId {
  claim result == old @outbox.added.size and @outbox.added == old @outbox.added + [old message]
  claim (old @outbox.stream).pieces.is_prefix_of(@outbox.stream.pieces)
  claim identical(self, Sender { ..old self, outbox: @outbox, must_save: true })

  // If a piece went first, a restart could give this id to another message.
  @must_save = true
  @outbox.add(message)
}

// Drops a message that's still waiting and every later one, and returns them in order. The next
// message that's queued gets this id. Like queuing, it counts once the save that it asks for is
// done.
pub fn Sender.take_back(edit self, id: MessageId) -> List<List<u8>> fails CannotTakeBack {
  claim never panics
  claim if (old self).message(id) is none {
    fails :no_such_message
  } else if (old @outbox).start_of(id - @confirmed()) < (old self).first_stoppable() {
    fails :too_late
  } else {
    succeeds
  }

  claim if fails { identical(self, old self) }
  claim if succeeds {
    @outbox.added.size == id
      and old @outbox.added == @outbox.added + result
      and @outbox.is_front_of(old @outbox)
      and identical(self, Sender {
        ..old self,
        outbox: @outbox,
        must_save: true,
        is_calling: @is_calling,
      })
  }

  // The wait for an answer goes on if any message is left, and otherwise it ends.
  claim @awaits_answer() == ((old self).awaits_answer() and not @outbox.messages.is_empty())

  at = id - @outbox.confirmed
  message = @outbox.messages.get(at) else fail :no_such_message
  if message.first_frame < @first_stoppable() { fail :too_late }

  // A restart from the saved record would still send them.
  @must_save = true
  if at == 0 { @is_calling = false }
  @outbox.take_back(at)
}

// The office can't get this frame or any later one, unless this start goes on to transmit it.
internal fn Sender.first_stoppable(self) -> Index {
  claim never panics

  max(@sent_earlier, @flight.end())
}

// How many messages the receiver is known to have delivered. They're those with the lowest ids.
pub fn Sender.confirmed(self) -> Size { @outbox.confirmed }

pub fn Sender.unconfirmed(self) -> List<MessageId> {
  claim @lists_unconfirmed(result)

  List.filled_by(@outbox.messages.size, at => later(@outbox.confirmed, at))
}

spec fn Sender.lists_unconfirmed(self, ids: [MessageId]) -> Bool {
  ids.size == @outbox.messages.size and every at, id in ids { id == @outbox.confirmed + at }
}

// The bytes of a message that isn't confirmed, for a caller that has to save it or take it by road.
pub fn Sender.message(self, id: MessageId) -> [u8]? {
  claim if @confirmed() <= id < @outbox.added.size {
    result is some(bytes) and bytes == @outbox.added[id]
  } else {
    result is none
  }

  (try @outbox.messages.get(id - @outbox.confirmed)).bytes[..]
}

pub fn Sender.frames_in_flight(self) -> Size { @flight.size() }

pub fn Sender.timeout(self) -> Duration { @schedule.timer.timeout }
