// The harvester's end of the link.

must only panic explicitly

import ./flight { Flight, Transmission }
import ./frame { Frame, LinkKey, Starts }
import ./greeting { Hello, Start, Welcome, is_same_or_later, welcome_in }
import ./numbering { Index, ReuseGate, count_one, distance, is_ack_clear, later, number_of }
import ./outbox { MessageId, Outbox }
import ./record { BadRecord, SenderRecord, start_after }
import ./schedule { ResendSchedule }
import ./settings { Settings, StartNumber }
import ./timer { Timer, Timing }
import ./wire {
  as_hello, as_welcome, is_ack, is_between, is_from_sender, is_noise, is_piece, names,
  names_only_before,
}

pub data SenderCounts {
  // Pieces that were transmitted for the first time to a start of the receiver.
  pieces: Int = 0,

  // Pieces and hellos that were transmitted again.
  resends: Int = 0,

  // Frames that were damaged, or weren't from the start of the receiver that it works with.
  rejected: Int = 0,
}

// Frames have waited for give_up_after, and none has been acknowledged. The receiver may have some
// of the unconfirmed messages all the same, if it's only the acknowledgments that were lost.
pub data RadioDead { unconfirmed: List<MessageId> }

RadioDead is Shown {
  fn text(self) -> Text {
    "the radio is dead, and messages {@unconfirmed} aren't confirmed"
  }
}

// Why messages can't be taken back.
pub type CannotTakeBack = no_such_message | too_late

CannotTakeBack is Shown {
  fn text(self) -> Text {
    match self {
      :no_such_message => "no unconfirmed message has that id"
      :too_late => "it's too late to be sure of stopping that message"
    }
  }
}

type Outgoing = hello | piece(Index)

// Each `now` is the time since a fixed start, on a clock that never goes back or jumps ahead. It
// can't be below zero, and one that is panics. Read it anew for each call, since a stale one
// shortens the wait for old frames to die out.
pub type Sender {
  internal readonly settings: Settings,
  key: LinkKey,
  internal readonly start: Start,

  // The one start of the receiver that it works with, which is the first to answer its hello, or a
  // later one made from that one's record. Every piece names it, so that no other start can return
  // the same message, or part of one.
  internal readonly partner: Start? = none,

  // The origin of the office that this start or an earlier one has met.
  internal readonly office_origin: StartNumber? = none,

  // Whether a new record has to be saved before it next transmits.
  pub readonly must_save: Bool = true,

  // Whether it has sent a hello, and is waiting for the answer.
  internal readonly is_calling: Bool = false,
  internal readonly outbox: Outbox,
  internal readonly flight: Flight,
  internal readonly gate: ReuseGate,
  schedule: ResendSchedule,

  // It's too late to stop the frames before this one, whatever `flight` says. They were sent to an
  // earlier start of the office, or an earlier start of the sender may have got them through.
  internal readonly sent_earlier: Index = 0,
  pub readonly counts: SenderCounts = SenderCounts {},

  // The time of the latest call.
  pub readonly now: Duration = 0s,

  // When a frame was last newly acknowledged, or else when the sender began to wait.
  waiting_since: Duration = 0s,

  // These are kept so that they needn't be allocated for each frame.
  news: List<Transmission> = [],
  frame_bytes: List<u8> = [],

  // The piece that was last written to frame_bytes.
  internal readonly written: ProofOnly<Index> = proof_only(0),
}
  // The bytes of every frame that isn't confirmed are still here.
  claim @outbox.start_of(0) <= @flight.oldest
  claim @outbox.messages.is_empty() or @outbox.messages[0].end_frame > @flight.oldest
  claim @flight.oldest + @flight.size() <= @outbox.frame_count
  claim @sent_earlier <= @outbox.frame_count

  // No frame has been sent that the gate didn't allow.
  claim @gate.batch_end <= @flight.oldest
  claim @flight.oldest + @flight.size() <= @gate.expired + @gate.reach

  // No piece is sent until a hello has been answered, and no hello after that.
  claim if @partner is none { @flight.size() == 0 } else { not @is_calling }
  claim if @is_calling { not @outbox.messages.is_empty() }

  // Its parts go by the caller's settings.
  claim @key == frame.link_key(@settings) and @outbox.payload_size == @settings.payload_size
  claim @flight.window == @settings.window
  claim @gate.reach == @settings.number_count - @settings.window
  claim @gate.max_delay == @settings.max_delay
  claim @schedule.timer.max_timeout == @schedule.timer.timing.max_timeout_for(@settings.max_delay)
  claim every method except [next_frame] {
    @settings == old @settings
      and @schedule.timer.timing == old @schedule.timer.timing
      and @start.number == old @start.number
      and is_same_or_later(old @start, @start)
  }

  // It only changes partners for a later start of the same office.
  claim if @partner is some(partner) { @office_origin == partner.origin }
  claim every method except [next_frame] {
    is_same_or_later(old @partner, @partner)
      and (old @office_origin is none or @office_origin == old @office_origin)
  }

// Starts without a record, as a stranger to any office that has met a sender.
pub fn Sender.new(settings: Settings, start: StartNumber, timing: Timing = Timing {}) -> Sender {
  require max(timing.first_timeout, timing.min_margin) <= timing.max_timeout_for(settings.max_delay)
  claim result.settings == settings
    and result.start == Start.first(start)
    and result.schedule.timer.timing == timing

  Sender {
    settings,
    key: frame.link_key(settings),
    start: Start.first(start),
    outbox: Outbox(settings.payload_size),
    flight: Flight(settings.window),
    gate: ReuseGate(settings),
    schedule: ResendSchedule(Timer(timing, settings.max_delay, seed: start)),
  }
}

// The ids of the messages that `restart` has to be given with this record.
pub fn Sender.messages_needed(settings: Settings, record: [u8]) -> List<MessageId> fails BadRecord {
  claim if succeeds {
    SenderRecord.read(record, settings) returns saved
      and result.size == saved.unconfirmed
      and every at, id in result { id == saved.confirmed + at }
  }

  saved = SenderRecord.read(record, settings)
  List.filled_by(saved.unconfirmed, at => later(saved.confirmed, at))
}

// Starts from the record that was last saved, and carries on with the same office. `messages` are
// those that `messages_needed` lists, in that order.
pub fn Sender.restart(
  settings: Settings,
  start: StartNumber,
  record: [u8],
  take messages: List<List<u8>>,
  timing: Timing = Timing {},
) -> Sender fails BadRecord {
  require max(timing.first_timeout, timing.min_margin) <= timing.max_timeout_for(settings.max_delay)
  claim never panics except [later]
  claim if succeeds {
    SenderRecord.read(record, settings) returns saved
      and result.settings == settings
      and result.now == 0s
      and result.must_save
      and result.partner is none
      and result.flight.size() == 0
      and result.start.number == start
      and result.start.replaces(saved.start)
      and result.office_origin == saved.office_origin
      and result.outbox.confirmed == saved.confirmed
      and result.outbox.start_of(0) == saved.confirmed_frames
      and result.flight.oldest == saved.confirmed_frames
      and result.sent_earlier
        == (if saved.office_origin is none {
          saved.confirmed_frames
        } else {
          result.outbox.frame_count
        })
      and result.outbox.messages.size == old messages.size
      and every at, message in old messages { result.outbox.messages[at].bytes == message }
  }

  saved = SenderRecord.read(record, settings)
  first = saved.confirmed_frames
  if saved.confirmed > first { fail :damaged }
  if messages.size != saved.unconfirmed { fail :wrong_messages }
  var outbox =
    Outbox.after(settings.payload_size, saved.confirmed, first, saved.confirmed_fingerprint)
  for count, message in take messages {
    invariant outbox.messages.size == count and outbox.start_of(0) == first
    invariant every at in 0..count { outbox.messages[at].bytes == (old messages)[at] }

    _ = outbox.add(message)
  }

  if outbox.fingerprint != saved.fingerprint { fail :wrong_messages }

  Sender {
    settings,
    key: frame.link_key(settings),
    start: start_after(saved.start, start),
    office_origin: saved.office_origin,

    // A record doesn't say which pieces went after it was saved. But none goes until one that names
    // the office has been.
    sent_earlier: if saved.office_origin is none { first } else { outbox.frame_count },
    outbox,
    flight: Flight(settings.window, first),
    gate: ReuseGate(settings, first),
    schedule: ResendSchedule(Timer(timing, settings.max_delay, seed: start)),
  }
}

// What a later start needs to carry on from here, besides the messages that aren't confirmed. Save
// those first.
pub fn Sender.record(self) -> List<u8> {
  claim result.size <= 128
  claim SenderRecord.read(result, @settings) returns saved
    and saved.start == @start
    and saved.office_origin == @office_origin
    and saved.confirmed == @outbox.confirmed
    and saved.confirmed_frames == @outbox.start_of(0)
    and saved.unconfirmed == @outbox.messages.size

  SenderRecord {
    start: @start,
    office_origin: @office_origin,
    confirmed: @outbox.confirmed,
    confirmed_frames: @outbox.start_of(0),
    confirmed_fingerprint: @outbox.confirmed_fingerprint(),
    unconfirmed: @outbox.messages.size,
    fingerprint: @outbox.fingerprint,
  }.write(@settings)
}

// Says that `record()`, as it is now, has been saved.
pub fn Sender.mark_saved(edit self) { @must_save = false }

// Queues a message of any size. It's kept until it's confirmed or taken back.
pub fn Sender.send(edit self, take message: List<u8>) -> ignorable MessageId {
  claim result == old @outbox.added.size and @outbox.added == old @outbox.added + [old message]
  claim (old @outbox.stream).pieces.is_prefix_of(@outbox.stream.pieces)
  claim identical(self, Sender { ..old self, outbox: @outbox, must_save: true })

  // If a piece went first, a restart could give this id to another message.
  @must_save = true
  @outbox.add(message)
}

// Drops a message that's still waiting and every later one, and returns them in order. The next
// message that's queued gets this id. Like queuing, it counts once the save that it asks for is
// done.
pub fn Sender.take_back(edit self, id: MessageId) -> List<List<u8>> fails CannotTakeBack {
  claim never panics
  claim if (old self).message(id) is none {
    fails :no_such_message
  } else if (old @outbox).start_of(id - @confirmed()) < (old self).first_stoppable() {
    fails :too_late
  } else {
    succeeds
  }

  claim if fails { identical(self, old self) }
  claim if succeeds {
    @outbox.added.size == id
      and old @outbox.added == @outbox.added + result
      and @outbox.is_front_of(old @outbox)
      and identical(self, Sender {
        ..old self,
        outbox: @outbox,
        must_save: true,
        is_calling: @is_calling,
      })
  }

  // The wait for an answer goes on if any message is left, and otherwise it ends.
  claim @awaits_answer() == ((old self).awaits_answer() and not @outbox.messages.is_empty())

  at = id - @outbox.confirmed
  message = @outbox.messages.get(at) else fail :no_such_message
  if message.first_frame < @first_stoppable() { fail :too_late }

  // A restart from the saved record would still send them.
  @must_save = true
  if at == 0 { @is_calling = false }
  @outbox.take_back(at)
}

// The office can't get this frame or any later one, unless this start goes on to transmit it.
internal fn Sender.first_stoppable(self) -> Index {
  claim never panics

  max(@sent_earlier, @flight.end())
}

// How many messages the receiver is known to have delivered. They're those with the lowest ids.
pub fn Sender.confirmed(self) -> Size { @outbox.confirmed }

pub fn Sender.unconfirmed(self) -> List<MessageId> {
  claim @lists_unconfirmed(result)

  List.filled_by(@outbox.messages.size, at => later(@outbox.confirmed, at))
}

spec fn Sender.lists_unconfirmed(self, ids: [MessageId]) -> Bool {
  ids.size == @outbox.messages.size and every at, id in ids { id == @outbox.confirmed + at }
}

// The bytes of a message that isn't confirmed, for a caller that has to save it or take it by road.
pub fn Sender.message(self, id: MessageId) -> [u8]? {
  claim if @confirmed() <= id < @outbox.added.size {
    result is some(bytes) and bytes == @outbox.added[id]
  } else {
    result is none
  }

  (try @outbox.messages.get(id - @outbox.confirmed)).bytes[..]
}

pub fn Sender.frames_in_flight(self) -> Size { @flight.size() }

pub fn Sender.timeout(self) -> Duration { @schedule.timer.timeout }

// Returns the next frame to transmit, if one is due. Call it whenever the radio is free, until it
// returns none, and transmit the frame at once, since its timer is running. If `must_save` is true,
// save first.
//
// Once the radio is dead, this fails until `resume` is called or a late acknowledgment comes.
pub fn Sender.next_frame(edit self, now: Duration) -> edit [u8]? fails RadioDead {
  require now >= @now

  match try @choose_frame(now) {
    :hello => @write_hello()
    :piece(index) => @write_piece(index)
  }

  @frame_bytes[..]
}

fn Sender.write_hello(edit self) {
  claim never panics
  claim terminates
  claim as_hello(@frame_bytes, @settings) == Hello { sender: @start, office_origin: @office_origin }
  claim identical(self, Sender { ..old self, frame_bytes: @frame_bytes })

  Hello { sender: @start, office_origin: @office_origin }.write(@key, edit @frame_bytes)
}

fn Sender.write_piece(edit self, index: Index) {
  proved require @flight.is_waiting(index)
  claim never panics
  claim terminates
  claim is_piece(@frame_bytes, @settings, @outbox.stream, index) and @written == index
  claim is_between(@frame_bytes, @settings, @start, @partner)
  claim identical(self, Sender { ..old self, frame_bytes: @frame_bytes, written: @written })

  @written = proof_only(index)
  message = @outbox.message_with(index)
  piece = Frame {
    kind: if message.is_last(index) { :last_piece } else { :piece },
    number: number_of(index, @settings.number_count),
    starts: Starts { sender: @start.number, receiver: @partner?.number else never },
    body: message.piece(index),
  }

  frame.encode(piece, @key, edit @frame_bytes)
}

// Picks the frame that's due, and records that it's transmitted. A piece that's lost comes before a
// new one, and a new one before the resend that silence brings, since its answer shows as much.
fn Sender.choose_frame(edit self, now: Duration) -> Outgoing? fails RadioDead {
  claim fails == (old self).is_dead_at(now)
  claim if fails RadioDead(dead) { @lists_unconfirmed(dead.unconfirmed) }
  claim if fails { identical(self, Sender { ..old self, now }) }

  // The wait for news starts with the first frame in flight. No other frame starts it again.
  claim @waiting_since
    == if not (old self).awaits_answer() and @awaits_answer() { now } else { old @waiting_since }

  claim if succeeds and result is some(:piece(index)) { @flight.is_waiting(index) }
  claim if succeeds and (old self).may_send_new() { result is some(:piece(_)) }
  claim if (old self).has_to_call() { succeeds and result is some(:hello) }
  claim identical(@outbox, old @outbox) and @now == now and @partner == old @partner
  claim @must_save == old @must_save
  claim @gate.protects_all_of(old @gate, now)

  // Silence alone never holds up a new piece, or doubles the timeout when there's one to send.
  claim if succeeds and (old self).may_send_new() and not (old @flight).has_evidence_of_loss() {
    result is some(:piece(index))
      and index == (old @flight).sent()
      and identical(@schedule.timer, old @schedule.timer)
      and @schedule.silent_since == now
  }

  // Nothing is confirmed, and the frame that's picked is the only one that may be new.
  claim @flight.oldest == old @flight.oldest and @flight.size() >= (old @flight).size()
  claim if succeeds {
    every index: Index {
      @flight.is_waiting(index)
        == ((old @flight).is_waiting(index) or result == Outgoing.piece(index))
    }
  }

  claim every index in (old @flight).sent()..@flight.sent() { @flight.is_waiting(index) }
  claim never panics except [later, count_one]
  claim terminates

  @now = now
  if @give_up_at() is some(limit) and now >= limit {
    fail RadioDead { unconfirmed: @unconfirmed() }
  }

  @gate.update(@flight.oldest, now)
  can_send_new = @has_new_piece() and @gate.allows(@flight.end())
  is_resend_due = @resend_at() is some(due) and now >= due
  if is_resend_due and (@flight.has_evidence_of_loss() or not can_send_new) {
    @schedule.note_resend(@flight, now)
    count_one(edit @counts.resends)
    if @is_calling { return :hello }
    return :piece(@flight.resend(now))
  }

  if not can_send_new and not @has_to_call() { return none }
  @schedule.note_new_frame(now, breaks_silence: is_resend_due)
  if not @awaits_answer() { @waiting_since = now }
  if @has_to_call() {
    @is_calling = true
    return :hello
  }

  count_one(edit @counts.pieces)
  piece = @outbox.message_with(@flight.end()).piece(@flight.end())
  :piece(@flight.send_new(piece.size + frame.overhead, now))
}

// Gives a dead radio another give_up_after to come back. The link carries on where it was, so no
// message is delivered twice, as one could be if it were sent again.
pub fn Sender.resume(edit self, now: Duration) {
  require now >= @now
  claim identical(self, Sender { ..old self, now, waiting_since: now })

  @now = now
  @waiting_since = now
}

// When to call next_frame again if nothing is received or sent first. That may be in the past.
// It's none once every message is confirmed or taken back.
pub fn Sender.wake_at(self) -> Duration? {
  claim (result is none) == @outbox.messages.is_empty()

  // A caller that sleeps until then doesn't hear late of a dead radio.
  claim every now: Duration {
    if @is_dead_at(now) { result is some(due) and due <= now }
  }

  earlier(earlier(@new_frame_at(), @resend_at()), @give_up_at())
}

fn earlier(a: Duration?, b: Duration?) -> Duration? {
  if a is some(first) and b is some(second) { min(first, second) } else { a else b }
}

// Whether frames have waited for the whole of the caller's give_up_after, with no news.
pub spec fn Sender.is_dead_at(self, now: Duration) -> Bool {
  (@is_calling or @flight.size() > 0)
    and now >= @waiting_since + @schedule.timer.timing.give_up_after
}

internal fn Sender.awaits_answer(self) -> Bool { @is_calling or @flight.size() > 0 }

fn Sender.give_up_at(self) -> Duration? {
  if @awaits_answer() { @waiting_since + @schedule.timer.timing.give_up_after } else { none }
}

// Whether the first hello is due.
fn Sender.has_to_call(self) -> Bool {
  @partner is none and not @is_calling and not @outbox.messages.is_empty()
}

fn Sender.new_frame_at(self) -> Duration? {
  if @has_to_call() { return @now }
  if not @has_new_piece() { return none }
  if @gate.allows(@flight.end()) { @now } else { @gate.opens_at() }
}

// Whether a piece has yet to be sent to its partner, and both the window and the gate have room.
pub spec fn Sender.may_send_new(self) -> Bool {
  @partner is not none
    and @flight.sent() < @outbox.frame_count
    and @flight.size() < @settings.window
    and @flight.sent() < @gate.expired + @settings.number_count - @settings.window
}

fn Sender.has_new_piece(self) -> Bool {
  @partner is not none and @flight.has_room() and @flight.end() < @outbox.frame_count
}

fn Sender.resend_at(self) -> Duration? {
  if @is_calling { @schedule.hello_due_at() } else { @schedule.piece_due_at(@flight) }
}

// Takes in anything that the radio heard.
pub fn Sender.receive(edit self, bytes: [u8], now: Duration) {
  require now >= @now
  claim never panics except [later, count_one]
  claim terminates

  spec welcome = as_welcome(bytes, old @settings)

  claim @now == now and @outbox.is_rest_of(old @outbox)
  claim @outbox.added == old @outbox.added and @outbox.stream == old @outbox.stream
  claim if welcome is none {
    @start == old @start
      and @flight.sent() == (old @flight).sent()
      and @gate.protects_all_of(old @gate, now)
  }

  // If an acknowledgment's number is clear, and it isn't out of date, the window moves up to it and
  // just the frames that it names stop waiting. If it's out of date, the window is left alone.
  claim every needed: Index {
    if is_ack(bytes, @settings, needed)
        and is_between(bytes, @settings, @start, @partner)
        and is_ack_clear(@settings, old @flight.oldest, @flight.sent(), needed)
        and names_only_before(bytes, @settings, needed, @flight.sent()) {
      if needed < old @flight.oldest {
        identical(@flight, old @flight)
      } else {
        @flight.oldest == needed and every index: Index {
          @flight.is_waiting(index)
            == ((old @flight).is_waiting(index) and not names(bytes, @settings, needed, index))
        }
      }
    }
  }

  // Noise and the echo of a piece or a hello are only counted.
  claim if is_noise(bytes, @settings) or is_from_sender(bytes, @settings) {
    identical(self, Sender { ..old self, now, counts: @counts })
  }

  // A welcome that it takes gives it its partner, and it goes on from what that one has.
  claim if welcome is some(heard) and (old self).takes(heard) {
    @partner == heard.office
      and @start == old @start
      and @flight.oldest == heard.progress.needed
      and @flight.size() == 0
  }

  // Only the first that it takes can make a frame stoppable again.
  claim @sent_earlier
    == if welcome is some(heard) and (old self).takes(heard) {
      if old @partner is none { heard.progress.needed } else { (old self).first_stoppable() }
    } else {
      old @sent_earlier
    }

  // Any other welcome is only counted, unless it shows that this start's record wasn't the latest.
  claim if welcome is some(heard) and not (old self).takes(heard) {
    identical(self, Sender {
      ..old self,
      now,
      counts: @counts,
      start: @start,
      must_save: @must_save,
    }) and (@start == old @start or (old self).is_outranked(heard))
  }

  // It asks for a save on first meeting its office, on catching up or on confirming a message, and
  // at no other time.
  claim @must_save
    == (old @must_save
      or @office_origin != old @office_origin
      or @start != old @start
      or @confirmed() > (old self).confirmed())

  // The first acknowledgment that's meant for a new sender gives it its partner, and nothing else
  // but a welcome does.
  claim if welcome is none and @partner != old @partner {
    (old self).is_new() and @partner is some(partner) and partner.is_first()
  }

  claim every receiver: StartNumber {
    if (old self).is_new() and welcome is none {
      (@partner == Start.first(receiver))
        == (is_between(bytes, @settings, @start, Start.first(receiver))
          and any needed: Index { is_ack(bytes, @settings, needed) })
    }
  }

  // What's from another start of the receiver, or for another start of its own, is only counted.
  claim if welcome is none and not is_between(bytes, @settings, @start, @partner) {
    identical(self, Sender { ..old self, now, counts: @counts })
  }

  // The wait starts again if a piece is newly acknowledged, and not otherwise.
  claim @is_calling == (old @is_calling and @partner is none)
  claim @waiting_since
    == if welcome is not none or @flight.waits_for_all_of(old @flight) {
      old @waiting_since
    } else {
      now
    }

  @now = now
  ack = @read_ack(bytes) else {
    @receive_other(bytes)
    return
  }

  // This answers the hello, if nothing has yet. That isn't measured, since a piece may take longer.
  if @partner is none { @meet(Start.first(ack.starts.receiver)) }

  // One that doesn't fit was passed by a newer one, which said all that it does.
  count = distance(@flight.oldest, ack.number, @settings.number_count)
  if not @flight.fits(count, ack.body) { return }

  in_flight = @flight.size()
  @flight.acknowledge(count, ack.body, edit @news)
  @schedule.note_news(@news, in_flight, now)
  if not @news.is_empty() { @waiting_since = now }
  confirm_before(@flight.oldest, edit @outbox, edit @must_save)
  @gate.update(@flight.oldest, now)
}

// Confirms the messages that end before a frame. The caller can't delete them while the saved
// record needs them, so that takes a new one.
fn confirm_before(frame: Index, edit outbox: Outbox, edit must_save: Bool) {
  before = outbox.confirmed
  outbox.release(frame)
  if outbox.confirmed > before { must_save = true }
}

// Takes in what isn't an acknowledgment from its partner.
fn Sender.receive_other(edit self, bytes: [u8]) {
  if frame.decode(bytes, @key) is some(heard) and welcome_in(heard) is some(welcome) {
    if welcome.sender == @start and welcome.office == @partner { return }
    if @takes(welcome) {
      @carry_on(welcome)
      return
    }

    if @is_outranked(welcome) { @catch_up(welcome.sender) }
  }

  count_one(edit @counts.rejected)
}

// Whether a welcome is meant for it, is from a new start of its office, and shows that the office
// has what it should.
internal fn Sender.takes(self, welcome: Welcome) -> Bool {
  welcome.sender == @start
    and (@office_origin is none or @office_origin == welcome.office.origin)
    and (@partner is not some(partner) or welcome.office.replaces(partner))
    and @outbox.agrees_with(welcome.progress)
}

// Whether the office works with another start of this sender, which this one can't replace. That
// takes a start from a record that wasn't the latest.
internal fn Sender.is_outranked(self, welcome: Welcome) -> Bool {
  @partner is none
    and welcome.sender.origin == @start.origin
    and welcome.sender.number != @start.number
    and not @start.replaces(welcome.sender)
}

// Makes its next hello one that the office will take. Without this, a backup that was tried and
// refused would shut out the true record too.
fn Sender.catch_up(edit self, other: Start) {
  proved require @partner is none and other.generation >= @start.generation

  @start.generation = other.generation.checked_add(1) else return
  @must_save = true
}

// Goes on from what a new start of the office has, whatever the earlier ones acknowledged.
fn Sender.carry_on(edit self, welcome: Welcome) {
  proved require @takes(welcome)

  needed = welcome.progress.needed

  // The first welcome ends any doubt about earlier starts of the sender. The office has dropped
  // what it held early of theirs, and takes no more.
  @sent_earlier = if @partner is none { needed } else { @first_stoppable() }
  @meet(welcome.office)
  @flight = Flight(@settings.window, needed)
  @gate = ReuseGate(@settings, needed)
  confirm_before(needed, edit @outbox, edit @must_save)
}

fn Sender.meet(edit self, office: Start) {
  proved require is_same_or_later(@partner, office)
  proved require @office_origin is none or @office_origin == office.origin

  // A later start has to know this office from a stranger, which would return its messages again.
  if @office_origin is none { @must_save = true }
  @office_origin = office.origin
  @partner = office
  @is_calling = false
}

// Whether it has no record behind it and has met nobody, so that its hello needs no welcome.
internal fn Sender.is_new(self) -> Bool { @start.is_first() and @office_origin is none }

fn Sender.read_ack(self, bytes: [u8]) -> Frame? {
  from bytes

  ack = try frame.decode(bytes, @key)
  is_for_it =
    @start.number == ack.starts.sender and (@is_new() or @partner?.number == ack.starts.receiver)
  if is_for_it and ack.kind is :ack and ack.number < @settings.number_count { ack } else { none }
}
