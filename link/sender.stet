// The harvester's end of the link.

must only panic explicitly

import ./flight { Flight }
import ./frame { Frame, LinkKey }
import ./numbering { Index, ReuseGate, distance, number_of }
import ./outbox { MessageId, Outbox }
import ./settings { NumberCount, Settings }
import ./timer { Timer, Timing }

pub data SenderCounts {
  // Frames that were transmitted for the first time.
  pieces: Int = 0,
  resends: Int = 0,

  // Frames that were damaged, or weren't from this link's receiver.
  rejected: Int = 0,
}

// Each `now` is the time since any fixed start, on a clock that never goes back or jumps ahead.
pub type Sender {
  key: LinkKey,
  number_count: NumberCount,
  outbox: Outbox,
  flight: Flight,
  gate: ReuseGate,
  timer: Timer,
  pub readonly counts: SenderCounts = SenderCounts {},

  // The time of the latest call.
  pub readonly now: Duration = 0s,

  // When a frame was last transmitted or newly acknowledged.
  active_at: Duration = 0s,

  // This is kept so that writing a frame doesn't allocate.
  frame_bytes: List<u8> = [],
}
  // The bytes of every frame that isn't confirmed are still here.
  claim @outbox.start_of(0) <= @flight.oldest
  claim @flight.oldest + @flight.size() <= @outbox.frame_count

  // No frame has been sent that the gate didn't allow.
  claim @gate.batch_end <= @flight.oldest
  claim @flight.oldest + @flight.size() <= @gate.expired + @gate.reach
  claim @gate.reach == @number_count - @flight.window

pub fn Sender.new(settings: Settings, timing: Timing = Timing {}) -> Sender {
  Sender {
    key: frame.link_key(settings),
    number_count: settings.number_count,
    outbox: Outbox(settings.payload_size),
    flight: Flight(settings.window),
    gate: ReuseGate(settings),
    timer: Timer(timing),
  }
}

// Queues a message of any size. It's kept until it's confirmed.
pub fn Sender.send(edit self, take message: List<u8>) -> ignorable MessageId {
  @outbox.add(message)
}

// How many messages the receiver is known to have delivered. They're those with the lowest ids.
pub fn Sender.confirmed(self) -> Size { @outbox.confirmed }

pub fn Sender.frames_in_flight(self) -> Size { @flight.size() }

pub fn Sender.timeout(self) -> Duration { @timer.timeout }

// Returns the next frame to transmit, if one is due. Call it whenever the radio is free, until it
// returns none, and transmit the frame at once, since its timer is running.
pub fn Sender.next_frame(edit self, now: Duration) -> edit [u8]? {
  require now >= @now

  @now = now
  @gate.update(@flight.oldest, now)
  index = if @resend_at() is some(due) and now >= due {
    if not @has_evidence_of_loss() { @timer.back_off() }
    @counts.resends += 1
    @flight.resend(now)
  } else if @has_new_frame() and @gate.allows(@flight.end()) {
    @counts.pieces += 1
    @flight.send_new(now)
  } else {
    return none
  }

  @active_at = now
  message = @outbox.message_with(index)
  piece = Frame {
    kind: if message.is_last(index) { :last_piece } else { :piece },
    number: number_of(index, @number_count),
    body: message.piece(index),
  }

  frame.encode(piece, @key, edit @frame_bytes)
  @frame_bytes[..]
}

// When to call next_frame again if nothing is received or sent first. That may be in the past.
// It's none once every message is confirmed.
pub fn Sender.wake_at(self) -> Duration? {
  if not @has_new_frame() { return @resend_at() }
  new_at = if @gate.allows(@flight.end()) { @now } else { @gate.opens_at() }
  min(new_at, @resend_at() else new_at)
}

fn Sender.has_new_frame(self) -> Bool { @flight.has_room() and @flight.end() < @outbox.frame_count }

// When the frame that has waited longest is to be resent.
//
// If a later one has got through, the radio works and this frame is lost once its timeout is up.
// Otherwise the radio may be dead or just slow, or only the answers may be lost. So the sender
// waits for a whole timeout of silence, resends this one frame, and lets the answer show what's
// missing.
fn Sender.resend_at(self) -> Duration? {
  transmission = try @flight.longest_waiting()
  since = if @flight.is_overtaken(transmission) { transmission.at } else { @active_at }
  since + @timer.timeout
}

fn Sender.has_evidence_of_loss(self) -> Bool {
  @flight.longest_waiting() is some(transmission) and @flight.is_overtaken(transmission)
}

// Takes in anything that the radio heard.
pub fn Sender.receive(edit self, bytes: [u8], now: Duration) {
  require now >= @now

  @now = now
  ack = @read_ack(bytes) else {
    @counts.rejected += 1
    return
  }

  // One that doesn't fit was passed by a newer one, which said all that it does.
  count = distance(@flight.oldest, ack.number, @number_count)
  if not @flight.fits(count, ack.body) { return }

  in_flight = @flight.size()
  if @flight.acknowledge(count, ack.body) is some(latest) {
    @active_at = now

    // There's no telling which copy of a resent frame was answered (Karn's rule). The frames that
    // were sent before the latest aren't measured either, as their own answers may have been lost.
    if not latest.is_resend { @timer.measure(now - latest.at, in_flight) }
  }

  @outbox.release(@flight.oldest)
  @gate.update(@flight.oldest, now)
}

fn Sender.read_ack(self, bytes: [u8]) -> Frame? {
  from bytes

  ack = try frame.decode(bytes, @key)
  if ack.kind is :ack and ack.number < @number_count { ack } else { none }
}
