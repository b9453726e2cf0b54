// Runs both ends of a link over simulated radios. Time jumps from each event to the next.
//
// Each end has a caller that saves whenever it's asked, and can be switched off and on. The radios
// keep what's in the air, and the sender's clock is always `now`.

pub module

import ./radio { Faults, Radio }
import ./radiolink {
  BadRecord, MessageId, RadioDead, Receiver, Sender, Settings, StartNumber, Timing,
}

pub type Simulation {
  pub sender: Sender,
  pub readonly receiver: Receiver,

  // The uplink carries pieces to the receiver, and the downlink carries its acknowledgments back.
  pub readonly uplink: Radio,
  pub readonly downlink: Radio,
  pub readonly now: Duration = 0s,

  // An end that's off transmits nothing, and misses what arrives.
  pub readonly is_sender_on: Bool = true,
  pub readonly is_receiver_on: Bool = true,

  // What the ends are started from.
  settings: Settings,
  timing: Timing,
  sender_record: List<u8> = [],
  receiver_record: List<u8> = [],
  latest_start: StartNumber = 0,

  // How many pieces were new to earlier starts of the receiver.
  earlier_pieces: Int = 0,
}

pub fn Simulation.new(
  settings: Settings,
  uplink: Faults,
  downlink: Faults,
  seed: Int,
  timing: Timing = Timing {},
) -> Simulation {
  require max(uplink.longest_delay(), downlink.longest_delay()) <= settings.max_delay

  // These radios have carried no frames of earlier starts, so any start numbers are new.
  Simulation {
    sender: Sender(settings, 0, timing),
    receiver: Receiver(settings, 0),
    uplink: Radio(uplink, 2 * i128(seed)),
    downlink: Radio(downlink, 2 * i128(seed) + 1),
    settings,
    timing,
  }
}

// The sender loses all that isn't in its record, and so does any message that's sent while it's
// off.
pub fn Simulation.switch_off_sender(edit self) {
  require @is_sender_on

  @save_if_asked()
  @is_sender_on = false
}

// Starts the sender from its record. `message` gives back each message that it needs.
pub fn Simulation.switch_on_sender(edit self, message: fn(MessageId) -> List<u8>) fails BadRecord {
  require not @is_sender_on

  messages = Sender.messages_needed(@settings, @sender_record).map(message)
  @latest_start += 1
  @sender = Sender.restart(@settings, @latest_start, @sender_record, messages, @timing)
  @is_sender_on = true
}

pub fn Simulation.switch_off_receiver(edit self) {
  require @is_receiver_on

  @save_if_asked()
  @is_receiver_on = false
}

pub fn Simulation.switch_on_receiver(edit self) {
  require not @is_receiver_on

  @earlier_pieces += @receiver.counts.pieces
  @latest_start += 1
  @receiver = Receiver.restart(@settings, @latest_start, @receiver_record) catch e { panic("{e}") }
  @is_receiver_on = true
}

fn Simulation.save_if_asked(edit self) {
  if @is_sender_on and @sender.must_save {
    @sender_record = @sender.record()
    @sender.mark_saved()
  }

  if @is_receiver_on and @receiver.must_save {
    @receiver_record = @receiver.record()
    @receiver.mark_saved()
  }
}

// Runs until the radios are quiet, and every message is confirmed or the sender is off.
pub fn Simulation.run(edit self, deliver: fn(take List<u8>)) fails RadioDead {
  while @next_event_at() is some(at) { @step(at, deliver) }
}

// Runs up to a time, so that the caller can send more then.
pub fn Simulation.run_until(edit self, end: Duration, deliver: fn(take List<u8>)) fails RadioDead {
  require end >= @now

  while @next_event_at() is some(at) and at <= end { @step(at, deliver) }
  @now = end
}

fn Simulation.next_event_at(self) -> Duration? {
  events = [
    @uplink.next_arrival_at(),
    @downlink.next_arrival_at(),
    if @is_sender_on { @sender.wake_at().map(at => max(at, @uplink.free_at)) } else { none },
    if @is_receiver_on and @receiver.is_ack_due { some(@downlink.free_at) } else { none },
  ]

  var next: Duration? = none
  for event in events {
    if event is some(at) { next = min(at, next else at) }
  }

  max(try next, @now)
}

// Lets each end hear one frame and transmit one.
fn Simulation.step(edit self, now: Duration, deliver: fn(take List<u8>)) fails RadioDead {
  @now = now
  if @uplink.receive(now) is some(frame) and @is_receiver_on {
    for message in take @receiver.receive(frame) { deliver(message) }
  }

  @save_if_asked()
  if @is_receiver_on and now >= @downlink.free_at and @receiver.next_frame() is some(ack) {
    @downlink.transmit(ack, now)
  }

  if @downlink.receive(now) is some(ack) and @is_sender_on { @sender.receive(ack, now) }
  @save_if_asked()
  if @is_sender_on and now >= @uplink.free_at and @sender.next_frame(now) is some(frame) {
    @uplink.transmit(frame, now)
  }
}

// How many transmissions got through when another of the same frame did too. It's exact once `run`
// has returned. Before that, it also counts the new frames that are still in the air. After a
// restart, it also counts the later hellos, and the pieces that an end was off for or refused.
pub fn Simulation.needless_resends(self) -> Int {
  counts = @uplink.counts
  got_through = counts.transmitted - counts.lost - counts.damaged

  // The first to get through is a hello, and just that one is needed.
  if got_through == 0 { 0 } else { got_through - 1 - @earlier_pieces - @receiver.counts.pieces }
}
