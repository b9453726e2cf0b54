// Runs both ends of a link over simulated radios. Time jumps from each event to the next.

pub module

import ./radio { Faults, Radio }
import ./radiolink { RadioDead, Receiver, Sender, Settings, Timing }

pub type Simulation {
  pub sender: Sender,
  pub readonly receiver: Receiver,

  // The uplink carries pieces to the receiver, and the downlink carries its acknowledgments back.
  pub readonly uplink: Radio,
  pub readonly downlink: Radio,
  pub readonly now: Duration = 0s,
}

pub fn Simulation.new(
  settings: Settings,
  uplink: Faults,
  downlink: Faults,
  seed: Int,
  timing: Timing = Timing {},
) -> Simulation {
  require max(uplink.longest_delay(), downlink.longest_delay()) <= settings.max_delay

  // These radios have carried no frames of earlier starts, so any start numbers are new.
  Simulation {
    sender: Sender(settings, 0, timing),
    receiver: Receiver(settings, 0),
    uplink: Radio(uplink, 2 * i128(seed)),
    downlink: Radio(downlink, 2 * i128(seed) + 1),
  }
}

// Runs until every message is confirmed and the radios are quiet.
pub fn Simulation.run(edit self, deliver: fn(take List<u8>)) fails RadioDead {
  while @next_event_at() is some(at) { @step(at, deliver) }
}

// Runs up to a time, so that the caller can send more then.
pub fn Simulation.run_until(edit self, end: Duration, deliver: fn(take List<u8>)) fails RadioDead {
  require end >= @now

  while @next_event_at() is some(at) and at <= end { @step(at, deliver) }
  @now = end
}

fn Simulation.next_event_at(self) -> Duration? {
  events = [
    @uplink.next_arrival_at(),
    @downlink.next_arrival_at(),
    @sender.wake_at().map(at => max(at, @uplink.free_at)),
    if @receiver.is_ack_due { some(@downlink.free_at) } else { none },
  ]

  var next: Duration? = none
  for event in events {
    if event is some(at) { next = min(at, next else at) }
  }

  max(try next, @now)
}

// Lets each end hear one frame and transmit one.
fn Simulation.step(edit self, now: Duration, deliver: fn(take List<u8>)) fails RadioDead {
  @now = now
  if @uplink.receive(now) is some(frame) {
    for message in take @receiver.receive(frame) { deliver(message) }
  }

  if now >= @downlink.free_at and @receiver.next_frame() is some(ack) {
    @downlink.transmit(ack, now)
  }

  if @downlink.receive(now) is some(ack) { @sender.receive(ack, now) }
  if now >= @uplink.free_at and @sender.next_frame(now) is some(frame) {
    @uplink.transmit(frame, now)
  }
}

// How many transmissions got through when another of the same frame did too. It's exact once `run`
// has returned. Before that, it also counts the new frames that are still in the air.
pub fn Simulation.needless_resends(self) -> Int {
  counts = @uplink.counts
  got_through = counts.transmitted - counts.lost - counts.damaged

  // The first to get through is a hello, and just that one is needed.
  if got_through == 0 { 0 } else { got_through - 1 - @receiver.counts.pieces }
}
