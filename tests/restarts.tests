// Restarts the ends of a link without changing its link_id, while their old frames are in the air.

import ../radiolink { RadioDead, Receiver, Sender, Settings }

const usual = Settings { link_id: 1, max_delay: 2s }

data InAir { bytes: List<u8>, sent_at: Duration }

type Farm {
  settings: Settings,
  sender: Sender,
  receiver: Receiver,
  now: Duration = 0s,
  air: List<InAir> = [],

  // What all the starts of the receiver have returned.
  office: List<Text> = [],
}

fn Farm.new(settings: Settings) -> Farm {
  Farm { settings, sender: Sender(settings), receiver: Receiver(settings) }
}

fn Farm.restart_sender(edit self) { @sender = Sender(@settings) }
fn Farm.restart_receiver(edit self) { @receiver = Receiver(@settings) }

fn Farm.send(edit self, map: Str) { @sender.send(copy map.bytes) }

fn Farm.transmit(edit self) {
  if @receiver.next_frame() is some(frame) { @air.push(InAir { bytes: copy frame, sent_at: @now }) }
  while @sender.next_frame(@now) is some(frame) {
    @air.push(InAir { bytes: copy frame, sent_at: @now })
  }
}

// Both ends hear the frame. It stays in the air, so it may arrive again.
fn Farm.hear(edit self, at: Int) {
  @sender.receive(@air[at].bytes, @now)
  for map in @receiver.receive(@air[at].bytes) { @office.push(map.utf8_lossy()) }
}

fn Farm.hear_from(edit self, first: Int) {
  for at in first..@air.size { @hear(at) }
}

fn Farm.wait(edit self, time: Duration) {
  @now += time
  earliest = @now - @settings.max_delay
  @air.retain(frame => frame.sent_at >= earliest)
}

// Hands across the frames that are due, but not the answers to them.
fn Farm.hand_across(edit self) {
  first_new = @air.size
  @transmit()
  @hear_from(first_new)
}

// Runs until every map is confirmed, or the radio is reported dead.
fn Farm.run(edit self) {
  while @sender.wake_at() is some(due) {
    if not @receiver.is_ack_due { @wait(max(due - @now, 0s)) }
    @hand_across()
  }
}

test "a restarted sender isn't told that the office has a map that it never got" {
  var farm = Farm(usual)
  farm.send("monday")
  farm.run()
  expect farm.office == ["monday"] and farm.sender.confirmed() == 1

  farm.wait(1s)
  farm.restart_sender()
  farm.send("tuesday")
  if each(true, false) { farm.transmit() }
  farm.hear_from(0)
  expect farm.run() fails RadioDead { unconfirmed: [0] }
  expect farm.now == 121s and farm.office == ["monday"]
  expect farm.sender.confirmed() == 0 and farm.sender.message(0) == "tuesday".bytes
}

test "a restarted receiver doesn't return the tail of a map" {
  var farm = Farm(Settings { ..usual, payload_size: 2, window: 1, number_count: 2 })
  farm.send("aabbccddeeff")
  while farm.sender.counts.pieces < 4 or farm.sender.frames_in_flight() > 0 {
    farm.wait(1ms)
    farm.hand_across()
  }

  farm.restart_receiver()
  expect farm.run() fails RadioDead { unconfirmed: [0] }
  farm.sender.resume(farm.now)
  expect farm.run() fails RadioDead { unconfirmed: [0] }
  expect farm.office.is_empty()
}

test "a restarted receiver doesn't return a map a second time" {
  var farm = Farm(usual)
  farm.send("monday")
  while farm.office.is_empty() { farm.hand_across() }

  // Its acknowledgment is lost.
  expect farm.receiver.next_frame() is not none
  farm.restart_receiver()
  farm.hear_from(0)
  expect farm.run() fails RadioDead { unconfirmed: [0] }
  expect farm.office == ["monday"]
}
