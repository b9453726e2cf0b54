// Restarts the ends of a link without changing its link_id, while their old frames are in the air.

import ../radiolink { RadioDead, Receiver, Sender, Settings, StartNumber }
import ./common { Few, usual }

data InAir { bytes: List<u8>, sent_at: Duration }

type Farm {
  settings: Settings,
  sender: Sender,
  receiver: Receiver,
  latest_start: StartNumber = 0,
  now: Duration = 0s,
  air: List<InAir> = [],

  // What all the starts of the receiver have returned.
  office: List<Text> = [],
}

fn Farm.new(settings: Settings) -> Farm {
  Farm { settings, sender: Sender(settings, 0), receiver: Receiver(settings, 0) }
}

fn Farm.restart_sender(edit self) {
  @latest_start += 1
  @sender = Sender(@settings, @latest_start)
}

fn Farm.restart_receiver(edit self) {
  @latest_start += 1
  @receiver = Receiver(@settings, @latest_start)
}

fn Farm.send(edit self, map: Str) { @sender.send(copy map.bytes) }

fn Farm.transmit(edit self) {
  if @receiver.next_frame() is some(frame) { @air.push(InAir { bytes: copy frame, sent_at: @now }) }
  while @sender.next_frame(@now) is some(frame) {
    @air.push(InAir { bytes: copy frame, sent_at: @now })
  }
}

// Both ends hear the frame. It stays in the air, so it may arrive again.
fn Farm.hear(edit self, at: Int) {
  @sender.receive(@air[at].bytes, @now)
  for map in @receiver.receive(@air[at].bytes) { @office.push(map.utf8_lossy()) }
}

fn Farm.hear_from(edit self, first: Int) {
  for at in first..@air.size { @hear(at) }
}

fn Farm.wait(edit self, time: Duration) {
  @now += time
  earliest = @now - @settings.max_delay
  @air.retain(frame => frame.sent_at >= earliest)
}

// Hands across the frames that are due, but not the answers to them.
fn Farm.hand_across(edit self) {
  first_new = @air.size
  @transmit()
  @hear_from(first_new)
}

// Runs until every map is confirmed, or the radio is reported dead.
fn Farm.run(edit self) {
  while @sender.wake_at() is some(due) {
    if not @receiver.is_ack_due { @wait(max(due - @now, 0s)) }
    @hand_across()
  }
}

test "a restarted sender isn't told that the office has a map that it never got" {
  var farm = Farm(usual)
  farm.send("monday")
  farm.run()
  expect farm.office == ["monday"] and farm.sender.confirmed() == 1

  farm.wait(1s)
  farm.restart_sender()
  farm.send("tuesday")
  if each(true, false) { farm.transmit() }
  farm.hear_from(0)
  expect farm.run() fails RadioDead { unconfirmed: [0] }
  expect farm.now == 121s and farm.office == ["monday"]
  expect farm.sender.confirmed() == 0 and farm.sender.message(0) == "tuesday".bytes
}

test "a restarted receiver doesn't return the tail of a map" {
  var farm = Farm(Settings { ..usual, payload_size: 2, window: 1, number_count: 2 })
  farm.send("aabbccddeeff")
  while farm.sender.counts.pieces < 4 or farm.sender.frames_in_flight() > 0 {
    farm.wait(1ms)
    farm.hand_across()
  }

  farm.restart_receiver()
  expect farm.run() fails RadioDead { unconfirmed: [0] }
  farm.sender.resume(farm.now)
  expect farm.run() fails RadioDead { unconfirmed: [0] }
  expect farm.office.is_empty()
}

test "a restarted receiver doesn't return a map a second time" {
  var farm = Farm(usual)
  farm.send("monday")
  while farm.office.is_empty() { farm.hand_across() }

  // Its acknowledgment is lost.
  expect farm.receiver.next_frame() is not none
  farm.restart_receiver()
  farm.hear_from(0)
  expect farm.run() fails RadioDead { unconfirmed: [0] }
  expect farm.office == ["monday"]
}

test "a new link_id at both ends carries on, among the old link's frames" {
  var farm = Farm(usual)
  farm.send("monday")
  farm.run()

  farm.settings = Settings { ..usual, link_id: 2 }
  farm.restart_sender()
  farm.restart_receiver()
  farm.send("tuesday")
  farm.hear_from(0)
  farm.run()
  expect farm.office == ["monday", "tuesday"] and farm.sender.confirmed() == 1
}

type Pause = short | delay_limit | long

type Step =
  | send(Few)
  | restart_sender
  | restart_receiver
  | transmit
  | hand_across(Few)
  | hear(u8)
  | hear_all
  | wait(Pause)

// A farm, and what was sent on it. A map is its position in `harvested` and some padding.
type Season {
  farm: Farm,
  harvested: List<Text> = [],

  // How many of those were given to earlier starts of the sender.
  earlier: Size = 0,
}

fn Season.send(edit self, padding: Size) {
  map = "<{@harvested.size}{"-".repeat(padding)}>"
  @farm.send(map)
  @harvested.push(map)
}

fn Season.take_step(edit self, step: Step) {
  match step {
    :send(padding) => @send(padding)
    :restart_sender => {
      @farm.restart_sender()
      @earlier = @harvested.size
      @send(0)
    }
    :restart_receiver => @farm.restart_receiver()
    :transmit => @farm.transmit()
    :hand_across(more) => for _ in 0..=more { @farm.hand_across() }
    :hear(pick) => if not @farm.air.is_empty() { @farm.hear(Int(pick) % @farm.air.size) }
    :hear_all => @farm.hear_from(0)
    :wait(:short) => @farm.wait(1s)
    :wait(:delay_limit) => @farm.wait(usual.max_delay)
    :wait(:long) => @farm.wait(3m)
  }
}

fn Season.expect_no_harm(self) {
  // The office has only whole maps that were sent, in order, and none twice.
  expect @farm.office == @harvested.filter(map => @farm.office.has(map))

  confirmed = @harvested[@earlier..@earlier + @farm.sender.confirmed()]
  expect confirmed.all(map => @farm.office.has(map))
}

test "whichever end restarts, and whenever, no map is spoiled, repeated or wrongly confirmed" (
  window: Few,
  spare_numbers: Few,
  steps: List<Step>,
) {
  number_count = 2 * (window + 1) + spare_numbers
  settings = Settings { ..usual, window: window + 1, payload_size: 3, number_count }
  var season = Season { farm: Farm(settings) }
  season.send(3)
  for step in steps {
    season.take_step(step) catch _ { season.farm.sender.resume(season.farm.now) }
    season.expect_no_harm()
  }

  // In the end, each map of the last start is either confirmed or reported.
  var reported = 0
  season.farm.run() catch dead { reported = dead.unconfirmed.size }
  season.expect_no_harm()
  expect season.earlier + season.farm.sender.confirmed() + reported == season.harvested.size
}
