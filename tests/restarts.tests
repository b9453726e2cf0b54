// Starts the ends of a link again with no records and the same link_id, while their old frames are
// in the air.

import ../radiolink { RadioDead, Settings }
import ./common { Few, cramped, usual }
import ./farm { Farm, Pause }

// As `run` does, but with all the frames that are due crossing before any is answered.
fn Farm.run_in_bursts(edit self) {
  while @sender.wake_at() is not none {
    if not @receiver.is_ack_due { @wait_until_due() }
    @hand_across()
  }
}

test "a restarted sender isn't told that the office has a map that it never got" {
  var farm = Farm.without_records()
  farm.send("monday")
  farm.run_in_bursts()
  expect farm.office == ["monday"] and farm.sender.confirmed() == 1

  farm.wait(1s)
  farm.replace_sender()
  farm.send("tuesday")
  if each(true, false) { farm.transmit() }
  farm.hear_from(0)
  expect farm.run_in_bursts() fails RadioDead { unconfirmed: [0] }
  expect farm.now == 121s and farm.office == ["monday"]
  expect farm.sender.confirmed() == 0 and farm.sender.message(0) == "tuesday".bytes
}

test "a restarted receiver doesn't return the tail of a map" {
  var farm = Farm.without_records(Settings { ..usual, payload_size: 2, window: 1, number_count: 2 })
  farm.send("aabbccddeeff")
  while farm.sender.counts.pieces < 4 or farm.sender.frames_in_flight() > 0 {
    farm.wait(1ms)
    farm.hand_across()
  }

  farm.replace_office()
  expect farm.run_in_bursts() fails RadioDead { unconfirmed: [0] }
  farm.resume()
  expect farm.run_in_bursts() fails RadioDead { unconfirmed: [0] }
  expect farm.office.is_empty()
}

test "a restarted receiver doesn't return a map a second time" {
  var farm = Farm.without_records()
  farm.send("monday")
  while farm.office.is_empty() { farm.hand_across() }

  // Its acknowledgment is lost.
  expect farm.receiver.next_frame() is not none
  farm.replace_office()
  farm.hear_from(0)
  expect farm.run_in_bursts() fails RadioDead { unconfirmed: [0] }
  expect farm.office == ["monday"]
}

test "a new link_id at both ends carries on, among the old link's frames" {
  var farm = Farm.without_records()
  farm.send("monday")
  farm.run_in_bursts()

  farm.settings = Settings { ..usual, link_id: 2 }
  farm.replace_sender()
  farm.replace_office()
  farm.send("tuesday")
  farm.hear_from(0)
  farm.run_in_bursts()
  expect farm.office == ["monday", "tuesday"] and farm.sender.confirmed() == 1
}

type Step =
  | send(Few)
  | replace_sender
  | replace_office
  | transmit
  | hand_across(Few)
  | hear(u8)
  | hear_all
  | wait(Pause)

// A map is its position in `harvested` and some padding.
fn Farm.send_padded(edit self, padding: Size) { @send("<{@harvested.size}{"-".repeat(padding)}>") }

fn Farm.take_step(edit self, step: Step) {
  match step {
    :send(padding) => @send_padded(padding)
    :replace_sender => {
      @replace_sender()
      @send_padded(0)
    }
    :replace_office => @replace_office()
    :transmit => @transmit()
    :hand_across(more) => for _ in 0..=more { @hand_across() }
    :hear(pick) => @hear_one(pick)
    :hear_all => @hear_from(0)
    :wait(pause) => @pause(pause)
  }
}

fn Farm.expect_no_harm(self) {
  // The office has only whole maps that were sent, in order, and none twice.
  expect @office == @harvested.filter(map => @office.has(map))
  expect @maps[..@sender.confirmed()].all(map => @office.has(map))
}

test "whichever end restarts, and whenever, no map is spoiled, repeated or wrongly confirmed" (
  window: Few,
  spare_numbers: Few,
  steps: List<Step>,
) {
  var farm = Farm.without_records(cramped(window + 1, spare_numbers, payload_size: 3))
  farm.send_padded(3)
  for step in steps {
    farm.take_step(step) catch _ { farm.resume() }
    farm.expect_no_harm()
  }

  // In the end, each map of the last start is either confirmed or reported.
  var reported = 0
  farm.run_in_bursts() catch dead { reported = dead.unconfirmed.size }
  farm.expect_no_harm()
  expect farm.sender.confirmed() + reported == farm.maps.size
}
