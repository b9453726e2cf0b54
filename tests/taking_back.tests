// Takes back maps that are still waiting.

import ../radiolink { CannotTakeBack, RadioDead, Sender, Settings }
import ./common { usual }
import ./farm { Farm, large_map }

fn Farm.queue(edit self, maps: [Str]) {
  for map in maps { @send(map) }
  @save_if_asked()
}

// Expects an attempt to fail for this reason, and to change nothing.
fn Farm.expect_refusal(edit self, id: Size, reason: CannotTakeBack) {
  before = @sender
  var refusal: CannotTakeBack? = none
  _ = @take_back(id) catch e { refusal = e }
  expect refusal == reason
  expect @sender.record() == before.record() and @sender.must_save == before.must_save
  expect @sender.wake_at() == before.wake_at()
}

test "an urgent map goes ahead of those that are taken back" {
  var farm = Farm()
  farm.queue(["a", "b", "c"])
  expect farm.take_back(1) == ["b", "c"] and farm.sender.must_save

  farm.queue(["urgent", "b"])
  expect farm.sender.unconfirmed() == [0, 1, 2]
  farm.run()
  expect farm.office == ["a", "urgent", "b"] and farm.sender.confirmed() == 3
}

test "it's too late for a map that has begun, but not for the next" {
  var farm = Farm()
  farm.queue([large_map(), "b"])
  while farm.pieces.size < 10 { farm.step() }
  farm.expect_refusal(0, :too_late)
  expect not farm.sender.must_save and farm.sender.unconfirmed() == [0, 1]

  expect farm.take_back(1) == ["b"]
  farm.run()
  expect farm.pieces.size == 2000
  expect farm.office == [large_map()] and farm.sender.confirmed() == 1
}

test "a map that's confirmed or was never queued can't be taken back, nor one whose piece is lost" {
  var farm = Farm()
  farm.deliver("monday")
  farm.queue(["tuesday"])
  for id in [0, 2, 1 << 56] { farm.expect_refusal(id, :no_such_message) }

  expect farm.sender_transmits()
  farm.expect_refusal(1, :too_late)
  farm.run()
  expect farm.pieces == ["monday", "tuesday", "tuesday"] and farm.office == ["monday", "tuesday"]
}

test "a dead radio is no reason to fail, and its reports leave out what was taken back" {
  var farm = Farm()
  farm.is_office_on = false
  farm.queue(["a", "b"])
  expect farm.run() fails RadioDead { unconfirmed: [0, 1] }
  expect farm.now == 120s

  expect farm.take_back(1) == ["b"]
  expect farm.sender_transmits() fails RadioDead { unconfirmed: [0] }
  expect farm.take_back(0) == ["a"]
  expect farm.sender.wake_at() is none and not farm.sender_transmits()

  farm.wait(80s)
  farm.queue(["c"])
  expect farm.sender_transmits() and farm.air.size == 1 and farm.pieces.is_empty()
  expect farm.run() fails RadioDead { unconfirmed: [0] }
  expect farm.now == 320s
}

test "the answer to a hello may come after every map was taken back" {
  var farm = Farm()
  if each(false, true) { farm.restart_sender() }
  farm.queue(["wrong"])
  farm.step()
  expect farm.take_back(0) == ["wrong"]
  farm.step()
  expect farm.sender.wake_at() is none

  farm.deliver("right")
  expect farm.pieces == ["right"] and farm.office == ["right"]
}

test "the new record doesn't need what was taken back" {
  var farm = Farm()
  farm.deliver("monday")
  farm.queue(["b", "c"])
  expect farm.take_back(2) == ["c"]
  farm.save_if_asked()
  expect Sender.messages_needed(usual, farm.sender_record) == [1]

  farm.restart_sender()
  farm.deliver("d")
  expect farm.office == ["monday", "b", "d"] and farm.sender.confirmed() == 3
}

test "an empty map can be taken back from behind another" {
  var farm = Farm()
  farm.queue(["", "", "a"])
  expect farm.take_back(1) == ["", "a"]
  farm.save_if_asked()
  farm.restart_sender()
  farm.deliver("b")
  expect farm.office == ["", "b"]
}

test "taking back doesn't count until it's saved" {
  var farm = Farm()
  farm.queue(["a", "b"])
  expect farm.take_back(1) == ["b"]
  farm.send("urgent")
  farm.restart_sender()
  farm.run()
  expect farm.office == ["a", "b"]
}

test "it stays too late for a map that was begun, though the office restarts without it" {
  var farm = Farm(Settings { ..usual, payload_size: 2, window: 4 })
  farm.queue(["aabb", "cc", "dd"])
  farm.run_to_piece(1)
  expect farm.sender_transmits() and farm.sender_transmits()
  for _ in 0..2 {
    farm.restart_office()
    farm.hear_all_newest_first()
    farm.step()
    expect farm.sender.frames_in_flight() == 0
    for id in 0..2 { farm.expect_refusal(id, :too_late) }
  }

  expect farm.take_back(2) == ["dd"]
  farm.run()
  expect farm.office == ["aabb", "cc"]
}

test "a restarted sender can't stop what an earlier start may have sent, but can stop a new map" {
  var farm = Farm()
  farm.deliver("monday")
  farm.queue(["a"])
  expect farm.sender_transmits()
  farm.restart_sender()
  farm.queue(["b"])
  farm.expect_refusal(1, :too_late)
  expect farm.take_back(2) == ["b"]

  farm.hear_all_newest_first()
  farm.run()
  expect farm.office == ["monday", "a"] and farm.sender.confirmed() == 2
}

test "once the office answers a restarted sender, it's only too late for what it has some of" {
  var farm = Farm(Settings { ..usual, payload_size: 2, window: 4 })
  farm.queue(["aabb", "cc", "dd"])
  farm.run_to_piece(1)

  // The office holds "cc", since "bb" is slow.
  while farm.sender_transmits() {}
  farm.hear(farm.air.size - 2)
  farm.restart_sender()
  while farm.sender.counts.pieces == 0 {
    farm.expect_refusal(0, :too_late)
    farm.step()
  }

  expect farm.take_back(1) == ["cc", "dd"]
  farm.queue(["ee"])
  farm.hear_all_newest_first()
  farm.run()
  expect farm.office == ["aabb", "ee"] and farm.sender.confirmed() == 2
}

test "a sender that has never met its office can take everything back after a restart" {
  var farm = Farm()
  farm.is_office_on = false
  farm.queue(["a", "b"])
  expect farm.run() fails RadioDead { unconfirmed: [0, 1] }
  farm.restart_sender()
  expect farm.take_back(0) == ["a", "b"]

  farm.restart_office()
  farm.deliver("c")
  expect farm.office == ["c"]
}

expect "{CannotTakeBack.no_such_message}" == "no unconfirmed message has that id"
expect "{CannotTakeBack.too_late}" == "it's too late to be sure of stopping that message"
