// Switches the ends of a link off, and starts them from their records.

import ../radiolink { RadioDead, Receiver, Sender, Settings }
import ./common { usual }
import ./farm { Farm, large_map }

fn Farm.pieces_from(self, first: Size) -> List<Int> {
  @pieces[first..].map(piece => piece.to_int() else panic("it's from the large map"))
}

fn numbers(first: Int, end: Int) -> List<Int> { List.filled_by(end - first, at => first + at) }

test "ids and counts go on after a restart" {
  var farm = Farm()
  farm.deliver("monday")
  (is_sender_off, is_office_off) = each((true, false), (false, true), (true, true))
  if is_sender_off { farm.restart_sender() }
  if is_office_off { farm.restart_office() }
  expect farm.receiver.returned == 1

  farm.deliver("tuesday")
  expect farm.office == ["monday", "tuesday"] and farm.unsaved.is_empty()
  expect farm.receiver.returned == 2 and farm.sender.confirmed() == 2
}

test "is_ack_due also tells the caller of the answer after a restart" {
  var farm = Farm()
  farm.deliver("monday")
  if each(true, false) { farm.restart_sender() } else { farm.restart_office() }
  farm.send("tuesday")
  expect not farm.receiver.is_ack_due
  farm.step()
  expect farm.receiver.is_ack_due
  expect farm.office_transmits() and not farm.receiver.is_ack_due
}

test "a map that the office has is confirmed without being sent again" {
  var farm = Farm()
  farm.send("monday")
  while farm.unsaved.is_empty() { farm.step() }

  // Nobody hears the acknowledgment.
  expect farm.office_transmits() and farm.office == ["monday"]
  farm.restart_sender()
  farm.restart_office()
  farm.run()
  expect farm.pieces == ["monday"] and farm.office == ["monday"] and farm.unsaved.is_empty()
  expect farm.sender.confirmed() == 1
}

test "a map that the office hadn't saved is returned again, and only then confirmed" {
  var farm = Farm()
  farm.send("monday")
  while farm.unsaved.is_empty() { farm.step() }
  expect farm.receiver.must_save
  if each(true, false) { farm.restart_sender() }
  farm.restart_office()
  expect farm.receiver.returned == 0

  while farm.office.is_empty() {
    expect farm.sender.confirmed() == 0
    farm.step()
  }

  farm.run()
  expect farm.office == ["monday"] and farm.sender.confirmed() == 1
}

test "a restarted sender sends just the rest of a map" {
  var farm = Farm()
  farm.send(large_map())
  expect farm.sender.record().size <= 144
  farm.run_to_piece(1500)
  farm.restart_sender()
  farm.run()
  expect farm.pieces_from(1500) == numbers(1500, 2000)
  expect farm.office == [large_map()] and farm.sender.confirmed() == 1
}

test "a record only grows by what the office has joined of an unfinished map" {
  var farm = Farm()
  farm.send("m".repeat(2000))
  for _ in 0..999 { farm.send("m") }
  farm.run_to_piece(3)
  expect farm.sender.record().size == 86 and farm.receiver.record().size == 1626

  farm.run()
  expect farm.sender.confirmed() == 1000
  expect farm.sender.record().size == 86 and farm.receiver.record().size == 90
}

test "each end asks for a save when it starts, when it meets the other, and for each map" {
  var farm = Farm()
  farm.deliver(large_map())
  farm.save_if_asked()
  expect farm.sender_saves == 4 and farm.office_saves == 3

  // The sender asks when the map is queued, and again when it's confirmed.
  farm.deliver("tuesday")
  farm.save_if_asked()
  expect farm.sender_saves == 6 and farm.office_saves == 4
}

test "the sender asks for a save when a map is confirmed, and no restart needs it after that" {
  var farm = Farm()
  farm.send("monday")
  while farm.unsaved.is_empty() { farm.step() }

  // A restarted sender is told by the answer to its hello, and not by an acknowledgment.
  if each(false, true) { farm.restart_sender() }
  farm.run()
  expect farm.sender.confirmed() == 1 and farm.sender.must_save

  farm.save_sender()
  expect Sender.messages_needed(usual, farm.sender_record).is_empty()
  farm.restart_sender()
  expect farm.sender.confirmed() == 1 and farm.sender.unconfirmed().is_empty()
  expect farm.sender.wake_at() is none and not farm.sender_transmits()
}

test "a map goes on from what the office saved, though it had acknowledged more" {
  var farm = Farm()
  farm.send(large_map())
  farm.run_to_piece(1000)
  expect not farm.receiver.must_save
  farm.save_office()
  expect farm.office_record.size <= 512_128

  farm.run_to_piece(1500)
  farm.restart_office()
  farm.run()

  // The first of these was meant for the earlier start.
  expect farm.pieces_from(1500) == [1500] + numbers(1000, 2000)
  expect farm.office == [large_map()] and farm.sender.confirmed() == 1
}

test "the ends can restart by turns after every piece, among all their old frames" {
  var farm = Farm(Settings { ..usual, payload_size: 2, window: 1, number_count: 2 })
  farm.send("aabbccddeeff")
  farm.send("gg")
  for piece in 0..7 {
    farm.run_to_piece(farm.receiver.counts.pieces + 1)
    farm.save_office()
    if piece % 2 == 0 { farm.restart_sender() } else { farm.restart_office() }
    farm.hear_all_newest_first()
  }

  farm.run()
  expect farm.office == ["aabbccddeeff", "gg"] and farm.sender.confirmed() == 2
}

test "old frames don't hold the link up, even if they all come again after each new one" {
  var farm = Farm(Settings { ..usual, payload_size: 2, window: 1 })
  farm.send("aabbccddeeff")
  is_newest_first = each(true, false)
  for round in 0..40 {
    _ = farm.office_transmits()
    _ = farm.sender_transmits()
    if round is 3 | 4 | 9 | 14 { farm.restart_sender() }
    if round is 7 | 8 | 14 { farm.restart_office() }
    if is_newest_first { farm.hear_all_newest_first() } else { farm.hear_from(0) }
  }

  // No time has passed, so that took no timeout.
  expect farm.office == ["aabbccddeeff"] and farm.sender.confirmed() == 1
}

test "a sender only starts from a sound record, with its own settings and maps" {
  var farm = Farm()
  farm.send("monday")
  record = farm.sender.record()
  monday: List<List<u8>> = [copy "monday".bytes]
  expect Sender.messages_needed(usual, record) == [0]
  expect Sender.restart(Settings { ..usual, max_delay: 4s }, 1, record, monday).unconfirmed() == [0]

  for bit in 0..8 * record.size {
    var damaged = copy record
    damaged[bit / 8] ^= u8(1) << (bit % 8)
    expect Sender.messages_needed(usual, damaged) fails :damaged
    expect Sender.restart(usual, 1, damaged, monday) fails :damaged
  }

  for size in 0..record.size {
    expect Sender.restart(usual, 1, record[..size], monday) fails :damaged
  }

  for other in [Settings { ..usual, link_id: 2 }, Settings { ..usual, payload_size: 511 }] {
    expect Sender.restart(other, 1, record, monday) fails :other_settings
  }

  expect Sender.restart(usual, 1, record, [copy "mondax".bytes]) fails :wrong_messages
  expect Sender.restart(usual, 1, record, []) fails :wrong_messages
  expect Sender.restart(usual, 1, record, monday + [[]]) fails :wrong_messages
  expect Receiver.restart(usual, 1, record) fails :other_end
  expect Sender.restart(usual, 1, farm.office_record, monday) fails :other_end
}

fn restart_error(settings: Settings, record: [u8], map: Str) -> Text? {
  _ = Sender.restart(settings, 1, record, [copy map.bytes]) catch e { return "{e}" }
  none
}

test "a restart's error says what's wrong" {
  var farm = Farm()
  farm.send("monday")
  record = farm.sender.record()
  expect restart_error(usual, [], "monday") == "the record is damaged"
  expect restart_error(usual, farm.office_record, "monday") == "the record is the other end's"
  expect restart_error(Settings { ..usual, link_id: 2 }, record, "monday")
    == "the record has another link_id, window, payload_size or number_count"
  expect restart_error(usual, record, "mon") == "the messages aren't the ones that the record needs"
}

test "a sender whose backup gives an id to another map is refused, however often it restarts" {
  var farm = Farm()
  farm.deliver("monday")
  backup = farm.back_up(:sender)
  farm.deliver("tuesday")

  farm.restore(backup)
  farm.send("wednesday")
  expect farm.maps == ["monday", "wednesday"]
  for _ in 0..3 {
    expect farm.run() fails RadioDead { unconfirmed: [1] }
    expect farm.office == ["monday", "tuesday"] and farm.sender_clock() == 2m
    farm.restart_sender()
  }
}

test "a sender's true record still works after its backup was refused" {
  var farm = Farm()
  farm.deliver("monday")
  backup = farm.back_up(:sender)
  farm.deliver("tuesday")

  newest = farm.last_saved(:sender)
  for attempt in 0..each(1, 3) {
    if attempt == 0 { farm.restore(backup) } else { farm.restart_sender() }
    expect farm.deliver("wednesday") fails RadioDead { .. }
  }

  farm.restore(newest)
  farm.deliver("wednesday")
  expect farm.office == ["monday", "tuesday", "wednesday"] and farm.sender.confirmed() == 3
}

test "a sender's backup carries on once it has queued again just what the office has" {
  var farm = Farm()
  backup = farm.back_up(:sender)
  for map in ["monday", "tuesday"] {
    farm.deliver(map)
    farm.restart_sender()
  }

  farm.restore(backup)
  expect farm.deliver("monday") fails RadioDead { unconfirmed: [0] }
  farm.send("tuesday")
  farm.resume()
  farm.deliver("wednesday")
  expect farm.pieces == ["monday", "tuesday", "wednesday"] and farm.office == farm.pieces
}

test "a sender's backup doesn't finish another map that the office has begun" {
  var farm = Farm(Settings { ..usual, payload_size: 2, window: 4 })
  backup = farm.back_up(:sender)
  farm.send("aabbccdd")
  farm.run_to_piece(1)

  // The office only holds this one, as the piece before it is lost.
  expect farm.sender_transmits() and farm.sender_transmits()
  farm.hear(farm.air.size - 1)

  farm.restore(backup)
  if each(true, false) {
    expect farm.deliver("AABBCCDD") fails RadioDead { unconfirmed: [0] }
    expect farm.office.is_empty()
  } else {
    farm.deliver("aaBBCCDD")
    expect farm.office == ["aaBBCCDD"]
  }
}

test "a later start's hello holds up a sender's backup, until the sender restarts again" {
  var farm = Farm()
  farm.deliver("monday")
  farm.send("tuesday")
  farm.save_if_asked()
  backup = farm.back_up(:sender)
  for _ in 0..2 {
    farm.restart_sender()
    farm.save_if_asked()
  }

  expect farm.sender_transmits()
  held_hello = farm.air.size - 1
  farm.restore(backup)
  farm.run()
  farm.hear(held_hello)
  expect farm.deliver("wednesday") fails RadioDead { unconfirmed: [2] }
  expect farm.office == ["monday", "tuesday"] and farm.unsaved.is_empty()

  farm.restart_sender()
  farm.run()
  expect farm.office == ["monday", "tuesday", "wednesday"] and farm.sender.confirmed() == 3
}

test "an office whose backup lacks a confirmed map is refused, and its true record isn't" {
  var farm = Farm()
  farm.deliver("monday")
  backup = farm.back_up(:office)
  farm.deliver("tuesday")

  newest = farm.last_saved(:office)
  farm.restore(backup)
  expect farm.deliver("wednesday") fails RadioDead { unconfirmed: [2] }
  expect farm.office == ["monday"] and farm.receiver.returned == 1

  farm.restore(newest)
  farm.resume()
  farm.run()
  expect farm.office == ["monday", "tuesday", "wednesday"]
}

// "monday" is confirmed, the office is off, and a restarted sender has given up on "a" and "b".
fn cut_off() -> Farm {
  var farm = Farm()
  farm.deliver("monday")
  farm.is_office_on = false
  farm.send("a")
  farm.send("b")
  farm.save_if_asked()
  farm.restart_sender()
  farm.wait(10m)
  expect farm.run() fails RadioDead { unconfirmed: [1, 2] }
  expect farm.sender_clock() == 12m
  farm.wait(1h)
  farm
}

test "a dead radio is reported on time after a restart, and the link carries on after that" {
  var farm = cut_off()
  farm.restart_office()
  farm.resume()
  farm.run()
  expect farm.office == ["monday", "a", "b"] and farm.sender.confirmed() == 3
}

test "a restarted office refuses a sender that has no record" {
  var farm = cut_off()
  farm.restart_office()
  farm.replace_sender()
  expect farm.deliver("a") fails RadioDead { unconfirmed: [0] }
  expect farm.office == ["monday"] and farm.unsaved.is_empty()
}

test "an office that has no record is left free by a sender that has met another" {
  var farm = cut_off()
  farm.replace_office()
  farm.resume()
  expect farm.run() fails RadioDead { unconfirmed: [1, 2] }

  farm.replace_sender()
  farm.deliver("a")
  expect farm.receiver.returned == 1
}

test "a restarted sender refuses an office that has no record, even if nothing was confirmed" {
  var farm = Farm()
  farm.send("monday")
  while farm.unsaved.is_empty() { farm.step() }
  farm.save_if_asked()

  farm.restart_sender()
  farm.replace_office()
  if each(true, false) { farm.hear_all_newest_first() }
  expect farm.run() fails RadioDead { unconfirmed: [0] }
  expect farm.office == ["monday"] and farm.unsaved.is_empty()
}
