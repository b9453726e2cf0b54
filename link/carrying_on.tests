// The proofs would hold of a farm that can't do anything, so this drives it through real restarts.

const small = Settings { link_id: 1, max_delay: 1s, window: 2, payload_size: 2, number_count: 4 }

// Each end saves if it's asked and transmits a frame, and both ends hear it.
fn Farm.exchange(edit self) {
  if @harvester.sender.must_save { @sender_saves() }
  @sender_transmits()
  @both_hear(@air.size - 1)
  if @office.receiver.must_save { @office_saves() }
  @office_transmits()
  @both_hear(@air.size - 1)
}

fn Farm.both_hear(edit self, at: Size) {
  @office_hears(at)
  @sender_hears(at)
}

test "the farm that's proved carries its maps through restarts, among old frames" {
  var farm = Farm(small, 10, 20, Timing {})
  expect farm.send(copy "barley".bytes) == 0
  for _ in 0..2 { farm.exchange() }
  expect farm.send(copy "never saved".bytes) == 1

  farm.wait(500ms)
  farm.sender_restarts(11, Timing {})
  expect farm.send(copy "rye".bytes) == 1
  for _ in 0..3 { farm.exchange() }
  expect farm.saved_office.maps == [copy "barley".bytes] and farm.harvester.sender.confirmed() == 1

  farm.office_restarts(21)
  for at in reverse 0..farm.air.size { farm.both_hear(at) }
  farm.both_hear_noise("static")
  for _ in 0..3 { farm.exchange() }
  expect farm.saved_office.maps == [copy "barley".bytes, copy "rye".bytes]
  expect farm.harvester.sender.confirmed() == 2

  _ = farm.send([])
  farm.sender_saves()
  farm.sender_restarts(12, Timing {})
  farm.sender_saves()
  farm.sender_transmits()
  farm.wait(2m)
  expect farm.sender_transmits() fails RadioDead { unconfirmed: [2] }
  farm.resume()
  farm.exchange()
  farm.exchange()
  expect farm.harvester.sender.confirmed() == 3
}

test "the farm that's proved takes maps back, before and after a restart" {
  var farm = Farm(small, 10, 20, Timing {})
  for map in ["oats", "ry", "wheat"] { _ = farm.send(copy map.bytes) }
  expect farm.take_back(2) == [copy "wheat".bytes]
  for _ in 0..3 { farm.exchange() }

  // The piece of "ry" is slow, and only comes once the office has met the next start.
  farm.wait(2s)
  farm.sender_saves()
  farm.sender_transmits()
  slow = farm.air.size - 1
  farm.sender_restarts(11, Timing {})
  expect farm.take_back(1) fails :too_late
  farm.exchange()
  expect farm.take_back(1) == [copy "ry".bytes]

  expect farm.send(copy "pe".bytes) == 1
  farm.both_hear(slow)
  for _ in 0..2 { farm.exchange() }
  expect farm.saved_office.maps == [copy "oats".bytes, copy "pe".bytes]
}
