// The proofs would hold of a link that can't do anything, so this drives it through a real
// exchange.

const small = Settings { link_id: 1, max_delay: 1s, window: 2, payload_size: 2, number_count: 4 }
const combine = 10
const barn = 20

fn started() -> Link {
  var link = Link(small)
  link.start_sender(combine, Timing {})
  link.start_office(barn)
  link
}

test "the link that's proved carries a map, over a radio that repeats, reorders and echoes" {
  var link = started()
  expect link.send(combine, copy "barley".bytes) == 0
  link.sender_transmits(combine)
  link.office_hears(barn, 0)
  link.office_transmits(barn)
  link.sender_hears(combine, 1)
  for _ in 0..3 { link.sender_transmits(combine) }
  expect link.air.size == 4

  for at in [3, 3, 0, 2] { link.office_hears(barn, at) }
  link.office_transmits(barn)
  link.office_hears(barn, 4)
  link.office_hears_noise(barn, "static")
  for at in [0, 2] { link.sender_hears(combine, at) }
  link.sender_hears_noise(combine, "static")
  link.sender_hears(combine, 4)

  // The last piece waits until the first two can't be heard again.
  link.wait(1s)
  link.sender_transmits(combine)
  expect link.air.size == 5 and link.is_on_air(2)
  link.wait(1us)
  link.sender_transmits(combine)
  expect link.air.size == 6 and not link.is_on_air(2)

  link.office_hears(barn, 5)
  expect link.offices[barn].delivered == [copy "barley".bytes]
  link.wait(2m)
  expect link.sender_transmits(combine) fails RadioDead { unconfirmed: [0] }

  link.resume(combine)
  link.office_transmits(barn)
  link.sender_hears(combine, 6)
  expect link.harvesters[combine].sender.confirmed() == 1
  expect link.offices[barn].delivered.size == 1
}

test "when two starts of the office answer one hello, the one that's heard first gets the map" {
  var link = started()
  link.start_office(barn + 1)
  _ = link.send(combine, ['a'])
  link.sender_transmits(combine)
  for office in link.offices.keys() {
    link.office_hears(office, 0)
    link.office_transmits(office)
  }

  for at in [2, 1] { link.sender_hears(combine, at) }
  link.sender_transmits(combine)
  for office in link.offices.keys() { link.office_hears(office, 3) }
  expect link.offices.map((_, office) => office.delivered.size) == [0, 1]
}

test "the link that's proved takes back a map until a piece of it is transmitted" {
  var link = started()
  for letter in "ab".bytes { _ = link.send(combine, [letter]) }
  link.sender_transmits(combine)
  link.office_hears(barn, 0)
  link.office_transmits(barn)
  link.sender_hears(combine, 1)
  link.sender_transmits(combine)
  expect link.take_back(combine, 0) fails :too_late
  expect link.take_back(combine, 1) == [copy "b".bytes]
}
