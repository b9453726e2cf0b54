// The proofs would hold of a link that can't do anything, so this drives it through a real
// exchange.

const small = Settings { link_id: 1, max_delay: 1s, window: 2, payload_size: 2, number_count: 4 }

test "the link that's proved carries a map, over a radio that repeats, reorders and echoes" {
  var link = Link(small, Timing {})
  expect link.send(copy "barley".bytes) == 0
  link.sender_transmits()
  link.receiver_hears(0)
  link.receiver_transmits()
  link.sender_hears(1)
  for _ in 0..3 { link.sender_transmits() }
  expect link.air.size == 4

  for at in [3, 3, 0, 2] { link.receiver_hears(at) }
  link.receiver_transmits()
  link.receiver_hears(4)
  link.receiver_hears_noise("static")
  for at in [0, 2] { link.sender_hears(at) }
  link.sender_hears_noise("static")
  link.sender_hears(4)

  // The last piece waits until the first two can't be heard again.
  link.wait(1s)
  link.sender_transmits()
  expect link.air.size == 5 and link.is_on_air(2)
  link.wait(1us)
  link.sender_transmits()
  expect link.air.size == 6 and not link.is_on_air(2)

  link.receiver_hears(5)
  expect link.delivered == [copy "barley".bytes]
  link.wait(2m)
  expect link.sender_transmits() fails RadioDead { unconfirmed: [0] }

  link.resume()
  link.receiver_transmits()
  link.sender_hears(6)
  expect link.sender.confirmed() == 1 and link.delivered.size == 1
}
