// The proofs would hold of a link that can't do anything, so this drives it through a real
// exchange.

const small = Settings { link_id: 1, max_delay: 1s, window: 2, payload_size: 2, number_count: 4 }

test "the link that's proved carries a map, over a radio that repeats, reorders and echoes" {
  var link = Link(small, Timing {})
  expect link.send(copy "barley".bytes) == 0
  for _ in 0..3 { link.sender_transmits() }
  expect link.air.size == 2

  for at in [1, 1, 0] { link.receiver_hears(at) }
  link.receiver_transmits()
  link.receiver_hears(2)
  link.receiver_hears_noise("static")
  link.sender_hears(0)
  link.sender_hears_noise("static")
  link.sender_hears(2)

  // The last piece waits until the first two can't be heard again.
  link.wait(1s)
  link.sender_transmits()
  expect link.air.size == 3 and link.is_on_air(0)
  link.wait(1us)
  link.sender_transmits()
  expect link.air.size == 4 and not link.is_on_air(0)

  link.receiver_hears(3)
  expect link.delivered == [copy "barley".bytes]
  link.wait(2m)
  expect link.sender_transmits() fails RadioDead { unconfirmed: [0] }

  link.resume()
  link.receiver_transmits()
  link.sender_hears(4)
  expect link.sender.confirmed() == 1 and link.delivered.size == 1
}
