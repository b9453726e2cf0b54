const field = Settings { link_id: 7, max_delay: 1s }
const today = Starts { sender: 0x0403_0201, receiver: 0x0807_0605 }

fn encoded(frame: Frame, settings: Settings = field) -> List<u8> {
  var bytes = List<u8>()
  encode(frame, link_key(settings), edit bytes)
  bytes
}

test "the layout, worked by hand" {
  key: List<u8> =
    concat([[7, 0, 0, 0], u64(256).le_bytes(), u64(512).le_bytes(), u64(65_536).le_bytes()])

  start: List<u8> = [1, 0x34, 0x12, 1, 2, 3, 4, 5, 6, 7, 8, 'h', 'i']
  expected = concat([start, crc.crc32c(0, key + start).le_bytes()])
  expect encoded(Frame { kind: :last_piece, number: 0x1234, starts: today, body: "hi" }) == expected
}

test "decoding undoes encoding" (kind: Kind, number: u16, starts: Starts, body: List<u8>) {
  frame = Frame { kind, number, starts, body }
  expect decode(encoded(frame), link_key(field)) == frame
}

test "a frame with any bit flipped, or cut short anywhere, is refused" {
  bytes = encoded(Frame { kind: :piece, number: 9, starts: today, body: "wheat" })
  for size in 0..bytes.size { expect decode(bytes[..size], link_key(field)) is none }
  for bit in 0..8 * bytes.size {
    var damaged = copy bytes
    damaged[bit / 8] ^= u8(1) << (bit % 8)
    expect decode(damaged, link_key(field)) is none
  }
}

test "a frame of an unknown kind is refused, even with a good checksum" {
  var bytes: List<u8> = [6, 0, 0, 1, 2, 3, 4, 5, 6, 7, 8]
  bytes.put_le32(crc.crc32c(u32(link_key(field)), bytes))
  expect decode(bytes, link_key(field)) is none
}

test "a frame from a link with other settings is refused" {
  other = each(
    Settings { ..field, link_id: 8 },
    Settings { ..field, window: 128 },
    Settings { ..field, payload_size: 513 },
    Settings { ..field, number_count: 1024 },
  )

  bytes = encoded(Frame { kind: :piece, number: 0, starts: today, body: "oats" }, other)
  expect decode(bytes, link_key(field)) is none
}
