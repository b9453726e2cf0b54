const field = Settings { link_id: 7, max_delay: 1s }

const combine = SenderRecord {
  start: Start { number: 1, origin: 2, generation: 3 },
  office_origin: 4,
  confirmed: 5,
  confirmed_frames: 6,
  confirmed_fingerprint: 7,
  unconfirmed: 8,
  fingerprint: 9,
}

const barn = OfficeRecord {
  start: Start { number: 1, origin: 2, generation: 3 },
  partner: Start { number: 4, origin: 5, generation: 6 },
  returned: 7,
  fingerprint: 8,
  needed: 9,
  partial: "oat",
}

fn sealed(bytes: [u8]) -> List<u8> { concat([bytes, crc.crc32c(0, bytes).le_bytes()]) }

const field_header: List<u8> = [7, 0, 0, 0, 0, 1, 0, 0, 0, 0, 1, 0, 0, 2, 0, 0, 0, 0, 0, 0]

// Records outlive the program that wrote them, so these mustn't change.
test "the sender's layout, worked by hand" {
  expect combine.write(field) == sealed(concat([
    [0],
    field_header,
    [1, 0, 0, 0, 2, 0, 0, 0, 3, 0, 0, 0, 0, 0, 0, 0],
    [1, 4, 0, 0, 0],
    [5, 0, 0, 0, 0, 0, 0, 0, 6, 0, 0, 0, 0, 0, 0, 0, 7, 0, 0, 0, 0, 0, 0, 0],
    [8, 0, 0, 0, 0, 0, 0, 0, 9, 0, 0, 0, 0, 0, 0, 0],
  ]))
}

test "the office's layout, worked by hand" {
  expect barn.write(field) == sealed(concat([
    [1],
    field_header,
    [1, 0, 0, 0, 2, 0, 0, 0, 3, 0, 0, 0, 0, 0, 0, 0],
    [1, 4, 0, 0, 0, 5, 0, 0, 0, 6, 0, 0, 0, 0, 0, 0, 0],
    [7, 0, 0, 0, 0, 0, 0, 0, 8, 0, 0, 0, 0, 0, 0, 0],
    [9, 0, 0, 0, 0, 0, 0, 0, 3, 0, 0, 0, 0, 0, 0, 0],
    "oat",
  ]))
}

test "an office's record with any bit flipped, or cut short anywhere, is refused" {
  bytes = barn.write(field)
  expect OfficeRecord.read(bytes, field) == barn
  for size in 0..bytes.size {
    expect OfficeRecord.read(bytes[..size], field) fails :damaged
  }

  // That's so even if it happens to end in a good checksum.
  for size in 0..bytes.size - checksum_size {
    expect OfficeRecord.read(sealed(bytes[..size]), field) fails :damaged
  }

  for bit in 0..8 * bytes.size {
    var damaged = copy bytes
    damaged[bit / 8] ^= u8(1) << (bit % 8)
    expect OfficeRecord.read(damaged, field) fails :damaged
  }
}

test "a record that's too short or too long is refused, even with a good checksum" {
  (sender, office) = (combine.write(field), barn.write(field))
  for size in 0..sender.size - checksum_size {
    expect SenderRecord.read(sealed(sender[..size]), field) fails :damaged
  }

  // Some of the old checksum is left on.
  cut = each(0..checksum_size)
  expect SenderRecord.read(sealed(sender[..sender.size - cut]), field) fails :damaged
  expect OfficeRecord.read(sealed(office[..office.size - cut]), field) fails :damaged
}

test "of the settings, only max_delay may change" {
  other = each(
    Settings { ..field, link_id: 8 },
    Settings { ..field, window: 128 },
    Settings { ..field, payload_size: 513 },
    Settings { ..field, number_count: 1024 },
  )

  expect OfficeRecord.read(barn.write(field), other) fails :other_settings
  expect OfficeRecord.read(barn.write(field), Settings { ..field, max_delay: 1h }) == barn
}
