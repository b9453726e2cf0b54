// What an end gives its caller to save, so that a later start can carry on. The layout is:
//
//   1 byte    whose it is: 0 for the sender's, and 1 for the office's
//   20 bytes  link_id (4), window (4), number_count (4) and payload_size (8)
//   the rest  the fields of a SenderRecord or an OfficeRecord, in order. One that's optional follows a
//             byte that's 1 if it's there, and a list follows its size
//   4 bytes   the CRC-32C of all of the above
//
// Numbers are little-endian.

must only panic explicitly

import crc
import ./greeting { Start }
import ./numbering { Index }
import ./progress { Fingerprint }
import ./settings { Settings, StartNumber }

// Why an end can't start from a record.
pub type BadRecord = damaged | other_end | other_settings | wrong_messages

BadRecord is Shown {
  fn text(self) -> Text {
    match self {
      :damaged => "the record is damaged"
      :other_end => "the record is the other end's"
      :other_settings => "the record has another link_id, window, payload_size or number_count"
      :wrong_messages => "the messages aren't the ones that the record needs"
    }
  }
}

type End = sender | office

const header_size = 21
const checksum_size = 4

pub data SenderRecord {
  start: Start,
  office_origin: StartNumber?,

  // How many messages are confirmed, how many frames they came to, and their fingerprint.
  confirmed: Size,
  confirmed_frames: Index,
  confirmed_fingerprint: Fingerprint,

  // How many messages follow those, and the fingerprint of them all.
  unconfirmed: Size,
  fingerprint: Fingerprint,
}

pub fn SenderRecord.write(self, settings: Settings) -> List<u8> {
  claim result.size <= 128
  claim SenderRecord.read(result, settings) == self

  var bytes = header(:sender, settings)
  put_start(@start, edit bytes)
  bytes.push(if @office_origin is none { 0 } else { 1 })
  bytes.put_le32(@office_origin else 0)
  bytes.put_le64(u64(@confirmed))
  bytes.put_le64(u64(@confirmed_frames))
  bytes.put_le64(@confirmed_fingerprint)
  bytes.put_le64(u64(@unconfirmed))
  bytes.put_le64(@fingerprint)
  bytes.put_le32(crc.crc32c(0, bytes))
  bytes
}

pub fn SenderRecord.read(bytes: [u8], settings: Settings) -> SenderRecord fails BadRecord {
  claim never panics

  fields = fields_of(bytes, :sender, settings)
  if fields.size != 61 { fail :damaged }
  SenderRecord {
    start: start_at(fields, 0),
    office_origin: if fields[16] == 0 { none } else { fields.load_le32(17) },
    confirmed: size_at(fields, 21),
    confirmed_frames: size_at(fields, 29),
    confirmed_fingerprint: fields.load_le64(37),
    unconfirmed: size_at(fields, 45),
    fingerprint: fields.load_le64(53),
  }
}

pub data OfficeRecord {
  start: Start,
  partner: Start?,
  returned: Size,
  fingerprint: Fingerprint,
  needed: Index,
  partial: [u8],
}

pub fn OfficeRecord.write(self, settings: Settings) -> List<u8> {
  claim result.size <= 128 + @partial.size
  claim OfficeRecord.read(result, settings) == self

  var bytes = header(:office, settings)
  put_start(@start, edit bytes)
  bytes.push(if @partner is none { 0 } else { 1 })
  put_start(@partner else Start.first(0), edit bytes)
  bytes.put_le64(u64(@returned))
  bytes.put_le64(@fingerprint)
  bytes.put_le64(u64(@needed))
  bytes.put_le64(u64(@partial.size))
  bytes.extend(@partial)
  bytes.put_le32(crc.crc32c(0, bytes))
  bytes
}

pub fn OfficeRecord.read(bytes: [u8], settings: Settings) -> OfficeRecord fails BadRecord {
  claim never panics

  fields = fields_of(bytes, :office, settings)
  if fields.size < 65 or size_at(fields, 57) != fields.size - 65 { fail :damaged }
  OfficeRecord {
    start: start_at(fields, 0),
    partner: if fields[16] == 0 { none } else { start_at(fields, 17) },
    returned: size_at(fields, 33),
    fingerprint: fields.load_le64(41),
    needed: size_at(fields, 49),
    partial: fields[65..],
  }
}

// The start that's made from the record of this one.
pub fn start_after(saved: Start, number: StartNumber) -> Start fails BadRecord {
  claim if succeeds { result.number == number and result.replaces(saved) }

  Start { ..saved, number, generation: saved.generation.checked_add(1) else fail :damaged }
}

fn header(end: End, settings: Settings) -> List<u8> {
  var bytes: List<u8> = [u8(Int(end))]
  bytes.put_le32(settings.link_id)
  bytes.put_le32(u32(settings.window))
  bytes.put_le32(u32(settings.number_count))
  bytes.put_le64(u64(settings.payload_size))
  bytes
}

// What's between the header and the checksum, if both of those are right.
fn fields_of(bytes: [u8], end: End, settings: Settings) -> [u8] fails BadRecord {
  from bytes

  if bytes.size < header_size + checksum_size { fail :damaged }
  checked = bytes[..bytes.size - checksum_size]
  if bytes.load_le32(checked.size) != crc.crc32c(0, checked) { fail :damaged }
  if (End.all.get(bytes[0]) else fail :damaged) != end { fail :other_end }
  if not bytes.starts_with(header(end, settings)) { fail :other_settings }
  checked[header_size..]
}

fn put_start(start: Start, edit bytes: List<u8>) {
  bytes.put_le32(start.number)
  bytes.put_le32(start.origin)
  bytes.put_le64(start.generation)
}

fn start_at(fields: [u8], at: Size) -> Start {
  require at + 16 <= fields.size

  Start {
    number: fields.load_le32(at),
    origin: fields.load_le32(at + 4),
    generation: fields.load_le64(at + 8),
  }
}

fn size_at(fields: [u8], at: Size) -> Size fails BadRecord {
  require at + 8 <= fields.size

  Size.of(fields.load_le64(at)) else fail :damaged
}
